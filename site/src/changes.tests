import ./helpers { change_of, edition, joined }
import ./series { Amount, Series }

// The older edition is doubled, since the totals over 2002 and 2003 are 1,000 and 2,000.
fn doubled(newer_start: Int) -> Chain {
  joined([
    edition("A", 2000, [320, 400, 440, 560]),
    edition("B", 2002, [newer_start, 2000 - newer_start, 1200]),
  ])
}

test "the step is the linked change less the older edition's own" {
  // The linked series goes from 800 to 840, where the older edition rises by a tenth.
  chain = doubled(840)
  expect seam_change(chain, 0).tenths() == 50
  expect older_change(chain, 0)?.tenths() == 100
  expect step(chain, 0)?.tenths() == -50
}

test "each period but the first has a change" {
  changes = List.filled_by(6, i => period_change(doubled(840), 2000 + i)?.percent(2))
  expect changes == [none, 25.0, 5.0, 38.1, 3.45, none]
}

test "a half is rounded away from zero, and only at the end" {
  expect [1, -1, 3, -3].map(gain => change_of(gain, 2000).tenths()) == [1, -1, 2, -2]

  // The changes are 0.14% and 0.06%, which both show as 0.1.
  chain =
    joined([edition("A", 2000, [10_000, 10_006, 10_008]), edition("B", 2001, [10_014, 10_000])])
  expect seam_change(chain, 0).tenths() == 1 and older_change(chain, 0)?.tenths() == 1
  expect step(chain, 0)?.tenths() == 1
}

test "a finalist's step has to round to a point" {
  // Each unit is an eighth of a point, from 880.
  expect [887, 888, 873, 872].map(start => notable_step(doubled(start))?.tenths())
    == [none, 10, none, -10]

  // This one is 0.95 exactly.
  chain = joined([edition("A", 2000, [2000, 2000, 2000]), edition("B", 2001, [2019, 1981])])
  expect notable_step(chain)?.tenths() == 10
  expect notable_step(joined([edition("A", 2000, [1, 2])])) is none
}

test "of two steps that round alike, the larger is shown" {
  for (fall, shown) in [(201, 20), (203, -20)] {
    chain = joined([
      edition("A", 2000, [10_000, 10_000, 10_000]),
      edition("B", 2001, [10_202, 9798, 10_000, 10_000, 10_000]),
      edition("C", 2004, [10_000 - fall, 10_000 + fall]),
    ])
    expect notable_step(chain)?.tenths() == shown
  }
}

test "the step is unknown if the older edition lacks the seam's period" {
  chain = joined([edition("A", 2000, [10, none, 12, 13]), edition("B", 2001, [30, 24, 26])])
  expect seam_change(chain, 0).tenths() == 500
  expect older_change(chain, 0) is none and step(chain, 0) is none and notable_step(chain) is none
}

test "the largest figures don't overflow" {
  (small, large) = (1, 1_000_000_000)
  chain = joined([edition("A", 2000, [small, large, large]), edition("B", 2001, [large, small])])
  expect seam_change(chain, 0).percent(2) == 199_999_999_700.0
}

test "nor do they in a year that has four seams" {
  // Each edition starts a month after the last, and lasts for two years. The newest rises by
  // exactly 1.15% on the others, once they're rescaled to it.
  editions = List.filled_by(5, i => {
    var figures = List<Amount?>.filled(24, 800_000_000)
    if i == 4 {
      figures[8] = 809_200_000
      figures[9] = 790_800_000
    }

    Series { ..edition("E{i}", 2000 + i, figures, frequency: :monthly), first: 2000 * 12 + i }
  })

  chain = joined(editions)
  expect chain.joins() == 4 and yearly_change(chain, 2000 * 12 + 11) is none
  expect yearly_change(chain, 2001 * 12)?.percent(1) == 1.2
  expect yearly_change(chain, 2001 * 12 + 1)?.percent(1) == -1.2
}
