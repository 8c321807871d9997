import ./catalog { catalog }
import ./helpers { edition, joined }
import ./least_overlap { OverlapPick }
import ./model
import ./periods { Frequency }
import ./query { Query }
import ./search { search }
import ./series { Basis, Subject }

fn written_period(frequency: Frequency, period: Int) -> Text {
  match frequency {
    :monthly => "{period / 12}-{(period % 12 + 1).zero_pad(2)}"
    :quarterly => "{period / 4}-Q{period % 4 + 1}"
    :annual => "{period}"
  }
}

// The change on the row before. The nudge takes a half away from zero, whatever the floats did.
fn written_change(rows: [model.Row], index: Int) -> Text {
  before = rows.get(index - 1) else return ""
  ratio = F64(rows[index].published) * rows[index].scale / (F64(before.published) * before.scale)
  digits = (100.0 * (ratio - 1.0).abs() + 1e-11).to_fixed(2)
  if ratio < 1.0 and digits != "0.00" { "-{digits}" } else { digits }
}

fn written_seam(offer: model.Offer, index: Int) -> Text {
  code = offer.rows[index].code
  if index == 0 or offer.rows[index - 1].code == code { return "" }
  ["A", "B", "C", "D"][(offer.codes.find(code) else 0) - 1]
}

// Returns how many files it read.
fn read_back(query: Query) -> Int {
  chains = search(catalog, query)
  offers = model.offers(catalog, query)
  for rank, offer in offers {
    chain = chains.first_where(chain => chain.codes() == offer.codes) else panic("it's offered")
    newest = catalog.first_where(series => series.code == offer.codes.last())
      else panic("it's in the catalog")
    bounds = model.band(catalog, offers, rank)
    expected = List.filled_by(offer.rows.size, index => {
      row = offer.rows[index]
      [
        written_period(query.frequency, row.period),
        (F64(row.published) * row.scale).to_fixed(2),
        newest.unit,
        row.code,
        "{row.published}",
        row.scale.to_fixed(8),
        written_change(offer.rows, index),
        written_seam(offer, index),
        if bounds.is_empty() { "" } else { bounds[index].0.to_fixed(2) },
        if bounds.is_empty() { "" } else { bounds[index].1.to_fixed(2) },
      ].list()
    })

    expect csv.rows(as_csv(chain, chains), ',')[1..] == expected
  }

  offers.size
}

test "every line of the CSV is the model's, on each subject" {
  set_time_limit(120s)

  (frequency, basis) = (
    each(Frequency.monthly, Frequency.quarterly, Frequency.annual),
    each(Basis.constant, Basis.current),
  )
  var files = 0
  for subject in Subject.all {
    for (first, last) in [(1985, 2025), (2005, 2025), (1998, 2018)] {
      (span, overlap) = (frequency.years(first, last), OverlapPick { count: 2, frequency })
      files += read_back(Query { subject, frequency, span, basis, most_joins: 4, overlap })
    }
  }

  expect files >= 4
}

test "the note says that a step is unknown" {
  chain = joined([edition("A", 2000, [10, none, 12, 13]), edition("B", 2001, [30, 24, 26])])
  expect source_note(chain, Linking {})[1].ends_with(
    "In 2001 the linked series changes by +50.0% and A has no figure, so the step is unknown."
  )
}

test "a fall that rounds to nothing has no sign" {
  chain = joined([edition("A", 2000, [100_000, 99_999])])
  expect as_csv(chain, [chain]).lines()[2].ends_with(",0.00,,,")
}
