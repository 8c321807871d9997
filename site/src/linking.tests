import random
import ./catalog { catalog }
import ./changes { step }
import ./helpers { as_offer, edition, joined }
import ./least_overlap { OverlapPick }
import ./model
import ./query { Query }
import ./random_cases { random_moves, random_search }
import ./search { search }
import ./series { Series, Subject }

// Checks the step against the linked figures themselves, and that one period leaves none.
fn check_steps(chain: Chain, method: Method) {
  points = chain.points()
  for index in 0..chain.joins() {
    at = chain.seam_period(index) - chain.span.first
    own = chain.pieces[index].series.figure(chain.frequency, chain.seam_period(index)) else {
      expect step(chain, index) is none
      continue
    }

    made_up = points[at].linked / points[at - 1].linked - F64(own) / F64(points[at - 1].published)
    size = step(chain, index) else panic("both editions have the period")
    expect ((size.gain.divide_to_float(size.per) else panic("it's small")) - made_up).abs() < 1e-9
    if method == :period { expect size.gain.is_zero() }
  }
}

// The cases that a comparison has reached.
type Case = moved | refused | gave_way | usual_is_cut_off | no_year | unknown_step

fn cases(chain: Chain, found: Chain, linking: Linking, index: Int) -> List<Case> {
  wish = linking.wish(chain, index)
  is_refused = wish is some(period) and period != chain.seam_period(index)
  Case.all.filter(case => match case {
    :moved => chain.seam_period(index) != found.seam_period(index)
    :refused => is_refused
    :gave_way => is_refused and (wish else 0) == chain.pieces[index + 1].span.last + 1
    :usual_is_cut_off => chain.seam_choices(index).first > found.seam_period(index)
    :no_year => chain.links[index].method != linking.method
    :unknown_step => step(chain, index) is none
  })
}

// Relinks every finalist by each method, with random moves.
fn compare_with_model(editions: [Frozen<Series>], query: Query, seed: Int) -> List<Case> {
  offers = model.offers(editions, query)
  var rng = random.new(seed), seen = List<Case>()
  for method in Method.all {
    linking = Linking { method, moves: random_moves(edit rng, offers, query.frequency) }
    for rank, found in search(editions, query) {
      (chain, expected) = (relink(found, linking), offers[rank].relinked(editions, query, linking))
      expect as_offer(chain) == expected
      check_steps(chain, method)
      for index in 0..chain.joins() {
        choices = chain.seam_choices(index)
        expect List.filled_by(choices.length(), i => choices.first + i)
          == offers[rank].choices(editions, query, expected.starts(), index)
        expect chain.usual_seam_period(index) == offers[rank].starts()[index + 1]
        seen.append(cases(chain, found, linking, index))
      }
    }
  }

  seen
}

test "chains from random catalogs are relinked as the model's are" {
  set_time_limit(120s)

  var seen = List<Case>()
  for frequency in Frequency.all {
    for seed in 0..400 {
      (editions, query) = random_search(seed, frequency)
      seen.append(compare_with_model(editions, query, seed))
    }
  }

  // The catalogs have to reach the cases that matter.
  expect Case.all.filter(case => seen.count(it => it == case) < 10) == []
}

test "so are the chains of the page's own catalog" {
  set_time_limit(120s)

  frequency = each(Frequency.monthly, Frequency.quarterly, Frequency.annual)
  var moved = 0
  for subject in Subject.all {
    for (first, last) in [(1985, 2025), (2000, 2018), (2005, 2012), (2008, 2025)] {
      (span, overlap) = (frequency.years(first, last), OverlapPick { count: 2, frequency })
      query = Query { subject, frequency, span, basis: none, most_joins: 4, overlap }
      moved += compare_with_model(catalog, query, first).count(case => case == :moved)
    }
  }

  expect moved >= 10
}

fn three_editions() -> Chain {
  joined([
    edition("A", 2000, [1, 2, 3, 4, 5, 6]),
    edition("B", 2002, [3, 4, 5, 6, 7]),
    edition("C", 2004, [5, 6, 7, 8]),
  ])
}

test "a pick replaces its pair's move, and the usual period drops it" {
  chain = three_editions()
  both = Linking {}.with_seam(chain, 0, 2003).with_seam(chain, 1, 2005).with_seam(chain, 1, 2006)
  expect both.moves == [Move("A", "B", :annual, 2003), Move("B", "C", :annual, 2006)]
  expect both.with_seam(relink(chain, both), 1, 2004).moves == [Move("A", "B", :annual, 2003)]
}

test "putting the seams back spares the method, and the moves of other pairs" {
  others: List<Move> = [Move("A", "C", :annual, 2005), Move("B", "A", :annual, 2003)]
  own: List<Move> = [Move("A", "B", :annual, 2003), Move("B", "C", :annual, 1900)]
  expect Linking { method: :year, moves: own + others }.with_seams_back(three_editions())
    == Linking { method: :year, moves: others }
}
