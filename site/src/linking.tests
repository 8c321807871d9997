import ./catalog { catalog }
import ./changes { step }
import ./model
import ./periods { Frequency }
import ./search { Query, as_offer, random_search, search }
import ./series { Series, Subject }

// Checks the step against the linked figures themselves, and that one period leaves none.
fn check_steps(chain: Chain, method: Method) {
  points = chain.points()
  for seam in 0..chain.joins() {
    at = chain.seam(seam) - chain.span.first
    own = chain.pieces[seam].series.figure(chain.frequency, chain.seam(seam)) else {
      expect step(chain, seam) is none
      continue
    }

    made_up = points[at].linked / points[at - 1].linked - F64(own) / F64(points[at - 1].published)
    size = step(chain, seam) else panic("both editions have the period")
    expect (F64(size.gain) / F64(size.per) - made_up).abs() < 1e-9
    if method == :period { expect size.gain == 0 }
  }
}

// Returns the finalists, as they're linked by each method in turn.
fn compare_with_model(editions: [Frozen<Series>], query: Query) -> List<Chain> {
  offers = model.offers(editions, query)
  var seen = List<Chain>()
  for index, found in search(editions, query) {
    for method in Method.all {
      chain = relink(found, Linking { method })
      expect as_offer(chain) == offers[index].relinked(editions, query, method)
      check_steps(chain, method)
      seen.push(chain)
    }
  }

  seen
}

test "chains from random catalogs are relinked as the model's are" {
  set_time_limit(120s)

  frequency = each(Frequency.monthly, Frequency.quarterly, Frequency.annual)
  var used = Set<Method>(), unknown = 0
  for seed in 0..400 {
    (editions, query) = random_search(seed, frequency)
    for chain in compare_with_model(editions, query) {
      for seam, link in chain.links {
        used.add(link.method)
        if step(chain, seam) is none { unknown += 1 }
      }
    }
  }

  // The catalogs have to reach the cases that matter.
  expect used.size == 3 and unknown > 0
}

test "so are the chains of the page's own catalog" {
  set_time_limit(120s)

  frequency = each(Frequency.monthly, Frequency.quarterly, Frequency.annual)
  var chains = 0
  for subject in Subject.all {
    for (first, last) in [(1985, 2025), (2000, 2018), (2005, 2012), (2008, 2025)] {
      span = frequency.years(first, last)
      query = Query { subject, frequency, span, basis: none, most_joins: 4, least_overlap: 2 }
      chains += compare_with_model(catalog, query).count(chain => chain.joins() > 0)
    }
  }

  expect chains >= 20
}
