import ./catalog
import ./edits { with_overlap }
import ./helpers { as_offer, edition }
import ./least_overlap { OverlapPick }
import ./model { Ground, Offer }
import ./periods { Frequency, Span }
import ./random_cases { random_dead_ends, random_search }
import ./ranking { Order }
import ./series { Subject }

fn query() -> Query {
  Query {
    subject: :construction,
    frequency: :annual,
    span: Span { first: 2000, last: 2007 },
    basis: none,
    most_joins: 3,
    overlap: OverlapPick { count: 2, frequency: :annual },
  }
}

fn found(catalog: [Series], query: Query) -> List<Text> {
  search(catalog.map(series => Frozen.of(series)), query).map(chain => chain.codes().join(" "))
}

// A links straight to C, but badly. By way of B, each link is exact.
fn shortcut() -> List<Series> {
  [
    edition("C", 2004, [50, 60, 70, 80]),
    edition("A", 2000, [10, 20, 30, 40, 50, 90]),
    Series { ..edition("B", 2002, [30, 40, 50, none, 70]), introduced: 2003 },
  ]
}

test "fewer joins come first, unless agreement is to" {
  expect found(shortcut(), query()) == ["A C", "A B C"]
  expect found(shortcut(), Query { ..query(), order: :agreement }) == ["A B C", "A C"]
}

test "the query's limits rule chains out" {
  expect found(shortcut(), Query { ..query(), most_joins: 1 }) == ["A C"]
  expect found(shortcut(), Query { ..query(), left_out: ["B"] }) == ["A C"]
  expect found(shortcut(), with_overlap(query(), 3)).is_empty()
  expect found(shortcut(), Query { ..query(), basis: :current }).is_empty()
  expect found(shortcut(), Query { ..query(), subject: :retail }).is_empty()
  expect found([], query()).is_empty()
}

test "of two single series, the newer edition comes first" {
  recent = Query { ..query(), span: Span { first: 2004, last: 2004 } }
  expect found(shortcut(), recent) == ["C", "B", "A"]
}

test "of two chains that rank alike, the one that ends in the newer edition comes first" {
  // Every link is exact. The chain that ends in the newest edition starts in the oldest.
  catalog = [
    Series { ..edition("A", 2000, [1, 2, 3, 4]), introduced: 1 },
    Series { ..edition("B", 2000, [1, 2, 3, 4, 5, 6]), introduced: 2 },
    Series { ..edition("C", 2004, [5, 6, 7, 8]), introduced: 3 },
    Series { ..edition("D", 2002, [3, 4, 5, 6, 7, 8]), introduced: 4 },
  ]
  for order in Order.all {
    expect found(catalog, Query { ..query(), order }) == ["A D", "B D", "B C"]
  }
}

test "a tie is only broken by the edition once the mismatches are equal" {
  catalog = [
    edition("A", 2000, [10, 20, 30, 40, 50, 60]),
    Series { ..edition("B", 2004, [50, 60, 70, 80]), introduced: 2004 },
    Series { ..edition("C", 2004, [50, 61, 70, 80]), introduced: 2005 },
  ]
  for order in Order.all {
    expect found(catalog, Query { ..query(), order }) == ["A B", "A C"]
  }
}

test "a full tie goes by the codes, from the last edition back" {
  // Every link is exact, and Y and Z came out in the same year. B is older than A.
  catalog = [
    Series { ..edition("B", 2000, [1, 2, 3, 4, 5, 6]), introduced: 1 },
    Series { ..edition("A", 2000, [1, 2, 3, 4, 5, 6]), introduced: 2 },
    edition("Z", 2004, [5, 6, 7, 8]),
    edition("Y", 2004, [5, 6, 7, 8]),
  ]
  for order in Order.all {
    expect found(catalog, Query { ..query(), order }) == ["A Y", "B Y", "A Z", "B Z"]
  }
}

test "the third-worst seam counts, before the year and the codes do" {
  // The first two seams are shared, and are the worst. D is exact, and the newer C is 0.83% out.
  catalog = [
    edition("X", 2000, [10, 10, 10, 20]),
    edition("Y", 2002, [10, 10, 10, 20]),
    edition("Z", 2004, [50, 50, 60, 60]),
    edition("D", 2006, [60, 60, 60]),
    Series { ..edition("C", 2006, [60, 61, 60]), introduced: 2007 },
  ]
  for order in Order.all {
    wanted = Query { ..query(), span: Span { first: 2000, last: 2008 }, order }
    expect found(catalog, wanted) == ["X Y Z D", "X Y Z C"]
  }
}

test "asking for either basis doesn't mix them" {
  older = edition("A", 2000, [1, 2, 3, 4, 5, 6])
  newer = edition("B", 2004, [5, 6, 7, 8], basis: :current)
  expect found([older, newer], query()).is_empty()
  expect found([Series { ..older, basis: :current }, newer], query()) == ["A B"]
}

fn compare_with_model(catalog: [Frozen<Series>], query: Query) -> List<Offer> {
  (offered, expected) = (search(catalog, query).map(as_offer), model.offers(catalog, query))
  expect offered.map(offer => offer.codes) == expected.map(offer => offer.codes)
  expect offered == expected
  expect search(catalog.reversed(), query).map(as_offer) == offered
  offered
}

fn compare_at_random(seed: Int, frequency: Frequency) -> (Query, List<Offer>) {
  (catalog, wanted) = random_search(seed, frequency)
  (wanted, compare_with_model(catalog, wanted))
}

test "the search finds, links and ranks just as trying every subset does" {
  set_time_limit(120s)

  frequency = each(Frequency.monthly, Frequency.quarterly, Frequency.annual)
  var joins_seen = Set<Int>(), decided_by = Map<Ground, Int>()
  for seed in 0..400 {
    (wanted, offers) = compare_at_random(seed, frequency)
    for index, offer in offers {
      joins_seen.add(offer.joins.size)
      next = offers.get(index + 1) else continue
      (ground, _) = offer.against(next, wanted) else panic("no two offers tie")
      if not offer.joins.is_empty() { decided_by.get_or_insert(ground, 0) += 1 }
    }
  }

  // The catalogs have to reach the cases that matter.
  expect joins_seen.size == 5
  for ground in Ground.all { expect (decided_by.get(ground) else 0) >= 10 }
}

test "it does so for other random catalogs too" (seed: u32, frequency: Frequency) {
  _ = compare_at_random(seed, frequency)
}

test "it does so for the page's own catalog" {
  set_time_limit(120s)

  var most_seen = 0
  for subject in Subject.all {
    for frequency in Frequency.all {
      for (first, last) in [(1975, 2025), (1985, 2019), (1996, 2025), (2005, 2012), (2015, 2025)] {
        (span, overlap) = (frequency.years(first, last), OverlapPick { count: 2, frequency })
        for order in Order.all {
          wanted = Query { ..query(), subject, frequency, span, most_joins: 4, overlap, order }
          most_seen = max(most_seen, compare_with_model(catalog.catalog, wanted).size)
        }
      }
    }
  }

  expect most_seen >= 6
}

test "at a dead end, the better of two chains that get as far is traced" {
  // Nothing has 1999. B is exact, and C, which is newer, is not.
  catalog = [
    edition("A", 2000, [10, 20, 30, 40, 50, 60]),
    Series { ..edition("C", 2004, [50, 61, 70, 80]), introduced: 2005 },
    edition("B", 2004, [50, 60, 70, 80]),
  ].map(series => Frozen.of(series))
  for order in Order.all {
    wanted = Query { ..query(), span: Span { first: 1999, last: 2007 }, order }
    for listed in [catalog, catalog.reversed()] {
      expect furthest(listed, wanted)?.codes().join(" ") == "A B"
    }
  }
}

test "of the chains that get furthest with as many joins, the traced one would rank first" {
  set_time_limit(120s)

  var ties = 0
  for query in random_dead_ends(400) {
    traced = furthest(catalog.catalog, query) else continue
    rivals = model.offers(catalog.catalog, Query { ..query, span: traced.span, order: :joins })
    expect traced.codes() == rivals[0].codes
    expect furthest(catalog.catalog.reversed(), query)?.codes() == rivals[0].codes
    if rivals.count(rival => rival.joins.size == traced.joins()) > 1 { ties += 1 }
  }

  expect ties >= 3
}
