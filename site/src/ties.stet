// A proof that no two finalists tie, so their order owes nothing to the catalog's.
import ./chain { Chain }
import ./link { overlaps_agree }
import ./search {
  Order, Query, answers, has_distinct_codes, has_no_repeats, has_same_codes, is_better, is_ranked,
  search, worst_first,
}
import ./series { Series }

// The same editions give the same finalists in the same order, however the catalog lists them.
pub proof fn the_catalogs_order_is_ignored(
  catalog: [Frozen<Series>],
  shuffled: [Frozen<Series>],
  query: Query,
) {
  require is_permutation(catalog, shuffled), has_distinct_codes(catalog)

  spec ours = search(catalog, query)
  spec theirs = search(shuffled, query)
  claim ours.size == theirs.size and every i, chain in ours { has_same_codes(chain, theirs[i]) }

  prove has_distinct_codes(shuffled)
  prove every chain: Chain {
    answers(chain, query, catalog) == answers(chain, query, shuffled)
  }

  ranked_alike(ours, theirs, query.order, ours.size)
  ranked_alike(theirs, ours, query.order, theirs.size)
}

// The same chain, as two searches found it.
pub spec fn is_twin(a: Chain, b: Chain) -> Bool {
  a.frequency == b.frequency and identical(a.pieces, b.pieces)
}

spec fn is_among(chains: [Chain], others: [Chain]) -> Bool {
  every chain in chains {
    any other in others { is_twin(chain, other) }
  }
}

// Two rankings of the same chains agree in their first `count` places.
proof fn ranked_alike(ours: [Chain], theirs: [Chain], order: Order, count: Int) {
  require is_ranked(ours, order), has_no_repeats(ours), is_among(ours, theirs)
  require is_ranked(theirs, order), has_no_repeats(theirs), is_among(theirs, ours)
  require 0 <= count <= ours.size
  claim count <= theirs.size and every i in 0..count { has_same_codes(ours[i], theirs[i]) }

  if count > 0 {
    spec at = count - 1
    ranked_alike(ours, theirs, order, at)
    next_is_no_better(ours, theirs, order, at)
    next_is_no_better(theirs, ours, order, at)
    nothing_ties(ours[at], theirs[at], order)
  }
}

// If they agree before `at`, our next chain is still to come in theirs, so it can't be the better.
proof fn next_is_no_better(ours: [Chain], theirs: [Chain], order: Order, at: Int) {
  require is_ranked(theirs, order), has_no_repeats(ours), is_among(ours, theirs)
  require 0 <= at < ours.size,
    at <= theirs.size,
    every i in 0..at { has_same_codes(ours[i], theirs[i]) }
  claim at < theirs.size and not is_better(ours[at], theirs[at], order)

  prove every i in at..theirs.size {
    if is_twin(ours[at], theirs[i]) { not is_better(ours[at], theirs[at], order) }
  } by {
    twins_rank_alike(ours[at], theirs[i], theirs[at], order)
  }
}

pub proof fn twins_rank_alike(a: Chain, twin: Chain, b: Chain, order: Order) {
  require is_twin(a, twin)
  claim is_better(a, b, order) == is_better(twin, b, order)

  prove every i in 0..a.links.size { a.links[i].mismatch == twin.links[i].mismatch } by {
    overlaps_agree(
      a.links[i].overlap,
      twin.links[i].overlap,
      a.pieces[i].series,
      a.pieces[i + 1].series,
      a.frequency,
    )
  }

  prove worst_first(a) == worst_first(twin)
}

proof fn nothing_ties(a: Chain, b: Chain, order: Order) {
  claim has_same_codes(a, b) or is_better(a, b, order) or is_better(b, a, order)

  if a.joins() == b.joins() {
    if worst_first(a) != worst_first(b) { first_difference(worst_first(a), worst_first(b)) }
    last_difference(a, b, 0)
  }
}

proof fn first_difference(a: [Int], b: [Int]) {
  require a.size == b.size, a != b
  claim any i in 0..a.size { a[..i] == b[..i] and a[i] != b[i] }

  spec last = a.size - 1
  if a[..last] != b[..last] { first_difference(a[..last], b[..last]) }
}

proof fn last_difference(a: Chain, b: Chain, from: Int) {
  require a.pieces.size == b.pieces.size, 0 <= from <= a.pieces.size
  claim (every j in from..a.pieces.size { a.pieces[j].series.code == b.pieces[j].series.code })
    or any i in from..a.pieces.size {
      a.pieces[i].series.code != b.pieces[i].series.code
        and every j in i + 1..a.pieces.size { a.pieces[j].series.code == b.pieces[j].series.code }
    }

  if from < a.pieces.size { last_difference(a, b, from + 1) }
}
