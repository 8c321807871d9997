// Finds the chains that answer a query.
import ./chain { Chain, has_no_repeats, has_same_codes, is_twin }
import ./query { Query }
import ./ranking {
  beats_seam_for_seam, best_first, is_better, is_ranked, ranked_alike, twins_rank_alike,
}
import ./series { Series }

// Whether a chain keeps to the query, though it may not reach all the way back.
spec fn keeps_to(chain: Chain, query: Query, catalog: [Frozen<Series>]) -> Bool {
  chain.frequency == query.frequency
    and chain.least_overlap == query.least_overlap()
    and chain.goes_back_toward(query.span.first)
    and chain.span.last == query.span.last
    and every piece in chain.pieces {
      catalog.has(piece.series)
        and piece.series.subject == query.subject
        and piece.series.basis == (query.basis else piece.series.basis)
        and not query.left_out.has(piece.series.code)
    }
}

// Whether a chain is a full answer to the query.
pub spec fn answers(chain: Chain, query: Query, catalog: [Frozen<Series>]) -> Bool {
  keeps_to(chain, query, catalog) and chain.span == query.span and chain.joins() <= query.most_joins
}

pub spec fn can_be_met(catalog: [Frozen<Series>], query: Query) -> Bool {
  any chain: Chain { answers(chain, query, catalog) }
}

spec fn has_distinct_codes(catalog: [Frozen<Series>]) -> Bool {
  catalog.all_distinct(series => series.code)
}

// Every chain that ends where the query does, including those that stop short of its start.
fn attempts(catalog: [Frozen<Series>], query: Query) -> List<Chain> {
  claim every chain in result {
    keeps_to(chain, query, catalog) and chain.joins() <= query.most_joins
  }

  claim every whole: Chain {
    if keeps_to(whole, query, catalog) and whole.joins() <= query.most_joins {
      any chain in result { identical(chain.pieces, whole.pieces) }
    }
  }

  claim if has_distinct_codes(catalog) { has_no_repeats(result) }

  var longest = catalog.filter_map(series => {
    if not query.admits(series) { return none }
    Chain.start(series, query.frequency, query.span, query.least_overlap())
  })

  var found = longest
  for joins in 0..query.most_joins {
    invariant every chain in longest { keeps_to(chain, query, catalog) and chain.joins() == joins }
    invariant every chain in found { keeps_to(chain, query, catalog) and chain.joins() <= joins }
    invariant if has_distinct_codes(catalog) { has_no_repeats(longest) and has_no_repeats(found) }

    // Each possible chain is built up from its newest end, by one join in each pass.
    invariant every whole: Chain {
      if keeps_to(whole, query, catalog) and whole.joins() >= joins {
        any chain in longest { chain.is_end_of(whole) }
      }
    }

    invariant every whole: Chain {
      if keeps_to(whole, query, catalog) and whole.joins() <= joins {
        any chain in found { identical(chain.pieces, whole.pieces) }
      }
    }

    longest = all_extensions(longest, catalog, query)
    prove every whole: Chain {
      if keeps_to(whole, query, catalog) and whole.joins() == joins + 1 {
        any chain in longest { identical(chain.pieces, whole.pieces) }
      }
    }

    found.extend(longest)
  }

  found
}

// Every way to add one more join to any of `chains`.
fn all_extensions(chains: [Chain], catalog: [Frozen<Series>], query: Query) -> List<Chain> {
  proved require every chain in chains { keeps_to(chain, query, catalog) }
  claim every longer in result {
    keeps_to(longer, query, catalog) and any chain in chains { longer.joins() == chain.joins() + 1 }
  }

  claim every whole: Chain {
    if keeps_to(whole, query, catalog)
        and any chain in chains { chain.is_end_of(whole) and chain.joins() < whole.joins() } {
      any longer in result { longer.is_end_of(whole) }
    }
  }

  claim if has_distinct_codes(catalog) and has_no_repeats(chains) { has_no_repeats(result) }

  var found = List<Chain>()
  for done, chain in chains {
    invariant every longer in found {
      any end in chains[..done] { identical(longer.pieces[1..], end.pieces) }
    }

    invariant if has_distinct_codes(catalog) and has_no_repeats(chains) { has_no_repeats(found) }

    found.append(extensions(chain, catalog, query))
  }

  found
}

// Every way to add one more join to a chain that doesn't yet reach the query's start.
fn extensions(chain: Chain, catalog: [Frozen<Series>], query: Query) -> List<Chain> {
  proved require keeps_to(chain, query, catalog)
  claim every longer in result {
    keeps_to(longer, query, catalog) and identical(longer.pieces[1..], chain.pieces)
  }

  claim if has_distinct_codes(catalog) { has_no_repeats(result) }

  claim every whole: Chain {
    if keeps_to(whole, query, catalog)
        and chain.is_end_of(whole)
        and chain.joins() < whole.joins() {
      any longer in result { longer.is_end_of(whole) }
    }
  }

  // A longer chain's next edition is in the catalog, so the loop below will come to it.
  prove every whole: Chain {
    if keeps_to(whole, query, catalog)
        and chain.is_end_of(whole)
        and chain.joins() < whole.joins() {
      chain.span.first > query.span.first
        and any older in catalog { chain.continues_with(older, whole) }
    }
  } by {
    spec at = whole.joins() - chain.joins() - 1
    prove identical(whole.pieces[at + 1], chain.pieces[0])
    prove whole.span.has(whole.pieces[at].span.last)
    prove catalog.has(whole.pieces[at].series)
  }

  if chain.span.first == query.span.first { return [] }
  var found = List<Chain>()
  for tried, older in catalog {
    invariant every longer in found { catalog[..tried].has(longer.pieces[0].series) }
    invariant if has_distinct_codes(catalog) { has_no_repeats(found) }
    invariant every whole: Chain {
      if keeps_to(whole, query, catalog)
          and any series in catalog[..tried] { chain.continues_with(series, whole) } {
        any longer in found { longer.is_end_of(whole) }
      }
    }

    if not query.admits(older) { continue }
    found.push(chain.extend(older, query.span.first) catch _ { continue })
  }

  found
}

// The attempt that reaches furthest back, with as few joins as it can, and then ranks first.
pub fn furthest(catalog: [Frozen<Series>], query: Query) -> Chain? {
  claim if result is some(chain) {
    keeps_to(chain, query, catalog) and chain.joins() <= query.most_joins
  }

  claim every other: Chain {
    if keeps_to(other, query, catalog) and other.joins() <= query.most_joins {
      result is some(chain) and chain.span.first <= other.span.first
    }
  }

  // An edition that has the last period is a chain by itself.
  claim every series in catalog {
    if query.admits(series) and series.has_figure(query.frequency, query.span.last) {
      result is not none
    }
  }

  // Among the chains that get as far, it has the fewest joins, and none with as many outranks it.
  claim every other: Chain {
    if keeps_to(other, query, catalog) and result is some(chain) and other.span == chain.span {
      chain.joins() <= other.joins()
        and (chain.joins() < other.joins() or not is_better(other, chain, query.order))
    }
  }

  ranked = best_first(attempts(catalog, query), query.order)
  prove every series in catalog {
    if query.admits(series) and series.has_figure(query.frequency, query.span.last) {
      not ranked.is_empty()
    }
  } by {
    if query.admits(series)
        and Chain.start(series, query.frequency, query.span, query.least_overlap()) is some(chain) {
      prove keeps_to(chain, query, catalog) and chain.joins() == 0
    }
  }

  best = try ranked.min_by(chain => (chain.span.first, chain.joins()))
  prove every twin in ranked {
    every other: Chain {
      if is_twin(other, twin) and other.span == best.span and other.joins() == best.joins() {
        not is_better(other, best, query.order)
      }
    }
  } by {
    if is_twin(other, twin) { twins_rank_alike(other, twin, best, query.order) }
  }

  best
}

// The chains that are offered, best first.
pub fn search(catalog: [Frozen<Series>], query: Query) -> List<Chain> {
  claim never panics
  claim terminates
  claim every chain in result { answers(chain, query, catalog) }
  claim result.is_empty() == not can_be_met(catalog, query)

  // Nothing is overlooked: any chain that keeps the rules and fits the query is offered.
  claim every possible: Chain {
    if answers(possible, query, catalog) {
      any chain in result { identical(chain.pieces, possible.pieces) }
    }
  }

  // No chain is offered twice, so the page can tell them apart by their codes.
  claim if has_distinct_codes(catalog) { has_no_repeats(result) }
  claim is_ranked(result, query.order)

  // Whatever the order, nobody is led to a chain when a later one is plainly better.
  claim every later, chain in result {
    every earlier in 0..later { not beats_seam_for_seam(chain, result[earlier]) }
  }

  best_first(attempts(catalog, query).filter(chain => chain.span == query.span), query.order)
}

// The same editions give the same finalists in the same order, however the catalog lists them.
pub proof fn the_catalogs_order_is_ignored(
  catalog: [Frozen<Series>],
  shuffled: [Frozen<Series>],
  query: Query,
) {
  require is_permutation(catalog, shuffled), has_distinct_codes(catalog)

  spec ours = search(catalog, query)
  spec theirs = search(shuffled, query)
  claim ours.size == theirs.size and every i, chain in ours { has_same_codes(chain, theirs[i]) }

  prove has_distinct_codes(shuffled)
  prove every chain: Chain {
    answers(chain, query, catalog) == answers(chain, query, shuffled)
  }

  ranked_alike(ours, theirs, query.order, ours.size)
  ranked_alike(theirs, ours, query.order, theirs.size)
}
