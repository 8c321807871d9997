// Finds and ranks the chains that answer a query.
import ./chain { Chain, LeastOverlap }
import ./overlaps { OverlapPick }
import ./periods { Frequency, Span }
import ./series { Basis, Series, Subject }
import ./ties { is_twin, twins_rank_alike }

pub const join_limit = 4

pub type Joins = Int where 0 <= it <= join_limit

pub table Order | title: Str {
  joins         | "Fewest joins"
  agreement     | "Best agreement"
}

pub data Query {
  subject: Subject,
  frequency: Frequency,
  span: Span,
  // With none, either basis will do, though each chain still keeps to one.
  basis: Basis?,
  most_joins: Joins,
  overlap: OverlapPick,
  order: Order = :joins,
  // The codes of editions that the person doesn't trust.
  left_out: List<Text> = [],
}

// In the query's own periods. It's what the form shows, and what the search uses.
pub fn Query.least_overlap(self) -> LeastOverlap { @overlap.at(@frequency) }

pub fn Query.admits(self, series: Series) -> Bool {
  series.subject == @subject
    and (@basis is none or @basis == series.basis)
    and not @left_out.has(series.code)
}

// Whether a chain keeps to the query, though it may not reach all the way back.
spec fn keeps_to(chain: Chain, query: Query, catalog: [Frozen<Series>]) -> Bool {
  chain.frequency == query.frequency
    and chain.least_overlap == query.least_overlap()
    and chain.goes_back_toward(query.span.first)
    and chain.span.last == query.span.last
    and every piece in chain.pieces {
      catalog.has(piece.series)
        and piece.series.subject == query.subject
        and piece.series.basis == (query.basis else piece.series.basis)
        and not query.left_out.has(piece.series.code)
    }
}

// Whether a chain is a full answer to the query.
pub spec fn answers(chain: Chain, query: Query, catalog: [Frozen<Series>]) -> Bool {
  keeps_to(chain, query, catalog) and chain.span == query.span and chain.joins() <= query.most_joins
}

pub spec fn can_be_met(catalog: [Frozen<Series>], query: Query) -> Bool {
  any chain: Chain { answers(chain, query, catalog) }
}

pub spec fn has_distinct_codes(catalog: [Frozen<Series>]) -> Bool {
  catalog.all_distinct(series => series.code)
}

pub spec fn has_same_codes(a: Chain, b: Chain) -> Bool {
  a.pieces.size == b.pieces.size
    and every i, piece in a.pieces { piece.series.code == b.pieces[i].series.code }
}

pub spec fn has_no_repeats(chains: [Chain]) -> Bool {
  every later, chain in chains {
    every earlier in 0..later { not has_same_codes(chains[earlier], chain) }
  }
}

// Every chain that ends where the query does, including those that stop short of its start.
fn attempts(catalog: [Frozen<Series>], query: Query) -> List<Chain> {
  claim every chain in result {
    keeps_to(chain, query, catalog) and chain.joins() <= query.most_joins
  }

  claim every whole: Chain {
    if keeps_to(whole, query, catalog) and whole.joins() <= query.most_joins {
      any chain in result { identical(chain.pieces, whole.pieces) }
    }
  }

  claim if has_distinct_codes(catalog) { has_no_repeats(result) }

  var longest = catalog.filter_map(series => {
    if not query.admits(series) { return none }
    Chain.start(series, query.frequency, query.span, query.least_overlap())
  })

  var found = longest
  for joins in 0..query.most_joins {
    invariant every chain in longest { keeps_to(chain, query, catalog) and chain.joins() == joins }
    invariant every chain in found { keeps_to(chain, query, catalog) and chain.joins() <= joins }
    invariant if has_distinct_codes(catalog) { has_no_repeats(longest) and has_no_repeats(found) }

    // Each possible chain is built up from its newest end, by one join in each pass.
    invariant every whole: Chain {
      if keeps_to(whole, query, catalog) and whole.joins() >= joins {
        any chain in longest { chain.is_end_of(whole) }
      }
    }

    invariant every whole: Chain {
      if keeps_to(whole, query, catalog) and whole.joins() <= joins {
        any chain in found { identical(chain.pieces, whole.pieces) }
      }
    }

    longest = all_extensions(longest, catalog, query)
    prove every whole: Chain {
      if keeps_to(whole, query, catalog) and whole.joins() == joins + 1 {
        any chain in longest { identical(chain.pieces, whole.pieces) }
      }
    }

    found.extend(longest)
  }

  found
}

// Every way to add one more join to any of `chains`.
fn all_extensions(chains: [Chain], catalog: [Frozen<Series>], query: Query) -> List<Chain> {
  proved require every chain in chains { keeps_to(chain, query, catalog) }
  claim every longer in result {
    keeps_to(longer, query, catalog) and any chain in chains { longer.joins() == chain.joins() + 1 }
  }

  claim every whole: Chain {
    if keeps_to(whole, query, catalog)
        and any chain in chains { chain.is_end_of(whole) and chain.joins() < whole.joins() } {
      any longer in result { longer.is_end_of(whole) }
    }
  }

  claim if has_distinct_codes(catalog) and has_no_repeats(chains) { has_no_repeats(result) }

  var found = List<Chain>()
  for done, chain in chains {
    invariant every longer in found {
      any end in chains[..done] { identical(longer.pieces[1..], end.pieces) }
    }

    invariant if has_distinct_codes(catalog) and has_no_repeats(chains) { has_no_repeats(found) }

    found.append(extensions(chain, catalog, query))
  }

  found
}

// Every way to add one more join to a chain that doesn't yet reach the query's start.
fn extensions(chain: Chain, catalog: [Frozen<Series>], query: Query) -> List<Chain> {
  proved require keeps_to(chain, query, catalog)
  claim every longer in result {
    keeps_to(longer, query, catalog) and identical(longer.pieces[1..], chain.pieces)
  }

  claim if has_distinct_codes(catalog) { has_no_repeats(result) }

  claim every whole: Chain {
    if keeps_to(whole, query, catalog)
        and chain.is_end_of(whole)
        and chain.joins() < whole.joins() {
      any longer in result { longer.is_end_of(whole) }
    }
  }

  // A longer chain's next edition is in the catalog, so the loop below will come to it.
  prove every whole: Chain {
    if keeps_to(whole, query, catalog)
        and chain.is_end_of(whole)
        and chain.joins() < whole.joins() {
      chain.span.first > query.span.first
        and any older in catalog { chain.continues_with(older, whole) }
    }
  } by {
    spec at = whole.joins() - chain.joins() - 1
    prove identical(whole.pieces[at + 1], chain.pieces[0])
    prove whole.span.has(whole.pieces[at].span.last)
    prove catalog.has(whole.pieces[at].series)
  }

  if chain.span.first == query.span.first { return [] }
  var found = List<Chain>()
  for tried, older in catalog {
    invariant every longer in found { catalog[..tried].has(longer.pieces[0].series) }
    invariant if has_distinct_codes(catalog) { has_no_repeats(found) }
    invariant every whole: Chain {
      if keeps_to(whole, query, catalog)
          and any series in catalog[..tried] { chain.continues_with(series, whole) } {
        any longer in found { longer.is_end_of(whole) }
      }
    }

    if not query.admits(older) { continue }
    found.push(chain.extend(older, query.span.first) catch _ { continue })
  }

  found
}

// The attempt that reaches furthest back, with as few joins as it can, and then ranks first.
pub fn furthest(catalog: [Frozen<Series>], query: Query) -> Chain? {
  claim if result is some(chain) {
    keeps_to(chain, query, catalog) and chain.joins() <= query.most_joins
  }

  claim every other: Chain {
    if keeps_to(other, query, catalog) and other.joins() <= query.most_joins {
      result is some(chain) and chain.span.first <= other.span.first
    }
  }

  // An edition that has the last period is a chain by itself.
  claim every series in catalog {
    if query.admits(series) and series.has_figure(query.frequency, query.span.last) {
      result is not none
    }
  }

  // Among the chains that get as far, it has the fewest joins, and none with as many outranks it.
  claim every other: Chain {
    if keeps_to(other, query, catalog) and result is some(chain) and other.span == chain.span {
      chain.joins() <= other.joins()
        and (chain.joins() < other.joins() or not is_better(other, chain, query.order))
    }
  }

  ranked = best_first(attempts(catalog, query), query.order)
  prove every series in catalog {
    if query.admits(series) and series.has_figure(query.frequency, query.span.last) {
      not ranked.is_empty()
    }
  } by {
    if query.admits(series)
        and Chain.start(series, query.frequency, query.span, query.least_overlap()) is some(chain) {
      prove keeps_to(chain, query, catalog) and chain.joins() == 0
    }
  }

  best = try ranked.min_by(chain => (chain.span.first, chain.joins()))
  prove every twin in ranked {
    every other: Chain {
      if is_twin(other, twin) and other.span == best.span and other.joins() == best.joins() {
        not is_better(other, best, query.order)
      }
    }
  } by {
    if is_twin(other, twin) { twins_rank_alike(other, twin, best, query.order) }
  }

  best
}

// Joins and the worst mismatch in the chosen order, then every mismatch from the worst, then the
// last edition's year, and then the codes from the last. So nothing is left to the catalog's order.
type Rank = ((Int, Int), List<Int>, Int, List<Text>)

// A lower rank is better.
fn rank(chain: Chain, order: Order) -> Rank {
  chosen = match order {
    :joins => (chain.joins(), chain.worst_mismatch())
    :agreement => (chain.worst_mismatch(), chain.joins())
  }

  seams = chain.links.map(link => link.mismatch).sorted().reversed()
  (chosen, seams, -chain.newest().introduced, chain.codes().reversed())
}

// The chains that are offered, best first.
pub fn search(catalog: [Frozen<Series>], query: Query) -> List<Chain> {
  claim never panics
  claim terminates
  claim every chain in result { answers(chain, query, catalog) }
  claim result.is_empty() == not can_be_met(catalog, query)

  // Nothing is overlooked: any chain that keeps the rules and fits the query is offered.
  claim every possible: Chain {
    if answers(possible, query, catalog) {
      any chain in result { identical(chain.pieces, possible.pieces) }
    }
  }

  // No chain is offered twice, so the page can tell them apart by their codes.
  claim if has_distinct_codes(catalog) { has_no_repeats(result) }
  claim is_ranked(result, query.order)

  // Whatever the order, nobody is led to a chain when a later one is plainly better.
  claim every later, chain in result {
    every earlier in 0..later { not beats_seam_for_seam(chain, result[earlier]) }
  }

  best_first(attempts(catalog, query).filter(chain => chain.span == query.span), query.order)
}

fn best_first(take chains: List<Chain>, order: Order) -> List<Chain> {
  claim is_permutation(result, chains)
  claim every later, chain in result {
    every earlier in 0..later { not (rank(chain, order) < rank(result[earlier], order)) }
  }

  // A sort is only known to work if its keys are in a consistent order.
  prove is_strict_weak_order(chains, (a, b) => rank(a, order) < rank(b, order)) by {
    prove every a in chains {
      every b in chains {
        every c in chains {
          not (rank(a, order) < rank(c, order))
            or rank(a, order) < rank(b, order)
            or rank(b, order) < rank(c, order)
        }
      }
    } by {
      ranks_are_ordered(rank(a, order), rank(b, order), rank(c, order))
    }
  }

  chains.sorted_by(chain => rank(chain, order))
}

pub spec fn is_ranked(chains: [Chain], order: Order) -> Bool {
  every later, chain in chains {
    every earlier in 0..later { not is_better(chain, chains[earlier], order) }
  }
}

pub spec fn is_better(a: Chain, b: Chain, order: Order) -> Bool {
  has_fewer_joins = a.joins() < b.joins()
  agrees_better = a.worst_mismatch() < b.worst_mismatch()
  if a.joins() == b.joins() and a.worst_mismatch() == b.worst_mismatch() { return wins_tie(a, b) }

  match order {
    :joins => has_fewer_joins or (a.joins() == b.joins() and agrees_better)
    :agreement => agrees_better or (a.worst_mismatch() == b.worst_mismatch() and has_fewer_joins)
  }
}

// Each seam's mismatch, from the worst to the best.
pub spec fn worst_first(chain: Chain) -> [Int] {
  claim result.size == chain.joins() and (result.first() else 0) == chain.worst_mismatch()

  chain.links.map(link => link.mismatch).sorted().reversed()
}

// For two chains with as many joins. The first seam that differs decides, counting from the worst,
// then the year of the last edition, and then the first code that differs, counting from the last.
spec fn wins_tie(a: Chain, b: Chain) -> Bool {
  (ours, theirs) = (worst_first(a), worst_first(b))
  if ours != theirs {
    return any i in 0..ours.size { ours[..i] == theirs[..i] and ours[i] < theirs[i] }
  }

  last = a.links.size
  (our_year, their_year) = (a.pieces[last].series.introduced, b.pieces[last].series.introduced)
  if our_year != their_year { return our_year > their_year }

  any i in 0..=last {
    a.pieces[i].series.code < b.pieces[i].series.code
      and every j in i + 1..=last { a.pieces[j].series.code == b.pieces[j].series.code }
  }
}

// Whether `a` has as many joins as `b`, and with their seams lined up from worst to best, is better
// at one and worse at none.
spec fn beats_seam_for_seam(a: Chain, b: Chain) -> Bool {
  (ours, theirs) = (worst_first(a), worst_first(b))
  a.joins() == b.joins()
    and (any i in 0..a.joins() { ours[i] < theirs[i] })
    and (every i in 0..a.joins() { ours[i] <= theirs[i] })
}

// These two carry the order of the ranks over to the claims of `search`.
proof fn better_ranks_lower(a: Chain, b: Chain, order: Order) {
  about is_better(a, b, order)
  claim if is_better(a, b, order) { rank(a, order) < rank(b, order) }

  if a.joins() == b.joins() and wins_tie(a, b) {
    prove (worst_first(a), -a.newest().introduced, a.codes().reversed())
      < (worst_first(b), -b.newest().introduced, b.codes().reversed())
  }
}

proof fn beating_ranks_lower(a: Chain, b: Chain, order: Order) {
  about beats_seam_for_seam(a, b), rank(a, order)
  claim if beats_seam_for_seam(a, b) { rank(a, order) < rank(b, order) }
}

proof fn ranks_are_ordered(a: Rank, b: Rank, c: Rank) {
  claim not (a < b and b < a)
  claim not (a < c) or a < b or b < c
}
