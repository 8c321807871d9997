// The order of the finalists. The code comes first, then what it's meant to do, and then the proofs
// that it does so and that nothing ties.
import ./chain { Chain, has_no_repeats, has_same_codes, is_twin }
import ./link { overlaps_agree }

pub table Order | title: Str {
  joins         | "Fewest joins"
  agreement     | "Best agreement"
}

// Joins and the worst mismatch in the chosen order, then every mismatch from the worst, then the
// last edition's year, and then the codes from the last. So nothing is left to the catalog's order.
type Rank = ((Int, Int), List<Int>, Int, List<Text>)

// A lower rank is better.
fn rank(chain: Chain, order: Order) -> Rank {
  chosen = match order {
    :joins => (chain.joins(), chain.worst_mismatch())
    :agreement => (chain.worst_mismatch(), chain.joins())
  }

  seams = chain.links.map(link => link.mismatch).sorted().reversed()
  (chosen, seams, -chain.newest().introduced, chain.codes().reversed())
}

pub fn best_first(take chains: List<Chain>, order: Order) -> List<Chain> {
  claim is_permutation(result, chains)
  claim is_ranked(result, order)
  claim every later, chain in result {
    every earlier in 0..later { not beats_seam_for_seam(chain, result[earlier]) }
  }

  // A sort is only known to work if its keys are in a consistent order.
  prove is_strict_weak_order(chains, (a, b) => rank(a, order) < rank(b, order)) by {
    prove every a in chains {
      every b in chains {
        every c in chains {
          not (rank(a, order) < rank(c, order))
            or rank(a, order) < rank(b, order)
            or rank(b, order) < rank(c, order)
        }
      }
    } by {
      ranks_are_ordered(rank(a, order), rank(b, order), rank(c, order))
    }
  }

  chains.sorted_by(chain => rank(chain, order))
}

pub spec fn is_ranked(chains: [Chain], order: Order) -> Bool {
  every later, chain in chains {
    every earlier in 0..later { not is_better(chain, chains[earlier], order) }
  }
}

pub spec fn is_better(a: Chain, b: Chain, order: Order) -> Bool {
  has_fewer_joins = a.joins() < b.joins()
  agrees_better = a.worst_mismatch() < b.worst_mismatch()
  if a.joins() == b.joins() and a.worst_mismatch() == b.worst_mismatch() { return wins_tie(a, b) }

  match order {
    :joins => has_fewer_joins or (a.joins() == b.joins() and agrees_better)
    :agreement => agrees_better or (a.worst_mismatch() == b.worst_mismatch() and has_fewer_joins)
  }
}

// Each seam's mismatch, from the worst to the best.
spec fn worst_first(chain: Chain) -> [Int] {
  claim result.size == chain.joins() and (result.first() else 0) == chain.worst_mismatch()

  chain.links.map(link => link.mismatch).sorted().reversed()
}

// For two chains with as many joins. The first seam that differs decides, counting from the worst,
// then the year of the last edition, and then the first code that differs, counting from the last.
spec fn wins_tie(a: Chain, b: Chain) -> Bool {
  (ours, theirs) = (worst_first(a), worst_first(b))
  if ours != theirs {
    return any i in 0..ours.size { ours[..i] == theirs[..i] and ours[i] < theirs[i] }
  }

  last = a.links.size
  (our_year, their_year) = (a.pieces[last].series.introduced, b.pieces[last].series.introduced)
  if our_year != their_year { return our_year > their_year }

  any i in 0..=last {
    a.pieces[i].series.code < b.pieces[i].series.code
      and every j in i + 1..=last { a.pieces[j].series.code == b.pieces[j].series.code }
  }
}

// Whether `a` has as many joins as `b`, and with their seams lined up from worst to best, is better
// at one and worse at none.
pub spec fn beats_seam_for_seam(a: Chain, b: Chain) -> Bool {
  (ours, theirs) = (worst_first(a), worst_first(b))
  a.joins() == b.joins()
    and (any i in 0..a.joins() { ours[i] < theirs[i] })
    and (every i in 0..a.joins() { ours[i] <= theirs[i] })
}

// These two carry the order of the ranks over to the claims of `best_first`.
proof fn better_ranks_lower(a: Chain, b: Chain, order: Order) {
  about is_better(a, b, order)
  claim if is_better(a, b, order) { rank(a, order) < rank(b, order) }

  if a.joins() == b.joins() and wins_tie(a, b) {
    prove (worst_first(a), -a.newest().introduced, a.codes().reversed())
      < (worst_first(b), -b.newest().introduced, b.codes().reversed())
  }
}

proof fn beating_ranks_lower(a: Chain, b: Chain, order: Order) {
  about beats_seam_for_seam(a, b), rank(a, order)
  claim if beats_seam_for_seam(a, b) { rank(a, order) < rank(b, order) }
}

proof fn ranks_are_ordered(a: Rank, b: Rank, c: Rank) {
  claim not (a < b and b < a)
  claim not (a < c) or a < b or b < c
}

spec fn is_among(chains: [Chain], others: [Chain]) -> Bool {
  every chain in chains {
    any other in others { is_twin(chain, other) }
  }
}

// Two rankings of the same chains agree in their first `count` places.
pub proof fn ranked_alike(ours: [Chain], theirs: [Chain], order: Order, count: Int) {
  require is_ranked(ours, order), has_no_repeats(ours), is_among(ours, theirs)
  require is_ranked(theirs, order), has_no_repeats(theirs), is_among(theirs, ours)
  require 0 <= count <= ours.size
  claim count <= theirs.size and every i in 0..count { has_same_codes(ours[i], theirs[i]) }

  if count > 0 {
    spec at = count - 1
    ranked_alike(ours, theirs, order, at)
    next_is_no_better(ours, theirs, order, at)
    next_is_no_better(theirs, ours, order, at)
    nothing_ties(ours[at], theirs[at], order)
  }
}

// If they agree before `at`, our next chain is still to come in theirs, so it can't be the better.
proof fn next_is_no_better(ours: [Chain], theirs: [Chain], order: Order, at: Int) {
  require is_ranked(theirs, order), has_no_repeats(ours), is_among(ours, theirs)
  require 0 <= at < ours.size,
    at <= theirs.size,
    every i in 0..at { has_same_codes(ours[i], theirs[i]) }
  claim at < theirs.size and not is_better(ours[at], theirs[at], order)

  prove every i in at..theirs.size {
    if is_twin(ours[at], theirs[i]) { not is_better(ours[at], theirs[at], order) }
  } by {
    twins_rank_alike(ours[at], theirs[i], theirs[at], order)
  }
}

// A chain ranks the same whichever search found it.
pub proof fn twins_rank_alike(a: Chain, twin: Chain, b: Chain, order: Order) {
  require is_twin(a, twin)
  claim is_better(a, b, order) == is_better(twin, b, order)

  prove every i in 0..a.links.size { a.links[i].mismatch == twin.links[i].mismatch } by {
    overlaps_agree(
      a.links[i].overlap,
      twin.links[i].overlap,
      a.pieces[i].series,
      a.pieces[i + 1].series,
      a.frequency,
    )
  }

  prove worst_first(a) == worst_first(twin)
}

proof fn nothing_ties(a: Chain, b: Chain, order: Order) {
  claim has_same_codes(a, b) or is_better(a, b, order) or is_better(b, a, order)

  if a.joins() == b.joins() {
    if worst_first(a) != worst_first(b) { first_difference(worst_first(a), worst_first(b)) }
    last_difference(a, b, 0)
  }
}

proof fn first_difference(a: [Int], b: [Int]) {
  require a.size == b.size, a != b
  claim any i in 0..a.size { a[..i] == b[..i] and a[i] != b[i] }

  spec last = a.size - 1
  if a[..last] != b[..last] { first_difference(a[..last], b[..last]) }
}

proof fn last_difference(a: Chain, b: Chain, from: Int) {
  require a.pieces.size == b.pieces.size, 0 <= from <= a.pieces.size
  claim (every j in from..a.pieces.size { a.pieces[j].series.code == b.pieces[j].series.code })
    or any i in from..a.pieces.size {
      a.pieces[i].series.code != b.pieces[i].series.code
        and every j in i + 1..a.pieces.size { a.pieces[j].series.code == b.pieces[j].series.code }
    }

  if from < a.pieces.size { last_difference(a, b, from + 1) }
}
