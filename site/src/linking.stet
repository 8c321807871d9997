// The person's choices about how a chain is linked. They're kept out of the query, and applied to
// what the search has found, so they can't change what's offered.
import ./chain { Chain }
import ./link { Method }
import ./periods { Frequency, Period, Span }

// A wish that one edition take over from another at a later date. It's kept as the month in which
// that period starts, so it has a meaning at every frequency.
pub data Move { older: Text, newer: Text, month: Period }

pub data Linking { method: Method = :overlap, moves: List<Move> = [] }

pub fn Move.new(older: Str, newer: Str, frequency: Frequency, period: Period) -> Move {
  claim result.month == period * (12 / frequency.per_year)

  Move { older, newer, month: Span.single(period).convert(frequency, :monthly).first }
}

// The period in which it starts.
pub fn Move.period(self, frequency: Frequency) -> Period {
  claim result == @month / (12 / frequency.per_year)

  Span.single(@month).convert(:monthly, frequency).first
}

fn Move.is_for(self, chain: Chain, seam: Int) -> Bool {
  @older == chain.pieces[seam].series.code and @newer == chain.pieces[seam + 1].series.code
}

// The period that a seam's pair of editions has been moved to, whether or not that fits.
pub fn Linking.wish(self, chain: Chain, seam: Int) -> Period? {
  require 0 <= seam < chain.joins()
  claim never panics

  (try @moves.first_where(move => move.is_for(chain, seam))).period(chain.frequency)
}

// Picking the usual period drops the move.
pub fn Linking.with_seam(self, chain: Chain, seam: Int, period: Period) -> Linking {
  require 0 <= seam < chain.joins()
  claim result.method == @method
  claim result.wish(chain, seam)
    == if period == chain.usual_seam(seam) { none } else { some(period) }
  claim every move: Move {
    move.is_for(chain, seam) or result.moves.has(move) == @moves.has(move)
  }

  var moves = @moves.filter(move => not move.is_for(chain, seam))
  if period != chain.usual_seam(seam) {
    (older, newer) = (chain.pieces[seam].series, chain.pieces[seam + 1].series)
    moves.push(Move(older.code, newer.code, chain.frequency, period))
  }

  Linking { ..self, moves }
}

// Drops the chain's moves, even those that don't fit.
pub fn Linking.with_seams_back(self, chain: Chain) -> Linking {
  claim result.method == @method
  claim every move: Move {
    result.moves.has(move)
      == (@moves.has(move) and not any seam in 0..chain.joins() { move.is_for(chain, seam) })
  }

  var moves = @moves
  for seam in 0..chain.joins() { moves.retain(move => not move.is_for(chain, seam)) }
  Linking { ..self, moves }
}

// Whether a seam is where it was moved to, if that fits before the next seam or the period's end,
// and otherwise where the search found it.
spec fn is_settled(linked: Chain, found: Chain, linking: Linking, seam: Int) -> Bool {
  (usual, older) = (found.seam(seam), found.pieces[seam].series)
  wish = linking.wish(found, seam) else usual
  fits = usual < wish <= linked.pieces[seam + 1].span.last and every period: Period {
    if usual <= period <= wish { older.has_figure(found.frequency, period) }
  }

  linked.seam(seam) == if fits { wish } else { usual }
}

// Moves are settled from the last seam back, so of two that clash, the earlier seam's gives way.
pub fn relink(chain: Chain, linking: Linking) -> Chain {
  claim never panics
  claim result.has_editions_of(chain)
  claim every i, link in result.links {
    link.follows(linking.method, chain.frequency, result.seam(i))
  }

  claim if chain.has_usual_seams() {
    every i in 0..chain.joins() { is_settled(result, chain, linking, i) }
  }

  var linked = chain
  for seam in reverse 0..chain.joins() {
    invariant linked.has_editions_of(chain)
    invariant every i in 0..seam { linked.seam(i) == chain.seam(i) }
    invariant if chain.has_usual_seams() {
      every i in seam..chain.joins() { is_settled(linked, chain, linking, i) }
    }

    period = linking.wish(chain, seam) else continue
    if linked.seam_choices(seam).has(period) { linked.move_seam(seam, period) }
  }

  linked.link_by(linking.method)
  linked
}

// However its seams have been moved, a chain still knows where the search found them.
pub proof fn the_usual_seams_are_kept(found: Chain, linking: Linking, seam: Int) {
  require found.has_usual_seams(), 0 <= seam < found.joins()
  claim relink(found, linking).usual_seam(seam) == found.seam(seam)
}
