// The person's choices about how a chain is linked. They're kept out of the query, and applied to
// what the search has found, so they can't change what's offered.
import ./chain { Chain }
import ./link { Method }
import ./periods { Frequency, Period, Span }

// A wish that one edition take over from another at a later date. It's kept as the month in which
// that period starts, so it has a meaning at every frequency.
pub data Move { older: Text, newer: Text, month: Period }

pub data Linking { method: Method = :overlap, moves: List<Move> = [] }

pub fn Move.new(older: Str, newer: Str, frequency: Frequency, period: Period) -> Move {
  claim result.month == period * (12 / frequency.per_year)

  Move { older, newer, month: Span.single(period).convert(frequency, :monthly).first }
}

// The period in which it starts.
pub fn Move.period(self, frequency: Frequency) -> Period {
  claim result == @month / (12 / frequency.per_year)

  Span.single(@month).convert(:monthly, frequency).first
}

fn Move.is_for(self, chain: Chain, index: Int) -> Bool {
  @older == chain.pieces[index].series.code and @newer == chain.pieces[index + 1].series.code
}

// The period that a seam's pair of editions has been moved to, whether or not that fits.
pub fn Linking.wish(self, chain: Chain, index: Int) -> Period? {
  require 0 <= index < chain.joins()
  claim never panics

  (try @moves.first_where(move => move.is_for(chain, index))).period(chain.frequency)
}

// Picking the usual period drops the move.
pub fn Linking.with_seam(self, chain: Chain, index: Int, period: Period) -> Linking {
  require 0 <= index < chain.joins()
  claim result.method == @method
  claim result.wish(chain, index)
    == if period == chain.usual_seam_period(index) { none } else { some(period) }
  claim every move: Move {
    move.is_for(chain, index) or result.moves.has(move) == @moves.has(move)
  }

  var moves = @moves.filter(move => not move.is_for(chain, index))
  if period != chain.usual_seam_period(index) {
    (older, newer) = (chain.pieces[index].series, chain.pieces[index + 1].series)
    moves.push(Move(older.code, newer.code, chain.frequency, period))
  }

  Linking { ..self, moves }
}

// Drops the chain's moves, even those that don't fit.
pub fn Linking.with_seams_back(self, chain: Chain) -> Linking {
  claim result.method == @method
  claim every move: Move {
    result.moves.has(move)
      == (@moves.has(move) and not any index in 0..chain.joins() { move.is_for(chain, index) })
  }

  var moves = @moves
  for index in 0..chain.joins() { moves.retain(move => not move.is_for(chain, index)) }
  Linking { ..self, moves }
}

// Whether a seam is where it was moved to, if that fits before the next seam or the period's end,
// and otherwise where the search found it.
spec fn is_settled(linked: Chain, found: Chain, linking: Linking, index: Int) -> Bool {
  (usual, older) = (found.seam_period(index), found.pieces[index].series)
  wish = linking.wish(found, index) else usual
  fits = usual < wish <= linked.pieces[index + 1].span.last and every period: Period {
    if usual <= period <= wish { older.has_figure(found.frequency, period) }
  }

  linked.seam_period(index) == if fits { wish } else { usual }
}

// Moves are settled from the last seam back, so of two that clash, the earlier seam's gives way.
pub fn relink(chain: Chain, linking: Linking) -> Chain {
  claim never panics
  claim result.has_editions_of(chain)
  claim every i, link in result.links {
    link.follows(linking.method, chain.frequency, result.seam_period(i))
  }

  claim if chain.has_usual_seams() {
    every i in 0..chain.joins() { is_settled(result, chain, linking, i) }
  }

  var linked = chain
  for index in reverse 0..chain.joins() {
    invariant linked.has_editions_of(chain)
    invariant every i in 0..index { linked.seam_period(i) == chain.seam_period(i) }
    invariant if chain.has_usual_seams() {
      every i in index..chain.joins() { is_settled(linked, chain, linking, i) }
    }

    period = linking.wish(chain, index) else continue
    if linked.seam_choices(index).has(period) { linked.move_seam(index, period) }
  }

  linked.link_by(linking.method)
  linked
}

// However its seams have been moved, a chain still knows where the search found them.
pub proof fn the_usual_seams_are_kept(found: Chain, linking: Linking, index: Int) {
  require found.has_usual_seams(), 0 <= index < found.joins()
  claim relink(found, linking).usual_seam_period(index) == found.seam_period(index)
}
