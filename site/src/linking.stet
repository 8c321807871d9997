// The person's choices about how a chain is linked. They're kept out of the query, and applied to
// what the search has found, so they can't change what's offered.
import ./chain { Chain }
import ./link { Method }
import ./periods { Frequency, Period, Span }

// A wish that one edition take over from another at a later date. It's kept as the month in which
// that period starts, so it has a meaning at every frequency.
pub data Move { older: Text, newer: Text, month: Period }

pub data Linking { method: Method = :overlap, moves: List<Move> = [] }

pub fn Move.new(older: Str, newer: Str, frequency: Frequency, period: Period) -> Move {
  Move { older, newer, month: Span.single(period).convert(frequency, :monthly).first }
}

// The period in which it starts.
pub fn Move.period(self, frequency: Frequency) -> Period {
  Span.single(@month).convert(:monthly, frequency).first
}

fn Move.is_for(self, chain: Chain, seam: Int) -> Bool {
  @older == chain.pieces[seam].series.code and @newer == chain.pieces[seam + 1].series.code
}

// The period that a seam's pair of editions has been moved to, whether or not that fits.
pub fn Linking.wish(self, chain: Chain, seam: Int) -> Period? {
  (try @moves.first_where(move => move.is_for(chain, seam))).period(chain.frequency)
}

// Picking the usual period drops the move.
pub fn Linking.with_seam(self, chain: Chain, seam: Int, period: Period) -> Linking {
  var moves = @moves.filter(move => not move.is_for(chain, seam))
  if period != chain.usual_seam(seam) {
    (older, newer) = (chain.pieces[seam].series, chain.pieces[seam + 1].series)
    moves.push(Move(older.code, newer.code, chain.frequency, period))
  }

  Linking { ..self, moves }
}

// Drops the chain's moves, even those that don't fit.
pub fn Linking.with_seams_back(self, chain: Chain) -> Linking {
  var moves = @moves
  for seam in 0..chain.joins() { moves.retain(move => not move.is_for(chain, seam)) }
  Linking { ..self, moves }
}

// Moves are settled from the last seam back, so of two that clash, the earlier seam's gives way.
pub fn relink(chain: Chain, linking: Linking) -> Chain {
  var linked = chain
  for seam in reverse 0..chain.joins() {
    period = linking.wish(chain, seam) else continue
    if linked.seam_choices(seam).has(period) { linked.move_seam(seam, period) }
  }

  linked.link_by(linking.method)
  linked
}
