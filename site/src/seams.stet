// The seams of a chain, as the chart, the cards, the figures and the source note all give them.
import ./chain { Chain }
import ./periods { Period, Span }

// Where one piece gives way to the next.
pub data Seam {
  key letter: Text,
  // Its place in the chain, from the oldest. The chain's link at this index is made here.
  index: Int,
  // The first period that the newer piece supplies.
  period: Period,
  overlap: Span,
  // It spans the periods that the factor rests on.
  base: Span,
}

pub fn seams(chain: Chain) -> List<Seam> {
  // There's one for each change of edition, and no other.
  claim result.size == chain.pieces.size - 1
  claim every i, seam in result { seam.index == i }
  claim every i, seam in result {
    chain.pieces[i].span.last == seam.period - 1 and chain.pieces[i + 1].span.has(seam.period)
  }

  claim every i, seam in result {
    every shared in chain.links[i].overlap { seam.overlap.has(shared.period) }
  }

  List.filled_by(chain.joins(), index => {
    (shared, base) = (chain.links[index].overlap, chain.links[index].base)
    prove every later in 0..shared.size {
      every earlier in 0..=later { shared[earlier].period <= shared[later].period }
    }

    Seam {
      letter: "{Char(u8('A' + index))}",
      index,
      period: chain.seam_period(index),
      overlap: Span { first: shared[0].period, last: shared[shared.size - 1].period },
      base: Span { first: base[0].period, last: base[base.size - 1].period },
    }
  })
}
