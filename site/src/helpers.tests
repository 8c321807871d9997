// Small editions and chains, for answers that are worked out by hand or by the model.
import big { Integer }
import ./chain { Chain }
import ./changes { Change }
import ./model { Offer }
import ./periods { Frequency, Span }
import ./series { Amount, Basis, Series }

// A small edition of construction output that starts with the year `from`.
pub fn edition(
  code: Str,
  from: Int,
  figures: List<Amount?>,
  frequency: Frequency = :annual,
  basis: Basis = :constant,
) -> Series {
  first = frequency.period(from)
  Series { code, subject: :construction, basis, frequency, introduced: from, first, figures }
}

// The chain of these editions, oldest first, from the first one's start to the last one's end.
pub fn joined(editions: [Series]) -> Chain {
  newest = editions[editions.size - 1]
  span = Span { first: editions[0].first, last: newest.span().last }
  var chain = Chain.start(Frozen.of(newest), newest.frequency, span, 2) else panic("it has the end")
  for older in reverse editions[..editions.size - 1] {
    chain = chain.extend(Frozen.of(older), span.first) catch obstacle { panic("{obstacle}") }
  }

  chain
}

pub fn change_of(gain: Int, per: Int) -> Change {
  Change { gain: Integer.from_int(gain), per: Integer.from_int(per) }
}

// What a chain gives, in the model's terms.
pub fn as_offer(chain: Chain) -> Offer {
  Offer {
    codes: chain.codes(),
    rows: chain.points().map(point => model.Row {
      period: point.period,
      code: chain.pieces[point.piece].series.code,
      published: point.published,
      scale: chain.scale(point.piece),
    }),
    joins: chain.links.map(link => model.Join {
      shared: link.overlap.map(shared => Int(shared.period)),
      base: link.base.map(shared => Int(shared.period)),
      factor: link.factor,
      mismatch: link.mismatch,
    }),
    introduced: chain.newest().introduced,
  }
}
