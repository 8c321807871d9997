// The lines that a chart of a chain draws.
import ./band { Bounds }
import ./chain { Chain }
import ./changes { rough_yearly_change }
import ./plot { Mark }

pub table Mode | title: Str {
  linked       | "Linked"
  published    | "As published"
  growth       | "Growth"
  compare      | "Compare"
}

// One edition's lines: the figures that the chain uses, and all that it has in the same years.
pub data Trace { used: List<Mark>, available: List<Mark> }

// The whole chain as a single line.
pub fn whole_line(chain: Chain, mode: Mode) -> List<Mark> {
  points = chain.points()
  var marks = List<Mark>()
  for index, point in points {
    value = match mode {
      :linked | :compare => point.linked
      :published => F64(point.published)
      :growth => rough_yearly_change(points, index, chain.frequency.per_year) else continue
    }

    marks.push(Mark { period: point.period, value })
  }

  marks
}

// There's a trace for each piece, in the same order.
pub fn traces(chain: Chain, mode: Mode) -> List<Trace> {
  line = whole_line(chain, mode)
  List.filled_by(chain.pieces.size, piece => Trace {
    used: line.filter(mark => chain.pieces[piece].span.has(mark.period)),
    available: match mode {
      :linked => edition_line(chain, piece, chain.scale(piece))
      :published => edition_line(chain, piece, 1.0)
      :growth | :compare => []
    },
  })
}

fn edition_line(chain: Chain, piece: Int, scale: F64) -> List<Mark> {
  var marks = List<Mark>()
  for period in chain.span.first..=chain.span.last {
    figure = chain.pieces[piece].series.figure(chain.frequency, period) else continue
    marks.push(Mark { period, value: F64(figure) * scale })
  }

  marks
}

// The way round a band: forward along its top, and back along its bottom.
pub fn outline(bounds: [Bounds]) -> List<Mark> {
  bounds.map(it => Mark { period: it.period, value: it.highest })
    + bounds.reversed().map(it => Mark { period: it.period, value: it.lowest })
}

// Colors are counted from the newest edition, so that it has the same one in every chain.
pub fn hue(chain: Chain, piece: Int) -> Int { chain.joins() - piece }
