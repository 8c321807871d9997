// How far the finalists differ. This only reads them, so comparing can't change one.
import ./chain { Chain, Point, scales_follow_the_links }
import ./periods { Period }

// The band in one period, in the open finalist's unit.
pub data Bounds { period: Period, lowest: F64, highest: F64 }

// Whether `other` is another finalist, with every edition on the open one's price basis.
spec fn is_compared(other: Chain, open: Chain) -> Bool {
  other.codes() != open.codes() and every theirs in other.pieces {
    every ours in open.pieces { theirs.series.basis == ours.series.basis }
  }
}

spec fn figure(chain: Chain, index: Int) -> F64 { chain.points()[index].linked }

spec fn last_figure(chain: Chain) -> F64 { figure(chain, chain.span.length() - 1) }

spec fn leveled(chain: Chain, index: Int, level: F64) -> F64 {
  figure(chain, index) * (level / last_figure(chain))
}

// Whether the open finalist, or one that's compared with it, comes to `value` in a period.
spec fn is_reached(value: F64, index: Int, open: Chain, finalists: [Chain]) -> Bool {
  identical(value, figure(open, index)) or any other in finalists {
    is_compared(other, open) and identical(value, leveled(other, index, last_figure(open)))
  }
}

// The finalists that the open one is compared with. Bringing one to its level links the two, so
// those on the other price basis are left out.
pub fn rivals(open: Chain, finalists: [Chain]) -> List<Chain> {
  claim every rival in result {
    is_compared(rival, open) and any other in finalists { identical(other, rival) }
  }

  claim every other in finalists {
    if is_compared(other, open) {
      any rival in result { identical(other, rival) }
    }
  }

  finalists.filter(other => {
    other.newest().basis == open.newest().basis and other.codes() != open.codes()
  })
}

// A chain's linked figures, all multiplied by the ratio that takes the last one to `level`.
fn at_level(chain: Chain, level: F64) -> List<F64> {
  proved require 1.0 <= level <= 1.2e10
  claim result.size == chain.span.length()
  claim every i, value in result { value >= 0.0 and identical(value, leveled(chain, i, level)) }

  proof figures_are_numbers(chain)
  points = chain.points()
  ratio = level / points[points.size - 1].linked
  prove every point in points { point.linked * ratio >= 0.0 } by {
    product_is_a_number(point.linked, ratio)
  }

  points.map(point => point.linked * ratio)
}

fn bounds_at(own: Point, lines: [List<F64>], index: Int) -> Bounds {
  proved require own.linked >= 0.0
  proved require every line in lines { 0 <= index < line.size and line[index] >= 0.0 }
  claim result.period == own.period and result.lowest <= own.linked <= result.highest
  claim every line in lines { result.lowest <= line[index] <= result.highest }
  claim identical(result.lowest, own.linked)
    or any line in lines { identical(result.lowest, line[index]) }
  claim identical(result.highest, own.linked)
    or any line in lines { identical(result.highest, line[index]) }

  var lowest = own.linked, highest = own.linked
  for line in lines {
    if line[index] < lowest { lowest = line[index] }
    if line[index] > highest { highest = line[index] }
  }

  Bounds { period: own.period, lowest, highest }
}

// The lowest and highest figure for each period. It's empty if there's no other to compare.
pub fn band(open: Chain, finalists: [Chain]) -> List<Bounds> {
  require finalists.all(other => other.frequency == open.frequency and other.span == open.span)
  spec has_rival = any other in finalists { is_compared(other, open) }
  claim result.size == if has_rival { open.span.length() } else { 0 }
  claim every i, bounds in result { bounds.period == open.span.first + i }

  // The open finalist's own figure is never outside it, and nor is any other's.
  claim every i, bounds in result { bounds.lowest <= figure(open, i) <= bounds.highest }
  claim every i, bounds in result {
    every other in finalists {
      if is_compared(other, open) {
        bounds.lowest <= leveled(other, i, last_figure(open)) <= bounds.highest
      }
    }
  }

  // It's no wider than they are, so nothing on the other price basis sets an edge.
  claim every i, bounds in result {
    is_reached(bounds.lowest, i, open, finalists) and is_reached(bounds.highest, i, open, finalists)
  }

  others = rivals(open, finalists)
  if others.is_empty() { return [] }
  proof figures_are_numbers(open)
  points = open.points()
  lines = others.map(other => at_level(other, points[points.size - 1].linked))
  List.filled_by(points.size, index => bounds_at(points[index], lines, index))
}

// No figure is a NaN, which would be neither inside a band nor outside it. The last is as it was
// published, so it's safe to divide by.
proof fn figures_are_numbers(chain: Chain) {
  claim every point in chain.points() { point.linked >= 0.0 }
  claim 1.0 <= last_figure(chain) <= 1.2e10

  prove every piece in 0..=chain.joins() { chain.scale(piece) >= 0.0 } by {
    scale_is_a_number(chain, piece)
  }

  prove chain.points()[chain.span.length() - 1].piece == chain.joins()
}

proof fn scale_is_a_number(chain: Chain, piece: Int) {
  require 0 <= piece <= chain.joins()
  claim chain.scale(piece) >= 0.0

  if piece < chain.joins() {
    scale_is_a_number(chain, piece + 1)
    scales_follow_the_links(chain)
    product_is_a_number(chain.scale(piece + 1), chain.links[piece].factor)
  }
}

proof fn product_is_a_number(value: F64, ratio: F64) {
  require value >= 0.0, 1e-20 <= ratio <= 1e20
  claim value * ratio >= 0.0
}

// In the last period, both edges are the open finalist's figure, to 14 digits.
pub proof fn the_band_closes(open: Chain, finalists: [Chain]) {
  require every other in finalists {
    other.frequency == open.frequency and other.span == open.span
  }

  spec level = last_figure(open)
  claim if band(open, finalists).last() is some(bounds) {
    (bounds.lowest - level).abs() <= level * 1e-14
      and (bounds.highest - level).abs() <= level * 1e-14
  }

  figures_are_numbers(open)
  prove every other in finalists {
    (leveled(other, open.span.length() - 1, level) - level).abs() <= level * 1e-14
  } by {
    figures_are_numbers(other)
    a_ratio_reaches_its_level(last_figure(other), level)
  }
}

proof fn a_ratio_reaches_its_level(own: F64, level: F64) {
  require 1.0 <= own <= 1.2e10, 1.0 <= level <= 1.2e10
  claim (own * (level / own) - level).abs() <= level * 1e-14
}
