// How far the finalists differ. This only reads them, so comparing can't change one.
import ./chain { Chain }
import ./periods { Period }

// The band in one period, in the open finalist's unit.
pub data Bounds { period: Period, lowest: F64, highest: F64 }

// The finalists that the open one is compared with. Bringing one to its level links the two, so
// those on the other price basis are left out.
pub fn rivals(open: Chain, finalists: [Chain]) -> List<Chain> {
  finalists.filter(other => {
    other.newest().basis == open.newest().basis and other.codes() != open.codes()
  })
}

// A chain's linked figures, all multiplied by the ratio that takes the last one to `level`.
fn at_level(chain: Chain, level: F64) -> List<F64> {
  points = chain.points()
  ratio = level / points[points.size - 1].linked
  points.map(point => point.linked * ratio)
}

// The lowest and highest figure for each period. It's empty if there's no other to compare.
pub fn band(open: Chain, finalists: [Chain]) -> List<Bounds> {
  require finalists.all(other => other.frequency == open.frequency and other.span == open.span)

  others = rivals(open, finalists)
  if others.is_empty() { return [] }
  points = open.points()
  lines = others.map(other => at_level(other, points[points.size - 1].linked))
  List.filled_by(points.size, index => {
    var lowest = points[index].linked, highest = points[index].linked
    for line in lines {
      lowest = min(lowest, line[index])
      highest = max(highest, line[index])
    }

    Bounds { period: points[index].period, lowest, highest }
  })
}
