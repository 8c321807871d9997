// Changes on the period or the year before, and the step that a seam makes up. Any that's written
// out is an exact fraction, since floats could round a half either way, and so show two equal
// changes a tenth apart.
import big { Integer }
import ./chain { Chain, Point }
import ./link { has_run }
import ./periods { Period }
import ./series { Total }

// The fraction `gain / per`, so a rise of 3% is 3 per 100. A year may have several seams, whose
// factors together could outgrow an i128.
pub data Change { gain: Integer, per: Integer } where per.sign() > 0

// A finalist only shows a step of at least this many tenths of a point.
const notable_tenths = 10

// How many of `parts` to the whole it comes to, with a half going away from zero.
fn Change.rounded(self, parts: Int) -> Integer {
  require parts > 0
  spec gain = @gain.value()
  spec per = @per.value()
  spec size = result.value().abs()
  claim (2 * size - 1) * per <= 2 * parts * gain.abs() < (2 * size + 1) * per
  claim size == 0 or (result.value() < 0) == (gain < 0)

  @gain.mul_int(parts).div_rounded(@per, :half_up) else panic("`per` is positive")
}

// In tenths of a percent, or of a point.
pub fn Change.tenths(self) -> i128 {
  claim result == @rounded(1000).value()

  tenths = @rounded(1000)
  size = tenths.abs().to_i128() else panic("no step is that large")
  if tenths.negative { -size } else { size }
}

// In percent or in points, rounded so that it can be printed with this many decimals.
pub fn Change.percent(self, decimals: Int) -> F64 {
  parts = 10.pow(decimals)
  (@rounded(100 * parts).to_float() else panic("no change is that large")) / F64(parts)
}

// Near enough to tell which of two steps is the larger.
fn Change.share(self) -> F64 {
  @gain.divide_to_float(@per) else panic("no step is that large")
}

fn Change.minus(self, other: Change) -> Change {
  Change { gain: @gain.mul(other.per).sub(other.gain.mul(@per)), per: @per.mul(other.per) }
}

fn between(before: Integer, after: Integer) -> Change {
  Change { gain: after.sub(before), per: before }
}

// A piece's own figure, for a period that the chain takes from it.
fn supplied(chain: Chain, piece: Int, period: Period) -> Integer {
  require chain.pieces[piece].span.has(period)

  figure = chain.pieces[piece].series.figure(chain.frequency, period)
  Integer.from_int(figure else panic("a piece has all its figures"))
}

// The linked series' change on the period before. It's none unless the chain has both.
pub fn period_change(chain: Chain, period: Period) -> Change? {
  change_on(chain, period - 1, period)
}

// The same, on the period a year before.
pub fn yearly_change(chain: Chain, period: Period) -> Change? {
  change_on(chain, period - chain.frequency.per_year, period)
}

// `yearly_change` in percent, from the linked figures' floats. It's quicker, and near enough to
// draw and to sort by, but it's never written out.
pub fn rough_yearly_change(points: [Point], index: Int, per_year: Int) -> F64? {
  before = try points.get(index - per_year)
  100.0 * (points[index].linked / before.linked - 1.0)
}

// Only the factors of the seams between the two periods count, since later ones rescale both alike.
fn change_on(chain: Chain, earlier: Int, later: Period) -> Change? {
  from = try chain.pieces.find_where(it => it.span.has(earlier))
  to = try chain.pieces.find_where(it => it.span.has(later))
  var before = supplied(chain, from, earlier), after = supplied(chain, to, later)
  spec unscaled = (before.value(), after.value())
  for done, link in chain.links[from..to] {
    // The claim of `seam_change` only needs the first pass.
    invariant if done == 0 { (before.value(), after.value()) == unscaled }
    invariant if done == 1 {
      before.value() == unscaled.0 * chain.links[from].totals.newer
        and after.value() == unscaled.1 * chain.links[from].totals.older
    }

    before = before.mul_int(link.totals.newer)
    after = after.mul_int(link.totals.older)
  }

  between(before, after)
}

// The linked series' change at a seam, where it always has one.
pub fn seam_change(chain: Chain, index: Int) -> Change {
  require 0 <= index < chain.joins()
  spec period = chain.seam_period(index)
  spec totals = chain.links[index].totals
  spec before = supplied(chain, index, period - 1).value() * totals.newer
  spec after = supplied(chain, index + 1, period).value() * totals.older
  claim result.gain.value() == after - before and result.per.value() == before

  // The two periods are in the pieces on either side, so just this seam's link is between them.
  prove chain.span.has(period - 1) and chain.span.has(period)
  prove chain.pieces.find_where(it => it.span.has(period - 1)) == index
    and chain.pieces.find_where(it => it.span.has(period)) == index + 1
  period_change(chain, chain.seam_period(index))
    else panic("an edition supplies each side of a seam")
}

// The older edition's own change at a seam. It's none if that edition lacks the seam's period.
pub fn older_change(chain: Chain, index: Int) -> Change? {
  require 0 <= index < chain.joins()

  period = chain.seam_period(index)
  after = try chain.pieces[index].series.figure(chain.frequency, period)
  between(supplied(chain, index, period - 1), Integer.from_int(after))
}

// The linked series' change at a seam, less the older edition's own.
pub fn step(chain: Chain, index: Int) -> Change? {
  require 0 <= index < chain.joins()
  claim (result is none)
    == not chain.pieces[index].series.has_figure(chain.frequency, chain.seam_period(index))
  claim if result is some(size) {
    older_change(chain, index) is some(own) and is_difference(size, seam_change(chain, index), own)
  }

  seam_change(chain, index).minus(try older_change(chain, index))
}

// Whether `rest` is exactly `a` less `b`.
spec fn is_difference(rest: Change, a: Change, b: Change) -> Bool {
  (a_per, b_per) = (a.per.value(), b.per.value())
  rest.gain.value() * a_per * b_per
    == (a.gain.value() * b_per - b.gain.value() * a_per) * rest.per.value()
}

// The largest known step, up or down, if it rounds to a point or more.
pub fn notable_step(chain: Chain) -> Change? {
  claim if result is some(shown) {
    shown.tenths().abs() >= 10 and any index in 0..chain.joins() { step(chain, index) == shown }
  }

  claim every index in 0..chain.joins() {
    if step(chain, index) is some(size) and size.tenths().abs() >= 10 {
      result is some(shown) and shown.tenths().abs() >= size.tenths().abs()
    }
  }

  known = List.filled_by(chain.joins(), index => step(chain, index)).filter_map(size => size)
  most = try known.map(size => size.tenths().abs()).max()
  if most < notable_tenths { return none }
  known.filter(size => size.tenths().abs() == most).max_by(size => size.share().abs())
}

// Linked by one period, no seam makes up growth. `relink` claims what these require, for any moves.
pub proof fn one_period_leaves_no_step(chain: Chain, index: Int) {
  require 0 <= index < chain.joins()
  require chain.links[index].follows(:period, chain.frequency, chain.seam_period(index))
  claim if step(chain, index) is some(size) { size.gain.value() == 0 }

  one_period_is_the_seams(chain, index)
}

// The same holds of the figures that are drawn and saved, as nearly as floats can. The limits on
// the later factors' product keep every value in the range where the prover can follow rounding.
pub proof fn one_period_keeps_the_growth(chain: Chain, index: Int) {
  require 0 <= index < chain.joins(), 1e-20 <= chain.scale(index + 1) <= 1e20
  require chain.links[index].follows(:period, chain.frequency, chain.seam_period(index))

  spec at = chain.seam_period(index) - chain.span.first
  claim if chain.pieces[index].series.figure(chain.frequency, chain.seam_period(index))
      is some(own) {
    grows_like(chain.points()[at - 1], chain.points()[at], own)
  }

  one_period_is_the_seams(chain, index)
  prove chain.span.has(chain.seam_period(index)) and chain.span.has(chain.seam_period(index) - 1)
  (before, after) = (chain.points()[at - 1], chain.points()[at])
  prove before.piece == index and after.piece == index + 1
  if chain.pieces[index].series.figure(chain.frequency, chain.seam_period(index)) is some(own) {
    rescaling_keeps_a_ratio(before, after, own, chain.scale(index + 1))
  }
}

// Whether the linked figures grow as `before.published` does to `own`, to 14 digits.
spec fn grows_like(before: Point, after: Point, own: Total) -> Bool {
  expected = before.linked * F64(own)
  (after.linked * F64(before.published) - expected).abs() <= expected * 1e-14
}

proof fn rescaling_keeps_a_ratio(before: Point, after: Point, own: Total, scale: F64) {
  require 1e-20 <= scale <= 1e20, identical(after.linked, F64(after.published) * scale)
  require identical(
    before.linked,
    F64(before.published) * (scale * (F64(after.published) / F64(own))),
  )
  claim grows_like(before, after, own)

  (first, newer, older) = (F64(before.published), F64(after.published), F64(own))
  spec ratio = newer / older
  prove 1.0 <= first <= 1.2e10 and 1.0 <= newer <= 1.2e10 and 1.0 <= older <= 1.2e10
  prove 1e-11 <= ratio <= 1e11
  prove (ratio * older - newer).abs() <= newer * 1e-15
  prove ((scale * ratio) * older - newer * scale).abs() <= (newer * scale) * 2e-15
  prove ((first * (scale * ratio)) * older - ((scale * ratio) * older) * first).abs()
    <= (((scale * ratio) * older) * first) * 1e-15
  prove (((scale * ratio) * older) * first - (newer * scale) * first).abs()
    <= ((newer * scale) * first) * 4e-15
}

proof fn one_period_is_the_seams(chain: Chain, index: Int) {
  require 0 <= index < chain.joins()
  require chain.links[index].follows(:period, chain.frequency, chain.seam_period(index))

  spec link = chain.links[index]
  claim if chain.pieces[index].series.figure(chain.frequency, chain.seam_period(index))
      is some(own) {
    link.totals.older == own
      and chain.pieces[index + 1].series.figure(chain.frequency, chain.seam_period(index))
        == link.totals.newer
  }

  if chain.pieces[index].series.has_figure(chain.frequency, chain.seam_period(index)) {
    prove any shared in link.overlap { shared.period == chain.seam_period(index) }
    prove has_run(link.overlap, chain.seam_period(index), 1)
    prove link.base.size == 1 and link.base[0].period == chain.seam_period(index)
  }
}
