// A chain of editions. It's built from the newest one backward, and its claims are the brief's
// rules, so the page can't get hold of a chain that breaks one.
import ./link { Link, Method, Mismatch, is_overlap, overlap, overlaps_agree }
import ./periods { Frequency, Period, Span }
import ./series { Series, Total }

// One shared period would agree with itself perfectly, whatever the two editions measured.
pub type LeastOverlap = Int where it >= 2

// An edition, and the periods that a chain takes from it.
pub data Piece { series: Frozen<Series>, span: Span }

// Why an edition can't carry a chain further back.
pub type Obstacle = other_subject | other_basis | not_older | no_figure | short_overlap(shared: Int)

pub type Chain {
  pub readonly frequency: Frequency,
  pub readonly least_overlap: LeastOverlap,
  pub readonly span: Span,
  // The oldest comes first. The seam at an `index` is between pieces[index] and the next piece, and
  // links[index] rescales the one to the other. `joins` is how many seams there are.
  pub readonly pieces: List<Piece>,
  pub readonly links: List<Link>,
}
  claim @pieces.size == @links.size + 1
  // Every period is covered exactly once, by an edition that has a figure for it.
  claim every period: Period {
    @pieces.count(piece => piece.span.has(period)) == if @span.has(period) { 1 } else { 0 }
  }
  claim every piece in @pieces { has_figures(piece.series, @frequency, piece.span) }
  // The pieces are in order of time.
  claim @pieces[0].span.first == @span.first and @pieces[@links.size].span.last == @span.last
  claim every i in 0..@links.size { @pieces[i].span.last + 1 == @pieces[i + 1].span.first }
  // Current prices are never linked to inflation-adjusted ones, nor one subject to another.
  claim every piece in @pieces {
    piece.series.basis == @pieces[0].series.basis
      and piece.series.subject == @pieces[0].series.subject
  }
  // Each join is from an older edition to a newer one, and its overlap is all that both have.
  claim every i in 0..@links.size {
    @pieces[i].series.introduced < @pieces[i + 1].series.introduced
      and @links[i].overlap.size >= @least_overlap
      and is_overlap(@links[i].overlap, @pieces[i].series, @pieces[i + 1].series, @frequency)
  }

spec fn has_figures(series: Series, frequency: Frequency, span: Span) -> Bool {
  every period: Period {
    if span.has(period) { series.has_figure(frequency, period) }
  }
}

// Whether every seam falls where the newer edition has no figure for the period before.
pub spec fn Chain.has_usual_seams(self) -> Bool {
  every i in 0..@links.size {
    not @pieces[i + 1].series.has_figure(@frequency, @pieces[i].span.last)
  }
}

// Whether each edition is used as far back as its figures go without a gap, or to `earliest`.
pub spec fn Chain.goes_back_toward(self, earliest: Period) -> Bool {
  @has_usual_seams()
    and (@span.first == earliest
      or (@span.first > earliest and not @pieces[0].series.has_figure(@frequency, @span.first - 1)))
}

// Whether `whole` ends with this chain's editions, and takes the same periods from each.
pub spec fn Chain.is_end_of(self, whole: Chain) -> Bool {
  @frequency == whole.frequency
    and @least_overlap == whole.least_overlap
    and @pieces.size <= whole.pieces.size
    and identical(@pieces, whole.pieces[whole.pieces.size - @pieces.size..])
}

// Whether `whole` ends with this chain, and has `older` just before it.
pub spec fn Chain.continues_with(self, older: Frozen<Series>, whole: Chain) -> Bool {
  @is_end_of(whole)
    and @links.size < whole.links.size
    and identical(whole.pieces[whole.links.size - @links.size - 1].series, older)
}

// Whether it joins the same editions as `other` does, over the same periods, and they agree as
// well.
pub spec fn Chain.has_editions_of(self, other: Chain) -> Bool {
  @frequency == other.frequency
    and @span == other.span
    and @pieces.size == other.pieces.size
    and (every i, piece in @pieces { identical(piece.series, other.pieces[i].series) })
    and every i, link in @links { link.mismatch == other.links[i].mismatch }
}

pub spec fn has_same_codes(a: Chain, b: Chain) -> Bool {
  a.pieces.size == b.pieces.size
    and every i, piece in a.pieces { piece.series.code == b.pieces[i].series.code }
}

pub spec fn has_no_repeats(chains: [Chain]) -> Bool {
  every later, chain in chains {
    every earlier in 0..later { not has_same_codes(chains[earlier], chain) }
  }
}

// The same chain, as two searches found it.
pub spec fn is_twin(a: Chain, b: Chain) -> Bool {
  a.frequency == b.frequency and identical(a.pieces, b.pieces)
}

// Each edition came out after all those before it, so none is used twice.
pub proof fn editions_only_get_newer(chain: Chain) {
  claim every later, piece in chain.pieces {
    every earlier in 0..later {
      chain.pieces[earlier].series.introduced < piece.series.introduced
    }
  }
}

// The edition's unbroken run of figures that ends where `wanted` does, as far as it's wanted.
fn run_back(series: Series, frequency: Frequency, wanted: Span) -> Span? {
  claim (result is none) == not series.has_figure(frequency, wanted.last)
  claim if result is some(run) {
    run.last == wanted.last and run.first >= wanted.first and has_figures(series, frequency, run)
  }

  claim if result is some(run) and run.first > wanted.first {
    not series.has_figure(frequency, run.first - 1)
  }

  if not series.has_figure(frequency, wanted.last) { return none }
  var first = wanted.last
  while first > wanted.first and series.has_figure(frequency, first - 1) { first -= 1 }
  Span { first, last: wanted.last }
}

// A chain of one edition, which supplies the end of `wanted` and as much before that as it can.
pub fn Chain.start(
  series: Frozen<Series>,
  frequency: Frequency,
  wanted: Span,
  least_overlap: LeastOverlap,
) -> Chain? {
  claim (result is none) == not series.has_figure(frequency, wanted.last)
  claim if result is some(chain) { chain.goes_back_toward(wanted.first) }

  // Any chain that ends in this edition can be started this way.
  claim every whole: Chain {
    if whole.frequency == frequency
        and whole.least_overlap == least_overlap
        and whole.span.last == wanted.last
        and whole.goes_back_toward(wanted.first)
        and identical(whole.pieces[whole.links.size].series, series) {
      result is some(chain) and chain.is_end_of(whole)
    }
  }

  span = try run_back(series, frequency, wanted)
  Chain { frequency, least_overlap, span, pieces: [Piece { series, span }], links: [] }
}

pub fn Chain.oldest(self) -> read Series { @pieces[0].series }

pub fn Chain.newest(self) -> read Series { @pieces[@links.size].series }

pub fn Chain.joins(self) -> Int {
  claim result == @pieces.size - 1

  @links.size
}

// The period in which the newer edition takes over at a seam.
pub fn Chain.seam_period(self, index: Int) -> Period { @pieces[index + 1].span.first }

// A chain is only as good as its weakest seam.
pub fn Chain.worst_mismatch(self) -> Mismatch {
  claim every link in @links { link.mismatch <= result }
  claim if @links.is_empty() {
    result == 0
  } else {
    any link in @links { link.mismatch == result }
  }

  @links.map(link => link.mismatch).max() else 0
}

pub fn Chain.codes(self) -> List<Text> { @pieces.map(piece => piece.series.code) }

// Puts an older edition in front, to supply as much as it can of the periods back to `earliest`.
pub fn Chain.extend(self, older: Frozen<Series>, earliest: Period) -> Chain {
  require earliest < @span.first
  proved require @goes_back_toward(earliest)
  claim if succeeds {
    result.frequency == @frequency
      and result.least_overlap == @least_overlap
      and earliest <= result.span.first < @span.first
      and result.goes_back_toward(earliest)
      and result.span.last == @span.last
      and identical(result.pieces[0].series, older)
      and identical(result.pieces[1..], @pieces)
  }

  // It's only refused if no chain could have this edition next.
  claim every whole: Chain {
    if @continues_with(older, whole) and whole.goes_back_toward(earliest) {
      succeeds and result.is_end_of(whole)
    }
  }

  newer = @oldest()
  if older.subject != newer.subject { fail Obstacle.other_subject }
  span = run_back(older, @frequency, Span { first: earliest, last: @span.first - 1 })
    else fail Obstacle.no_figure
  if older.basis != newer.basis { fail Obstacle.other_basis }
  if older.introduced >= newer.introduced { fail Obstacle.not_older }
  shared = overlap(older, newer, @frequency)

  // Any chain that joins these two rests on this same overlap, so it can't be too short for them.
  prove every whole: Chain {
    if @continues_with(older, whole) { shared.size >= @least_overlap }
  } by {
    spec at = whole.links.size - @links.size - 1
    overlaps_agree(shared, whole.links[at].overlap, older, newer, @frequency)
  }

  if shared.size < @least_overlap { fail Obstacle.short_overlap(shared.size) }

  Chain {
    ..self,
    span: Span { first: span.first, last: @span.last },
    pieces: [Piece { series: older, span }] + @pieces,
    links: [Link(shared)] + @links,
  }
}

// Where a seam falls unless it's moved, which is as far back as the newer edition goes unbroken.
pub fn Chain.usual_seam_period(self, index: Int) -> Period {
  require 0 <= index < @joins()
  spec newer = @pieces[index + 1].series
  claim @span.first <= result <= @seam_period(index)
  claim every period: Period {
    if result <= period <= @seam_period(index) { newer.has_figure(@frequency, period) }
  }

  claim result == @span.first or not newer.has_figure(@frequency, result - 1)

  wanted = Span { first: @span.first, last: @seam_period(index) }
  run = run_back(@pieces[index + 1].series, @frequency, wanted) else panic("it supplies the seam")
  run.first
}

// Whether a seam could be in `period`. It's the usual one, or a later one that the older edition
// reaches without a gap, and it leaves both editions something to supply.
pub spec fn Chain.can_take_over(self, index: Int, period: Period) -> Bool {
  (older, newer) = (@pieces[index], @pieces[index + 1])
  older.span.first < period <= newer.span.last
    and period >= @usual_seam_period(index)
    and (period <= newer.span.first or every other: Period {
      if newer.span.first <= other <= period { older.series.has_figure(@frequency, other) }
    })
}

// The periods in which the newer edition can take over, with the other seams where they are.
pub fn Chain.seam_choices(self, index: Int) -> Span {
  require 0 <= index < @joins()
  claim every period: Period { result.has(period) == @can_take_over(index, period) }

  (older, newer) = (@pieces[index], @pieces[index + 1])
  var last = newer.span.first
  while last < newer.span.last
      and older.series.has_figure(@frequency, last)
      and older.series.has_figure(@frequency, last + 1) {
    last += 1
  }

  Span { first: max(@usual_seam_period(index), older.span.first + 1), last }
}

// Has the newer edition take over in `period`. The factors stay as they are until `link_by`.
pub fn Chain.move_seam(edit self, index: Int, period: Period) {
  require 0 <= index < @joins(), @seam_choices(index).has(period)
  claim @has_editions_of(old self) and @seam_period(index) == period
  claim every i in 0..@joins() { i == index or @seam_period(i) == (old self).seam_period(i) }

  @pieces[index].span.last = period - 1
  @pieces[index + 1].span.first = period
}

// Takes every factor by `method`, at the seams as they stand.
pub fn Chain.link_by(edit self, method: Method) {
  claim @has_editions_of(old self) and identical(@pieces, old @pieces)
  claim every i, link in @links { link.follows(method, @frequency, @seam_period(i)) }

  @links =
    List.filled_by(@joins(), index => @links[index].by(method, @frequency, @seam_period(index)))
}

// What a piece's figures are multiplied by, to put them on the newest edition's scale.
pub fn Chain.scale(self, piece: Int) -> F64 {
  require 0 <= piece <= @joins()
  claim identical(result, product_of_factors(@links[piece..]))

  var scale = 1.0
  for link in reverse @links[piece..] { scale *= link.factor }
  scale
}

spec fn product_of_factors(links: [Link]) -> F64 {
  first = links.first() else return 1.0
  product_of_factors(links[1..]) * first.factor
}

// The newest edition is left as it was published, and each other is first brought to the level of
// the one after it, and then goes wherever that one does.
pub proof fn scales_follow_the_links(chain: Chain) {
  claim chain.scale(chain.joins()) == 1.0
  claim every i, link in chain.links { identical(chain.scale(i), chain.scale(i + 1) * link.factor) }
}

// One period of the linked series. `published` is the edition's own figure, before rescaling.
pub data Point { period: Period, piece: Int, published: Total, linked: F64 }

// The linked series, which is what the page plots, lists and saves.
pub fn Chain.points(self) -> List<Point> {
  claim never panics
  claim result.size == @span.length()
  claim every i, point in result {
    point.period == @span.first + i
      and @pieces[point.piece].span.has(point.period)
      and @pieces[point.piece].series.figure(@frequency, point.period) == point.published
      and identical(point.linked, F64(point.published) * @scale(point.piece))
  }

  List.filled_by(@span.length(), i => @point(@span.first + i))
}

fn Chain.point(self, period: Period) -> Point {
  require @span.has(period)

  prove @pieces.count(it => it.span.has(period)) == 1
  piece = @pieces.find_where(it => it.span.has(period)) else panic("every period has a piece")
  published =
    @pieces[piece].series.figure(@frequency, period) else panic("a piece has all its figures")
  Point { period, piece, published, linked: F64(published) * @scale(piece) }
}
