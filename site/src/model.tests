// A slow, plain search to compare the real one with. It's written from the brief and README.md,
// and calls none of the code that it checks.
import ./link { Method }
import ./linking { Linking }
import ./periods { Frequency }
import ./query { Query }
import ./series { Series }

// One period of a linked series.
pub data Row { period: Int, code: Text, published: Int, scale: F64 }

pub data Join { shared: List<Int>, base: List<Int>, factor: F64, mismatch: Int }

// The lists have the oldest first.
pub data Offer { codes: List<Text>, rows: List<Row>, joins: List<Join>, introduced: Int }

// An edition, with a total for each whole period at the frequency that's wanted.
data Edition { series: Series, totals: Map<Int, Int> }

fn totals(series: Series, frequency: Frequency) -> Map<Int, Int> {
  (own_length, length) = (12 / series.frequency.per_year, 12 / frequency.per_year)
  var sums = Map<Int, Int>(), months = Map<Int, Int>()
  for index, figure in series.figures {
    period = (series.first + index) * own_length / length
    sums.get_or_insert(period, 0) += figure else continue
    months.get_or_insert(period, 0) += own_length
  }

  sums.retain((period, _) => months.get(period) == length)
  sums
}

fn least_overlap(query: Query) -> Int {
  (pick, length) = (query.overlap, 12 / query.frequency.per_year)
  if pick.frequency == query.frequency { return pick.count }
  is_two_years = pick.frequency == :annual and pick.count == 2
  months = if is_two_years { 12 } else { pick.count * 12 / pick.frequency.per_year }
  longest = if query.frequency == :annual { 60 } else { 36 }
  offered = [3, 6, 12, 24, 36, 48, 60].filter(it => 2 * length <= it <= longest)
  (offered.first_where(it => it >= months) else longest) / length
}

fn join(older: Edition, newer: Edition, query: Query) -> Join? {
  var shared = List<Int>(), pairs = List<(Int, Int)>()
  for period, total in older.totals {
    pairs.push((total, newer.totals.get(period) else continue))
    shared.push(period)
  }

  can_join = older.series.basis == newer.series.basis
    and older.series.introduced < newer.series.introduced
    and shared.size >= least_overlap(query)
  if not can_join { return none }

  (before, after) = (pairs.sum(pair => pair.0), pairs.sum(pair => pair.1))
  gaps = pairs.sum(pair => (pair.0 * after - pair.1 * before).abs())
  mismatch = gaps.mul_div(10_000, before * after, :half_up) else panic("the figures are small")
  Join { shared, base: shared, factor: F64(after) / F64(before), mismatch }
}

// Walks back through the wanted periods, and moves to the next edition whenever one has no figure.
fn offer(newest_first: [read Edition], query: Query) -> Offer? {
  var at = 0, scale = 1.0, rows = List<Row>(), joins = List<Join>()
  for period in reverse query.span.first..=query.span.last {
    if not newest_first[at].totals.has(period) {
      if period == query.span.last or at + 1 == newest_first.size { return none }
      at += 1
      next = try join(newest_first[at], newest_first[at - 1], query)
      scale *= next.factor
      joins.push(next)
    }

    published = try newest_first[at].totals.get(period)
    rows.push(Row { period, code: newest_first[at].series.code, published, scale })
  }

  if at + 1 < newest_first.size { return none }
  Offer {
    codes: newest_first.map(edition => edition.series.code).reversed(),
    rows: rows.reversed(),
    joins: joins.reversed(),
    introduced: newest_first[0].series.introduced,
  }
}

// What can set one offer above another.
pub type Ground = joins | worst_seam | other_seam | year | code

// The first thing that tells two offers apart, and whether it favors this one.
pub fn Offer.against(self, other: Offer, query: Query) -> (Ground, Bool)? {
  (ours, theirs) = (@seams(), other.seams())
  (our_worst, their_worst) = (ours.last() else 0, theirs.last() else 0)
  if query.order == :agreement and our_worst != their_worst {
    return (:worst_seam, our_worst < their_worst)
  }

  if ours.size != theirs.size { return (:joins, ours.size < theirs.size) }
  if our_worst != their_worst { return (:worst_seam, our_worst < their_worst) }
  for i in reverse 0..ours.size {
    if ours[i] != theirs[i] { return (:other_seam, ours[i] < theirs[i]) }
  }

  if @introduced != other.introduced { return (:year, @introduced > other.introduced) }
  for i, code in reverse @codes {
    if code != other.codes[i] { return (:code, code < other.codes[i]) }
  }

  none
}

// The worst is last.
fn Offer.seams(self) -> List<Int> { @joins.map(join => join.mismatch).sorted() }

// Tries every subset of the editions that fit the query. The best offer comes first.
pub fn offers(catalog: [Frozen<Series>], query: Query) -> List<Offer> {
  fitting = catalog
    .filter(series => series.subject == query.subject and not query.left_out.has(series.code))
    .filter(series => (query.basis else series.basis) == series.basis)
    .sorted_by(series => -series.introduced)
    .map(series => Edition { series, totals: totals(series, query.frequency) })
  var found = List<Offer>()
  for bits in 1..(1 << fitting.size) {
    var chosen = List<read Edition>()
    for index, edition in fitting {
      if (bits >> index) & 1 == 1 { chosen.push(edition) }
    }

    if chosen.size <= query.most_joins + 1 { found.push(offer(chosen, query) else continue) }
  }

  found.sort_with((a, b) => a.against(b, query) is some((_, true)))
  found
}

fn base(shared: [Int], seam: Int, method: Method, frequency: Frequency) -> List<Int> {
  if method == :overlap { return shared }
  length = if method == :year { frequency.per_year } else { 1 }
  for distance in 0..1000 {
    for start in [seam + distance, seam - distance] {
      run = List.filled_by(length, index => start + index)
      if run.all(period => shared.has(period)) { return run }
    }
  }

  shared
}

fn Offer.figures(self, catalog: [Frozen<Series>], query: Query) -> List<Map<Int, Int>> {
  @codes.map(code => {
    series = catalog.first_where(it => it.code == code) else panic("it's in the catalog")
    totals(series, query.frequency)
  })
}

// The first period that each edition supplies, and then the one after the last.
pub fn Offer.starts(self) -> List<Int> {
  firsts = @codes.map(code => @rows.first_where(row => row.code == code)?.period else 0)
  firsts + [@rows[@rows.size - 1].period + 1]
}

// What a card lists, for an offer whose editions have been moved to begin at `starts`.
pub fn Offer.choices(
  self,
  catalog: [Frozen<Series>],
  query: Query,
  starts: [Int],
  seam: Int,
) -> List<Int> {
  (older, usual) = (@figures(catalog, query)[seam], @starts()[seam + 1])
  var listed: List<Int> = [usual]
  for period in usual..=query.span.last {
    if not older.has(period) { break }
    if period > usual { listed.push(period) }
  }

  listed.filter(period => starts[seam] < period < starts[seam + 2])
}

pub fn Offer.relinked(self, catalog: [Frozen<Series>], query: Query, linking: Linking) -> Offer {
  figures = @figures(catalog, query)
  var starts = @starts()
  for i in reverse 0..@joins.size {
    move = linking.moves.first_where(it => it.older == @codes[i] and it.newer == @codes[i + 1])
      else continue
    period = move.month / (12 / query.frequency.per_year)
    if @choices(catalog, query, starts, i).has(period) { starts[i + 1] = period }
  }

  var joins = @joins, scales = List.filled(@codes.size, 1.0)
  for i in reverse 0..joins.size {
    periods = base(joins[i].shared, starts[i + 1], linking.method, query.frequency)
    (before, after) = (periods.sum(it => figures[i][it]), periods.sum(it => figures[i + 1][it]))
    joins[i] = Join { ..joins[i], base: periods, factor: F64(after) / F64(before) }
    scales[i] = scales[i + 1] * joins[i].factor
  }

  rows = @rows.map(row => {
    (period, at) = (row.period, starts.count(start => start <= row.period) - 1)
    Row { period, code: @codes[at], published: figures[at][period], scale: scales[at] }
  })

  Offer { ..self, rows, joins }
}

fn Row.linked(self) -> F64 { F64(@published) * @scale }

// The lowest and the highest figure in each period, with `offers[open]` open.
pub fn band(catalog: [Frozen<Series>], offers: [Offer], open: Int) -> List<(F64, F64)> {
  bases = offers.map(offer => catalog.first_where(it => it.code == offer.codes[0])?.basis)
  if bases.count(basis => basis == bases[open]) == 1 { return [] }
  last = offers[open].rows.size - 1
  List.filled_by(last + 1, at => {
    var figures = List<F64>()
    for index, offer in offers {
      ratio = offers[open].rows[last].linked() / offer.rows[last].linked()
      if bases[index] == bases[open] { figures.push(offer.rows[at].linked() * ratio) }
    }

    figures.sort()
    (figures[0], figures[figures.size - 1])
  })
}
