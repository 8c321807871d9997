// How an older edition is rescaled to meet a newer one, and how well the two then agree.
import ./periods { Frequency, Period, last_period }
import ./series { Series, Total, largest_total }

// A period for which both editions have a figure.
pub data Shared { period: Period, older: Total, newer: Total }

// What each edition adds up to over some shared periods.
pub data Totals { older: Int, newer: Int } where older > 0 and newer > 0

// Hundredths of a percent, which is all that the page shows, so two that look equal rank as equal.
pub type Mismatch = Int

pub table Agreement | title: Str {
  close             | "Close"
  fair              | "Fair"
  poor              | "Poor"
}

pub table agreement(mismatch: Mismatch) -> Agreement {
  0..=99    => :close
  100..=249 => :fair
  else      => :poor
}

// Which of the shared periods a factor rests on.
pub table Method | title: Str      | phrase: Str {
  overlap        | "Whole overlap" | "the whole overlap"
  year           | "One year"      | "one year"
  period         | "One period"    | "one period"
}

pub type Link {
  pub readonly overlap: List<Shared>,
  // The method that was used, and the part of the overlap that it picked.
  pub readonly method: Method,
  pub readonly base: List<Shared>,
  // The factor as an exact fraction.
  pub readonly totals: Totals,
  // Multiplying the older edition by this makes the two add up to the same over the base.
  pub readonly factor: F64,
  // The gaps that the whole overlap's factor leaves, as a share of the newer edition's total.
  pub readonly mismatch: Mismatch,
}
  claim 0 < @overlap.size <= last_period + 1
  claim 0 < @base.size <= @overlap.size
  claim if @method == :overlap { identical(@base, @overlap) }
  claim @totals.older == older_total(@base) and @totals.newer == newer_total(@base)
  claim identical(@factor, F64(newer_total(@base)) / F64(older_total(@base)))
  claim is_mismatch(@mismatch, @overlap)

spec fn older_total(overlap: [Shared]) -> Int { overlap.sum(shared => Int(shared.older)) }

spec fn newer_total(overlap: [Shared]) -> Int { overlap.sum(shared => Int(shared.newer)) }

// The gaps that are left after rescaling by `newer / older`. They're multiplied by `older`, so that
// nothing has to be divided.
spec fn total_gap(overlap: [Shared], older: Int, newer: Int) -> Int {
  overlap.sum(shared => (shared.newer * older - shared.older * newer).abs())
}

// Whether `mismatch` is the gaps' share of the newer total, to the nearest hundredth of a percent,
// with a half rounded up.
spec fn is_mismatch(mismatch: Int, overlap: [Shared]) -> Bool {
  (older, newer) = (older_total(overlap), newer_total(overlap))
  gaps = total_gap(overlap, older, newer)
  (2 * mismatch - 1) * newer * older <= 2 * 10_000 * gaps < (2 * mismatch + 1) * newer * older
}

fn add_up(periods: [Shared]) -> Totals {
  require 0 < periods.size <= last_period + 1
  claim result.older == older_total(periods) and result.older <= periods.size * largest_total
  claim result.newer == newer_total(periods) and result.newer <= periods.size * largest_total

  var older = 0, newer = 0
  for shared in periods {
    older += shared.older
    newer += shared.newer
  }

  Totals { older, newer }
}

fn Totals.ratio(self) -> F64 { F64(@newer) / F64(@older) }

// A link that rests on the whole overlap.
pub fn Link.new(take overlap: List<Shared>) -> Link {
  require 0 < overlap.size <= last_period + 1
  claim never panics
  claim result.overlap == overlap and result.method == :overlap

  totals = add_up(overlap)
  (older, newer) = (totals.older, totals.newer)

  // These are whole numbers, since floats would round a half either way, and so could rank two
  // seams apart that agree equally well.
  var gaps: i128 = 0
  for done, shared in overlap {
    invariant gaps == total_gap(overlap[..done], older, newer)

    // No gap is wider than its two figures together, so nothing here overflows.
    invariant 0 <= gaps <= done * largest_total * (older + newer)
    invariant gaps <= newer_total(overlap[..done]) * older + older_total(overlap[..done]) * newer

    gaps += (i128(shared.newer) * older - i128(shared.older) * newer).abs()
  }

  whole = i128(newer) * older
  mismatch = (2 * 10_000 * gaps + whole) / (2 * whole)
  Link {
    overlap,
    method: :overlap,
    base: overlap,
    totals,
    factor: totals.ratio(),
    mismatch: Int(mismatch),
  }
}

// Whether the factor rests on the periods that `method` asks for, given where the seam is.
pub spec fn Link.follows(self, method: Method, frequency: Frequency, seam_period: Period) -> Bool {
  length = if method == :year { frequency.per_year } else { 1 }
  if method != :overlap and any start: Period { has_run(@overlap, start, length) } {
    @method == method and is_nearest_run(@base, @overlap, length, seam_period)
  } else {
    @method == :overlap
  }
}

pub spec fn has_run(overlap: [Shared], start: Int, length: Int) -> Bool {
  every period in start..start + length {
    any shared in overlap { shared.period == period }
  }
}

spec fn is_nearest_run(run: [Shared], overlap: [Shared], length: Int, seam_period: Period) -> Bool {
  run.size == length
    and (every i, shared in run { overlap.has(shared) and shared.period == run[0].period + i })
    and every other: Period {
      if has_run(overlap, other, length) { is_no_further(run[0].period, other, seam_period) }
    }
}

// Of two that are as near the seam, the later counts as the nearer.
spec fn is_no_further(start: Int, other: Int, seam_period: Int) -> Bool {
  (ours, theirs) = ((start - seam_period).abs(), (other - seam_period).abs())
  ours < theirs or (ours == theirs and start >= other)
}

pub spec fn is_in_order(shared: [Shared]) -> Bool {
  every i in 1..shared.size { shared[i - 1].period < shared[i].period }
}

// The same link, with its factor taken by `method` for a seam in `seam_period`.
pub fn Link.by(self, method: Method, frequency: Frequency, seam_period: Period) -> Link {
  proved require is_in_order(@overlap)
  claim identical(result.overlap, @overlap) and result.mismatch == @mismatch
  claim result.follows(method, frequency, seam_period)

  run = match method {
    :overlap => none
    :year => nearest_run(@overlap, frequency.per_year, seam_period)
    :period => nearest_run(@overlap, 1, seam_period)
  }

  base = run else @overlap[..]
  totals = add_up(base)
  used = if run is none { Method.overlap } else { method }
  Link { ..self, method: used, base, totals, factor: totals.ratio() }
}

// The unbroken run of `length` shared periods that starts nearest the seam, or the later of two.
fn nearest_run(overlap: [Shared], length: Int, seam_period: Period) -> [Shared]? {
  require length > 0
  proved require is_in_order(overlap)
  claim if result is some(run) { is_nearest_run(run, overlap, length, seam_period) }
  claim (result is none) == not any start: Period { has_run(overlap, start, length) }

  var best: Int? = none
  for at in 0..overlap.size - length + 1 {
    invariant if best is some(index) { 0 <= index < at and starts_run(overlap, index, length) }
    invariant every other in 0..at {
      if starts_run(overlap, other, length) {
        best is some(index)
          and is_no_further(overlap[index].period, overlap[other].period, seam_period)
      }
    }

    start = overlap[at].period
    if overlap[at + length - 1].period != start + length - 1 { continue }
    if best is some(other)
        and (overlap[other].period - seam_period).abs() < (start - seam_period).abs() {
      continue
    }

    best = at
  }

  prove every start: Period {
    if has_run(overlap, start, length) {
      any at in 0..overlap.size {
        overlap[at].period == start and starts_run(overlap, at, length)
      }
    }
  } by {
    if has_run(overlap, start, length) { a_run_is_found(overlap, start, length) }
  }

  first = try best
  proof what_is_found_is_a_run(overlap, first, length)
  overlap[first..first + length]
}

// The code only looks at a run's two ends. These lemmas show that that's enough.
spec fn starts_run(overlap: [Shared], at: Int, length: Int) -> Bool {
  at + length <= overlap.size and overlap[at + length - 1].period == overlap[at].period + length - 1
}

proof fn periods_spread(overlap: [Shared]) {
  require is_in_order(overlap)
  claim every later in 0..overlap.size {
    every earlier in 0..=later {
      overlap[later].period - overlap[earlier].period >= later - earlier
    }
  }
}

proof fn a_run_is_found(overlap: [Shared], start: Int, length: Int) {
  require is_in_order(overlap), length > 0, has_run(overlap, start, length)
  claim any at in 0..overlap.size {
    overlap[at].period == start and starts_run(overlap, at, length)
  }

  if length > 1 { a_run_is_found(overlap, start, length - 1) }
}

proof fn what_is_found_is_a_run(overlap: [Shared], at: Int, length: Int) {
  require is_in_order(overlap), length > 0, at >= 0, starts_run(overlap, at, length)
  claim every i in at..at + length { overlap[i].period == overlap[at].period + i - at }
  claim has_run(overlap, overlap[at].period, length)

  periods_spread(overlap)
}

// Rescaling never flips or flattens an edition, and makes the two totals agree over the base.
pub proof fn rescaling_keeps_the_level(link: Link) {
  spec newer = F64(newer_total(link.base))
  claim link.factor > 0.0
  claim (link.factor * F64(older_total(link.base)) - newer).abs() <= newer * 1e-14
}

// No mismatch is negative, so no seam can outrank one that agrees perfectly.
pub proof fn no_mismatch_is_negative(link: Link) { claim link.mismatch >= 0 }

// An edition that was only rebased, by any fraction, isn't marked down for it.
pub proof fn rebasing_is_no_mismatch(link: Link, times: Int, per: Int) {
  require per > 0, every shared in link.overlap { shared.newer * per == shared.older * times }
  claim link.mismatch == 0

  spec overlap = link.overlap
  (older, newer) = (older_total(overlap), newer_total(overlap))
  prove every n in 0..=overlap.size {
    newer_total(overlap[..n]) * per == older_total(overlap[..n]) * times
  }

  prove newer * per == older * times
  prove every shared in overlap { shared.newer * older == shared.older * newer } by {
    prove shared.newer * per * older == shared.older * times * older
    prove shared.older * newer * per == shared.older * older * times
  }

  prove total_gap(overlap, older, newer) == 0
}

// Whether `shared` lists every period that both editions have, once each and in order, with what
// they really have for it.
pub spec fn is_overlap(
  shared: [Shared],
  older: Series,
  newer: Series,
  frequency: Frequency,
) -> Bool {
  is_true = every each in shared {
    older.figure(frequency, each.period) == each.older
      and newer.figure(frequency, each.period) == each.newer
  }

  is_whole = every period: Period {
    if older.has_figure(frequency, period) and newer.has_figure(frequency, period) {
      any each in shared { each.period == period }
    }
  }

  is_in_order(shared) and is_true and is_whole
}

// Two editions have just one overlap.
pub proof fn overlaps_agree(
  a: [Shared],
  b: [Shared],
  older: Series,
  newer: Series,
  frequency: Frequency,
) {
  require is_overlap(a, older, newer, frequency), is_overlap(b, older, newer, frequency)
  claim identical(a, b)

  same_members_sorted(a, b, (x, y) => x.period < y.period)
}

// Every period that both editions have, even outside the ones that were asked for.
pub fn overlap(older: Series, newer: Series, frequency: Frequency) -> List<Shared> {
  require newer.can_give(frequency)
  claim never panics
  claim is_overlap(result, older, newer, frequency) and result.size <= last_period + 1

  var found = List<Shared>()
  span = newer.span().convert(newer.frequency, frequency)
  for period in span.first..=span.last {
    if older.figure(frequency, period) is some(old_figure)
        and newer.figure(frequency, period) is some(new_figure) {
      found.push(Shared { period, older: old_figure, newer: new_figure })
    }
  }

  found
}
