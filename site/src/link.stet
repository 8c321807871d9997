// How an older edition is rescaled to meet a newer one, and how well the two then agree.
import ./periods { Frequency, Period }
import ./series { Series, Total }

// A period for which both editions have a figure.
pub data Shared { period: Period, older: Total, newer: Total }

// Hundredths of a percent, which is all that the page shows, so two that look equal rank as equal.
pub type Mismatch = Int

pub table Agreement | title: Str {
  close             | "Close"
  fair              | "Fair"
  poor              | "Poor"
}

pub table agreement(mismatch: Mismatch) -> Agreement {
  0..=99    => :close
  100..=249 => :fair
  else      => :poor
}

pub type Link {
  pub readonly overlap: List<Shared>,
  // Multiplying the older edition by this makes the two add up to the same over the overlap.
  pub readonly factor: F64,
  // The gaps that are left between them, as a share of the newer edition's total.
  pub readonly mismatch: Mismatch,
}

pub fn Link.new(take overlap: List<Shared>) -> Link {
  require overlap.size > 0
  claim result.overlap == overlap

  newer_total = F64(overlap.sum(shared => Int(shared.newer)))
  factor = newer_total / F64(overlap.sum(shared => Int(shared.older)))
  gaps = overlap.sum(shared => (F64(shared.newer) - factor * F64(shared.older)).abs())
  Link { overlap, factor, mismatch: (gaps / newer_total * 10_000.0).round().to_int_clamped() }
}

// Whether `shared` lists every period that both editions have, once each and in order, with what
// they really have for it.
pub spec fn is_overlap(
  shared: [Shared],
  older: Series,
  newer: Series,
  frequency: Frequency,
) -> Bool {
  is_in_order = every i in 1..shared.size { shared[i - 1].period < shared[i].period }
  is_true = every each in shared {
    older.figure(frequency, each.period) == each.older
      and newer.figure(frequency, each.period) == each.newer
  }

  is_whole = every period: Period {
    if older.has_figure(frequency, period) and newer.has_figure(frequency, period) {
      any each in shared { each.period == period }
    }
  }

  is_in_order and is_true and is_whole
}

// Every period that both editions have, even outside the ones that were asked for.
pub fn overlap(older: Series, newer: Series, frequency: Frequency) -> List<Shared> {
  claim is_overlap(result, older, newer, frequency)

  var found = List<Shared>()
  span = newer.span().convert(newer.frequency, frequency)
  for period in span.first..=span.last {
    if older.figure(frequency, period) is some(old_figure)
        and newer.figure(frequency, period) is some(new_figure) {
      found.push(Shared { period, older: old_figure, newer: new_figure })
    }
  }

  found
}
