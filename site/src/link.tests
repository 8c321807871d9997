import ./helpers { edition }

test "the overlap leaves out a period that either edition lacks" {
  older = edition("A", 2000, [10, 11, 12, none, 14, 15])
  newer = edition("B", 2002, [24, 26, none, 30, 32])
  expect overlap(older, newer, :annual) == [
    Shared { period: 2002, older: 12, newer: 24 },
    Shared { period: 2005, older: 15, newer: 30 },
  ]
}

test "a quarter with a missing month is no part of an overlap" {
  older = edition("A", 2000, [1, 2, 3, 4, none, 6], frequency: :monthly)
  newer = edition("B", 2000, [12, 30], frequency: :quarterly)
  expect overlap(older, newer, :quarterly) == [Shared { period: 2000 * 4, older: 6, newer: 12 }]
}

test "editions that only touch have no overlap" {
  expect overlap(edition("A", 2000, [1, 2]), edition("B", 2002, [3, 4]), :annual).is_empty()
}

test "the factor is the ratio of the totals, and the mismatch is what's left" {
  // Rescaled by 800 / 400, the older figures are 200 and 600. Each is out by 10, and 20 is 2.5%.
  link = Link([
    Shared { period: 1, older: 100, newer: 210 },
    Shared { period: 2, older: 300, newer: 590 },
  ])
  expect link.factor == 2.0 and link.mismatch == 250
}

test "a mismatch that falls on a half is rounded up, whatever the figures" {
  // Each is out by exactly 0.625%. In floats, the first came to 62 and the second to 63.
  for (older, newer) in [([1, 19], [3, 61]), ([160, 160], [161, 159])] {
    link = Link(List.filled_by(2, i => Shared { period: i, older: older[i], newer: newer[i] }))
    expect link.mismatch == 63
  }
}

test "the longest overlap of the largest figures doesn't overflow" {
  // One is large just where the other is small, so the gaps come to twice the total.
  (small, large) = (1, 12_000_000_000)
  link = Link(List.filled_by(last_period + 1, period => {
    (older, newer) = if period % 2 == 0 { (small, large) } else { (large, small) }
    Shared { period, older, newer }
  }))

  expect link.factor == 1.0 and link.mismatch == 20_000
}

test "editions that differ only in scale agree exactly" (figures: List<u8>, times: u8) {
  shared = (figures + [1]).map(n => {
    older = Int(n) + 1
    Shared { period: 0, older, newer: older * (Int(times) + 1) }
  })

  expect Link(shared).mismatch == 0
}

expect [0, 99, 100, 249, 250].map(agreement) == [:close, :close, :fair, :fair, :poor]

// The periods that a quarterly link rests on. The newer figures are ten times the period.
fn base_of(periods: [Int], method: Method, seam_period: Period) -> (Method, List<Int>) {
  whole = Link(periods.map(period => Shared { period, older: 10, newer: 10 * period }))
  link = whole.by(method, :quarterly, seam_period)
  expect link.mismatch == whole.mismatch and link.overlap == whole.overlap
  expect link.factor == F64(link.base.sum(shared => Int(shared.period))) / F64(link.base.size)
  (link.method, link.base.map(shared => Int(shared.period)))
}

test "one year is the unbroken run that starts nearest the seam, or the later of two" {
  periods = [1, 2, 3, 4, 5, 8, 9, 10, 11]
  expect base_of(periods, :year, 1) == (:year, [1, 2, 3, 4])
  expect base_of(periods, :year, 4) == (:year, [2, 3, 4, 5])
  expect base_of(periods, :year, 5) == (:year, [8, 9, 10, 11])
  expect base_of(periods, :year, 11) == (:year, [8, 9, 10, 11])
}

test "with no unbroken year, the whole overlap is used" {
  expect base_of([1, 2, 3, 5, 6, 7], :year, 1) == (:overlap, [1, 2, 3, 5, 6, 7])
  expect base_of([1, 2], :year, 1) == (:overlap, [1, 2])
}

test "one period is the shared one that's nearest the seam, or the later of two" {
  expect [1, 2, 3, 4, 5, 9].map(seam_period => base_of([2, 6, 7], :period, seam_period).1[0])
    == [2, 2, 2, 6, 6, 7]
}
