// It starts in February 2000 and ends in January 2001, and has no figure for August.
fn monthly() -> Series {
  Series {
    code: "M",
    subject: :construction,
    basis: :current,
    frequency: :monthly,
    introduced: 2000,
    first: 2000 * 12 + 1,
    figures: [2, 3, 4, 5, 6, 7, none, 9, 10, 11, 12, 13],
  }
}

test "a quarter is the sum of its months, or is missing if any of them is" {
  quarters = List.filled_by(5, index => monthly().figure(:quarterly, 2000 * 4 + index))
  expect quarters == [none, 15, none, 33, none]
}

test "a year needs all of its quarters" {
  figures: List<Amount?> = [1, 2, 3, 4, 5, none, 7, 8]
  quarterly = Series { ..monthly(), frequency: :quarterly, first: 2000 * 4, figures }
  expect quarterly.figure(:annual, 2000) == 10
  expect quarterly.figure(:annual, 2001) is none
}

test "a quarter is never split into months" {
  quarterly = Series { ..monthly(), frequency: :quarterly, first: 2000 * 4 }
  expect quarterly.figure(:quarterly, 2000 * 4) == 2
  expect quarterly.figure(:monthly, 2000 * 12) is none
}

test "a gap is found in the quarter that it spoils" {
  expect monthly().gaps_in(:quarterly, Span { first: 2000 * 4 + 2, last: 2000 * 4 + 2 })
    == [2000 * 12 + 7]
  expect monthly().gaps_in(:quarterly, Span { first: 2000 * 4, last: 2000 * 4 + 1 }).is_empty()
}

test "the longest run may be before a gap, or after one" {
  expect monthly().longest_run() == Span { first: 2000 * 12 + 1, last: 2000 * 12 + 6 }
  late = Series { ..monthly(), first: 0, figures: [1, none, none, 4, 5] }
  expect late.longest_run() == Span { first: 3, last: 4 }
  expect Series { ..monthly(), figures: [none] }.longest_run() is none
}
