import ./helpers { change_of, edition }

expect [0, 7, 250, 1234].map(percent) == ["0.00%", "0.07%", "2.50%", "12.34%"]

expect [-4, 126, -1200].map(gain => change_label(change_of(gain, 10_000)))
  == ["0.0%", "+1.3%", "−12.0%"]

test "a note names the missing months, and each period that they spoil once" {
  series = edition("M", 2000, [1, none, none, 4, none, 6], frequency: :monthly)
  expect gap_note(series, :quarterly, Frequency.quarterly.years(2000, 2000))
    == "M has no figure for Feb 2000 or Mar 2000 or May 2000, so 2000 Q1 and 2000 Q2 count as missing."
  expect gap_note(series, :monthly, Span.single(2000 * 12 + 4)) == "M has no figure for May 2000."
  expect gap_note(series, :annual, Span.single(2001)) is none
}
