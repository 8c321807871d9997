expect Frequency.monthly.label(1996 * 12 + 2) == "Mar 1996"
expect Frequency.quarterly.label(1996 * 4 + 3) == "1996 Q4"
expect Frequency.annual.span_label(Span { first: 1996, last: 2025 }) == "1996 – 2025"
expect Frequency.annual.span_label(Span { first: 1996, last: 1996 }) == "1996"
expect Frequency.quarterly.years(1996, 2025).length() == 120

test "a span grows to whole periods at a coarser frequency" {
  march_to_july = Span { first: 1996 * 12 + 2, last: 1996 * 12 + 6 }
  quarters = march_to_july.convert(:monthly, :quarterly)
  expect Frequency.quarterly.span_label(quarters) == "1996 Q1 – 1996 Q3"
  months = quarters.convert(:quarterly, :monthly)
  expect Frequency.monthly.span_label(months) == "Jan 1996 – Sep 1996"
}

test "a period's code reads back" (frequency: Frequency, number: u8) {
  period = frequency.period(1975) + number
  expect frequency.read(frequency.code(period)) == period
}

expect Frequency.monthly.code(1996 * 12 + 2) == "1996-03"
expect Frequency.quarterly.code(1996 * 4 + 2) == "1996-Q3"
expect Frequency.annual.code(1996) == "1996"

test "the months have the calendar's names" {
  expect List.filled_by(12, part => Frequency.monthly.part_name(part)).join(" ")
    == "Jan Feb Mar Apr May Jun Jul Aug Sep Oct Nov Dec"
}

test "a code that names no month or year isn't read" {
  for code in ["", "1996", "1996-00", "1996-13", "1996-Q1", "10000-01"] {
    expect Frequency.monthly.read(code) is none
  }

  for code in ["", "1996-01", "1996-Q1", "-1", "10000"] {
    expect Frequency.annual.read(code) is none
  }
}

test "a code that names no quarter isn't read" {
  for code in ["", "1996", "1996-Q0", "1996-Q5", "1996-03", "Q1", "99999999999999999-Q1"] {
    expect Frequency.quarterly.read(code) is none
  }
}
