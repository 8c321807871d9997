// Months, quarters and years, and stretches of them.

pub table Frequency | per_year: Int | title: Str  | noun: Str {
  monthly           | 12            | "Monthly"   | "month"
  quarterly         | 4             | "Quarterly" | "quarter"
  annual            | 1             | "Annual"    | "year"
}

// Periods are counted from the start of year 0, so a number only means something beside its
// frequency. 1996 Q2 is the quarter 1996 * 4 + 1.
pub type Period = Int where 0 <= it <= last_period

// December 9999.
pub const last_period = 119_999

pub type Year = Int where 0 <= it <= 9999

// Both ends are included, so a span is never empty.
pub data Span { first: Period, last: Period } where first <= last

const month_names: List<Text> = [
  "Jan", "Feb", "Mar", "Apr", "May", "Jun", "Jul", "Aug", "Sep", "Oct", "Nov", "Dec",
]

pub fn Span.single(period: Period) -> Span { Span { first: period, last: period } }

pub fn Span.length(self) -> Int { @last - @first + 1 }

pub fn Span.has(self, period: Int) -> Bool { @first <= period <= @last }

// The other claims go by `has` and `length`, so this pins those down: both ends count.
pub proof fn a_span_includes_its_ends(span: Span) {
  claim every period in span.first..=span.last { span.has(period) }
  claim every period: Int {
    if period < span.first or period > span.last { not span.has(period) }
  }

  claim span.length() == range_list(span.first, span.last + 1).size
}

// The smallest span at the frequency `to` that takes in all of this one.
pub fn Span.convert(self, from: Frequency, to: Frequency) -> Span {
  // Counted in months, its first and last periods are the ones in which this starts and ends.
  spec old_length = 12 / from.per_year
  spec new_length = 12 / to.per_year
  claim result.first == @first * old_length / new_length
  claim result.last == (@last * old_length + old_length - 1) / new_length

  Span {
    first: (@first * to.per_year).floor_div(from.per_year),
    last: ((@last + 1) * to.per_year - 1).floor_div(from.per_year),
  }
}

// `part` counts from 0 within the year.
pub fn Frequency.period(self, year: Int, part: Int = 0) -> Period {
  claim if 0 <= part < @per_year { @year_of(result) == year and @part_of(result) == part }

  year * @per_year + part
}

pub fn Frequency.years(self, first: Int, last: Int) -> Span {
  Span { first, last }.convert(:annual, self)
}

pub fn Frequency.year_of(self, period: Period) -> Int { period.floor_div(@per_year) }

pub fn Frequency.part_of(self, period: Period) -> Int { period.floor_mod(@per_year) }

pub fn Frequency.part_name(self, part: Int) -> Text {
  match self {
    :monthly => month_names[part]
    :quarterly => "Q{part + 1}"
    :annual => ""
  }
}

// A period as people write it, such as "Mar 1996", "1996 Q1" or "1996".
pub fn Frequency.label(self, period: Period) -> Text {
  (year, part) = (@year_of(period), @part_name(@part_of(period)))
  match self {
    :monthly => "{part} {year}"
    :quarterly => "{year} {part}"
    :annual => "{year}"
  }
}

pub fn Frequency.span_label(self, span: Span) -> Text {
  if span.first == span.last { return @label(span.first) }
  "{@label(span.first)} – {@label(span.last)}"
}

// Such as "1 quarter" or "12 quarters".
pub fn Frequency.count_label(self, count: Int) -> Text { count.with_noun(@noun, "{@noun}s") }

// A period as programs write it, such as "1996-03", "1996-Q1" or "1996".
pub fn Frequency.code(self, period: Period) -> Text {
  (year, number) = (@year_of(period), @part_of(period) + 1)
  match self {
    :monthly => "{year}-{number.zero_pad(2)}"
    :quarterly => "{year}-Q{number}"
    :annual => "{year}"
  }
}

// Reads what `code` writes.
pub fn Frequency.read(self, code: Str) -> Period? {
  (digits, rest) = code.cut('-')
  year = try digits.to_int()
  number = match self {
    :monthly => try (try rest).to_int()
    :quarterly => try (try (try rest).strip_prefix("Q")).to_int()
    :annual => if rest is none { 1 } else { return none }
  }

  if not (0 <= year <= 9999 and 1 <= number <= @per_year) { return none }
  @period(year, part: number - 1)
}
