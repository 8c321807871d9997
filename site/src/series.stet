// One edition of a statistic, and how its figures are added up into longer periods.
import ./periods { Frequency, Period, Span, Year, last_period }

pub table Subject | title: Str {
  construction    | "Construction output"
  manufacturing   | "Manufacturing output"
  retail          | "Retail sales"
  exports         | "Exports of goods"
  tourism         | "Visitor spending"
  farming         | "Farm output"
}

pub table Basis | title: Str           | phrase: Str {
  constant      | "Inflation-adjusted" | "inflation-adjusted"
  current       | "Current prices"     | "in current prices"
}

// Millions of crowns. Every subject is a flow of money, so a quarter is the sum of its months.
// It's never zero, which makes the ratio of two editions safe to take.
pub type Amount = Int where 1 <= it <= 1_000_000_000

// The sum of up to twelve Amounts.
pub type Total = Int where 1 <= it <= largest_total

pub const largest_total = 12_000_000_000

pub data Series {
  code: Text,
  subject: Subject,
  basis: Basis,
  frequency: Frequency,
  // The year that the edition came out, which is what makes it older or newer than another.
  introduced: Year,
  first: Period,
  // There's one for each period from `first` on, and none where no figure was published.
  figures: List<Amount?>,
  title: Text = "",
  publisher: Text = "",
  unit: Text = "",
  definition: Text = "",
} where 0 < figures.size <= last_period + 1 - first

// The periods from its first figure to its last, at its own frequency.
pub fn Series.span(self) -> Span { Span { first: @first, last: @first + @figures.size - 1 } }

// The figure for one of its own periods.
pub fn Series.published(self, period: Int) -> Amount? {
  claim every index, figure in @figures {
    if period == @first + index { result == figure }
  }

  claim if period < @first or period >= @first + @figures.size { result is none }

  if @span().has(period) { @figures[period - @first] } else { none }
}

// Months can be added up into quarters, but a quarter is never split into months.
pub fn Series.can_give(self, frequency: Frequency) -> Bool {
  @frequency.per_year >= frequency.per_year
}

// The figure for a period at any frequency. It's none unless every part of it was published.
pub fn Series.figure(self, frequency: Frequency, period: Period) -> Total? {
  claim never panics
  spec parts = @frequency.per_year / frequency.per_year
  spec own_periods = range_list(period * parts, (period + 1) * parts)
  claim (result is none) == (parts == 0 or any own in own_periods { @published(own) is none })
  claim if result is some(sum) { sum == own_periods.sum(own => @published(own) else 0) }

  if not @can_give(frequency) { return none }
  count = @frequency.per_year / frequency.per_year
  var total = 0
  for own in period * count..(period + 1) * count { total += try @published(own) }
  total
}

pub fn Series.has_figure(self, frequency: Frequency, period: Period) -> Bool {
  spec parts = @frequency.per_year / frequency.per_year
  spec is_whole = every own in period * parts..(period + 1) * parts { @published(own) is not none }
  claim result == (parts > 0 and is_whole)

  @figure(frequency, period) is not none
}

// Its own periods for which nothing was published, though it was running at the time.
pub fn Series.gaps(self) -> List<Period> {
  claim every period: Period {
    result.has(period) == (@span().has(period) and @published(period) is none)
  }

  var gaps = List<Period>()
  for index, figure in @figures {
    if figure is none { gaps.push(@first + index) }
  }

  gaps
}

// Those of its gaps that spoil a period of `span`, which is at `frequency`.
pub fn Series.gaps_in(self, frequency: Frequency, span: Span) -> List<Period> {
  own = span.convert(frequency, @frequency)
  @gaps().filter(gap => own.has(gap))
}

// Its longest stretch without a gap. It's none if nothing at all was published.
pub fn Series.longest_run(self) -> Span? {
  var runs = List<Span>(), first: Int = @first
  for end in @gaps().map(gap => Int(gap)) + [@span().last + 1] {
    if first < end { runs.push(Span { first, last: end - 1 }) }
    first = end + 1
  }

  runs.max_by(run => run.length())
}

// The brief's rule, spelled out for the three months of a quarter.
pub proof fn a_quarter_needs_all_its_months(series: Series, quarter: Period) {
  require series.frequency == :monthly

  spec months = (
    series.published(quarter * 3),
    series.published(quarter * 3 + 1),
    series.published(quarter * 3 + 2),
  )
  claim match months {
    (some(a), some(b), some(c)) => series.figure(:quarterly, quarter) == some(a + b + c)
    else => series.figure(:quarterly, quarter) is none
  }
}

// The same for a year, whether it's made of months or of quarters.
pub proof fn a_year_needs_all_its_parts(series: Series, year: Year) {
  spec parts = match series.frequency {
    :monthly => range_list(year * 12, year * 12 + 12)
    :quarterly => range_list(year * 4, year * 4 + 4)
    :annual => range_list(year, year + 1)
  }

  claim if every part in parts { series.published(part) is not none } {
    series.figure(:annual, year) == parts.sum(part => series.published(part) else 0)
  } else {
    series.figure(:annual, year) is none
  }
}

// A figure is never made up by splitting a longer period.
pub proof fn nothing_is_split(series: Series, period: Period) {
  claim if series.frequency != :monthly { series.figure(:monthly, period) is none }
  claim if series.frequency == :annual { series.figure(:quarterly, period) is none }
}
