// Where things go on a chart. Positions are percentages from its top left, so it can be any size.
import ./periods { Frequency, Period, Span }

pub data Mark { period: Period, value: F64 }

// The periods that a chart spans, and its values from `low` to `high`, with a line every `step`.
pub data Frame { span: Span, low: F64, high: F64, step: F64 }

// The smallest frame with round numbers at its edges that holds all of `marks`.
pub fn Frame.around(span: Span, marks: [Mark], steps: F64 = 5.0) -> Frame {
  least = marks.min_by(mark => mark.value)?.value else 0.0
  most = marks.max_by(mark => mark.value)?.value else 0.0

  // A flat line, or a single figure, still needs some height around it.
  step = round_step(max((most - least) / steps, max(most.abs() / 1000.0, 1.0)))
  (low, high) = ((least / step).floor() * step, (most / step).ceil() * step)
  if low == high {
    return Frame { span, low: low - step, high: high + step, step }
  }

  Frame { span, low, high, step }
}

// The least of 1, 2, 5, 10, 20 and so on that's at least `size`.
fn round_step(size: F64) -> F64 {
  var power = 1.0
  while power * 10.0 < size { power *= 10.0 }
  power * ([1.0, 2.0, 5.0].first_where(digit => digit * power >= size) else 10.0)
}

pub fn Frame.ticks(self) -> List<F64> {
  count = ((@high - @low) / @step).round().to_int_clamped()
  List.filled_by(count + 1, index => @low + F64(index) * @step)
}

pub fn Frame.y(self, value: F64) -> F64 { 100.0 * (@high - value) / (@high - @low) }

// Each period has an equal slot. A seam is drawn at a slot's edge, and a figure in its middle.
pub fn edge(span: Span, period: Int) -> F64 {
  100.0 * F64((period - span.first).clamp(0, span.length())) / F64(span.length())
}

pub fn middle(span: Span, period: Period) -> F64 { edge(span, period) + 50.0 / F64(span.length()) }

pub fn width(span: Span, part: Span) -> F64 { edge(span, part.last + 1) - edge(span, part.first) }

// The period whose slot is `fraction` of the way across.
pub fn period_at(span: Span, fraction: F64) -> Period {
  span.first + (fraction * F64(span.length())).floor().to_int_clamped(0, span.length() - 1)
}

fn Frame.place(self, mark: Mark) -> Text {
  "{middle(@span, mark.period).to_fixed(2)},{@y(mark.value).to_fixed(2)}"
}

// The points of an SVG polygon whose corners are `marks`.
pub fn Frame.polygon(self, marks: [Mark]) -> Text { marks.map(mark => @place(mark)).join(" ") }

// An SVG path through `marks`, which breaks wherever a period is missing. The "h0" makes a figure
// that has no neighbors show as a dot.
pub fn Frame.path(self, marks: [Mark]) -> Text {
  var path = ""
  for index, mark in marks {
    at = @place(mark)
    is_joined = index > 0 and marks[index - 1].period + 1 == mark.period
    path.add(if is_joined { "L{at}" } else { "M{at}h0" })
  }

  path
}

// For labels at these positions, in order, how many rows down each has to go to clear the last.
pub fn label_rows(positions: [F64], label_width: F64) -> List<Int> {
  var rows = List<Int>()
  for index, x in positions {
    is_crowded = index > 0 and x - positions[index - 1] < label_width
    rows.push(if is_crowded { rows[index - 1] + 1 } else { 0 })
  }

  rows
}

// A label for the time axis, and how far across it goes.
pub data TimeLabel { key text: Text, x: F64 }

// Round years, each at its start. A span too short for two of those is labeled by its periods.
pub fn time_labels(span: Span, frequency: Frequency) -> List<TimeLabel> {
  years = span.convert(frequency, :annual)
  if years.length() <= 2 {
    ends = if span.length() == 1 { [span.first].list() } else { [span.first, span.last].list() }
    return ends.map(period => TimeLabel { text: frequency.label(period), x: middle(span, period) })
  }

  gap = [1, 2, 5].first_where(count => years.length() <= count * 7) else 10
  var labels = List<TimeLabel>()
  for year in years.first..=years.last {
    start = frequency.period(year)
    if year % gap != 0 or not span.has(start) { continue }
    x = if frequency == :annual { middle(span, start) } else { edge(span, start) }
    labels.push(TimeLabel { text: "{year}", x })
  }

  labels
}
