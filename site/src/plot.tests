fn marks(values: [F64]) -> List<Mark> {
  List.filled_by(values.size, index => Mark { period: 2000 + index, value: values[index] })
}

const five_years = Span { first: 2000, last: 2004 }

test "a frame has round edges" {
  frame = Frame.around(five_years, marks([130.0, 470.0]))
  expect frame.ticks() == [100.0, 200.0, 300.0, 400.0, 500.0]
  expect frame.y(400.0) == 25.0
}

test "a frame has some height, and holds every mark" (numbers: List<i32>) {
  values = numbers.map(number => F64(number) / 10.0)
  frame = Frame.around(five_years, marks(values))
  expect 2 <= frame.ticks().size <= 8
  expect values.all(value => 0.0 <= frame.y(value) <= 100.0)
}

test "a line breaks at a missing period" {
  frame = Frame { span: five_years, low: 0.0, high: 10.0, step: 5.0 }
  drawn = marks([0.0, 5.0, 9.0, 10.0]).filter(mark => mark.period != 2002)
  expect frame.path(drawn) == "M10.00,100.00h0L30.00,50.00M70.00,0.00h0"
}

expect [-0.5, 0.19, 0.21, 1.0].map(x => period_at(five_years, x)) == [2000, 2000, 2001, 2004]

test "the time axis has round years, or the two ends of a short span" {
  long = time_labels(Frequency.quarterly.years(1996, 2015), :quarterly)
  expect long.map(label => label.text) == ["2000", "2005", "2010", "2015"]
  expect long[0].x == 20.0
  short = time_labels(Frequency.quarterly.years(1996, 1996), :quarterly)
  expect short == [TimeLabel { text: "1996 Q1", x: 12.5 }, TimeLabel { text: "1996 Q4", x: 87.5 }]
}

expect label_rows([10.0, 12.0, 20.0, 60.0, 65.0], 10.0) == [0, 1, 2, 0, 1]
