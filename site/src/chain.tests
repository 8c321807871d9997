import ./helpers { edition }

fn start(series: Series, first: Int, last: Int) -> Chain {
  Chain.start(Frozen.of(series), :annual, Span { first, last }, 2) else panic("it has the end")
}

fn newest() -> Series { edition("C", 2005, [300, 330, 360, 390]) }

test "older editions are rescaled by every link between them and the newest" {
  oldest = Frozen.of(edition("A", 2000, [10, 20, 30, 40]))
  middle = Frozen.of(edition("B", 2002, [60, 80, 90, 100, 110]))
  chain = start(newest(), 2001, 2007).extend(middle, 2001).extend(oldest, 2001)
  points = chain.points()
  expect points.map(point => point.period) == [2001, 2002, 2003, 2004, 2005, 2006, 2007]
  expect points.map(point => point.piece) == [0, 1, 1, 1, 2, 2, 2]
  expect points.map(point => point.linked) == [120.0, 180.0, 240.0, 270.0, 300.0, 330.0, 360.0]
}

test "an edition is only used back to its last gap" {
  chain = start(edition("C", 2005, [1, none, 3, 4]), 2005, 2008)
  expect chain.span == Span { first: 2007, last: 2008 }
}

test "a seam falls just after the newer edition's last gap, and not where it begins" {
  older = Frozen.of(edition("B", 2000, [1, 2, 3, 4, 5, 6, 7, 8, 9]))
  newer = edition("C", 2002, [6, 8, none, 12, 14, 16, 18])
  chain = start(newer, 2001, 2008).extend(older, 2001)
  expect chain.pieces.map(piece => piece.span)
    == [Span { first: 2001, last: 2004 }, Span { first: 2005, last: 2008 }]
  expect chain.links[0].overlap.map(shared => shared.period) == [2002, 2003, 2005, 2006, 2007, 2008]
}

test "an edition that can't be joined says why" {
  chain = start(newest(), 2000, 2008)
  fitting = edition("B", 2003, [1, 2, 3, 4])
  expect chain.extend(Frozen.of(fitting), 2000).span == Span { first: 2003, last: 2008 }

  refused: List<(Series, Obstacle)> = [
    (Series { ..fitting, basis: :current }, :other_basis),
    (Series { ..fitting, subject: :retail }, :other_subject),
    (Series { ..fitting, introduced: 2005 }, :not_older),
    (Series { ..fitting, figures: [1, none, 3, 4] }, :no_figure),
    (Series { ..fitting, figures: [1, 2] }, :short_overlap(0)),
    (Series { ..fitting, figures: [1, 2, 3] }, :short_overlap(1)),
  ]
  for (series, obstacle) in refused {
    _ = chain.extend(Frozen.of(series), 2000) catch found {
      expect found == obstacle
      continue
    }

    panic("it was joined in spite of {obstacle}")
  }
}
