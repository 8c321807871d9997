import ./search { Query, search }

test "every edition has its own code" {
  expect Set.of(catalog.map(series => series.code)).size == catalog.size
}

test "every subject comes on both price bases" (subject: Subject) {
  editions = catalog.filter(series => series.subject == subject)
  expect editions.any(series => series.basis == :current)
  expect editions.any(series => series.basis == :constant)
}

test "a figure is missing just where the description says" {
  survey = catalog.first_where(series => series.code == "CON-V00") else panic("it's listed")
  expect survey.span() == Frequency.monthly.years(2000, 2010)
  expect survey.figures.count(figure => figure is none) == 1
  expect survey.published(Frequency.monthly.period(2009, part: 7)) is none
}

test "thirty years of quarterly construction take three joins" {
  query = Query {
    subject: :construction,
    frequency: :quarterly,
    span: Frequency.quarterly.years(1996, 2025),
    basis: :constant,
    most_joins: 3,
    least_overlap: 4,
  }

  chains = search(catalog, query)
  expect chains[0].codes() == ["CON-V78", "CON-V00", "CON-V08", "CON-V16"]
  expect chains.map(chain => chain.joins()) == [3, 3, 3, 3]
}
