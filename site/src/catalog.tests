import ./least_overlap { OverlapPick }
import ./query { Query }
import ./search { search }

test "every edition has its own code" {
  expect Set.of(catalog.map(series => series.code)).size == catalog.size
}

test "every subject comes on both price bases" (subject: Subject) {
  editions = catalog.filter(series => series.subject == subject)
  expect editions.any(series => series.basis == :current)
  expect editions.any(series => series.basis == :constant)
}

// The rule against mixing prices is only as good as each edition's label.
test "an edition's code and unit agree with its price basis" {
  for series in catalog {
    is_current = series.basis == :current
    expect series.code.contains(if is_current { "-C" } else { "-V" })
    expect (series.unit == "million crowns at current prices") == is_current
  }
}

test "a figure is missing just where the description says" {
  survey = catalog.first_where(series => series.code == "CON-V00") else panic("it's listed")
  expect survey.span() == Frequency.monthly.years(2000, 2010)
  expect survey.figures.count(figure => figure is none) == 1
  expect survey.published(Frequency.monthly.period(2009, part: 7)) is none
}

test "no other edition has lost a figure, or had one filled in" {
  gaps = catalog.flat_map(
    series => series.gaps().map(gap => "{series.code} {series.frequency.code(gap)}")
  )
  expect gaps == [
    "CON-V00 2009-08", "CON-V09 2006-05", "MAN-V93 2010-02", "RET-V10 2020-04", "RET-C15 2020-04",
    "TOU-C02 2010-04", "TOU-C02 2010-05",
  ]
}

test "thirty years of quarterly construction take three joins" {
  query = Query {
    subject: :construction,
    frequency: :quarterly,
    span: Frequency.quarterly.years(1996, 2025),
    basis: :constant,
    most_joins: 3,
    overlap: OverlapPick { count: 4, frequency: :quarterly },
  }

  chains = search(catalog, query)
  expect chains[0].codes() == ["CON-V78", "CON-V00", "CON-V08", "CON-V16"]
  expect chains.map(chain => chain.joins()) == [3, 3, 3, 3]
}
