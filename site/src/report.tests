import ./catalog { catalog }
import ./model
import ./periods { Frequency }
import ./search { Query, search }
import ./series { Basis, Subject }

fn written_period(frequency: Frequency, period: Int) -> Text {
  match frequency {
    :monthly => "{period / 12}-{(period % 12 + 1).zero_pad(2)}"
    :quarterly => "{period / 4}-Q{period % 4 + 1}"
    :annual => "{period}"
  }
}

// Returns how many files it read.
fn read_back(query: Query) -> Int {
  chains = search(catalog, query)
  offers = model.offers(catalog, query)
  for offer in offers {
    chain = chains.first_where(chain => chain.codes() == offer.codes) else panic("it's offered")
    newest = catalog.first_where(series => series.code == offer.codes.last())
      else panic("it's in the catalog")
    expected = offer.rows.map(
      row => [
        written_period(query.frequency, row.period),
        (F64(row.published) * row.scale).to_fixed(2),
        newest.unit,
        row.code,
        "{row.published}",
        row.scale.to_fixed(8),
      ].list()
    )
    expect csv.rows(as_csv(chain), ',')[1..] == expected
  }

  offers.size
}

test "every line of the CSV is the model's, on each subject" {
  set_time_limit(120s)

  (frequency, basis) = (
    each(Frequency.monthly, Frequency.quarterly, Frequency.annual),
    each(Basis.constant, Basis.current),
  )
  var files = 0
  for subject in Subject.all {
    for (first, last) in [(1985, 2025), (2005, 2025), (1998, 2018)] {
      span = frequency.years(first, last)
      files += read_back(Query { subject, frequency, span, basis, most_joins: 4, least_overlap: 2 })
    }
  }

  expect files >= 4
}
