import ./least_overlap { overlap_choices }

test "each overlap has its counterpart at another frequency" {
  expect carried(:monthly, :quarterly) == [2, 2, 4, 8, 12]
  expect carried(:monthly, :annual) == [2, 2, 2, 2, 3]
  expect carried(:quarterly, :monthly) == [6, 12, 24, 36]
  expect carried(:quarterly, :annual) == [2, 2, 2, 3]
  expect carried(:annual, :monthly) == [12, 36, 36, 36]
  expect carried(:annual, :quarterly) == [4, 12, 12, 12]
}

// What each of the form's overlaps turns into.
fn carried(from: Frequency, to: Frequency) -> List<Int> {
  overlap_choices(from).map(least_overlap => {
    query = with_overlap(with_frequency(first_query(), from), least_overlap)
    Int(with_frequency(query, to).least_overlap())
  })
}
