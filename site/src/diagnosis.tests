import ./catalog { catalog }
import ./edits { first_query, with_frequency, with_overlap }
import ./periods { Frequency }

test "editions that only touch are named as the reason" {
  expect diagnose(catalog, Query { ..first_query(), basis: :current }) == Diagnosis {
    summary: "The furthest that anything reaches back from the end of your period is 2004 Q1, "
      + "with CON-C04 → CON-C14.",
    reasons: [
      "CON-C80 goes further back, but it has no quarter in common with CON-C04, so there's nothing to rescale it by.",
      "CON-V00 goes further back, but it's inflation-adjusted, and CON-C04 is in current prices.",
      "CON-V01 goes further back, but it's inflation-adjusted, and CON-C04 is in current prices.",
    ],
  }
}

test "a missing month is named" {
  expect diagnose(catalog, Query { ..first_query(), subject: :retail }).reasons
    .has("RET-V10 has no figure for Apr 2020, so 2020 Q2 counts as missing.")
}

test "a limit that's too tight is named" {
  expect diagnose(catalog, Query { ..first_query(), most_joins: 1 }).reasons
    .has("CON-V00 goes further back, but that takes another join.")
  expect diagnose(catalog, with_overlap(Query { ..first_query(), subject: :exports }, 12)).reasons
    .has("EXP-V80 goes further back, but it has only 2 quarters in common with EXP-V05.")
}

test "a period from before the catalog's first figure says so" {
  query = Query {
    ..first_query(),
    subject: :retail,
    basis: :current,
    span: Frequency.quarterly.years(1975, 2025),
  }

  expect diagnose(catalog, query).reasons == ["No edition has a figure for 1984 Q4."]
}

test "quarters aren't split to make months" {
  query = with_frequency(Query { ..first_query(), subject: :farming }, :monthly)
  expect diagnose(catalog, query) == Diagnosis {
    summary: "No edition that fits your search has a figure for Dec 2025.",
    reasons: ["FAR-V14 is quarterly, and a quarter is never split into months."],
  }
}
