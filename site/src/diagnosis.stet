// When nothing is found, where the search got stuck and why.
import ./chain { Chain }
import ./periods { Period, Span }
import ./query { Query }
import ./search { furthest }
import ./series { Series }
import ./wording { gap_note }

pub data Diagnosis { summary: Text, reasons: List<Text> }

// Explains a query for which the search found nothing.
pub fn diagnose(catalog: [Frozen<Series>], query: Query) -> Diagnosis {
  // The editions that the query would accept came closest, so their reasons go first.
  editions = catalog
    .filter(series => series.subject == query.subject)
    .sorted_by(series => not query.admits(series))
  frequency = query.frequency
  chain = furthest(catalog, query) else return Diagnosis {
    summary: "No edition that fits your search has a figure for {frequency.label(query.span.last)}.",
    reasons: editions.filter_map(series => why_not_last(series, query)),
  }

  var reasons = editions.filter_map(series => why_not_before(series, chain, query))
  if reasons.is_empty() {
    reasons.push("No edition has a figure for {frequency.label(chain.span.first - 1)}.")
  }

  (start, route) = (frequency.label(chain.span.first), chain.codes().join(" → "))
  Diagnosis {
    summary: "The furthest that anything reaches back from the end of your period is {start}, "
      + "with {route}.",
    reasons,
  }
}

// These three give none for an edition that wasn't running at the time, since that's no surprise.
fn why_no_figure(series: Series, query: Query, period: Period) -> Text? {
  if not query.admits(series) { return none }
  if series.can_give(query.frequency) {
    return gap_note(series, query.frequency, Span.single(period))
  }

  if not series.span().convert(series.frequency, query.frequency).has(period) { return none }
  (own, wanted) = (series.frequency, query.frequency)
  "{series.code} is {own.name}, and a {own.noun} is never split into {wanted.noun}s."
}

fn why_not_last(series: Series, query: Query) -> Text? {
  if not series.has_figure(query.frequency, query.span.last) {
    return why_no_figure(series, query, query.span.last)
  }

  if query.left_out.has(series.code) { return "{series.code} has one, but you've left it out." }
  "{series.code} has one, but it's {series.basis.phrase}."
}

fn why_not_before(series: Frozen<Series>, chain: Chain, query: Query) -> Text? {
  proved require chain.goes_back_toward(query.span.first)

  newer = chain.oldest()
  goes_on = "{series.code} goes further back, but"
  _ = chain.extend(series, query.span.first) catch obstacle {
    return match obstacle {
      :other_subject | :no_figure => why_no_figure(series, query, chain.span.first - 1)
      :other_basis =>
        "{goes_on} it's {series.basis.phrase}, and {newer.code} is {newer.basis.phrase}."
      :not_older => "{goes_on} it isn't an older edition than {newer.code}."
      :short_overlap(0) =>
        "{goes_on} it has no {query.frequency.noun} in common with {newer.code}, "
          + "so there's nothing to rescale it by."
      :short_overlap(shared) =>
        "{goes_on} it has only {query.frequency.count_label(shared)} in common with {newer.code}."
    }
  }

  if query.left_out.has(series.code) {
    "{goes_on} you've left it out."
  } else {
    "{goes_on} that takes another join."
  }
}
