// How the page writes its numbers and names.
import ./band { rivals }
import ./chain { Chain }
import ./changes { Change }
import ./link { Link, Method, Mismatch }
import ./linking { Linking }
import ./periods { Frequency, Span }
import ./query { Query }
import ./series { Series }

pub fn percent(mismatch: Mismatch) -> Text { "{mismatch / 100}.{(mismatch % 100).zero_pad(2)}%" }

// Only a Change can be written this way, so none is shown by rounding a float.
fn signed(change: Change) -> Text {
  value = change.percent(1)
  digits = value.abs().to_fixed(1)
  sign = if digits == "0.0" { "" } else if value < 0.0 { "−" } else { "+" }
  "{sign}{digits}"
}

pub fn change_label(change: Change) -> Text { "{signed(change)}%" }

pub fn step_label(step: Change?) -> Text {
  size = step else return "unknown"
  "{signed(size)} points"
}

pub fn whole(value: F64) -> Text {
  value.round().to_int_clamped().with_commas().replace("-", "−")
}

pub fn factor(scale: F64) -> Text { "× {scale.to_fixed(4)}" }

// Such as "A, B and C".
pub fn listed(names: [Text]) -> Text {
  if names.size <= 1 { return names.join("") }
  "{names[..names.size - 1].join(", ")} and {names[names.size - 1]}"
}

pub fn joins_label(chain: Chain) -> Text {
  if chain.joins() == 0 { "Single series" } else { chain.joins().with_noun("join", "joins") }
}

// Such as "4 chains cover all 120 quarters."
pub fn tally(finalists: [Chain], query: Query) -> Text {
  singles = finalists.count(chain => chain.joins() == 0)
  var kinds = List<Text>()
  if singles > 0 { kinds.push("{singles} single series") }
  if finalists.size > singles {
    kinds.push((finalists.size - singles).with_noun("chain", "chains"))
  }

  subject = if kinds.is_empty() { "Nothing" } else { kinds.join(" and ") }
  verb = if finalists.size > 1 { "cover" } else { "covers" }
  length = query.span.length()
  periods = if length == 1 {
    "that {query.frequency.noun}"
  } else {
    "all {query.frequency.count_label(length)}"
  }

  "{subject} {verb} {periods}."
}

// Such as "3 other finalists are compared."
pub fn comparison_note(open: Chain, finalists: [Chain]) -> Text {
  compared = rivals(open, finalists).size
  note = if compared == 0 {
    "There's no other finalist to compare."
  } else {
    "{compared.with_noun("other finalist is", "other finalists are")} compared."
  }

  left_out = finalists.count(other => other.newest().basis != open.newest().basis)
  if left_out == 0 { return note }
  "{note} {left_out.with_noun("is", "are")} on the other price basis, and left out."
}

// It's none if the link could be made by the method that was asked for.
pub fn fallback_note(link: Link, asked: Method) -> Text? {
  if link.method == asked { return none }
  "The two editions share no unbroken year, so the whole overlap was used."
}

// It's none if the seam has no move, or one that falls in the usual period at this frequency.
pub fn move_note(chain: Chain, linking: Linking, index: Int) -> Text? {
  wish = try linking.wish(chain, index)
  (to, usual) = (chain.frequency.label(wish), chain.frequency.label(chain.usual_seam_period(index)))
  if wish != chain.seam_period(index) {
    return "The move to {to} doesn't fit, so the seam is in its usual place, {usual}."
  }

  if wish == chain.usual_seam_period(index) { return none }
  "The seam was moved from {usual} to {to}."
}

// Such as "CON-V00 has no figure for Aug 2009, so 2009 Q3 counts as missing." It's none if the
// edition has no gap in `span`.
pub fn gap_note(series: Series, frequency: Frequency, span: Span) -> Text? {
  gaps = series.gaps_in(frequency, span)
  if gaps.is_empty() { return none }
  lack =
    "{series.code} has no figure for {gaps.map(gap => series.frequency.label(gap)).join(" or ")}"
  if series.frequency == frequency { return "{lack}." }

  var spoiled =
    gaps.map(gap => frequency.label(Span.single(gap).convert(series.frequency, frequency).first))
  spoiled.dedup()
  verb = if spoiled.size == 1 { "counts" } else { "count" }
  "{lack}, so {spoiled.join(" and ")} {verb} as missing."
}
