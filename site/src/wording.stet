// How the page writes its numbers and names.
import ./chain { Chain }
import ./link { Mismatch }
import ./search { Query }

pub fn percent(mismatch: Mismatch) -> Text { "{mismatch / 100}.{(mismatch % 100).zero_pad(2)}%" }

pub fn signed_percent(change: F64) -> Text {
  digits = change.abs().to_fixed(1)
  sign = if digits == "0.0" { "" } else if change < 0.0 { "−" } else { "+" }
  "{sign}{digits}%"
}

pub fn whole(value: F64) -> Text {
  value.round().to_int_clamped().with_commas().replace("-", "−")
}

pub fn factor(scale: F64) -> Text { "× {scale.to_fixed(4)}" }

pub fn joins_label(chain: Chain) -> Text {
  if chain.joins() == 0 { "Single series" } else { chain.joins().with_noun("join", "joins") }
}

// Such as "4 chains cover all 120 quarters."
pub fn tally(finalists: [Chain], query: Query) -> Text {
  singles = finalists.count(chain => chain.joins() == 0)
  var kinds = List<Text>()
  if singles > 0 { kinds.push("{singles} single series") }
  if finalists.size > singles {
    kinds.push((finalists.size - singles).with_noun("chain", "chains"))
  }

  subject = if kinds.is_empty() { "Nothing" } else { kinds.join(" and ") }
  verb = if finalists.size > 1 { "cover" } else { "covers" }
  length = query.span.length()
  periods = if length == 1 {
    "that {query.frequency.noun}"
  } else {
    "all {query.frequency.count_label(length)}"
  }

  "{subject} {verb} {periods}."
}
