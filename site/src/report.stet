// What a person takes away: the linked figures as CSV, and a note on how they were made.
import csv
import ./band { band }
import ./chain { Chain }
import ./changes { period_change, older_change, seam_change, step }
import ./linking { Linking }
import ./rows { rows }
import ./seams { Seam, seams }
import ./wording { change_label, factor, fallback_note, gap_note, move_note, percent, step_label }

pub fn file_name(chain: Chain) -> Text {
  (first, last) = (chain.frequency.code(chain.span.first), chain.frequency.code(chain.span.last))
  "{chain.newest().subject.name}_{chain.newest().basis.name}_{first}_{last}.csv"
}

pub fn as_csv(chain: Chain, finalists: [Chain]) -> Text {
  var out = csv.Writer.for_programs(',')
  out.write_row([
    "period", "linked", "unit", "edition", "published", "rescaled_by", "change", "seam",
    "lowest", "highest",
  ])
  bounds = band(chain, finalists)
  for index, row in rows(chain) {
    out.write_row([
      chain.frequency.code(row.period),
      row.linked.to_fixed(2),
      chain.newest().unit,
      row.edition,
      "{row.published}",
      row.scale.to_fixed(8),
      period_change(chain, row.period)?.percent(2).to_fixed(2) else "",
      row.seam_letter else "",
      bounds.get(index)?.lowest.to_fixed(2) else "",
      bounds.get(index)?.highest.to_fixed(2) else "",
    ])
  }

  out.take_text()
}

// The paragraphs of a source note, to go under a chart or in a paper.
pub fn source_note(chain: Chain, linking: Linking) -> List<Text> {
  (frequency, newest) = (chain.frequency, chain.newest())
  years = frequency.span_label(chain.span)
  title = "{newest.subject.title}, {frequency.name}, {years}, in {newest.unit}."
  [title] + List.filled_by(chain.pieces.size, piece => piece_note(chain, linking, piece))
}

fn piece_note(chain: Chain, linking: Linking, piece: Int) -> Text {
  (frequency, series) = (chain.frequency, chain.pieces[piece].series)
  years = frequency.span_label(chain.pieces[piece].span)
  var sentences: List<Text> = ["{years}: {series.title} ({series.code}, {series.publisher})."]
  if series.frequency != frequency {
    sentences.push("Its {series.frequency.noun}s are added up into {frequency.noun}s.")
  }

  // Every piece but the newest ends at a seam.
  if piece < chain.joins() {
    sentences.append(link_note(chain, linking, seams(chain)[piece]))
  }

  sentences.join(" ")
}

fn link_note(chain: Chain, linking: Linking, seam: Seam) -> List<Text> {
  (older, newer) = (chain.pieces[seam.index].series, chain.pieces[seam.index + 1].series)
  (frequency, link) = (chain.frequency, chain.links[seam.index])
  notes: List<Text?> = [
    "It overlaps {newer.code} for {frequency.count_label(link.overlap.size)} in "
      + "{frequency.span_label(seam.overlap)}, with a mismatch of {percent(link.mismatch)}.",
    gap_note(older, frequency, seam.overlap),
    gap_note(newer, frequency, seam.overlap),
    move_note(chain, linking, seam.index),
    fallback_note(link, linking.method),
    "It's linked by {link.method.phrase}, with a factor that rests on "
      + "{frequency.span_label(seam.base)}, and rescaled {factor(chain.scale(seam.index))} in all.",
    step_note(chain, seam),
  ]
  notes.filter_map(note => note)
}

fn step_note(chain: Chain, seam: Seam) -> Text {
  (period, older) = (chain.frequency.label(seam.period), chain.pieces[seam.index].series.code)
  own = older_change(chain, seam.index).map(change => "by {change_label(change)}")
    else "has no figure"
  "In {period} the linked series changes by {change_label(seam_change(chain, seam.index))} "
    + "and {older} {own}, so the step is {step_label(step(chain, seam.index))}."
}
