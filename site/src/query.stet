// What a person searches for.
import ./chain { LeastOverlap }
import ./least_overlap { OverlapPick }
import ./periods { Frequency, Span }
import ./ranking { Order }
import ./series { Basis, Series, Subject }

pub const join_limit = 4

pub type Joins = Int where 0 <= it <= join_limit

pub data Query {
  subject: Subject,
  frequency: Frequency,
  span: Span,
  // With none, either basis will do, though each chain still keeps to one.
  basis: Basis?,
  most_joins: Joins,
  overlap: OverlapPick,
  order: Order = :joins,
  // The codes of editions that the person doesn't trust.
  left_out: List<Text> = [],
}

// In the query's own periods. It's what the form shows, and what the search uses.
pub fn Query.least_overlap(self) -> LeastOverlap { @overlap.at(@frequency) }

pub fn Query.admits(self, series: Series) -> Bool {
  series.subject == @subject
    and (@basis is none or @basis == series.basis)
    and not @left_out.has(series.code)
}
