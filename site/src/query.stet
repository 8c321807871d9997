// What a person searches for.
import ./chain { LeastOverlap }
import ./least_overlap { OverlapPick, usual_overlap }
import ./periods { Frequency, Span }
import ./ranking { Order }
import ./series { Basis, Series, Subject }

pub const join_limit = 4

pub type Joins = Int where 0 <= it <= join_limit

pub data Query {
  subject: Subject,
  frequency: Frequency,
  span: Span,
  // With none, either basis will do, though each chain still keeps to one.
  basis: Basis?,
  most_joins: Joins,
  overlap: OverlapPick,
  order: Order = :joins,
  // The codes of editions that the person doesn't trust.
  left_out: List<Text> = [],
}

// In the query's own periods. It's what the form shows, and what the search uses.
pub fn Query.least_overlap(self) -> LeastOverlap {
  // The claims of `at` take the lists of overlaps as they are, and this one checks the lists. Each
  // goes up to three years, and no coarser frequency has a shorter usual overlap.
  spec picked_at = @overlap.frequency
  spec months = @overlap.count * 12 / picked_at.per_year
  claim if @overlap.count != usual_overlap(picked_at) or @frequency.per_year <= picked_at.per_year {
    result * 12 / @frequency.per_year >= min(months, 36)
  }

  @overlap.at(@frequency)
}

pub fn Query.admits(self, series: Series) -> Bool {
  series.subject == @subject
    and (@basis is none or @basis == series.basis)
    and not @left_out.has(series.code)
}
