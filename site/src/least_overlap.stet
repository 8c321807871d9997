// The least overlap that a person insists on, and what that comes to at each frequency.
import ./chain { LeastOverlap }
import ./periods { Frequency }

// It's kept as it was picked, since no frequency has a choice for each of another's.
pub data OverlapPick { count: LeastOverlap, frequency: Frequency }

// A whole year takes in every season.
pub fn usual_overlap(frequency: Frequency) -> LeastOverlap { max(frequency.per_year, 2) }

// The shortest overlaps that a person can insist on, from the least.
pub fn overlap_choices(frequency: Frequency) -> List<LeastOverlap> {
  match frequency {
    :monthly => [3, 6, 12, 24, 36]
    :quarterly => [2, 4, 8, 12]
    :annual => [2, 3, 4, 5]
  }
}

// The usual overlap is the usual one at every frequency. Any other is the shortest choice that's no
// shorter, or else the longest there is.
pub fn OverlapPick.at(self, frequency: Frequency) -> LeastOverlap {
  claim never panics
  spec is_usual = @count == usual_overlap(@frequency)
  spec choices = overlap_choices(frequency)
  claim if frequency == @frequency { result == @count } else { choices.has(result) }
  claim if is_usual { result == usual_overlap(frequency) }
  claim every choice in choices {
    is_usual
      or if @is_within(choice, frequency) {
        @is_within(result, frequency) and result <= choice
      } else {
        result >= choice
      }
  }

  if frequency == @frequency { return @count }
  if @count == usual_overlap(@frequency) { return usual_overlap(frequency) }
  counts = overlap_choices(frequency)
  counts.first_where(count => months(count, frequency) >= months(@count, @frequency))
    else counts[counts.size - 1]
}

fn months(count: Int, frequency: Frequency) -> i128 { i128(count) * (12 / frequency.per_year) }

// Whether `count` periods at `frequency` last at least as long as the pick.
spec fn OverlapPick.is_within(self, count: Int, frequency: Frequency) -> Bool {
  count * @frequency.per_year >= @count * frequency.per_year
}
