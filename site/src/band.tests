import ./helpers { edition, joined }
import ./model
import ./periods { Frequency }
import ./random_cases { LinkedSearch, random_linked_search }

test "each finalist is brought to the open one's level, and the open one counts too" {
  open = joined([edition("A", 2000, [10, 30, 25, 40])])
  finalists = [
    joined([edition("B", 2000, [30, 50, 60, 80])]),
    open,
    joined([edition("C", 2000, [6, 10, 10, 20])]),
  ]
  expect band(open, finalists) == [
    Bounds { period: 2000, lowest: 10.0, highest: 15.0 },
    Bounds { period: 2001, lowest: 20.0, highest: 30.0 },
    Bounds { period: 2002, lowest: 20.0, highest: 30.0 },
    Bounds { period: 2003, lowest: 40.0, highest: 40.0 },
  ]
}

test "there's no band without another finalist on the same price basis" {
  real = joined([edition("A", 2000, [10, 20])])
  current = joined([edition("B", 2000, [5, 20], basis: :current)])
  expect band(real, [real]).is_empty()
  expect band(real, [real, current]).is_empty() and band(current, [real, current]).is_empty()
}

test "the band is the model's, whichever finalist is open and however they're linked" {
  set_time_limit(120s)

  frequency = each(Frequency.monthly, Frequency.quarterly, Frequency.annual)
  var wide = 0, mixed = 0
  for seed in 0..400 {
    LinkedSearch { editions, query, linking, offers, finalists } =
      random_linked_search(seed, frequency)
    relinked = offers.map(offer => offer.relinked(editions, query, linking))
    for index, open in finalists {
      found = band(open, finalists)
      expect found.map(it => (it.lowest, it.highest)) == model.band(editions, relinked, index)
      if found.any(it => it.highest - it.lowest > 1.0) { wide += 1 }
      if finalists.any(other => other.newest().basis != open.newest().basis) { mixed += 1 }
    }
  }

  // The catalogs have to reach the cases that matter.
  expect wide >= 100 and mixed >= 5
}
