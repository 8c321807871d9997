// Random catalogs, searches and moves. A seed always gives the same ones.
import random
import ./catalog { catalog }
import ./chain { Chain }
import ./economy { first_year, last_year }
import ./least_overlap { OverlapPick, overlap_choices }
import ./link { Method }
import ./linking { Linking, Move, relink }
import ./model
import ./periods { Frequency, Span }
import ./query { Query }
import ./search { search }
import ./series { Amount, Basis, Series, Subject }

// Its length and its gaps are measured in the `wanted` periods, so that each frequency gets chains.
// It may start and end partway through one. With a `spread` of 1, it agrees exactly with others.
fn random_edition(edit rng: random.Rng, number: Int, wanted: Frequency, spread: Int) -> Series {
  usable = Frequency.all.filter(it => it.per_year >= wanted.per_year)
  choices = if rng.chance(0.1) { Frequency.all.list() } else { usable }
  frequency = choices[rng.below(choices.size)]
  parts = max(frequency.per_year / wanted.per_year, 1)
  var figures = List<Amount?>()
  for _ in 0..rng.between(4 * parts, 16 * parts) {
    figures.push(if rng.chance(0.04 / F64(parts)) { none } else { 1 + rng.below(spread) })
  }

  Series {
    code: "E{number}",
    subject: if rng.chance(0.08) { :retail } else { :construction },
    basis: if rng.chance(0.1) { :current } else { :constant },
    frequency,
    introduced: number + rng.below(2),
    first: frequency.period(2000) + number * 2 * parts + rng.below(4 * parts),
    figures,
  }
}

pub fn random_search(seed: Int, frequency: Frequency) -> (List<Frozen<Series>>, Query) {
  var rng = random.new(seed)
  spread = if rng.chance(0.3) { 1 } else { 99 }
  var editions =
    List.filled_by(8, number => Frozen.of(random_edition(edit rng, number, frequency, spread)))
  rng.shuffle(edit editions)
  first = frequency.period(2000) + rng.below(10)
  bases: List<Basis?> = [:constant, :constant, :constant, none, none, none, :current]
  wanted = Query {
    subject: if rng.chance(0.05) { :retail } else { :construction },
    frequency,
    span: Span { first, last: first + rng.below(24) },
    basis: bases[rng.below(bases.size)],
    most_joins: rng.between(0, 4),
    overlap: OverlapPick { count: rng.between(2, 3), frequency },
    order: if rng.chance(0.5) { :joins } else { :agreement },
    left_out: List.filled_by(rng.below(3), _ => "E{rng.below(8)}"),
  }

  (editions, wanted)
}

// Moves for some of the pairs that `offers` join. Most are near the usual seam, and some repeat.
pub fn random_moves(
  edit rng: random.Rng,
  offers: [model.Offer],
  frequency: Frequency,
) -> List<Move> {
  var moves = List<Move>()
  for offer in offers {
    for i in 0..offer.joins.size {
      if rng.chance(0.3) { continue }
      reach = if rng.chance(0.7) { 4 } else { 40 }
      months = 12 / frequency.per_year
      month = (offer.starts()[i + 1] + rng.between(-1, reach)) * months + rng.below(months)
      moves.push(Move { older: offer.codes[i], newer: offer.codes[i + 1], month })
    }
  }

  rng.shuffle(edit moves)
  moves
}

// A random search with a method and random moves. `offers` are the model's, before any relinking,
// and `finalists` are the real search's, after it.
pub data LinkedSearch {
  editions: List<Frozen<Series>>,
  query: Query,
  linking: Linking,
  offers: List<model.Offer>,
  finalists: List<Chain>,
}

pub fn random_linked_search(seed: Int, frequency: Frequency) -> LinkedSearch {
  (editions, query) = random_search(seed, frequency)
  offers = model.offers(editions, query)
  var rng = random.new(seed)
  moves = random_moves(edit rng, offers, frequency)
  linking = Linking { method: Method.all[seed % 3], moves }
  finalists = search(editions, query).map(chain => relink(chain, linking))
  LinkedSearch { editions, query, linking, offers, finalists }
}

// Searches that the form can make and that find nothing, with a few editions left out, or most.
pub fn random_dead_ends(count: Int) -> List<Query> {
  var rng = random.new(1), found = List<Query>()
  bases: List<Basis?> = [:constant, :current, none]
  while found.size < count {
    frequency = Frequency.all[rng.below(Frequency.all.size)]
    picked_at = Frequency.all[rng.below(Frequency.all.size)]
    (all, overlaps) = (frequency.years(first_year, last_year), overlap_choices(picked_at))
    (a, b) = (rng.between(all.first, all.last), rng.between(all.first, all.last))
    distrust = if rng.chance(0.7) { 0.25 } else { 0.8 }
    query = Query {
      subject: Subject.all[rng.below(Subject.all.size)],
      frequency,
      span: Span { first: min(a, b), last: max(a, b) },
      basis: bases[rng.below(bases.size)],
      most_joins: rng.between(0, 4),
      overlap: OverlapPick { count: overlaps[rng.below(overlaps.size)], frequency: picked_at },
      left_out: catalog.filter(_ => rng.chance(distrust)).map(series => series.code),
    }

    if search(catalog, query).is_empty() { found.push(query) }
  }

  found
}
