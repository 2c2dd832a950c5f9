// Which purposes the ranked clerks are compared on, and where each of them then stands.
import ./purposes { Purpose }
import ./workloads { Score, Workload }

// A clerk needs this many ratings in a month to be ranked.
pub const ratings_to_be_ranked = 10

pub fn compared_purposes(ranked: [Workload]) -> List<Purpose> {
  claim every purpose: Purpose {
    result.has(purpose)
      == (ranked.size > 0 and every clerk in ranked { clerk.tally(purpose).ratings > 0 })
  }

  if ranked.is_empty() { return [] }
  Purpose.all.filter(purpose => ranked.all(clerk => clerk.tally(purpose).ratings > 0))
}

pub fn left_out(compared: [Purpose]) -> List<Purpose> {
  claim every purpose: Purpose { result.has(purpose) != compared.has(purpose) }

  Purpose.all.filter(purpose => not compared.has(purpose))
}

pub data Placing { score: Score, place: Int }

// `adjusted` is none if the ranked clerks have no purpose in common.
pub data Standing { raw: Placing, adjusted: Placing? }

// Where a clerk stands among `ranked`, which includes them. It's none if they have no ratings.
pub fn standing(clerk: Workload, ranked: [Workload], store: Workload) -> Standing? {
  compared = compared_purposes(ranked)
  raw_scores = ranked.filter_map(other => other.raw_score())
  adjusted_scores = ranked.filter_map(other => other.adjusted_score(store, compared))
  Standing {
    raw: placing(try clerk.raw_score(), raw_scores),
    adjusted: clerk.adjusted_score(store, compared).map(score => placing(score, adjusted_scores)),
  }
}

// Equal scores share a place.
fn placing(score: Score, scores: [Score]) -> Placing {
  Placing { score, place: 1 + scores.count(other => other > score) }
}
