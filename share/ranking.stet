// Which purposes the ranked clerks are compared on, and where each of them then stands.
import ./purposes { Purpose }
import ./workloads { Score, Workload, all_ratings, plain_average, weighted_average }

// A clerk needs this many ratings in a month to be ranked.
pub const ratings_to_be_ranked = 10

pub fn compared_purposes(ranked: [Workload]) -> List<Purpose> {
  claim every purpose: Purpose {
    result.has(purpose)
      == (ranked.size > 0 and every clerk in ranked { clerk.tally(purpose).ratings > 0 })
  }

  if ranked.is_empty() { return [] }
  Purpose.all.filter(purpose => ranked.all(clerk => clerk.tally(purpose).ratings > 0))
}

pub fn left_out(compared: [Purpose]) -> List<Purpose> {
  claim every purpose: Purpose { result.has(purpose) != compared.has(purpose) }

  Purpose.all.filter(purpose => not compared.has(purpose))
}

pub data Placing { score: Score, place: Int }

// `adjusted` is none if the ranked clerks have no purpose in common.
pub data Standing { raw: Placing, adjusted: Placing? }

// Where a clerk stands among `ranked`, which includes them. It's none if they have no ratings.
pub fn standing(clerk: Workload, ranked: [Workload], store: Workload) -> Standing? {
  spec common = compared_purposes(ranked)
  claim (result is none) == (all_ratings(clerk) == 0)
  claim if result is some(found) {
    found.raw.score == plain_average(clerk)
      and found.raw.place == 1 + ranked.count(other => plain_average(other) > found.raw.score)
  }

  claim if result is some(found) {
    (found.adjusted is not none)
      == (common.sum(purpose => Int(store.tally(purpose).visits)) > 0
        and every purpose in common { clerk.tally(purpose).ratings > 0 })
  }

  claim if result?.adjusted is some(adjusted) {
    adjusted.score == weighted_average(clerk, store, common)
      and adjusted.place
        == 1 + ranked.count(other => weighted_average(other, store, common) > adjusted.score)
  }

  compared = compared_purposes(ranked)
  Standing {
    raw: try placing(clerk, ranked, it => it.raw_score()),
    adjusted: placing(clerk, ranked, it => it.adjusted_score(store, compared)),
  }
}

// Equal scores share a place.
fn placing(clerk: Workload, ranked: [Workload], score_of: fn(Workload) -> Score?) -> Placing? {
  score = try score_of(clerk)
  ahead = ranked.count(other => score_of(other) is some(theirs) and theirs > score)
  Placing { score, place: 1 + ahead }
}
