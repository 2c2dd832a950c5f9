// Which purposes the ranked clerks are compared on, and where each of them then stands.
import ./purposes { Purpose }
import ./workloads { Score, Workload, all_ratings, plain_average, weighted_average }

// How many ratings it takes to be ranked for a month.
pub type Threshold = Int where 5 <= it <= 100

// Saved data relies on this, for whatever was final before there was a choice.
pub const first_threshold: Threshold = 10

pub fn ratings_for_a_quarter(threshold: Threshold) -> Int { 3 * threshold }

pub fn compared_purposes(ranked: [Workload]) -> List<Purpose> {
  claim every purpose: Purpose {
    result.has(purpose)
      == (ranked.size > 0 and every clerk in ranked { clerk.tally(purpose).ratings > 0 })
  }

  claim every purpose: Purpose { result.count_of(purpose) <= 1 }

  if ranked.is_empty() { return [] }
  Purpose.all.filter(purpose => ranked.all(clerk => clerk.tally(purpose).ratings > 0))
}

pub fn left_out(compared: [Purpose]) -> List<Purpose> {
  claim every purpose: Purpose { result.has(purpose) != compared.has(purpose) }

  Purpose.all.filter(purpose => not compared.has(purpose))
}

pub data Placing { score: Score, place: Int }

// `adjusted` is none if the ranked clerks have no purpose in common.
pub data Standing { raw: Placing, adjusted: Placing? }

// Where a clerk stands among `ranked`, which includes them. It's none if they have no ratings.
pub fn standing(clerk: Workload, ranked: [Workload], store: Workload) -> Standing? {
  claim (result is none) == (all_ratings(clerk) == 0)
  claim if result is some(found) {
    found.is_right(clerk, ranked, store, compared_purposes(ranked))
  }

  compared = compared_purposes(ranked)

  // Every ranked clerk has an adjusted score if one does, so a place overlooks nobody.
  prove every other in ranked {
    every purpose in compared { other.tally(purpose).ratings > 0 }
  }

  Standing {
    raw: try placing(clerk, ranked, it => it.raw_score()),
    adjusted: placing(clerk, ranked, it => it.adjusted_score(store, compared)),
  }
}

// Equal scores share a place.
fn placing(clerk: Workload, ranked: [Workload], score_of: fn(Workload) -> Score?) -> Placing? {
  score = try score_of(clerk)
  ahead = ranked.count(other => score_of(other) is some(theirs) and theirs > score)
  Placing { score, place: 1 + ahead }
}

// Each place is one more than the number of ranked clerks who scored higher.
pub spec fn Standing.is_right(
  self,
  clerk: Workload,
  ranked: [Workload],
  store: Workload,
  compared: [Purpose],
) -> Bool {
  opaque

  can_be_adjusted = compared.sum(purpose => Int(store.tally(purpose).visits)) > 0
    and every purpose in compared { clerk.tally(purpose).ratings > 0 }

  @raw.score == plain_average(clerk)
    and @raw.place == 1 + ranked.count(other => plain_average(other) > @raw.score)
    and (@adjusted is not none) == can_be_adjusted
    and if @adjusted is some(own) {
      own.score == weighted_average(clerk, store, compared)
        and own.place == 1 + ranked.count(it => weighted_average(it, store, compared) > own.score)
    }
}
