// Turns a month's visits into everyone's results. access.stet says whose a user is then shown.
import time { YearMonth }
import ../share/purposes { Purpose }
import ../share/ranking { Standing, ratings_to_be_ranked }
import ../share/workloads { Tally, Workload }
import ./account
import ./state { State }

// `standing` is none for a clerk who isn't ranked.
pub data ClerkResults {
  key id: Text,
  name: Text,
  workload: Workload,
  set_aside_for: Text?,
  standing: Standing? = none,
}

// What all of a month's clerks are measured by. They all see it, so `mix` counts the store's visits
// and has none of their ratings.
pub data Yardstick { month: YearMonth, mix: Workload, compared: List<Purpose>, ranked_count: Int }

pub data Report { yardstick: Yardstick, clerks: List<ClerkResults> }

// `by_clerk` has the workload of each clerk who recorded a visit in the month, by their id.
pub fn report(db: State, month: YearMonth, by_clerk: Map<Text, Workload>) -> Report {
  var clerks = by_clerk.map((id, workload) => unranked(db, month, id, workload))
  mix = store_mix(by_clerk.values())
  ranked = clerks.filter(can_be_ranked).map(clerk => clerk.workload)
  for edit clerk in clerks {
    if can_be_ranked(clerk) {
      clerk.standing = ranking.standing(clerk.workload, ranked, mix)
    }
  }

  clerks.sort_by(clerk => clerk.name[..])
  compared = ranking.compared_purposes(ranked)
  Report { yardstick: Yardstick { month, mix, compared, ranked_count: ranked.size }, clerks }
}

pub fn unranked(db: State, month: YearMonth, id: Str, workload: Workload) -> ClerkResults {
  set_aside_for = db.set_asides.get((month.first_day(), id))
  ClerkResults { id, name: account.name_of(db, id), workload, set_aside_for }
}

fn can_be_ranked(clerk: ClerkResults) -> Bool {
  clerk.set_aside_for is none and clerk.workload.total().ratings >= ratings_to_be_ranked
}

fn store_mix(all_workloads: [Workload]) -> Workload {
  var mix = Workload {}
  for workload in all_workloads {
    for purpose in Purpose.all {
      mix.add(purpose, Tally { visits: workload.tally(purpose).visits })
    }
  }

  mix
}
