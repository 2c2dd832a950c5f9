// Turns a month's visits into everyone's results. access.stet says whose a user is then shown.
import time { YearMonth }
import ../share/purposes { Purpose }
import ../share/ranking { Standing, ratings_to_be_ranked }
import ../share/workloads { Tally, Workload, all_ratings }
import ./account
import ./state { State }

// `standing` is none for a clerk who isn't ranked.
pub data ClerkResults {
  key id: Text,
  name: Text,
  workload: Workload,
  set_aside_for: Text?,
  standing: Standing? = none,
}

// What all of a month's clerks are measured by. They all see it, so `mix` counts the store's visits
// and has none of their ratings.
pub data Yardstick { month: YearMonth, mix: Workload, compared: List<Purpose>, ranked_count: Int }

pub data Report { yardstick: Yardstick, clerks: List<ClerkResults> }

// `by_clerk` has the workload of each clerk who recorded a visit in the month, by their id.
pub fn report(db: State, month: YearMonth, by_clerk: Map<Text, Workload>) -> Report {
  claim result.yardstick.month == month
  claim lists_each_once(result.clerks, db, month, by_clerk)
  claim result.is_fair()

  var clerks = by_clerk.map((id, workload) => unranked(db, month, id, workload))
  clerks.sort_by(clerk => clerk.name[..])
  prove lists_each_once(clerks, db, month, by_clerk)
  rank(month, clerks)
}

fn rank(month: YearMonth, everyone: [ClerkResults]) -> Report {
  proved require every clerk in everyone { clerk.standing is none }
  claim result.yardstick.month == month
  claim differ_only_in_standings(everyone, result.clerks)
  claim result.is_fair()

  mix = store_mix(everyone.map(clerk => clerk.workload))
  ranked = everyone.filter(can_be_ranked).map(clerk => clerk.workload)
  compared = ranking.compared_purposes(ranked)
  clerks = everyone.map(clerk => with_standing(clerk, ranked, mix))
  prove differ_only_in_standings(everyone, clerks)
  proof standings_leave_workloads_alone(everyone, clerks)
  prove identical(ranked, qualified(clerks)) by { filter_same(everyone, can_be_ranked, qualifies) }
  Report { yardstick: Yardstick { month, mix, compared, ranked_count: ranked.size }, clerks }
}

pub fn unranked(db: State, month: YearMonth, id: Str, workload: Workload) -> ClerkResults {
  set_aside_for = db.set_asides.get((month.first_day(), id))
  ClerkResults { id, name: account.name_of(db, id), workload, set_aside_for }
}

fn with_standing(clerk: ClerkResults, ranked: [Workload], mix: Workload) -> ClerkResults {
  claim identical(result, ClerkResults { ..clerk, standing: result.standing })
  claim if qualifies(clerk) {
    result.standing is some(standing)
      and standing.is_right(clerk.workload, ranked, mix, ranking.compared_purposes(ranked))
  } else {
    result.standing == clerk.standing
  }

  if not can_be_ranked(clerk) { return clerk }
  ClerkResults { ..clerk, standing: ranking.standing(clerk.workload, ranked, mix) }
}

fn can_be_ranked(clerk: ClerkResults) -> Bool {
  claim result == qualifies(clerk)

  clerk.set_aside_for is none and clerk.workload.total().ratings >= ratings_to_be_ranked
}

fn store_mix(all_workloads: [Workload]) -> Workload {
  claim every purpose: Purpose {
    result.tally(purpose).visits == all_workloads.sum(it => Int(it.tally(purpose).visits))
      and result.tally(purpose).ratings == 0
      and result.tally(purpose).stars == 0
  }

  var mix = Workload {}
  for workload in all_workloads {
    for purpose in Purpose.all {
      mix.add(purpose, Tally { visits: workload.tally(purpose).visits })
    }
  }

  mix
}

// ## What's proved about a report

// This only uses the report's own fields, which are what the screens show.
pub spec fn Report.is_fair(self) -> Bool {
  @weighs_by_everyones_visits()
    and @yardstick.has_no_ratings()
    and @ranks_those_who_qualify()
    and @compares_what_they_all_have()
    and @scores_them_all_alike()
}

// The mix counts every clerk's visits, whether or not they're ranked.
spec fn Report.weighs_by_everyones_visits(self) -> Bool {
  every purpose: Purpose {
    @yardstick.mix.tally(purpose).visits
      == @clerks.sum(clerk => Int(clerk.workload.tally(purpose).visits))
  }
}

pub spec fn Yardstick.has_no_ratings(self) -> Bool {
  // Every clerk would be sent a new field too, so one won't compile until it's listed here.
  Yardstick { mix, month: _, compared: _, ranked_count: _ } = self
  every purpose: Purpose {
    mix.tally(purpose) is Tally { visits: _, ratings: 0, stars: 0 }
  }
}

spec fn Report.ranks_those_who_qualify(self) -> Bool {
  @yardstick.ranked_count == @clerks.count(qualifies)
    and every clerk in @clerks { (clerk.standing is not none) == qualifies(clerk) }
}

// A purpose that was listed twice would get twice its weight.
spec fn Report.compares_what_they_all_have(self) -> Bool {
  rivals = qualified(@clerks)
  every purpose: Purpose {
    @yardstick.compared.count_of(purpose) <= 1
      and @yardstick.compared.has(purpose)
        == (rivals.size > 0 and every rival in rivals { rival.tally(purpose).ratings > 0 })
  }
}

// Each adjusted score uses the yardstick's weights, and just the purposes that it calls compared.
spec fn Report.scores_them_all_alike(self) -> Bool {
  every clerk in @clerks {
    if clerk.standing is some(standing) {
      standing.is_right(clerk.workload, qualified(@clerks), @yardstick.mix, @yardstick.compared)
    }
  }
}

spec fn qualifies(clerk: ClerkResults) -> Bool {
  all_ratings(clerk.workload) >= 10 and clerk.set_aside_for is none
}

spec fn qualified(clerks: [ClerkResults]) -> [Workload] {
  clerks.filter(qualifies).map(clerk => clerk.workload)
}

spec fn lists_each_once(
  clerks: [ClerkResults],
  db: State,
  month: YearMonth,
  by_clerk: Map<Text, Workload>,
) -> Bool {
  (every id: Text {
    clerks.count(clerk => clerk.id == id) == if by_clerk.has(id) { 1 } else { 0 }
  })
    and every clerk in clerks {
      by_clerk.get(clerk.id) == clerk.workload
        and clerk.name == (db.names.row(clerk.id) else "")
        and clerk.set_aside_for == db.set_asides.row((month.first_day(), clerk.id))
    }
}

spec fn differ_only_in_standings(before: [ClerkResults], after: [ClerkResults]) -> Bool {
  before.size == after.size and every i, clerk in after {
    identical(clerk, ClerkResults { ..before[i], standing: clerk.standing })
  }
}

proof fn standings_leave_workloads_alone(before: [ClerkResults], after: [ClerkResults]) {
  require differ_only_in_standings(before, after)
  claim identical(qualified(before), qualified(after))
  claim identical(before.map(clerk => clerk.workload), after.map(clerk => clerk.workload))

  if before.size > 0 {
    standings_leave_workloads_alone(before[..before.size - 1], after[..after.size - 1])
  }
}

pub spec fn rates_only_visits(workload: Workload) -> Bool {
  every purpose: Purpose {
    workload.tally(purpose).ratings <= workload.tally(purpose).visits
  }
}

// Some clerk has a rating for a compared purpose, and so a visit, which is in the mix.
pub proof fn compared_purposes_have_weight(whole: Report) {
  require whole.weighs_by_everyones_visits() and whole.compares_what_they_all_have()
  require every clerk in whole.clerks { rates_only_visits(clerk.workload) }
  claim every purpose in whole.yardstick.compared { whole.yardstick.mix.tally(purpose).visits > 0 }
}
