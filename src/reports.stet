// Turns a period's visits into everyone's results. access.stet says whose a user is then shown.
import time { YearMonth }
import ../share/periods { Period }
import ../share/purposes { Purpose }
import ../share/ranking { Standing }
import ../share/workloads { Tally, Workload, all_ratings }
import ./account
import ./state { State }

pub data SetAside { key month: YearMonth, reason: Text }

// In a quarter, `workload` leaves out the months in `set_asides`. `standing` is none for a clerk
// who isn't ranked.
pub data ClerkResults {
  key id: Text,
  name: Text,
  workload: Workload,
  set_asides: List<SetAside>,
  standing: Standing? = none,
}

// What all of a period's clerks are measured by. They all see it, so `mix` counts the store's
// visits and has none of their ratings.
pub data Yardstick {
  period: Period,
  ratings_needed: Int,
  mix: Workload,
  compared: List<Purpose>,
  ranked_count: Int,
}

pub data Report { yardstick: Yardstick, clerks: List<ClerkResults> }

// `by_clerk` has the workload of each clerk who recorded a visit in the period, by their id.
pub fn report(db: State, period: Period, mix: Workload, by_clerk: Map<Text, Workload>) -> Report {
  claim result.yardstick.period == period and result.yardstick.mix == mix
  claim result.yardstick.ratings_needed == db.ratings_needed(period)
  claim lists_each_once(result.clerks, db, period, by_clerk)
  claim result.is_fair()

  var clerks = by_clerk.map((id, workload) => unranked(db, period, id, workload))
  clerks.sort_by(clerk => clerk.name[..])
  prove lists_each_once(clerks, db, period, by_clerk)
  rank(period, db.ratings_needed(period), mix, clerks)
}

fn rank(period: Period, needed: Int, mix: Workload, everyone: [ClerkResults]) -> Report {
  proved require needed > 0
  proved require every clerk in everyone { clerk.standing is none }
  claim result.yardstick.period == period and result.yardstick.mix == mix
  claim result.yardstick.ratings_needed == needed
  claim differ_only_in_standings(everyone, result.clerks)
  claim result.is_fair()

  ranked =
    everyone.filter(clerk => can_be_ranked(clerk, period, needed)).map(clerk => clerk.workload)
  compared = ranking.compared_purposes(ranked)
  clerks = everyone.map(clerk => with_standing(clerk, period, needed, ranked, mix))
  prove differ_only_in_standings(everyone, clerks)
  proof standings_leave_workloads_alone(everyone, clerks, period, needed)
  prove identical(ranked, qualified(clerks, period, needed)) by {
    filter_same(
      everyone,
      clerk => can_be_ranked(clerk, period, needed),
      clerk => qualifies(clerk, period, needed),
    )
  }

  yardstick = Yardstick { period, ratings_needed: needed, mix, compared, ranked_count: ranked.size }
  Report { yardstick, clerks }
}

pub fn unranked(db: State, period: Period, id: Str, workload: Workload) -> ClerkResults {
  set_asides = set_asides_in(db, period, id)
  ClerkResults { id, name: account.name_of(db, id), workload, set_asides }
}

pub fn set_asides_in(db: State, period: Period, clerk_id: Str) -> List<SetAside> {
  claim every listed: SetAside {
    result.has(listed)
      == (period.has(listed.month)
        and db.set_asides.row((listed.month.first_day(), clerk_id)) == listed.reason)
  }

  period.months().filter_map(month => SetAside {
    month,
    reason: try db.set_asides.get((month.first_day(), clerk_id)),
  })
}

fn with_standing(
  clerk: ClerkResults,
  period: Period,
  needed: Int,
  ranked: [Workload],
  mix: Workload,
) -> ClerkResults {
  proved require needed > 0
  claim identical(result, ClerkResults { ..clerk, standing: result.standing })
  claim if qualifies(clerk, period, needed) {
    result.standing is some(standing)
      and standing.is_right(clerk.workload, ranked, mix, ranking.compared_purposes(ranked))
  } else {
    result.standing == clerk.standing
  }

  if not can_be_ranked(clerk, period, needed) { return clerk }
  ClerkResults { ..clerk, standing: ranking.standing(clerk.workload, ranked, mix) }
}

fn can_be_ranked(clerk: ClerkResults, period: Period, needed: Int) -> Bool {
  claim result == qualifies(clerk, period, needed)

  if period is :month(_) and not clerk.set_asides.is_empty() { return false }
  clerk.workload.total().ratings >= needed
}

// ## What's proved about a report

// This only uses the report's own fields, which are what the screens show.
pub spec fn Report.is_fair(self) -> Bool {
  @ranks_those_who_qualify() and @compares_what_they_all_have() and @scores_them_all_alike()
}

pub spec fn Yardstick.has_no_ratings(self) -> Bool {
  // Every clerk would be sent a new field too, so one won't compile until it's listed here.
  Yardstick { mix, period: _, ratings_needed: _, compared: _, ranked_count: _ } = self
  every purpose: Purpose {
    mix.tally(purpose) is Tally { visits: _, ratings: 0, stars: 0 }
  }
}

spec fn Report.ranks_those_who_qualify(self) -> Bool {
  @yardstick.ranked_count
      == @clerks.count(clerk => qualifies(clerk, @yardstick.period, @yardstick.ratings_needed))
    and every clerk in @clerks {
      (clerk.standing is not none) == qualifies(clerk, @yardstick.period, @yardstick.ratings_needed)
    }
}

// A purpose that was listed twice would get twice its weight.
spec fn Report.compares_what_they_all_have(self) -> Bool {
  rivals = qualified(@clerks, @yardstick.period, @yardstick.ratings_needed)
  every purpose: Purpose {
    @yardstick.compared.count_of(purpose) <= 1
      and @yardstick.compared.has(purpose)
        == (rivals.size > 0 and every rival in rivals { rival.tally(purpose).ratings > 0 })
  }
}

// Each adjusted score uses the yardstick's weights, and just the purposes that it calls compared.
spec fn Report.scores_them_all_alike(self) -> Bool {
  rivals = qualified(@clerks, @yardstick.period, @yardstick.ratings_needed)
  every clerk in @clerks {
    if clerk.standing is some(standing) {
      standing.is_right(clerk.workload, rivals, @yardstick.mix, @yardstick.compared)
    }
  }
}

spec fn qualifies(clerk: ClerkResults, period: Period, needed: Int) -> Bool {
  match period {
    :month(_) => all_ratings(clerk.workload) >= needed and clerk.set_asides.size == 0
    :quarter(_) => all_ratings(clerk.workload) >= needed
  }
}

spec fn qualified(clerks: [ClerkResults], period: Period, needed: Int) -> [Workload] {
  clerks.filter(clerk => qualifies(clerk, period, needed)).map(clerk => clerk.workload)
}

spec fn lists_each_once(
  clerks: [ClerkResults],
  db: State,
  period: Period,
  by_clerk: Map<Text, Workload>,
) -> Bool {
  (every id: Text {
    clerks.count(clerk => clerk.id == id) == if by_clerk.has(id) { 1 } else { 0 }
  })
    and every clerk in clerks {
      by_clerk.get(clerk.id) == clerk.workload
        and clerk.name == (db.names.row(clerk.id) else "")
        and clerk.set_asides == set_asides_in(db, period, clerk.id)
    }
}

spec fn differ_only_in_standings(before: [ClerkResults], after: [ClerkResults]) -> Bool {
  before.size == after.size and every i, clerk in after {
    identical(clerk, ClerkResults { ..before[i], standing: clerk.standing })
  }
}

proof fn standings_leave_workloads_alone(
  before: [ClerkResults],
  after: [ClerkResults],
  period: Period,
  needed: Int,
) {
  require differ_only_in_standings(before, after)
  claim identical(qualified(before, period, needed), qualified(after, period, needed))

  if before.size > 0 {
    standings_leave_workloads_alone(
      before[..before.size - 1],
      after[..after.size - 1],
      period,
      needed,
    )
  }
}
