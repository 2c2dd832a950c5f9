// Adds up the standings, which are everyone's results for a period. access.stet says whose a user
// is then shown.
import time { YearMonth }
import server/private_rows { Private }
import ../share/korea
import ../share/periods { Period, Quarter }
import ../share/purposes { Purpose }
import ../share/ranking { Standing }
import ../share/workloads { Tally, Workload, all_ratings }
import ./account
import ./state { Rating, State, Visit, is_provisional }

pub data SetAside { key month: YearMonth, reason: Text }

// In a quarter, `workload` leaves out the months in `set_asides`. `standing` is none for a clerk
// who isn't ranked.
pub data ClerkResults {
  key id: Text,
  name: Text,
  workload: Workload,
  set_asides: List<SetAside>,
  standing: Standing? = none,
}

// What all of a period's clerks are measured by. They all see it, so `mix` counts the store's
// visits and has none of their ratings.
pub data Yardstick {
  period: Period,
  ratings_needed: Int,
  mix: Workload,
  compared: List<Purpose>,
  ranked_count: Int,
}

pub data Report { yardstick: Yardstick, clerks: List<ClerkResults> }

// This reads everyone's ratings, so a claim in main.stet lets only `access.report` call it.
pub fn whole_report(db: State, period: Period) -> Report {
  spec saved = counted_visits_in(db, period)
  claim result.yardstick.period == period and result.yardstick.has_no_ratings() and result.is_fair()
  claim is_ratings_needed(result.yardstick.ratings_needed, db, period)
  claim every id: Text {
    result.clerks.count(clerk => clerk.id == id)
      == if saved.any(it => it.1.clerk_id == id) { 1 } else { 0 }
  }

  claim every clerk in result.clerks {
    adds_up(clerk.workload, db, period, saved, clerk.id)
      and clerk.set_asides == set_aside_months(db, period, clerk.id)
  }

  // The mix has every visit, whether or not its clerk is ranked, or was set aside for its month.
  claim every purpose: Purpose {
    result.yardstick.mix.tally(purpose).visits == saved.count(it => it.1.purpose == purpose)
  }

  // A purpose with no weight would be left out of the scores without being named.
  claim every purpose in result.yardstick.compared {
    result.yardstick.mix.tally(purpose).visits > 0
  }

  visits = counted_visits_in(db, period)
  whole = from_workloads(db, period, store_mix(visits), workloads_by_clerk(db, period, visits))
  prove every clerk in whole.clerks {
    every purpose: Purpose {
      if clerk.workload.tally(purpose).ratings > 0 { whole.yardstick.mix.tally(purpose).visits > 0 }
    }
  }

  whole
}

// ## Adding up the visits

fn counted_visits_in(db: State, period: Period) -> List<(Text, Visit)> {
  claim every (id, listed) in result { db.visits.row(id) == listed }
  claim every id: Text {
    counts = db.visits.row(id) is some(saved)
      and period.has(korea.month(saved.at))
      and saved.removal is none
    result.count(it => it.0 == id) == if counts { 1 } else { 0 }
  }

  var visits = List<(Text, Visit)>()
  months = period.months()
  for done, month in months {
    invariant every (id, listed) in visits { db.visits.row(id) == listed }
    invariant every id: Text {
      visits.count(it => it.0 == id)
        == if db.visits.row(id) is some(saved) {
          months[..done].count_of(korea.month(saved.at))
        } else {
          0
        }
    }

    visits.append(db.all_visits_in(month))
  }

  visits.retain(((_, visit)) => visit.removal is none)
  visits
}

fn store_mix(visits: [(Text, Visit)]) -> Workload {
  claim every purpose: Purpose {
    result.tally(purpose).visits == visits.count(it => it.1.purpose == purpose)
      and result.tally(purpose).ratings == 0
      and result.tally(purpose).stars == 0
  }

  var mix = Workload {}
  for (_, recorded) in visits { mix.add(recorded.purpose, Tally { visits: 1 }) }
  mix
}

fn workloads_by_clerk(db: State, period: Period, visits: [(Text, Visit)]) -> Map<Text, Workload> {
  claim every id: Text { result.has(id) == visits.any(it => it.1.clerk_id == id) }
  claim every id, workload in result { adds_up(workload, db, period, visits, id) }
  claim every _, workload in result { rates_only_visits(workload, visits) }

  var by_clerk = Map<Text, Workload>()
  for done, (id, recorded) in visits {
    invariant every clerk_id: Text {
      by_clerk.has(clerk_id) == visits[..done].any(it => it.1.clerk_id == clerk_id)
    }

    invariant every clerk_id: Text {
      adds_up(by_clerk.get(clerk_id) else Workload {}, db, period, visits[..done], clerk_id)
    }

    invariant every _, workload in by_clerk { rates_only_visits(workload, visits[..done]) }

    // A clerk is listed even if all of their months were set aside.
    edit workload = by_clerk.get_or_insert(recorded.clerk_id, Workload {})
    if period is :month(_) or not is_set_aside(db, recorded) {
      workload.add(recorded.purpose, tally_of(db, id))
    }
  }

  by_clerk
}

fn is_set_aside(db: State, recorded: Visit) -> Bool {
  db.set_asides.has((korea.month(recorded.at).first_day(), recorded.clerk_id))
}

fn tally_of(db: State, visit_id: Str) -> Tally {
  claim result.visits == 1
  claim if db.ratings.row(visit_id) is some(saved) {
    result.ratings == 1 and every given: Rating {
      if saved == Private(saved.owner, given) { result.stars == given.stars }
    }
  } else {
    result.ratings == 0 and result.stars == 0
  }

  stored = db.ratings.get(visit_id) else return Tally { visits: 1 }
  given = stored.read(private_rows.read_as(stored.owner)) else never
  Tally { visits: 1, ratings: 1, stars: given.stars }
}

// ## Ranking the clerks

// `by_clerk` has the workload of each clerk who recorded a visit in the period, by their id.
fn from_workloads(
  db: State,
  period: Period,
  mix: Workload,
  by_clerk: Map<Text, Workload>,
) -> Report {
  claim result.yardstick.period == period and result.yardstick.mix == mix
  claim result.yardstick.ratings_needed == db.ratings_needed(period)
  claim lists_each_once(result.clerks, db, period, by_clerk)
  claim result.is_fair()

  var clerks = by_clerk.map((id, workload) => unranked(db, period, id, workload))
  clerks.sort_by(clerk => clerk.name[..])
  prove lists_each_once(clerks, db, period, by_clerk)
  rank(period, db.ratings_needed(period), mix, clerks)
}

fn rank(period: Period, needed: Int, mix: Workload, everyone: [ClerkResults]) -> Report {
  proved require needed > 0
  proved require every clerk in everyone { clerk.standing is none }
  claim result.yardstick.period == period and result.yardstick.mix == mix
  claim result.yardstick.ratings_needed == needed
  claim differ_only_in_standings(everyone, result.clerks)
  claim result.is_fair()

  ranked =
    everyone.filter(clerk => can_be_ranked(clerk, period, needed)).map(clerk => clerk.workload)
  compared = ranking.compared_purposes(ranked)
  clerks = everyone.map(clerk => with_standing(clerk, period, needed, ranked, mix))
  prove differ_only_in_standings(everyone, clerks)
  proof standings_leave_workloads_alone(everyone, clerks, period, needed)
  prove identical(ranked, qualified(clerks, period, needed)) by {
    filter_same(
      everyone,
      clerk => can_be_ranked(clerk, period, needed),
      clerk => qualifies(clerk, period, needed),
    )
  }

  yardstick = Yardstick { period, ratings_needed: needed, mix, compared, ranked_count: ranked.size }
  Report { yardstick, clerks }
}

pub fn unranked(db: State, period: Period, id: Str, workload: Workload) -> ClerkResults {
  set_asides = set_aside_months(db, period, id)
  ClerkResults { id, name: account.name_of(db, id), workload, set_asides }
}

pub fn set_aside_months(db: State, period: Period, clerk_id: Str) -> List<SetAside> {
  claim every listed: SetAside {
    result.has(listed)
      == (period.has(listed.month)
        and db.set_asides.row((listed.month.first_day(), clerk_id)) == listed.reason)
  }

  period.months().filter_map(month => SetAside {
    month,
    reason: try db.set_asides.get((month.first_day(), clerk_id)),
  })
}

fn with_standing(
  clerk: ClerkResults,
  period: Period,
  needed: Int,
  ranked: [Workload],
  mix: Workload,
) -> ClerkResults {
  proved require needed > 0
  claim identical(result, ClerkResults { ..clerk, standing: result.standing })
  claim if qualifies(clerk, period, needed) {
    result.standing is some(standing)
      and standing.is_right(clerk.workload, ranked, mix, ranking.compared_purposes(ranked))
  } else {
    result.standing == clerk.standing
  }

  if not can_be_ranked(clerk, period, needed) { return clerk }
  ClerkResults { ..clerk, standing: ranking.standing(clerk.workload, ranked, mix) }
}

fn can_be_ranked(clerk: ClerkResults, period: Period, needed: Int) -> Bool {
  claim result == qualifies(clerk, period, needed)

  if period is :month(_) and not clerk.set_asides.is_empty() { return false }
  clerk.workload.total().ratings >= needed
}

// ## What's proved about a report

// This only uses the report's own fields, which are what the screens show.
pub spec fn Report.is_fair(self) -> Bool {
  @ranks_those_who_qualify() and @compares_what_they_all_have() and @scores_them_all_alike()
}

pub spec fn Yardstick.has_no_ratings(self) -> Bool {
  // Every clerk would be sent a new field too, so one won't compile until it's listed here.
  Yardstick { mix, period: _, ratings_needed: _, compared: _, ranked_count: _ } = self
  every purpose: Purpose {
    mix.tally(purpose) is Tally { visits: _, ratings: 0, stars: 0 }
  }
}

spec fn Report.ranks_those_who_qualify(self) -> Bool {
  @yardstick.ranked_count
      == @clerks.count(clerk => qualifies(clerk, @yardstick.period, @yardstick.ratings_needed))
    and every clerk in @clerks {
      (clerk.standing is not none) == qualifies(clerk, @yardstick.period, @yardstick.ratings_needed)
    }
}

// A purpose that was listed twice would get twice its weight.
spec fn Report.compares_what_they_all_have(self) -> Bool {
  rivals = qualified(@clerks, @yardstick.period, @yardstick.ratings_needed)
  every purpose: Purpose {
    @yardstick.compared.count_of(purpose) <= 1
      and @yardstick.compared.has(purpose)
        == (rivals.size > 0 and every rival in rivals { rival.tally(purpose).ratings > 0 })
  }
}

// Each adjusted score uses the yardstick's weights, and just the purposes that it calls compared.
spec fn Report.scores_them_all_alike(self) -> Bool {
  rivals = qualified(@clerks, @yardstick.period, @yardstick.ratings_needed)
  every clerk in @clerks {
    if clerk.standing is some(standing) {
      standing.is_right(clerk.workload, rivals, @yardstick.mix, @yardstick.compared)
    }
  }
}

spec fn qualifies(clerk: ClerkResults, period: Period, needed: Int) -> Bool {
  match period {
    :month(_) => all_ratings(clerk.workload) >= needed and clerk.set_asides.size == 0
    :quarter(_) => all_ratings(clerk.workload) >= needed
  }
}

spec fn qualified(clerks: [ClerkResults], period: Period, needed: Int) -> [Workload] {
  clerks.filter(clerk => qualifies(clerk, period, needed)).map(clerk => clerk.workload)
}

// What's provisional follows the store's threshold, and what's final has its own, which never
// changes.
spec fn is_ratings_needed(needed: Int, db: State, period: Period) -> Bool {
  match period {
    :month(month) => needed == (db.final_months.row(month.first_day())?.threshold else db.threshold)
    :quarter(Quarter { year, number }) => {
      saved = db.quarter_thresholds.row(YearMonth { year, month: 3 * number - 2 }.first_day())
      is_open = any month: YearMonth { period.has(month) and is_provisional(db, month) }
      needed == 3 * if is_open { db.threshold } else { saved else 10 }
    }
  }
}

// For each purpose, the workload has the totals of that clerk's visits, and of nobody else's.
spec fn adds_up(
  workload: Workload,
  db: State,
  period: Period,
  visits: [(Text, Visit)],
  clerk_id: Str,
) -> Bool {
  every purpose: Purpose {
    own = visits.filter(it => counts_for(db, period, it.1, clerk_id) and it.1.purpose == purpose)
    workload.tally(purpose).visits == own.size
      and workload.tally(purpose).ratings == own.sum(it => Int(tally_of(db, it.0).ratings))
      and workload.tally(purpose).stars == own.sum(it => Int(tally_of(db, it.0).stars))
  }
}

spec fn rates_only_visits(workload: Workload, visits: [(Text, Visit)]) -> Bool {
  every purpose: Purpose {
    workload.tally(purpose).ratings <= visits.count(it => it.1.purpose == purpose)
  }
}

// A month still shows the figures of a clerk who is set aside. A quarter leaves that month out.
spec fn counts_for(db: State, period: Period, recorded: Visit, clerk_id: Str) -> Bool {
  reason = db.set_asides.row((korea.month(recorded.at).first_day(), clerk_id))
  recorded.clerk_id == clerk_id and (period is :month(_) or reason is none)
}

spec fn lists_each_once(
  clerks: [ClerkResults],
  db: State,
  period: Period,
  by_clerk: Map<Text, Workload>,
) -> Bool {
  (every id: Text {
    clerks.count(clerk => clerk.id == id) == if by_clerk.has(id) { 1 } else { 0 }
  })
    and every clerk in clerks {
      by_clerk.get(clerk.id) == clerk.workload
        and clerk.name == (db.names.row(clerk.id) else "")
        and clerk.set_asides == set_aside_months(db, period, clerk.id)
    }
}

spec fn differ_only_in_standings(before: [ClerkResults], after: [ClerkResults]) -> Bool {
  before.size == after.size and every i, clerk in after {
    identical(clerk, ClerkResults { ..before[i], standing: clerk.standing })
  }
}

proof fn standings_leave_workloads_alone(
  before: [ClerkResults],
  after: [ClerkResults],
  period: Period,
  needed: Int,
) {
  require differ_only_in_standings(before, after)
  claim identical(qualified(before, period, needed), qualified(after, period, needed))

  if before.size > 0 {
    standings_leave_workloads_alone(
      before[..before.size - 1],
      after[..after.size - 1],
      period,
      needed,
    )
  }
}
