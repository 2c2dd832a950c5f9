// Who may see and do what. Queries and mutations get their rows from these functions, and don't
// test the user themselves.
import calls
import time { YearMonth }
import server/backend { Tx, User }
import server/members { Members }
import server/private_rows { Private }
import ../share/korea
import ../share/periods { Period, Quarter }
import ../share/workloads { Tally, Workload }
import ./codes
import ./reports { Report }
import ./roles { Role }
import ./state { Rating, State, Visit, has_another_manager }
import ../share/purposes { Purpose }

pub fn is_manager(user: User) -> Bool { user.role >= Role.manager.rank() }

// A clerk's work is open to that clerk and to managers.
fn may_see(user_id: Str, rank: Int, clerk_id: Str) -> Bool {
  user_id == clerk_id or rank >= Role.manager.rank()
}

// The claims use this and not `may_see`, so that a slip there can't change them too.
pub spec fn is_clerk_or_manager(user: User, clerk_id: Str) -> Bool {
  user.id == clerk_id or user.role >= Role.manager.rank()
}

// ## Visits

// The month's visits that the user may see, even removed ones, with their ids, newest first.
pub fn visits_in(db: State, user: User, month: YearMonth) -> List<(Text, Visit)> {
  claim every (id, listed) in result { db.visits.row(id) == listed }
  claim every id: Text {
    result.any(it => it.0 == id)
      == (db.visits.row(id) is some(saved)
        and korea.month(saved.at) == month
        and is_clerk_or_manager(user, saved.clerk_id))
  }

  all_visits_in(db, month).filter(((_, visit)) => may_see(user.id, user.role, visit.clerk_id))
}

fn all_visits_in(db: State, month: YearMonth) -> List<(Text, Visit)> {
  claim every (id, listed) in result { db.visits.row(id) == listed }
  claim every id: Text {
    is_in_month = db.visits.row(id) is some(saved) and korea.month(saved.at) == month
    result.count(it => it.0 == id) == if is_in_month { 1 } else { 0 }
  }

  db.visits.all_with_key(it => it.month, month.first_day()).reversed().to_list()
}

fn counted_visits_in(db: State, period: Period) -> List<(Text, Visit)> {
  claim every (id, listed) in result { db.visits.row(id) == listed }
  claim every id: Text {
    counts = db.visits.row(id) is some(saved)
      and period.has(korea.month(saved.at))
      and saved.removal is none
    result.count(it => it.0 == id) == if counts { 1 } else { 0 }
  }

  var visits = List<(Text, Visit)>()
  months = period.months()
  for done, month in months {
    invariant every (id, listed) in visits { db.visits.row(id) == listed }
    invariant every id: Text {
      visits.count(it => it.0 == id)
        == if db.visits.row(id) is some(saved) {
          months[..done].count_of(korea.month(saved.at))
        } else {
          0
        }
    }

    visits.append(all_visits_in(db, month))
  }

  visits.retain(((_, visit)) => visit.removal is none)
  visits
}

// A colleague's visit gets the same answer as one that doesn't exist.
pub fn visit(db: State, user: User, id: Str) -> Visit {
  claim succeeds == (db.visits.row(id) is some(saved) and is_clerk_or_manager(user, saved.clerk_id))
  claim if succeeds { db.visits.row(id) == result }

  if db.visits.get(id) is some(found) and may_see(user.id, user.role, found.clerk_id) {
    return found
  }

  fail no_such_visit()
}

pub spec fn is_provisional(db: State, month: YearMonth) -> Bool {
  db.final_months.row(month.first_day()) is none
}

// The second half only matters if the clock is set back.
pub spec fn is_in_time(db: State, saved: Visit, now: Moment) -> Bool {
  now < saved.at + 72h and is_provisional(db, korea.month(saved.at))
}

pub fn check_provisional(db: State, month: YearMonth) {
  claim succeeds == is_provisional(db, month)

  if db.is_final(month) {
    fail calls.invalid("This month is final, so it can't be changed.")
  }
}

pub spec fn may_change(db: State, tx: Tx, id: Str) -> Bool {
  db.visits.row(id) is some(saved)
    and (saved.clerk_id == tx.user_id or tx.role >= Role.manager.rank())
    and db.ratings.row(id) is none
    and saved.removal is none
    and is_in_time(db, saved, tx.now)
}

pub fn visit_to_change(db: State, tx: Tx, id: Str) -> Visit {
  // The rules would all hold if every change were refused, so this says exactly when one isn't.
  claim succeeds == may_change(db, tx, id)
  claim if succeeds { db.visits.row(id) == result }

  found = db.visits.get(id) else fail no_such_visit()
  if not may_see(tx.user_id, tx.role, found.clerk_id) { fail no_such_visit() }
  match db.status(id, found, tx.now) {
    :open => found
    :rated => fail calls.invalid("The customer has rated this visit, so it can't be changed.")
    :closed => fail calls.invalid("This visit is over three days old, so it can't be changed.")
    :removed => fail calls.invalid("This visit has been removed, so it can't be changed.")
  }
}

fn no_such_visit() -> calls.CallError {
  calls.not_found("That visit isn't here. It may have been removed.")
}

// Not even a manager gets a clerk's codes, since they could then rate that clerk.
pub fn code(user: User, recorded: Visit) -> Text? {
  claim if user.id == recorded.clerk_id and recorded.removal is none {
    result == recorded.expose_code()
  } else {
    result is none
  }

  if recorded.clerk_id == user.id and recorded.removal is none {
    recorded.expose_code()
  } else {
    none
  }
}

// Anyone who has a visit's code may see that visit, unless it's been removed. This also returns its
// id.
pub fn visit_with_code(db: State, typed: Str) -> (Text, Visit)? {
  claim if result is some((id, found)) { db.visits.row(id) == found }
  claim every id: Text {
    (result?.0 == id)
      == (db.visits.row(id) is some(saved)
        and saved.expose_code() == codes.tidy(typed)
        and saved.removal is none)
  }

  (id, found) = try db.visits.find(it => it.code, codes.tidy(typed))
  if found.removal is none { (id, found) } else { none }
}

// ## Ratings and results

pub fn rating(db: State, user: User, visit_id: Str) -> Rating? {
  claim (result is not none)
    == (db.ratings.row(visit_id) is some(saved) and is_clerk_or_manager(user, saved.owner))
  claim if result is some(given) {
    db.ratings.row(visit_id) is some(saved) and saved == Private(saved.owner, given)
  }

  stored = try db.ratings.get(visit_id)
  if not may_see(user.id, user.role, stored.owner) { return none }
  copy try stored.read(private_rows.read_as(stored.owner))
}

// The id of each clerk who is set aside for the month, even with no visits, and the reason.
pub fn set_asides_in(db: State, user: User, month: YearMonth) -> List<(Text, Text)> {
  claim every id: Text {
    every reason: Text {
      result.has((id, reason))
        == (db.set_asides.row((month.first_day(), id)) == reason and is_clerk_or_manager(user, id))
    }
  }

  saved = db.set_asides.all().under(month.first_day()).to_list()
  prove every (key, reason) in saved {
    key.0 == month.first_day() and db.set_asides.row(key) == reason
  }

  prove every id: Text {
    if db.set_asides.row((month.first_day(), id)) is some(reason) {
      saved.has(((month.first_day(), id), reason))
    }
  }

  saved
    .map(((key, reason)) => (copy key.1, Text(reason)))
    .filter(it => may_see(user.id, user.role, it.0))
}

// Whether this manager may set that clerk aside, or undo it. A store's only manager may need to
// stay out of the ranking, and has nobody else to ask.
pub fn may_set_aside(everyone: Members, manager_id: Str, clerk_id: Str) -> Bool {
  clerk_id != manager_id or not has_another_manager(everyone, manager_id)
}

pub fn check_may_set_aside(tx: Tx, clerk_id: Str) {
  if not may_set_aside(tx.members, tx.user_id, clerk_id) {
    fail calls.forbidden("Another manager has to set you aside, or undo that.")
  }
}

pub fn check_sees_standings(user: User) {
  claim succeeds == (user.role >= Role.manager.rank())

  if not is_manager(user) {
    fail calls.forbidden("Only a manager can see the standings.")
  }
}

// A clerk's place depends on everyone's ratings. So this reads them all, and then drops the results
// that the user may not see.
pub fn report(db: State, user: User, period: Period) -> Report {
  claim every clerk in result.clerks { clerk.id == user.id or user.role >= Role.manager.rank() }
  claim result.clerks
    == whole_report(db, period).clerks.filter(clerk => is_clerk_or_manager(user, clerk.id))

  // Everyone gets the same yardstick, so it mustn't carry anyone's ratings.
  claim result.yardstick == whole_report(db, period).yardstick
  claim result.yardstick.has_no_ratings()

  whole = whole_report(db, period)
  Report { ..whole, clerks: whole.clerks.filter(clerk => may_see(user.id, user.role, clerk.id)) }
}

fn whole_report(db: State, period: Period) -> Report {
  spec saved = counted_visits_in(db, period)
  claim result.yardstick.period == period and result.yardstick.has_no_ratings() and result.is_fair()
  claim is_ratings_needed(result.yardstick.ratings_needed, db, period)
  claim every id: Text {
    result.clerks.count(clerk => clerk.id == id)
      == if saved.any(it => it.1.clerk_id == id) { 1 } else { 0 }
  }

  claim every clerk in result.clerks {
    adds_up(clerk.workload, db, period, saved, clerk.id)
      and clerk.set_asides == reports.set_asides_in(db, period, clerk.id)
  }

  // The mix has every visit, whether or not its clerk is ranked, or was set aside for its month.
  claim every purpose: Purpose {
    result.yardstick.mix.tally(purpose).visits == saved.count(it => it.1.purpose == purpose)
  }

  // A purpose with no weight would be left out of the scores without being named.
  claim every purpose in result.yardstick.compared {
    result.yardstick.mix.tally(purpose).visits > 0
  }

  visits = counted_visits_in(db, period)
  whole = reports.report(db, period, store_mix(visits), workloads_by_clerk(db, period, visits))
  prove every clerk in whole.clerks {
    every purpose: Purpose {
      if clerk.workload.tally(purpose).ratings > 0 { whole.yardstick.mix.tally(purpose).visits > 0 }
    }
  }

  whole
}

fn store_mix(visits: [(Text, Visit)]) -> Workload {
  claim every purpose: Purpose {
    result.tally(purpose).visits == visits.count(it => it.1.purpose == purpose)
      and result.tally(purpose).ratings == 0
      and result.tally(purpose).stars == 0
  }

  var mix = Workload {}
  for (_, recorded) in visits { mix.add(recorded.purpose, Tally { visits: 1 }) }
  mix
}

fn workloads_by_clerk(db: State, period: Period, visits: [(Text, Visit)]) -> Map<Text, Workload> {
  claim every id: Text { result.has(id) == visits.any(it => it.1.clerk_id == id) }
  claim every id, workload in result { adds_up(workload, db, period, visits, id) }
  claim every _, workload in result { rates_only_visits(workload, visits) }

  var by_clerk = Map<Text, Workload>()
  for done, (id, recorded) in visits {
    invariant every clerk_id: Text {
      by_clerk.has(clerk_id) == visits[..done].any(it => it.1.clerk_id == clerk_id)
    }

    invariant every clerk_id: Text {
      adds_up(by_clerk.get(clerk_id) else Workload {}, db, period, visits[..done], clerk_id)
    }

    invariant every _, workload in by_clerk { rates_only_visits(workload, visits[..done]) }

    // A clerk is listed even if all of their months were set aside.
    edit workload = by_clerk.get_or_insert(recorded.clerk_id, Workload {})
    if period is :month(_) or not is_set_aside(db, recorded) {
      workload.add(recorded.purpose, tally_of(db, id))
    }
  }

  by_clerk
}

fn is_set_aside(db: State, recorded: Visit) -> Bool {
  db.set_asides.has((korea.month(recorded.at).first_day(), recorded.clerk_id))
}

fn tally_of(db: State, visit_id: Str) -> Tally {
  claim result.visits == 1
  claim if db.ratings.row(visit_id) is some(saved) {
    result.ratings == 1 and every given: Rating {
      if saved == Private(saved.owner, given) { result.stars == given.stars }
    }
  } else {
    result.ratings == 0 and result.stars == 0
  }

  stored = db.ratings.get(visit_id) else return Tally { visits: 1 }
  given = stored.read(private_rows.read_as(stored.owner)) else never
  Tally { visits: 1, ratings: 1, stars: given.stars }
}

// What's provisional follows the store's threshold, and what's final has its own, which never
// changes.
spec fn is_ratings_needed(needed: Int, db: State, period: Period) -> Bool {
  match period {
    :month(month) => needed == (db.final_months.row(month.first_day())?.threshold else db.threshold)
    :quarter(Quarter { year, number }) => {
      saved = db.quarter_thresholds.row(YearMonth { year, month: 3 * number - 2 }.first_day())
      is_open = any month: YearMonth { period.has(month) and is_provisional(db, month) }
      needed == 3 * if is_open { db.threshold } else { saved else 10 }
    }
  }
}

// For each purpose, the workload has the totals of that clerk's visits, and of nobody else's.
spec fn adds_up(
  workload: Workload,
  db: State,
  period: Period,
  visits: [(Text, Visit)],
  clerk_id: Str,
) -> Bool {
  every purpose: Purpose {
    own = visits.filter(it => counts_for(db, period, it.1, clerk_id) and it.1.purpose == purpose)
    workload.tally(purpose).visits == own.size
      and workload.tally(purpose).ratings == own.sum(it => Int(tally_of(db, it.0).ratings))
      and workload.tally(purpose).stars == own.sum(it => Int(tally_of(db, it.0).stars))
  }
}

spec fn rates_only_visits(workload: Workload, visits: [(Text, Visit)]) -> Bool {
  every purpose: Purpose {
    workload.tally(purpose).ratings <= visits.count(it => it.1.purpose == purpose)
  }
}

// A month still shows the figures of a clerk who is set aside. A quarter leaves that month out.
spec fn counts_for(db: State, period: Period, recorded: Visit, clerk_id: Str) -> Bool {
  reason = db.set_asides.row((korea.month(recorded.at).first_day(), clerk_id))
  recorded.clerk_id == clerk_id and (period is :month(_) or reason is none)
}
