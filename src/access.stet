// Who may see and do what. Queries and mutations get their rows from these functions, and don't
// test the user themselves.
import calls
import time { YearMonth }
import server/backend { Tx, User }
import server/members { Members }
import server/private_rows { Private }
import ../share/korea
import ../share/periods { Period }
import ./codes
import ./reports { Report }
import ./roles { Role, has_another_manager }
import ./state { Rating, State, Visit, is_provisional }

pub fn is_manager(user: User) -> Bool { roles.is_manager(user.role) }

// A clerk's work is open to that clerk and to managers.
fn may_see(user_id: Str, rank: Int, clerk_id: Str) -> Bool {
  user_id == clerk_id or roles.is_manager(rank)
}

// The claims use this and not `may_see`, so that a slip there can't change them too.
pub spec fn is_clerk_or_manager(user: User, clerk_id: Str) -> Bool {
  user.id == clerk_id or user.role >= Role.manager.rank()
}

// ## Visits

// The month's visits that the user may see, even removed ones, with their ids, newest first.
pub fn visits_in(db: State, user: User, month: YearMonth) -> List<(Text, Visit)> {
  claim every (id, listed) in result { db.visits.row(id) == listed }
  claim every id: Text {
    result.any(it => it.0 == id)
      == (db.visits.row(id) is some(saved)
        and korea.month(saved.at) == month
        and is_clerk_or_manager(user, saved.clerk_id))
  }

  db.all_visits_in(month).filter(((_, visit)) => may_see(user.id, user.role, visit.clerk_id))
}

// A colleague's visit gets the same answer as one that doesn't exist.
pub fn visit(db: State, user: User, id: Str) -> Visit {
  claim succeeds == (db.visits.row(id) is some(saved) and is_clerk_or_manager(user, saved.clerk_id))
  claim if succeeds { db.visits.row(id) == result }

  if db.visits.get(id) is some(found) and may_see(user.id, user.role, found.clerk_id) {
    return found
  }

  fail no_such_visit()
}

// The second half only matters if the clock is set back.
pub spec fn is_in_time(db: State, saved: Visit, now: Moment) -> Bool {
  now < saved.at + 72h and is_provisional(db, korea.month(saved.at))
}

pub fn check_provisional(db: State, month: YearMonth) {
  claim succeeds == is_provisional(db, month)

  if db.is_final(month) {
    fail calls.invalid("This month is final, so it can't be changed.")
  }
}

pub spec fn may_change_visit(db: State, tx: Tx, id: Str) -> Bool {
  db.visits.row(id) is some(saved)
    and (saved.clerk_id == tx.user_id or tx.role >= Role.manager.rank())
    and db.ratings.row(id) is none
    and saved.removal is none
    and is_in_time(db, saved, tx.now)
}

pub fn visit_to_change(db: State, tx: Tx, id: Str) -> Visit {
  // The rules would all hold if every change were refused, so this says exactly when one isn't.
  claim succeeds == may_change_visit(db, tx, id)
  claim if succeeds { db.visits.row(id) == result }

  found = db.visits.get(id) else fail no_such_visit()
  if not may_see(tx.user_id, tx.role, found.clerk_id) { fail no_such_visit() }
  match db.status(id, found, tx.now) {
    :open => found
    :rated => fail calls.invalid("The customer has rated this visit, so it can't be changed.")
    :closed => fail calls.invalid("This visit is over three days old, so it can't be changed.")
    :removed => fail calls.invalid("This visit has been removed, so it can't be changed.")
  }
}

fn no_such_visit() -> calls.CallError {
  calls.not_found("That visit isn't here. It may have been removed.")
}

// Not even a manager gets a clerk's codes, since they could then rate that clerk.
pub fn code(user: User, recorded: Visit) -> Text? {
  claim if user.id == recorded.clerk_id and recorded.removal is none {
    result == recorded.expose_code()
  } else {
    result is none
  }

  if recorded.clerk_id == user.id and recorded.removal is none {
    recorded.expose_code()
  } else {
    none
  }
}

// Anyone who has a visit's code may see that visit, unless it's been removed. This also returns its
// id.
pub fn visit_with_code(db: State, typed: Str) -> (Text, Visit)? {
  claim if result is some((id, found)) { db.visits.row(id) == found }
  claim every id: Text {
    (result?.0 == id)
      == (db.visits.row(id) is some(saved)
        and saved.expose_code() == codes.tidy(typed)
        and saved.removal is none)
  }

  (id, found) = try db.visits.find(it => it.code, codes.tidy(typed))
  if found.removal is none { (id, found) } else { none }
}

// ## Ratings and results

pub fn rating(db: State, user: User, visit_id: Str) -> Rating? {
  claim (result is not none)
    == (db.ratings.row(visit_id) is some(saved) and is_clerk_or_manager(user, saved.owner))
  claim if result is some(given) {
    db.ratings.row(visit_id) is some(saved) and saved == Private(saved.owner, given)
  }

  stored = try db.ratings.get(visit_id)
  if not may_see(user.id, user.role, stored.owner) { return none }
  copy try stored.read(private_rows.read_as(stored.owner))
}

// The id of each clerk who is set aside for the month, even with no visits, and the reason.
pub fn set_asides_in(db: State, user: User, month: YearMonth) -> List<(Text, Text)> {
  claim every id: Text {
    every reason: Text {
      result.has((id, reason))
        == (db.set_asides.row((month.first_day(), id)) == reason and is_clerk_or_manager(user, id))
    }
  }

  saved = db.set_asides.all().under(month.first_day()).to_list()
  prove every (key, reason) in saved {
    key.0 == month.first_day() and db.set_asides.row(key) == reason
  }

  prove every id: Text {
    if db.set_asides.row((month.first_day(), id)) is some(reason) {
      saved.has(((month.first_day(), id), reason))
    }
  }

  saved
    .map(((key, reason)) => (copy key.1, Text(reason)))
    .filter(it => may_see(user.id, user.role, it.0))
}

// Whether this manager may set that clerk aside, or undo it. A store's only manager may need to
// stay out of the ranking, and has nobody else to ask.
pub fn may_set_aside(everyone: Members, manager_id: Str, clerk_id: Str) -> Bool {
  clerk_id != manager_id or not has_another_manager(everyone, manager_id)
}

pub fn check_may_set_aside(tx: Tx, clerk_id: Str) {
  if not may_set_aside(tx.members, tx.user_id, clerk_id) {
    fail calls.forbidden("Another manager has to set you aside, or undo that.")
  }
}

pub fn check_sees_standings(user: User) {
  claim succeeds == (user.role >= Role.manager.rank())

  if not is_manager(user) {
    fail calls.forbidden("Only a manager can see the standings.")
  }
}

// A clerk's place depends on everyone's ratings. So this gets the whole report, and then drops the
// results that the user may not see.
pub fn report(db: State, user: User, period: Period) -> Report {
  claim every clerk in result.clerks { clerk.id == user.id or user.role >= Role.manager.rank() }
  claim result.clerks
    == reports.whole_report(db, period).clerks.filter(clerk => is_clerk_or_manager(user, clerk.id))

  // Everyone gets the same yardstick, so it mustn't carry anyone's ratings.
  claim result.yardstick == reports.whole_report(db, period).yardstick
  claim result.yardstick.has_no_ratings()

  whole = reports.whole_report(db, period)
  Report { ..whole, clerks: whole.clerks.filter(clerk => may_see(user.id, user.role, clerk.id)) }
}
