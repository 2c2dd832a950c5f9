// Who may see and do what. Queries and mutations get their rows from these functions, and don't
// test the user themselves.
import calls
import time { YearMonth }
import server/backend { Tx, User }
import server/private_rows { Private }
import ../share/korea
import ../share/workloads { Tally, Workload }
import ./codes
import ./reports { Report }
import ./roles { Role }
import ./state { Rating, State, Visit }

pub fn is_manager(user: User) -> Bool { user.role >= Role.manager.rank() }

// A clerk's work is open to that clerk and to managers.
fn may_see(user_id: Str, rank: Int, clerk_id: Str) -> Bool {
  user_id == clerk_id or rank >= Role.manager.rank()
}

// The claims use this and not `may_see`, so that a slip there can't change them too.
pub spec fn is_clerk_or_manager(user: User, clerk_id: Str) -> Bool {
  user.id == clerk_id or user.role >= Role.manager.rank()
}

// ## Visits

// The month's visits that the user may see, with their ids, newest first.
pub fn visits_in(db: State, user: User, month: YearMonth) -> List<(Text, Visit)> {
  claim every (id, listed) in result { db.visits.row(id) == listed }
  claim every id: Text {
    result.any(it => it.0 == id)
      == (db.visits.row(id) is some(saved)
        and korea.month(saved.at) == month
        and is_clerk_or_manager(user, saved.clerk_id))
  }

  all_visits = db.visits.all_with_key(it => it.month, month.first_day()).reversed().to_list()
  all_visits.filter(((_, visit)) => may_see(user.id, user.role, visit.clerk_id))
}

// A colleague's visit gets the same answer as one that doesn't exist.
pub fn visit(db: State, user: User, id: Str) -> Visit {
  claim succeeds == (db.visits.row(id) is some(saved) and is_clerk_or_manager(user, saved.clerk_id))
  claim if succeeds { db.visits.row(id) == result }

  if db.visits.get(id) is some(found) and may_see(user.id, user.role, found.clerk_id) {
    return found
  }

  fail no_such_visit()
}

pub spec fn may_change(db: State, tx: Tx, id: Str) -> Bool {
  db.visits.row(id) is some(saved)
    and (saved.clerk_id == tx.user_id or tx.role >= Role.manager.rank())
    and db.ratings.row(id) is none
    and tx.now < saved.at + 72h
}

pub fn visit_to_change(db: State, tx: Tx, id: Str) -> Visit {
  // The rules would all hold if every change were refused, so this says exactly when one isn't.
  claim succeeds == may_change(db, tx, id)
  claim if succeeds { db.visits.row(id) == result }

  found = db.visits.get(id) else fail no_such_visit()
  if not may_see(tx.user_id, tx.role, found.clerk_id) { fail no_such_visit() }
  match db.status(id, found, tx.now) {
    :open => found
    :rated => fail calls.invalid("The customer has rated this visit, so it can't be changed.")
    :closed => fail calls.invalid("This visit is over three days old, so it can't be changed.")
  }
}

fn no_such_visit() -> calls.CallError {
  calls.not_found("That visit isn't here. It may have been removed.")
}

// Not even a manager gets a clerk's codes, since they could then rate that clerk.
pub fn code(user: User, recorded: Visit) -> Text? {
  claim if user.id == recorded.clerk_id { result == recorded.expose_code() } else { result is none }

  if recorded.clerk_id == user.id { recorded.expose_code() } else { none }
}

// Anyone who has a visit's code may see that visit. This also returns its id.
pub fn visit_with_code(db: State, typed: Str) -> (Text, Visit)? {
  claim if result is some((id, found)) { db.visits.row(id) == found }
  claim every id: Text {
    (result?.0 == id) == (db.visits.row(id)?.expose_code() == codes.tidy(typed))
  }

  db.visits.find(it => it.code, codes.tidy(typed))
}

// ## Ratings and results

pub fn rating(db: State, user: User, visit_id: Str) -> Rating? {
  claim (result is not none)
    == (db.ratings.row(visit_id) is some(saved) and is_clerk_or_manager(user, saved.owner))
  claim if result is some(given) {
    db.ratings.row(visit_id) is some(saved) and saved == Private(saved.owner, given)
  }

  stored = try db.ratings.get(visit_id)
  if not may_see(user.id, user.role, stored.owner) { return none }
  copy try stored.read(private_rows.read_as(stored.owner))
}

pub fn check_sees_standings(user: User) {
  claim succeeds == (user.role >= Role.manager.rank())

  if not is_manager(user) {
    fail calls.forbidden("Only a manager can see the standings.")
  }
}

// A clerk's place depends on everyone's ratings. So this reads them all, and then drops the results
// that the user may not see.
pub fn report(db: State, user: User, month: YearMonth) -> Report {
  claim every clerk in result.clerks { clerk.id == user.id or user.role >= Role.manager.rank() }

  whole = reports.report(db, month, workloads_by_clerk(db, month))
  Report { ..whole, clerks: whole.clerks.filter(clerk => may_see(user.id, user.role, clerk.id)) }
}

fn workloads_by_clerk(db: State, month: YearMonth) -> Map<Text, Workload> {
  var by_clerk = Map<Text, Workload>()
  for row in db.visits.all_with_key(it => it.month, month.first_day()) {
    recorded = row.value()
    var tally = Tally { visits: 1 }
    if db.ratings.get(row.key()) is some(stored)
        and stored.read(private_rows.read_as(stored.owner)) is some(given) {
      tally = Tally { visits: 1, ratings: 1, stars: given.stars }
    }

    by_clerk.get_or_insert(recorded.clerk_id, Workload {}).add(recorded.purpose, tally)
  }

  by_clerk
}
