// Leaving a clerk out of one month's ranking. Without this, a trainee who only sells phones would
// shrink everyone's comparison to that one purpose.
import calls { Seen }
import time { YearMonth }
import server/backend { Staff }
import ./account
import ./state { State }

pub type Reason = state.Reason

export mutation add(_: Staff, edit db: State, clerk_id: Text, month: YearMonth, reason: Reason) {
  account.check_exists(db, clerk_id)
  key = (month.first_day(), clerk_id)
  if db.set_asides.has(key) { fail calls.invalid("This clerk has already been set aside.") }
  db.set_asides.insert(key, reason)
}

export mutation undo(_: Staff, edit db: State, clerk_id: Text, month: YearMonth, seen: Seen<Text>) {
  key = (month.first_day(), clerk_id)
  reason = db.set_asides.get(key) else return
  seen.check_unchanged(reason)
  db.set_asides.remove(key)
}
