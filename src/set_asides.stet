// Leaving a clerk out of one month's ranking. Without this, a trainee who only sells phones would
// shrink everyone's comparison to that one purpose.
import calls { Seen }
import time { YearMonth }
import server/backend { Staff, Tx }
import ./access
import ./account
import ./roles { has_another_manager }
import ./state { State, database, is_provisional }

pub type Reason = state.Reason

export query may_change(staff: Staff, clerk_id: Text) -> Bool {
  access.may_set_aside(database.members(), staff.id, clerk_id)
}

export mutation add(
  _: Staff,
  edit db: State,
  edit tx: Tx,
  clerk_id: Text,
  month: YearMonth,
  reason: Reason,
) {
  spec slot = (month.first_day(), clerk_id)
  claim succeeds
    == (is_provisional(old db, month)
      and not needs_another_manager(old tx, clerk_id)
      and old db.names.row(clerk_id) is not none
      and old db.set_asides.row(slot) is none)
  claim if succeeds {
    db.set_asides.row(slot) == reason and db.set_asides.differs_only_at(old db.set_asides, slot)
  }

  access.check_provisional(db, month)
  access.check_may_set_aside(tx, clerk_id)
  account.check_exists(db, clerk_id)
  key = (month.first_day(), clerk_id)
  if db.set_asides.has(key) { fail calls.invalid("This clerk has already been set aside.") }
  db.set_asides.insert(key, reason)
}

export mutation undo(
  _: Staff,
  edit db: State,
  edit tx: Tx,
  clerk_id: Text,
  month: YearMonth,
  seen: Seen<Text>,
) {
  spec slot = (month.first_day(), clerk_id)
  claim fails
    == (not is_provisional(old db, month)
      or needs_another_manager(old tx, clerk_id)
      or (old db.set_asides.row(slot) is some(saved) and saved != seen.value))
  claim if succeeds {
    db.set_asides.row(slot) is none and db.set_asides.differs_only_at(old db.set_asides, slot)
  }

  access.check_provisional(db, month)
  access.check_may_set_aside(tx, clerk_id)
  key = (month.first_day(), clerk_id)
  reason = db.set_asides.get(key) else return
  seen.check_unchanged(reason)
  db.set_asides.remove(key)
}

spec fn needs_another_manager(tx: Tx, clerk_id: Str) -> Bool {
  clerk_id == tx.user_id and has_another_manager(tx.members, tx.user_id)
}
