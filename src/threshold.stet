// Choosing how many ratings it takes to be ranked. `State.ratings_needed` says what follows it.
import calls { Seen }
import time { YearMonth }
import server/backend { Staff, Tx, User }
import ../share/periods { Period }
import ../share/ranking { Threshold }
import ./access
import ./account
import ./state { State, ThresholdChange, is_provisional }

// What a manager decides on. The time shows up a change that's been undone, and there's no name,
// since a renaming is harmless.
pub data Choice { threshold: Threshold, changed_at: Moment? }

pub data Setting { choice: Choice, changed_by: Text? }

fn choice(db: State) -> Choice {
  claim result.threshold == db.threshold and result.changed_at == db.last_threshold_change?.at

  Choice { threshold: db.threshold, changed_at: db.last_threshold_change?.at }
}

pub fn setting(db: State) -> Setting {
  claim result.choice == choice(db)
  claim result.changed_by
    == db.last_threshold_change.map(last => db.names.row(last.manager_id) else "")

  changed_by = db.last_threshold_change.map(last => account.name_of(db, last.manager_id))
  Setting { choice: choice(db), changed_by }
}

export query present(_: User, db: State) -> Threshold {
  claim succeeds and result == db.threshold

  db.threshold
}

// This takes what was typed, so that a blank or a fraction is also refused with the range.
export mutation change(_: Staff, edit db: State, edit tx: Tx, seen: Seen<Choice>, typed: Text) {
  claim succeeds
    == (typed.trim().to_int() is some(asked)
      and 5 <= asked <= 100
      and (asked == old db.threshold or seen.value == choice(old db)))
  claim if succeeds { typed.trim().to_int() == db.threshold }
  claim if db.threshold == old db.threshold { identical(db, old db) }

  // Nobody who has been paid on a final month or quarter is unranked by this, or passed.
  claim every period: Period {
    if every month: YearMonth { not (period.has(month) and is_provisional(old db, month)) } {
      db.ratings_needed(period) == (old db).ratings_needed(period)
    }
  }

  threshold =
    parse(typed) else fail calls.invalid("Enter a whole number from 5 to 100.", field: "typed")

  if threshold == db.threshold { return }
  seen.check_unchanged(choice(db))
  db.threshold = threshold
  db.last_threshold_change = ThresholdChange { manager_id: tx.user_id, at: tx.now }
}

fn parse(typed: Str) -> Threshold? { Threshold.of(try typed.trim().to_int()) }
