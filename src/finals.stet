// Making a month's standings final. `State.rules` then refuses any change to what they rest on.
import calls { Seen }
import time { Date, YearMonth }
import server/backend { Staff, Tx, User }
import ../share/periods { Period, Quarter }
import ../share/ranking { Standing }
import ../share/workloads { Workload }
import ./access
import ./account
import ./reports { Report }
import ./state { MadeFinal, State, first_day_to_make_final, is_provisional, may_be_made_final }

pub type Finality =
  | provisional(open_months: List<YearMonth>)
  | final_month(manager: Text, at: Moment)
  | final_quarter

pub fn finality(db: State, period: Period) -> Finality {
  claim (result is :provisional(_))
    == any month: YearMonth { period.has(month) and is_provisional(db, month) }
  claim match result {
    :provisional(named) => every month: YearMonth {
      named.has(month) == (period.has(month) and is_provisional(db, month))
    }
    :final_month(manager, at) => period is :month(own)
      and db.final_months.row(own.first_day()) is some(saved)
      and manager == (db.names.row(saved.manager_id) else "")
      and at == saved.at
    :final_quarter => period is :quarter(_)
  }

  if period is :month(month) and db.final_months.get(month.first_day()) is some(made) {
    return :final_month(account.name_of(db, made.manager_id), made.at)
  }

  open_months = period.months().filter(it => not db.is_final(it))
  if open_months.is_empty() { :final_quarter } else { :provisional(open_months) }
}

pub data Figures { clerk_id: Text, workload: Workload, standing: Standing? }

// The quarter that becomes final along with its last remaining month.
pub data Completion { quarter: Quarter, ratings_needed: Int }

// What a manager confirms. It's in order of ids and has no names, since those may still change.
pub data Outcome {
  ratings_needed: Int,
  figures: List<Figures>,
  set_asides: List<(Text, Text)>,
  completion: Completion? = none,
}

fn Outcome.agrees_on_the_month(self, other: Outcome) -> Bool {
  @ratings_needed == other.ratings_needed
    and @figures == other.figures
    and @set_asides == other.set_asides
}

fn outcome(db: State, user: User, month: YearMonth, report: Report) -> Outcome {
  figures = report.clerks.map(clerk => Figures {
    clerk_id: clerk.id,
    workload: clerk.workload,
    standing: clerk.standing,
  })

  Outcome {
    ratings_needed: report.yardstick.ratings_needed,
    figures: figures.sorted_by(it => it.clerk_id[..]),
    set_asides: access.set_asides_in(db, user, month),
    completion: completion(db, month),
  }
}

fn completion(db: State, month: YearMonth) -> Completion? {
  quarter = Quarter.of(month)
  period = Period.quarter(quarter)
  if db.is_final(month) or period.months().any(it => it != month and not db.is_final(it)) {
    return none
  }

  Completion { quarter, ratings_needed: db.ratings_needed(period) }
}

// What the standings of a provisional month need to offer making it final.
pub data Offer { month: YearMonth, from: Date, is_due: Bool, outcome: Outcome }

pub fn offer(db: State, user: User, now: Moment, report: Report) -> Offer? {
  :month(month) = report.yardstick.period else return none
  if db.is_final(month) { return none }
  Offer {
    month,
    from: try first_day_to_make_final(month),
    is_due: may_be_made_final(month, now),
    outcome: outcome(db, user, month, report),
  }
}

export mutation make_final(
  staff: Staff,
  edit db: State,
  edit tx: Tx,
  month: YearMonth,
  seen: Seen<Outcome>,
) {
  spec user = User.of_staff(staff)
  claim succeeds == may_make_final(old db, user, old tx.now, month, seen.value)
  claim if succeeds { is_recorded_once(old db, db, old tx, month) }
  claim keeps_ratings_needed(old db, db)

  // Nothing becomes final unless it was confirmed.
  claim if succeeds {
    seen.value.has_figures_of(access.report(old db, user, :month(month)))
  }

  claim if succeeds { seen.value.has_set_asides_of(db, month) }
  claim if succeeds {
    seen.value.ratings_needed == db.ratings_needed(:month(month))
  }

  claim if succeeds { seen.value.names_any_newly_final_quarter(old db, db) }

  // Nor is a manager told that a quarter becomes final when it doesn't.
  claim if succeeds and is_provisional(old db, month) { seen.value.names_no_open_quarter(db) }

  manager = User.of_staff(staff)
  access.check_sees_standings(manager)  // Anyone else's outcome would only have their own row.
  if not may_be_made_final(month, tx.now) {
    fail calls.invalid("A month can't be made final until the 4th of the next month.")
  }

  present = outcome(db, manager, month, access.report(db, manager, :month(month)))

  // A repeat makes no quarter final, so it doesn't matter what its question said of one. If it
  // differs on the month, it's refused like any other.
  if db.is_final(month) and seen.value.agrees_on_the_month(present) { return }
  seen.check_unchanged(present)

  db.final_months.insert(month.first_day(), MadeFinal(tx.user_id, tx.now, db.threshold))
  if present.completion is some(completed) {
    first_day = Period.quarter(completed.quarter).first_month().first_day()
    db.quarter_thresholds.put(first_day, db.threshold)
  }
}

// ## What the claims mean

// A manager confirms the month as it stands, once it's due. Unless it's final already, they also
// confirm whether it completes its quarter.
spec fn may_make_final(
  db: State,
  user: User,
  now: Moment,
  month: YearMonth,
  seen: Outcome,
) -> Bool {
  // A new field won't compile until it's listed here.
  Outcome { ratings_needed, figures, set_asides, completion: completed } =
    outcome(db, user, month, access.report(db, user, :month(month)))

  access.is_manager(user)
    and may_be_made_final(month, now)
    and seen.ratings_needed == ratings_needed
    and seen.figures == figures
    and seen.set_asides == set_asides
    and if is_provisional(db, month) { seen.completion == completed }
}

spec fn keeps_ratings_needed(before: State, after: State) -> Bool {
  every period: Period {
    after.ratings_needed(period) == before.ratings_needed(period)
  }
}

// The month says who made it final, and a second time changes nothing.
spec fn is_recorded_once(before: State, after: State, tx: Tx, month: YearMonth) -> Bool {
  day = month.first_day()
  signed = MadeFinal(tx.user_id, tx.now, before.threshold)
  after.final_months.row(day) == (before.final_months.row(day) else signed)
    and after.final_months.differs_only_at(before.final_months, day)
}

spec fn Outcome.has_figures_of(self, report: Report) -> Bool {
  every clerk in report.clerks {
    @figures.any(it => {
      it.clerk_id == clerk.id and it.workload == clerk.workload and it.standing == clerk.standing
    })
  }
}

spec fn Outcome.has_set_asides_of(self, db: State, month: YearMonth) -> Bool {
  every id: Text {
    every reason: Text {
      @set_asides.has((id, reason)) == (db.set_asides.row((month.first_day(), id)) == reason)
    }
  }
}

// It gives the ratings that the quarter takes, too.
spec fn Outcome.names_any_newly_final_quarter(self, before: State, after: State) -> Bool {
  every quarter: Quarter {
    period = Period.quarter(quarter)
    if after.is_all_final(period) and not before.is_all_final(period) {
      @completion == Completion { quarter, ratings_needed: after.ratings_needed(period) }
    }
  }
}

spec fn Outcome.names_no_open_quarter(self, db: State) -> Bool {
  if @completion is some(told) { db.is_all_final(:quarter(told.quarter)) }
}
