// Making a month's standings final. `State.rules` then refuses any change to what they rest on.
import calls { Seen }
import time { Date, YearMonth }
import server/backend { Staff, Tx, User }
import ../share/periods { Period, Quarter }
import ../share/ranking { Standing }
import ../share/workloads { Workload }
import ./access
import ./account
import ./reports { Report }
import ./state { MadeFinal, State, first_day_to_make_final, is_provisional, may_be_made_final }

pub type Finality =
  | provisional(open_months: List<YearMonth>)
  | final_month(manager: Text, at: Moment)
  | final_quarter

pub fn finality(db: State, period: Period) -> Finality {
  claim (result is :provisional(_))
    == any month: YearMonth { period.has(month) and is_provisional(db, month) }
  claim match result {
    :provisional(named) => every month: YearMonth {
      named.has(month) == (period.has(month) and is_provisional(db, month))
    }
    :final_month(manager, at) => period is :month(own)
      and db.final_months.row(own.first_day()) is some(saved)
      and manager == (db.names.row(saved.manager_id) else "")
      and at == saved.at
    :final_quarter => period is :quarter(_)
  }

  if period is :month(month) and db.final_months.get(month.first_day()) is some(made) {
    return :final_month(account.name_of(db, made.manager_id), made.at)
  }

  open_months = period.months().filter(it => not db.is_final(it))
  if open_months.is_empty() { :final_quarter } else { :provisional(open_months) }
}

pub data Figures { clerk_id: Text, workload: Workload, standing: Standing? }

// The quarter that becomes final along with its last remaining month.
pub data Completion { quarter: Quarter, ratings_needed: Int }

// What a manager confirms. It's in order of ids and has no names, since those may still change.
pub data Outcome {
  ratings_needed: Int,
  figures: List<Figures>,
  set_asides: List<(Text, Text)>,
  completion: Completion? = none,
}

fn outcome(db: State, user: User, month: YearMonth, report: Report) -> Outcome {
  figures = report.clerks.map(clerk => Figures {
    clerk_id: clerk.id,
    workload: clerk.workload,
    standing: clerk.standing,
  })

  Outcome {
    ratings_needed: report.yardstick.ratings_needed,
    figures: figures.sorted_by(it => it.clerk_id[..]),
    set_asides: access.set_asides_in(db, user, month),
    completion: completion(db, month),
  }
}

fn completion(db: State, month: YearMonth) -> Completion? {
  quarter = Quarter.of(month)
  period = Period.quarter(quarter)
  if db.is_final(month) or period.months().any(it => it != month and not db.is_final(it)) {
    return none
  }

  Completion { quarter, ratings_needed: db.ratings_needed(period) }
}

// What the standings of a provisional month need to offer making it final.
pub data Offer { month: YearMonth, from: Date, is_due: Bool, outcome: Outcome }

pub fn offer(db: State, user: User, now: Moment, report: Report) -> Offer? {
  :month(month) = report.yardstick.period else return none
  if db.is_final(month) { return none }
  Offer {
    month,
    from: try first_day_to_make_final(month),
    is_due: may_be_made_final(month, now),
    outcome: outcome(db, user, month, report),
  }
}

export mutation make_final(
  staff: Staff,
  edit db: State,
  edit tx: Tx,
  month: YearMonth,
  seen: Seen<Outcome>,
) {
  spec user = User.of_staff(staff)
  spec report = access.report(old db, user, :month(month))
  spec signed = MadeFinal(old tx.user_id, old tx.now, old db.threshold)

  claim succeeds
    == (access.is_manager(user)
      and may_be_made_final(month, old tx.now)
      and outcome(old db, user, month, report)
        == if is_provisional(old db, month) {
          seen.value
        } else {
          Outcome { ..seen.value, completion: none }
        })

  // A second time changes nothing.
  claim if succeeds {
    db.final_months.row(month.first_day())
        == (old db.final_months.row(month.first_day()) else signed)
      and db.final_months.differs_only_at(old db.final_months, month.first_day())
  }

  // It never changes how many ratings any month or quarter takes, and this month's was confirmed.
  claim every period: Period { db.ratings_needed(period) == (old db).ratings_needed(period) }
  claim if succeeds {
    seen.value.ratings_needed == db.ratings_needed(:month(month))
  }

  // No quarter becomes final unless the confirmation named it, and the ratings that it takes.
  claim every named: Quarter {
    if succeeds
        and db.is_all_final(:quarter(named))
        and not (old db).is_all_final(:quarter(named)) {
      seen.value.completion
        == Completion { quarter: named, ratings_needed: db.ratings_needed(:quarter(named)) }
    }
  }

  // Nor is a manager told that a quarter becomes final when it doesn't.
  claim if succeeds and is_provisional(old db, month) and seen.value.completion is some(told) {
    db.is_all_final(:quarter(told.quarter))
  }

  // No score, place or set-aside becomes final unless it was confirmed.
  claim if succeeds {
    every clerk in report.clerks {
      seen.value.figures.any(it => {
        it.clerk_id == clerk.id and it.workload == clerk.workload and it.standing == clerk.standing
      })
    }
  }

  claim if succeeds {
    every id: Text {
      every reason: Text {
        seen.value.set_asides.has((id, reason))
          == (db.set_asides.row((month.first_day(), id)) == reason)
      }
    }
  }

  manager = User.of_staff(staff)
  access.check_sees_standings(manager)  // Anyone else's outcome would only have their own row.
  if not may_be_made_final(month, tx.now) {
    fail calls.invalid("A month can't be made final until the 4th of the next month.")
  }

  present = outcome(db, manager, month, access.report(db, manager, :month(month)))
  if db.is_final(month) {
    // This makes no quarter final, so it doesn't matter what the question said of one.
    seen.check_unchanged(Outcome { ..present, completion: seen.value.completion })
    return
  }

  seen.check_unchanged(present)
  db.final_months.insert(month.first_day(), MadeFinal(tx.user_id, tx.now, db.threshold))

  quarter = Period.quarter(Quarter.of(month))
  if db.is_all_final(quarter) {
    db.quarter_thresholds.put(quarter.first_month().first_day(), db.threshold)
  }
}
