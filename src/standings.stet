// A month's or a quarter's results. With no period, each query is about this month.
import time { YearMonth }
import server/backend { Now, User }
import ../share/korea
import ../share/periods { Period }
import ../share/workloads { Workload }
import ./access
import ./account
import ./finals { Finality, Offer }
import ./reports
import ./roles { Role }
import ./state { State }
import ./threshold { Setting }

pub type ClerkResults = reports.ClerkResults
pub type Report = reports.Report
pub type SetAside = reports.SetAside
pub type Yardstick = reports.Yardstick

// `offer` is none for a quarter, and for a month that's final already.
pub data Overview { report: Report, finality: Finality, offer: Offer?, setting: Setting }

pub data Results { yardstick: Yardstick, clerk: ClerkResults, finality: Finality }

export query everyone(user: User, now: Now, db: State, period: Period?) -> Overview {
  claim succeeds == (user.role >= Role.manager.rank())
  claim if succeeds {
    result.report == access.report(db, user, period else :month(korea.month(now)))
      and result.finality == finals.finality(db, period else :month(korea.month(now)))
      and result.setting == threshold.setting(db)
  }

  access.check_sees_standings(user)
  shown = period else :month(korea.month(now))
  report = access.report(db, user, shown)
  Overview {
    finality: finals.finality(db, shown),
    offer: finals.offer(db, user, now, report),
    setting: threshold.setting(db),
    report,
  }
}

export query mine(user: User, now: Now, db: State, period: Period?) -> Results {
  claim succeeds
    and result.are_from(access.report(db, user, period else :month(korea.month(now))), user.id)
  claim succeeds and result.say_why_set_aside(db) and result.say_if_final(db)

  results(db, user, user.id, period else :month(korea.month(now)))
}

export query of_clerk(user: User, now: Now, db: State, id: Text, period: Period?) -> Results {
  claim succeeds == (user.role >= Role.manager.rank() and db.names.row(id) is not none)
  claim if succeeds {
    result.are_from(access.report(db, user, period else :month(korea.month(now))), id)
      and result.say_why_set_aside(db)
      and result.say_if_final(db)
  }

  access.check_sees_standings(user)
  account.check_exists(db, id)
  results(db, user, id, period else :month(korea.month(now)))
}

export query this_month(_: User, now: Now) -> YearMonth { korea.month(now) }

fn results(db: State, user: User, clerk_id: Str, period: Period) -> Results {
  report = access.report(db, user, period)
  found = report.clerks.first_where(clerk => clerk.id == clerk_id)
  Results {
    yardstick: report.yardstick,
    clerk: found else reports.unranked(db, period, clerk_id, Workload {}),
    finality: finals.finality(db, period),
  }
}

// These have the report's yardstick and that clerk's row of it, or an empty row if they have none.
spec fn Results.are_from(self, report: Report, clerk_id: Str) -> Bool {
  @yardstick == report.yardstick
    and @clerk.id == clerk_id
    and if report.clerks.any(row => row.id == clerk_id) {
      report.clerks.has(@clerk)
    } else {
      @clerk.workload == Workload {} and @clerk.standing is none
    }
}

// This covers a clerk who has no visits in the period too.
spec fn Results.say_why_set_aside(self, db: State) -> Bool {
  @clerk.set_asides == reports.set_aside_months(db, @yardstick.period, @clerk.id)
}

spec fn Results.say_if_final(self, db: State) -> Bool {
  @finality == finals.finality(db, @yardstick.period)
}
