// A month's results. With no month, each query is about this one.
import time { YearMonth }
import server/backend { Now, User }
import ../share/korea
import ./access
import ./reports
import ./state { State }

pub type ClerkResults = reports.ClerkResults
pub type Report = reports.Report
pub type Yardstick = reports.Yardstick

export query everyone(user: User, now: Now, db: State, month: YearMonth?) -> Report {
  access.check_sees_standings(user)
  access.report(db, user, month else korea.month(now))
}

export query this_month(_: User, now: Now) -> YearMonth { korea.month(now) }
