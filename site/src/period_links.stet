// How a period is given in a screen's address.
import time { YearMonth }
import ../../share/periods { Period }

pub fn period_in_address(month: YearMonth?) -> Period? { month.map(it => Period.month(it)) }

pub fn results_link(clerk_id: Str, period: Period) -> Href {
  "/standings/{clerk_id}?month={period.first_month()}"
}
