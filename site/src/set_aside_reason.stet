// Why a clerk is set aside for a month. uncounted_months.stet lists a quarter's reasons.
import ../../share/periods { Period }
import ../../src/standings { ClerkResults }

// This is none if they aren't set aside, and for any quarter, since that's only done by the month.
pub fn set_aside_reason(clerk: ClerkResults, period: Period) -> Text? {
  :month(month) = period else return none
  clerk.set_asides.first_where(it => it.month == month)?.reason
}
