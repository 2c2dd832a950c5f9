// How a period is given in a screen's address: as ?month=2027-03, or as ?quarter=2027-Q1.
import time { YearMonth }
import ../../share/periods { Period, Quarter }

pub fn period_in_address(month: YearMonth?, quarter: Quarter?) -> Period? {
  if quarter is some(given) { :quarter(given) } else { :month(try month) }
}

pub fn link_here(period: Period) -> Href {
  match period {
    :month(month) => "?month={month}"
    :quarter(quarter) => "?quarter={quarter}"
  }
}

pub fn results_link(clerk_id: Str, period: Period) -> Href {
  match period {
    :month(month) => "/standings/{clerk_id}?month={month}"
    :quarter(quarter) => "/standings/{clerk_id}?quarter={quarter}"
  }
}
