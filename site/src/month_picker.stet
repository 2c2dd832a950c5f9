// Links to the same screen for the months before and after, as far as the present one.
import icons { Icon }
import locale
import messages
import time { YearMonth }
import ../../src/standings

pub view MonthPicker(month: YearMonth) {
  live this_month = Server.standings.this_month()

  <div class="row month" role="group" aria-label={say(:month)}>
    if month.plus_months(-1) is some(earlier) {
      <a class="button icon screen-only" href="?month={earlier}" aria-label={say(:earlier)}>
        <Icon name={icons.chevron_left}/>
      </a>
    }
    <strong>{locale.date(month.first_day(), :month_and_year)}</strong>
    if month.plus_months(1) is some(later)
        and @this_month is some(last)
        and month.months_until(last) > 0 {
      <a class="button icon screen-only" href="?month={later}" aria-label={say(:later)}>
        <Icon name={icons.chevron_right}/>
      </a>
    } else {
      <button class="icon screen-only" disabled aria-label={say(:later)}>
        <Icon name={icons.chevron_right}/>
      </button>
    }
  </div>
}

table Say | text: Literal? {
  month   | `Month`
  earlier | `Previous month`
  later   | `Next month`
}

Say is translated
