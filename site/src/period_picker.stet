// Moves the same screen to another month or quarter.
import icons { Icon }
import locale
import messages
import router
import time { YearMonth }
import ../../share/periods { Period, Quarter }
import ../../src/standings
import ./period_links { link_here }

pub fn month_name(month: YearMonth) -> Text { locale.date(month.first_day(), :month_and_year) }

pub fn period_name(period: Period) -> Text {
  match period {
    :month(month) => month_name(month)
    :quarter(quarter) => say(:quarter_of(quarter.number, "{quarter.year}"))
  }
}

pub view PeriodPicker(period: Period) {
  live this_month = Server.standings.this_month()
  live is_month = period is :month(_)

  // This never goes to a month that's still to come.
  fn show_month() {
    var month = period.last_month()
    if @this_month is some(present) and present < month { month = present }
    router.push(link_here(:month(month)))
  }

  fn show_quarter() {
    router.push(link_here(:quarter(Quarter.of(period.first_month()))))
  }

  <div class="row">
    <div class="segmented screen-only" role="group" aria-label={say(:span)}>
      <button aria-pressed={@is_month} on.click={show_month()}>{say(:month)}</button>
      <button aria-pressed={not @is_month} on.click={show_quarter()}>{say(:quarter)}</button>
    </div>
    <PeriodStepper period={period}/>
  </div>
}

// Links to the periods before and after, as far as the present one.
pub view PeriodStepper(period: Period) {
  live this_month = Server.standings.this_month()
  live is_month = period is :month(_)
  live back = say(if @is_month { :earlier } else { :earlier_quarter })
  live forth = say(if @is_month { :later } else { :later_quarter })

  <div class="row period" role="group" aria-label={say(if @is_month { :month } else { :quarter })}>
    if period.plus(-1) is some(earlier) {
      <a class="button icon screen-only" href={link_here(earlier)} aria-label={@back}>
        <Icon name={icons.chevron_left}/>
      </a>
    }
    <strong>{period_name(period)}</strong>
    if period.plus(1) is some(later) and @this_month is some(last) and later.first_month() <= last {
      <a class="button icon screen-only" href={link_here(later)} aria-label={@forth}>
        <Icon name={icons.chevron_right}/>
      </a>
    } else {
      <button class="icon screen-only" disabled aria-label={@forth}>
        <Icon name={icons.chevron_right}/>
      </button>
    }
  </div>
}

table Say                             | text: Literal? {
  span                                | `Month or quarter`
  month                               | `Month`
  quarter                             | `Quarter`
  quarter_of(number: Int, year: Text) | `Q{number} {year}`
  earlier                             | `Previous month`
  later                               | `Next month`
  earlier_quarter                     | `Previous quarter`
  later_quarter                       | `Next quarter`
}

Say is translated
