// Says whether a period is final, and lets a manager make a month so.
import calls { Seen }
import icons { Icon }
import locale
import messages
import widgets/dialog
import ../../share/periods { Period }
import ../../src/finals { Completion, Finality, Offer }
import ./period_picker { month_name, period_name }
import ./store_clock { store_long_day_and_time }

pub view FinalityBar(period: Period, finality: Finality, offer: Offer? = none) {
  <div class="row finality">
    if finality is :provisional(_) {
      <span class="badge warning">{say(:provisional)}</span>
    } else {
      <span class="badge success">{say(:final)}</span>
    }
    if details(period, finality) is some(text) { <span class="muted">{text}</span> }
    if offer is some(it) and not it.is_due {
      <span class="muted">{say(:not_before(locale.date(it.from, :long)))}</span>
    }
    <MakeFinalButton key="{period.first_month()}" offer={offer}/>
  </div>
}

fn details(period: Period, finality: Finality) -> Text? {
  match finality {
    :final_month(manager, at) => say(:made_by(manager, store_long_day_and_time(at)))
    :provisional(months) if period is :quarter(_) =>
      say(:still_open(locale.list(months.map(it => locale.date(it.first_day(), :month)))))
    else => none
  }
}

view MakeFinalButton(offer: Offer?) {
  action make_final() {
    skip if running

    // The screen follows other people's changes behind the question, so this is taken first.
    Offer { month, outcome, .. } = offer else return
    is_sure = await dialog.confirm(
      say(:sure(month_name(month))),
      detail: consequence(outcome.completion),
      accept: say(:accept),
      is_destructive: true,
    )

    // allow(unchecked-edit): only a change since the question was asked is to be refused
    if is_sure { await Server.finals.make_final(month, Seen.of(outcome)) }
  }

  // A question goes if its button does, so the button stays until it's been answered.
  if offer?.is_due == true or make_final.running {
    <button class="small screen-only" on.click={make_final()}>
      <Icon name={icons.lock}/>{say(:make_final)}
    </button>
  }
}

fn consequence(completion: Completion?) -> Text {
  Completion { quarter, ratings_needed } = completion else return say(:consequence)
  say(:with_quarter(period_name(:quarter(quarter)), ratings_needed))
}

table Say                                  | text: Literal? {
  provisional                              | `Provisional`
  final                                    | `Final`
  made_by(manager: Text, when: Text)       | `Made final by {manager} on {when}`
  still_open(months: Text)                 | `Not final yet: {months}`
  not_before(day: Text)                    | `It can be made final from {day}.`
  make_final                               | `Make this month final`
  sure(month: Text)                        | `Make {month} final?`
  consequence                              | `Its scores, places and set-asides will never change again. Nobody can undo this.`
  with_quarter(quarter: Text, needed: Int) | `{quarter} becomes final too, since this is its last remaining month. It takes {needed} ratings to be ranked for the quarter. Neither the month's nor the quarter's scores, places and set-asides will ever change again. Nobody can undo this.`
  accept                                   | `Make final`
}

Say is translated
