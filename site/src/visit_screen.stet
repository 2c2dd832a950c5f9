// One visit: the slip to give its customer, and then their rating.
import browser { window }
import icons { Icon }
import messages
import ../../src/visits { ListedVisit }
import ./corrections_panel { CorrectionsPanel }
import ./layout { Shell }
import ./purpose_labels { PurposeLabel, purpose_name }
import ./visit_parts { Outcome, store_day_and_time }

view VisitScreen(id: Text) at "/visits/{id}" in Shell {
  live details = await Server.visits.details(id)
  live visit = @details.visit

  <title>{purpose_name(@visit.purpose)}</title>
  <header>
    <hgroup>
      <h1><PurposeLabel purpose={@visit.purpose}/></h1>
      <p>"{@visit.clerk} · {store_day_and_time(@visit.at)}"</p>
    </hgroup>
    <a class="button primary screen-only" href="/counter">{say(:next_customer)}</a>
  </header>
  <div class="columns">
    <div class="card stack slip">
      match (@visit.status, @details.code) {
        (:open, some(code)) => <Slip code={code}/>
        (:open, none) => <p>{say(:not_your_code)}</p>
        (:rated, _) => <Verdict visit={@visit}/>
        (:closed, _) => <p>{say(:closed)}</p>
      }
    </div>
    <CorrectionsPanel visit={@visit} may_remove={@details.may_remove}/>
  </div>
}

view Slip(code: Text) {
  var origin = ""

  // The server draws this view first, and has no window to ask.
  task find_origin { @origin = window.origin }

  <h2>{say(:how_was_it)}</h2>
  <p class="muted">{say(:instructions("{@origin}/rate"))}</p>
  <p class="code">{code}</p>
  <button class="screen-only" on.click={Window.print()}>
    <Icon name={icons.printer}/>{say(:print)}
  </button>
}

view Verdict(visit: ListedVisit) {
  <h2>{say(:rated)}</h2>
  <p class="verdict"><Outcome visit={visit}/></p>
  if not visit.comment.is_blank() { <q>{visit.comment}</q> }
}

table Say                     | text: Literal? {
  next_customer               | `Next customer`
  not_your_code               | `The customer hasn't rated this visit yet. Only its clerk can see the code.`
  closed                      | `The customer didn't rate this visit within three days.`
  how_was_it                  | `How was your visit?`
  instructions(address: Text) | `Within three days, go to {address} and enter:`
  print                       | `Print a slip`
  rated                       | `The customer's rating`
}

Say is translated
