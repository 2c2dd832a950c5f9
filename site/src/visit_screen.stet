// One visit: the slip to give its customer, and then their rating.
import browser { window }
import icons { Icon }
import messages
import ../../src/visits { ListedVisit }
import ./corrections_panel { CorrectionsPanel }
import ./layout { Shell }
import ./purpose_labels { PurposeLabel, purpose_name }
import ./qr_code { QrCode }
import ./store_clock { store_day_and_time }
import ./visit_parts { Outcome, removed_label, who_and_when }

view VisitScreen(id: Text) at "/visits/{id}" in Shell {
  live details = await Server.visits.details(id)
  live visit = @details.visit

  <title>{purpose_name(@visit.purpose)}</title>
  <header>
    <hgroup>
      <h1><PurposeLabel purpose={@visit.purpose}/></h1>
      <p>"{@visit.clerk} · {store_day_and_time(@visit.at)}"</p>
    </hgroup>
    <a class="button primary screen-only" href="/counter">{say(:next_customer)}</a>
  </header>
  <div class="columns" style.--gap="2.5rem">
    <div class="card stack slip">
      match (@visit.status, @details.code) {
        (:open, some(code)) => <Slip code={code}/>
        (:open, none) => <p>{say(:not_your_code)}</p>
        (:rated, _) => <Verdict visit={@visit}/>
        (:closed, _) => <p>{say(:closed)}</p>
        (:removed, _) => {
          <h2>{removed_label()}</h2>
          if @visit.removal is some(removal) { <p>{who_and_when(removal)}</p> }
          <p class="muted">{say(:not_counted)}</p>
        }
      }
    </div>
    <CorrectionsPanel visit={@visit} may_remove={@details.may_remove}/>
  </div>
}

view Slip(code: Text) {
  var origin: Text? = none

  // The server draws this view first, and has no window to ask.
  task find_origin { @origin = window.origin }

  <h2>{say(:how_was_it)}</h2>
  if @origin is some(origin) {
    if qr_code.encode("{origin}/rate/{code}") is some(picture) { <QrPicture code={picture}/> }
    <p class="muted">{say(:instructions("{origin}/rate"))}</p>
  }
  <p class="code">{code}</p>
  <button class="screen-only" on.click={Window.print()}>
    <Icon name={icons.printer}/>{say(:print)}
  </button>
}

// A camera needs four cells of white around the code.
view QrPicture(code: QrCode) {
  <svg
    class="qr"
    viewBox="-4 -4 {code.width + 8} {code.width + 8}"
    role="img"
    aria-label={say(:qr_code)}
  >
    for y in 0..code.width {
      for x in 0..code.width if code.is_dark(x, y) { <rect x={x} y={y} width="1" height="1"/> }
    }
  </svg>
}

view Verdict(visit: ListedVisit) {
  <h2>{say(:rated)}</h2>
  <p class="verdict"><Outcome visit={visit}/></p>
  if not visit.comment.is_blank() { <q>{visit.comment}</q> }
}

table Say                     | text: Literal? {
  next_customer               | `Next customer`
  not_your_code               | `The customer hasn't rated this visit yet. Only its clerk can see the code.`
  closed                      | `The customer didn't rate this visit within three days.`
  not_counted                 | `This visit can't be rated, and doesn't count toward any score or the store's mix.`
  how_was_it                  | `How was your visit?`
  instructions(address: Text) | `Within three days, scan this, or go to {address} and enter:`
  qr_code                     | `QR code for rating this visit`
  print                       | `Print a slip`
  rated                       | `The customer's rating`
}

Say is translated
