// Where a clerk records each customer's visit, with one tap.
import messages
import router
import ../../share/purposes { Purpose }
import ../../src/visits { ListedVisit }
import ./layout { Shell }
import ./purpose_labels { PurposeLabel }
import ./store_clock { store_time }
import ./visit_parts { Outcome }

view Counter() at "/counter" in Shell {
  live today = await Server.visits.today()

  action record(purpose: Purpose) {
    skip if running

    id = await Server.visits.record(purpose)
    router.push("/visits/{id}")
  }

  <title>{say(:title)}</title>
  <header>
    <hgroup><h1>{say(:heading)}</h1><p>{say(:hint)}</p></hgroup>
  </header>
  <div class="tiles">
    for purpose in Purpose.all {
      <button class="plain for-{purpose.name}" on.click={record(purpose)}>
        <PurposeLabel purpose={purpose}/>
      </button>
    }
  </div>
  <section>
    <h2>{say(:today(@today.size))}</h2>
    if @today.is_empty() { <p class="empty">{say(:none_today)}</p> }
    <ul class="list today">
      for visit in @today { <VisitRow visit={visit}/> }
    </ul>
  </section>
}

view VisitRow(visit: ListedVisit) {
  <li>
    <div><a href="/visits/{visit.id}"><PurposeLabel purpose={visit.purpose}/></a></div>
    <Outcome visit={visit}/>
    <time class="muted">{store_time(visit.at)}</time>
  </li>
}

table Say           | text: Literal? {
  title             | `Counter`
  heading           | `What brings this customer in?`
  hint              | `Tap a purpose to record the visit and get the customer's rating code.`
  today(count: Int) | `{count, plural, =0 {Today} one {# visit today} other {# visits today}}`
  none_today        | `No customers yet today.`
}

Say is translated
