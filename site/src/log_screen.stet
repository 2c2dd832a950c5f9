// A month's visits and what customers said. A clerk gets their own, and a manager gets everyone's.
import fields
import messages
import time { YearMonth }
import extra/data_table { Column, DataTable, Query, column }
import ../../share/purposes { Purpose }
import ../../src/account
import ../../src/visits { ListedVisit, Status }
import ./corrections_panel { first_recorded_as }
import ./layout { Shell }
import ./period_picker { PeriodStepper }
import ./purpose_labels { PurposeLabel, purpose_name }
import ./store_clock { store_day_and_time }
import ./visit_parts { Outcome, removed_label, stars_label, who_and_when }

// The search and the filters go by these words, which are in the reader's language.
data Row { visit: ListedVisit, purpose: Text, rating: Text }

Row is fields.Fields

view VisitLog(month: YearMonth? = none) at "/visits" in Shell {
  live me = await Server.account.me()
  live log = await Server.visits.log(month)
  live rows = @log.visits.map(visit => Row {
    visit,
    purpose: purpose_name(visit.purpose),
    rating: rating_label(rating_choice(visit.status, visit.stars)),
  })

  live columns = columns_for(@me.is_manager)

  // The filters hold the words of the language that they were chosen in.
  var asked = Query {}
  var asked_in = filter_words()
  live query = reworded(@asked, @asked_in, filter_words())
  live table = data_table.table(
    @rows,
    row => row.visit.id,
    @columns,
    @query,
    default_sort: "-visit.at",
    on.query: (@asked, @asked_in) = (value, filter_words()),
  )

  <title>{say(:title)}</title>
  <header>
    <hgroup>
      <h1>{say(:title)}</h1>
      <p>
        {say(if @me.is_manager { :everyones } else { :yours })}
      </p>
    </hgroup>
    <PeriodStepper period={:month(@log.month)}/>
  </header>
  <DataTable table={@table} label={say(:title)} empty={say(:empty)} class="log">
    view cell(row, field) { <Cell visit={row.visit} field={field}/> }
  </DataTable>
}

// What the search and the filter know a visit's rating as.
type RatingChoice = one | two | three | four | five | no_rating | removed

table rating_choice(status: Status, stars: Int?) -> RatingChoice {
  :removed | _       => :removed
  _        | some(1) => :one
  _        | some(2) => :two
  _        | some(3) => :three
  _        | some(4) => :four
  _        | some(5) => :five
  _        | _       => :no_rating
}

fn rating_label(choice: RatingChoice) -> Text {
  match choice {
    :one => stars_label(1)
    :two => stars_label(2)
    :three => stars_label(3)
    :four => stars_label(4)
    :five => stars_label(5)
    :no_rating => say(:no_rating)
    :removed => removed_label()
  }
}

// Each translated choice that a filter can have, with its column. The order is the same in every
// language.
fn filter_words() -> List<(Text, Text)> {
  Purpose.all.map(it => (Text("purpose"), purpose_name(it)))
    + RatingChoice.all.map(it => (Text("rating"), rating_label(it)))
}

// Returns the same query, with its filters in the words of another language.
fn reworded(query: Query, before: [(Text, Text)], after: [(Text, Text)]) -> Query {
  var result = copy query
  for i, (field, words) in before {
    if query.filter_values(field).has(words) {
      result = result.with_filter(field, words, false).with_filter(field, after[i].1, true)
    }
  }

  result.with_page(query.page)
}

fn columns_for(is_manager: Bool) -> List<Column> {
  [
    column("visit.at", say(:when), searchable: false),
    column(
      "visit.clerk",
      say(:clerk),
      filter: is_manager,
      hidden: not is_manager,
      cell_class: "wrap",
    ),
    column("purpose", say(:purpose), filter: true),
    column("rating", say(:rating), filter: true, cell_class: "wrap"),
    column("visit.comment", say(:comment), cell_class: "wrap"),
  ]
}

view Cell(visit: ListedVisit, field: Str) {
  match field {
    "visit.at" => <a class="row-link" href="/visits/{visit.id}">{store_day_and_time(visit.at)}</a>
    "visit.clerk" => "{visit.clerk}"
    "purpose" => {
      <PurposeLabel purpose={visit.purpose}/>
      if visit.corrected_from is some(first) { <small>{first_recorded_as(first)}</small> }
    }
    "rating" => {
      <Outcome visit={visit}/>
      if visit.removal is some(removal) { <small>{who_and_when(removal)}</small> }
    }
    else => "{visit.comment}"
  }
}

table Say   | text: Literal? {
  title     | `Visits`
  everyones | `Every visit that the store recorded, and what the customer said.`
  yours     | `The visits that you recorded, and what your customers said.`
  empty     | `No visits were recorded in this month.`
  when      | `When`
  clerk     | `Clerk`
  purpose   | `Purpose`
  rating    | `Rating`
  no_rating | `No rating`
  comment   | `Comment`
}

Say is translated
