// The ranked clerks, with their raw and adjusted standings side by side.
import fields
import messages
import extra/data_table { column }
import ../../share/periods { Period }
import ../../src/standings { ClerkResults }
import ./figures { Shift, percent, place_text, score_text }
import ./period_links { results_link }

data Row {
  id: Text,
  name: Text,
  raw: Int,
  raw_place: Int,
  shift: Int?,
  adjusted: Int?,
  place: Int?,
  ratings: Int,
  percent_rated: Int,
}

Row is fields.Fields

fn row_for(clerk: ClerkResults) -> Row? {
  (standing, total) = (try clerk.standing, clerk.workload.total())
  Row {
    id: clerk.id,
    name: clerk.name,
    raw: standing.raw.score,
    raw_place: standing.raw.place,
    shift: standing.adjusted.map(adjusted => adjusted.score - standing.raw.score),
    adjusted: standing.adjusted?.score,
    place: standing.adjusted?.place,
    ratings: total.ratings,
    percent_rated: percent(total.ratings, total.visits),
  }
}

pub view StandingsTable(ranked: List<ClerkResults>, period: Period) {
  live columns = [
    column("name", say(:clerk)),
    column("raw_place", say(:raw_place)),
    column("raw", say(:raw)),
    column("shift", say(:shift)),
    column("adjusted", say(:adjusted)),
    column("place", say(:place)),
    column("ratings", say(:ratings)),
    column("percent_rated", say(:percent_rated)),
  ]
  live table = data_table.table(
    ranked.filter_map(row_for).sorted_by(row => row.raw_place),
    row => row.id,
    @columns,
    default_sort: "place",
    is_paged: false,
  )

  <data_table.Table table={@table} label={say(:label)} class="standings">
    view cell(row, field) {
      match field {
        "name" => <a class="row-link" href={results_link(row.id, period)}>{row.name}</a>
        "raw_place" => "{place_text(row.raw_place)}"
        "raw" => "{score_text(row.raw)}"
        "shift" => if row.shift is some(amount) { <Shift amount={amount}/> } else { "–" }
        "adjusted" => <strong>{score_text(row.adjusted)}</strong>
        "place" => <strong>{row.place.map(place_text) else "–"}</strong>
        "percent_rated" => "{row.percent_rated}%"
        else => "{@table.cell_text(row, field)}"
      }
    }
  </data_table.Table>
}

table Say       | text: Literal? {
  label         | `Raw and adjusted standings`
  clerk         | `Clerk`
  raw_place     | `Raw place`
  raw           | `Raw score`
  shift         | `Adjustment`
  adjusted      | `Adjusted score`
  place         | `Adjusted place`
  ratings       | `Ratings`
  percent_rated | `Visits rated`
}

Say is translated
