// One clerk's average for each purpose, and its weight in each of their two scores.
import fields
import messages
import extra/data_table { column }
import ../../share/purposes { Purpose }
import ../../share/workloads { Workload }
import ../../src/standings { Yardstick }
import ./figures { Average, ThinNote, percent }
import ./purpose_labels { PurposeLabel }

// `adjusted_weight` is none for a purpose that was left out.
data Row { purpose: Purpose, visits: Int, average: Int?, raw_weight: Int, adjusted_weight: Int? }

Row is fields.Fields

fn row_for(purpose: Purpose, workload: Workload, yardstick: Yardstick) -> Row {
  (tally, mix) = (workload.tally(purpose), yardstick.mix)
  weight = percent(mix.tally(purpose).visits, mix.total_for(yardstick.compared).visits)
  Row {
    purpose,
    visits: tally.visits,
    average: tally.average(),
    raw_weight: percent(tally.ratings, workload.total().ratings),
    adjusted_weight: if yardstick.compared.has(purpose) { weight } else { none },
  }
}

pub view PurposeTable(workload: Workload, yardstick: Yardstick, is_ranked: Bool) {
  live rows = Purpose.all.map(purpose => row_for(purpose, workload, yardstick))
  live columns = [
    column("purpose", say(:purpose)),
    column("visits", say(:visits)),
    column("average", say(:average)),
    column("raw_weight", say(:raw_weight)),
    column("adjusted_weight", say(:adjusted_weight), hidden: not is_ranked),
  ]
  live table = data_table.table(@rows, row => row.purpose.name, @columns)

  <data_table.Table table={@table} label={say(:label)} class="by-purpose">
    view cell(row, field) {
      match field {
        "purpose" => <PurposeLabel purpose={row.purpose}/>
        "average" => <Average tally={workload.tally(row.purpose)}/>
        "raw_weight" => "{row.raw_weight}%"
        "adjusted_weight" => if row.adjusted_weight is some(weight) {
          "{weight}%"
        } else {
          <span class="badge warning">{say(:left_out)}</span>
        }
        else => "{@table.cell_text(row, field)}"
      }
    }
  </data_table.Table>
  <ThinNote/>
}

table Say         | text: Literal? {
  label           | `Results by purpose`
  purpose         | `Purpose`
  visits          | `Visits`
  average         | `Average (ratings)`
  raw_weight      | `Weight in raw`
  adjusted_weight | `Weight in adjusted`
  left_out        | `Left out`
}

Say is translated
