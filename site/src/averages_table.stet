// Every ranked clerk's average for each purpose, which is what their adjusted score is made from.
import fields
import messages
import extra/data_table { Column, column }
import ../../share/purposes { Purpose }
import ../../src/standings { ClerkResults }
import ./figures { Average, ThinNote }
import ./purpose_labels { purpose_name }

data Row { id: Text, name: Text }

Row is fields.Fields

pub view AveragesTable(ranked: List<ClerkResults>, compared: List<Purpose>) {
  live rows = ranked.map(clerk => Row { id: clerk.id, name: clerk.name })
  live columns = columns_for(compared)
  live table = data_table.table(@rows, row => row.id, @columns, is_paged: false)

  <data_table.Table table={@table} label={say(:label)} class="averages">
    view cell(row, field) {
      if Purpose.from_name(field) is some(purpose)
          and ranked.first_where(it => it.id == row.id) is some(clerk) {
        <span class.muted={not compared.has(purpose)}>
          <Average tally={clerk.workload.tally(purpose)}/>
        </span>
      } else {
        "{row.name}"
      }
    }
  </data_table.Table>
  <ThinNote/>
}

fn columns_for(compared: [Purpose]) -> List<Column> {
  var columns: List<Column> = [column("name", say(:clerk))]
  for purpose in Purpose.all {
    name = purpose_name(purpose)
    label = if compared.has(purpose) { name } else { say(:left_out(name)) }
    columns.push(column(purpose.name, label, numeric: true, has_data: false))
  }

  columns
}

table Say                 | text: Literal? {
  label                   | `Averages by purpose`
  clerk                   | `Clerk`
  left_out(purpose: Text) | `{purpose} (left out)`
}

Say is translated
