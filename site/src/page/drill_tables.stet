// One finished drill, as a table of its rows.
import fields
import extra/data_table { column }
import ../town/shelf { Finished }
import ./words

// The table only needs each row's place in its list, since the cells are all drawn here.
data Line { position: Int }

Line is fields.Fields

fn lines(count: Size) -> List<Line> { List.filled_by(count, position => Line { position }) }

fn figure_column(field: Str, label: Str) -> data_table.Column {
  column(field, label, numeric: true, has_data: false)
}

pub view DrillReport(shown: Finished) {
  live columns = [
    column("setting", "Bins emptied", has_data: false),
    figure_column("trials", "Trials"),
    figure_column("average_flagged", "Average flagged"),
    figure_column("most_flagged", "Most flagged"),
    figure_column("average_sold", "Average sold"),
    figure_column("sales", "Sales an hour"),
  ]
  live table = data_table.table(lines(shown.drill.rows.size), it => "{it.position}", @columns)

  <section class="drill" data-drill={shown.number}>
    <h3>"Drill {shown.number} " <small class="muted">{words.conditions(shown.drill)}</small></h3>
    <data_table.Table table={@table} label="Drill {shown.number}" class="rows">
      view cell(line, field) {
        row = shown.drill.rows[line.position]
        match (field, row.summary()) {
          ("setting", _) => {
            {row.setting.title()}
            if row.setting == shown.drill.marked { " " <span class="badge primary">"your setting"</span> }
          }
          ("trials", _) => "{row.trials.size}"
          ("sales", _) => "{words.figure(row.sales_an_hour())}"
          ("average_flagged", none) => "No sacks were sent"
          ("average_flagged", some(it)) => "{words.figure(it.average_flagged)}"
          ("most_flagged", some(it)) => "{words.figure(it.most_flagged)}"
          ("average_sold", some(it)) => "{words.figure(it.average_sold)}"
          else => {}
        }
      }
    </data_table.Table>
  </section>
}
