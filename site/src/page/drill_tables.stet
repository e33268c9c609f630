// One finished drill, as a table of its rows and a table of the open row's trials.
import fields
import icons { Icon }
import extra/data_table { column }
import ../town/drill { Row, Setting }
import ../town/figures { Figures }
import ../town/shelf { Finished }
import ./drill_picture { Swatch }
import ./watching { Watched }
import ./words

// The drill's number and the setting of the row that's open. It outlasts the drills' window.
var opened: (Int, Setting)? = none

fn toggle(number: Int, setting: Setting) {
  if @opened == (number, setting) {
    @opened = none
  } else {
    @opened = (number, setting)
    Window.focus("trials")
    Window.scroll_to("trials")
  }
}

// A table only needs each row's place in its list, since the cells are all drawn here.
data Line { position: Int }

Line is fields.Fields

fn lines(count: Size) -> List<Line> { List.filled_by(count, position => Line { position }) }

fn figure_column(field: Str, label: Str) -> data_table.Column {
  column(field, label, numeric: true, has_data: false)
}

pub view DrillReport(shown: Finished, on.watch) {
  live columns = [
    column("setting", "Bins emptied", has_data: false),
    figure_column("trials", "Trials"),
    figure_column("average_flagged", "Average flagged"),
    figure_column("most_flagged", "Most flagged"),
    figure_column("average_sold", "Average sold"),
    figure_column("sales", "Sales an hour"),
  ]
  live table = data_table.table(lines(shown.drill.rows.size), it => "{it.position}", @columns)

  <section class="drill" data-drill={shown.number}>
    <h3>
      <Swatch number={shown.number}/>
      " Drill {shown.number}: "
      <small class="muted">{words.conditions(shown.drill)}</small>
    </h3>
    <data_table.Table table={@table} label="Drill {shown.number}" class="rows">
      view cell(line, field) {
        row = shown.drill.rows[line.position]
        match (field, row.summary()) {
          ("setting", _) => <RowTitle shown={shown} row={row}/>
          ("trials", _) => "{row.trials.size}"
          ("sales", _) => "{words.figure(row.sales_an_hour())}"
          ("average_flagged", none) => "No sacks were sent"
          ("average_flagged", some(it)) => "{words.figure(it.average_flagged)}"
          ("most_flagged", some(it)) => "{words.figure(it.most_flagged)}"
          ("average_sold", some(it)) => "{words.figure(it.average_sold)}"
          else => {}
        }
      }
    </data_table.Table>
    for row in shown.drill.rows key row.setting.title() {
      if @opened == (shown.number, row.setting) {
        <Trials shown={shown} row={row} on.watch={on.watch()}/>
      }
    }
  </section>
}

view RowTitle(shown: Finished, row: Row) {
  live is_open = @opened == (shown.number, row.setting)

  if row.trials.is_empty() {
    {row.setting.title()}
  } else {
    <button class="link" aria-expanded={@is_open} on.click={toggle(shown.number, row.setting)}>
      <Icon name={if @is_open { icons.chevron_down } else { icons.chevron_right }}/>
      {row.setting.title()}
    </button>
  }
  if row.setting == shown.drill.marked { " " <span class="badge primary">"your setting"</span> }
}

view Trials(shown: Finished, row: Row, on.watch) {
  live count = row.trials.size.with_noun("trial", "trials")
  live title = "{@count} of drill {shown.number}, {row.setting.title()}"
  live columns = [
    column("sack", "Sack", cell_class: "wrap", has_data: false),
    figure_column("told", "Told"),
    figure_column("flagged", "Flagged"),
    figure_column("returned", "Returned"),
    figure_column("sold", "Sold"),
    figure_column("swept_out", "Swept out"),
    data_table.actions_column("Watch", width: 96),
  ]
  live table = data_table.table(
    lines(row.trials.size),
    it => "{it.position}",
    @columns,
    query: data_table.Query { page_size: row.trials.size },
  )

  <h4 id="trials" tabindex="-1">{@title}</h4>
  <data_table.Table table={@table} label={@title} class="trials" style.max-height="55vh">
    view cell(line, field) {
      tried = row.trials[line.position]
      rounded = Figures.of(tried.tally)
      match field {
        "sack" => "{words.describe_sack(shown.drill, tried.sack)}"
        "told" => "{tried.told}"
        "flagged" => "{words.figure(rounded.flagged)}"
        "returned" => "{words.figure(rounded.at(:returned))}"
        "sold" => "{words.figure(rounded.at(:sold))}"
        "swept_out" => "{words.figure(rounded.at(:thrown_out))}"
        else => <WatchButton
          watched={Watched.of(shown, row.setting, tried.sack)}
          on.click={
            watching.watch(shown, row.setting, tried.sack)
            on.watch()
          }
        />
      }
    }
  </data_table.Table>
}

// The window opens at the trial that's being watched, so that the next is close by.
view WatchButton(watched: Watched, on.click) {
  live is_current = watching.current == watched

  <button
    class="small"
    class.primary={@is_current}
    aria-label="Watch {watched.described}"
    aria-current={@is_current}
    autofocus={@is_current}
    on.click={on.click()}
  >
    "Watch"
  </button>
}
