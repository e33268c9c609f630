// A table of the recalls so far, for comparing one way of working with another.
import fields
import icons { Icon }
import extra/data_table { column }
import widgets/dialog
import ../town/bin { Routine }
import ../town/clock { Tick }
import ../town/figures { Figures, Tenths }
import ../town/notices { Post }
import ../town/recalls { Recall, RecallId }
import ./chart_view
import ./valley
import ./watching
import ./words

// The table sorts by these fields, so a time or a weight is only put in words when it's drawn.
data Row {
  id: Int,
  began: Tick,
  emptied: Text,
  post: Text,
  told: Int,
  flagged: Tenths,
  returned: Tenths,
  sold: Tenths,
  swept_out: Tenths,
}

Row is fields.Fields

fn row_of(id: RecallId, recall: Recall) -> Row {
  rounded = Figures.of(recall.tally)
  Row {
    id,
    began: recall.began,
    emptied: bins_emptied(recall),
    post: Post.all.filter(post => recall.sent_by.has(post)).map(post => post.title).join(", "),
    told: recall.heard.size,
    flagged: rounded.flagged,
    returned: rounded.at(:returned),
    sold: rounded.at(:sold),
    swept_out: rounded.at(:thrown_out),
  }
}

fn bins_emptied(recall: Recall) -> Text {
  if recall.mixed_under.is_empty() { return "{recall.receiver_routine.title} (not tipped)" }
  Routine.all
    .filter(routine => recall.mixed_under.has(routine))
    .map(routine => routine.title)
    .join(", ")
}

pub view History() {
  var is_open = false

  <button
    class="small ghost"
    aria-label="Compare recalls"
    disabled={watching.is_on}
    on.click={@is_open = true}
  >
    <Icon name={icons.table_2}/><span>"Compare recalls"</span>
  </button>
  if @is_open {
    <dialog.Dialog class="history" aria-label="Recalls so far" on.close={@is_open = false}>
      <h2>"Recalls so far"</h2>
      <p class="muted">
        "“Bins emptied” lists each setting that the flagged flour was mixed under, before the recall or during it. "
        "If none of it has been tipped into a bin, it gives the receiving bin's setting when the recall began. "
        "“Notices by” lists each way that the recall's notices were sent. Pick a recall to see its family tree again."
      </p>
      <Recalls
        on.pick={
          chart_view.look_back(value)
          @is_open = false
        }
      />
      <footer><button on.click={@is_open = false}>"Close"</button></footer>
    </dialog.Dialog>
  }
}

view Recalls(on.pick: RecallId) {
  live rows =
    List.filled_by(valley.game.world.recalls.size, id => row_of(id, valley.game.world.recalls[id]))
  live columns = [
    column("began", "Began", width: 84),
    column("emptied", "Bins emptied", width: 196, cell_class: "wrap"),
    column("post", "Notices by", width: 110, cell_class: "wrap"),
    column("told", "Told", width: 80, numeric: true),
    column("flagged", "Flagged", width: 104, numeric: true),
    column("returned", "Returned", width: 104, numeric: true),
    column("sold", "Sold", width: 104, numeric: true),
    column("swept_out", "Swept out", width: 112, numeric: true),
  ]
  live table = data_table.table(@rows, row => "{row.id}", @columns, is_paged: false)

  <data_table.Table
    table={@table}
    label="Recalls"
    empty="Nothing has been recalled yet."
    style.max-height="55vh"
  >
    view cell(row, field) {
      match field {
        "began" => <button class="link" on.click={on.pick(row.id)}>
          {clock.time_of_day(row.began)}
        </button>
        "flagged" => "{words.figure(row.flagged)}"
        "returned" => "{words.figure(row.returned)}"
        "sold" => "{words.figure(row.sold)}"
        "swept_out" => "{words.figure(row.swept_out)}"
        else => "{@table.cell_text(row, field)}"
      }
    }
  </data_table.Table>
}
