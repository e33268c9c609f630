// The window in which drills are started and compared, and its button in the top bar.
import icons { Icon }
import widgets/dialog
import ../town/trial { Wait }
import ./drill_picture { DrillPicture }
import ./drill_tables { DrillReport }
import ./drilling
import ./watching

var is_open = false
var wait = Wait.short

pub view Drills() {
  <button id="drill" class="small ghost" aria-label="Drill" on.click={@is_open = true}>
    <Icon name={icons.clipboard_check}/><span>"Drill"</span>
    if drilling.progress is some(percent) { <progress max="100" value={percent}></progress> }
  </button>
  if @is_open {
    <dialog.Dialog class="drills" aria-label="Recall drills" on.close={@is_open = false}>
      <header>
        <h2>"Recall drills"</h2>
        <button class="small" on.click={@is_open = false}>"Close"</button>
      </header>
      <p class="muted">
        "One recall is one sack's luck. A drill rehearses up to 30 on your network, for each way of emptying the bins."
      </p>
      <Controls/>
      if drilling.finished.drills.is_empty() {
        <p class="empty">"No drill has finished yet."</p>
      } else {
        <DrillPicture drills={drilling.finished.drills}/>
      }
      for shown in drilling.finished.drills.reversed() {
        <DrillReport shown={shown} on.watch={@is_open = false}/>
      }
    </dialog.Dialog>
  }
}

view Controls() {
  live is_running = drilling.progress is not none

  <div class="row controls">
    "Recall each sack after"
    <div class="segmented" role="group" aria-label="Wait">
      for offered in Wait.all {
        <button
          class="small"
          aria-pressed={@wait == offered}
          disabled={@is_running}
          on.click={@wait = offered}
        >
          {offered.title}
        </button>
      }
    </div>
    // It isn't `disabled` while a drill runs, since it would then lose the focus.
    <button
      id="start-drill"
      class="small primary"
      aria-disabled={@is_running or watching.is_on}
      autofocus={not watching.is_on}
      on.click={drilling.start(@wait)}
    >
      "Start a drill"
    </button>
    if drilling.progress is some(percent) {
      <div class="row progress">
        <progress aria-label="The drill's progress" max="100" value={percent}></progress>
        <span class="number">"{percent}%"</span>
        <button
          class="small"
          on.click={
            drilling.stop()
            Window.focus("start-drill")
          }
        >
          "Stop the drill"
        </button>
      </div>
    } else if watching.is_on {
      <small class="muted">"Go back to your valley to start one."</small>
    }
  </div>
}
