// The page. The rules are in rules/, the simulation in town/, the pictures in draw/, and the
// state and controls in page/.
import icons { Icon }
import extra/panes { Pane, Panes }
import widgets/dialog
import widgets/menus
import widgets/toasts
import widgets/tooltips
import ./page/book { Book }
import ./page/chart_view { ChartView }
import ./page/drills { Drills }
import ./page/history { History }
import ./page/keeping
import ./page/map_view { MapView }
import ./page/presses
import ./page/reports { Balance, Key, LabReport, RecallReport }
import ./page/settings { Settings }
import ./page/start_over { StartOver }
import ./page/tools { Toolbar, Warnings }
import ./page/transport { Transport }
import ./page/undo
import ./page/valley
import ./page/watching { Banner }

with Book = book.FullSize {}

// Nothing is written to the browser, except by a handler that has found that no trial is being
// watched.
claim before keeping.keep(_) { valley.may_change returned true }
claim never uses Storage.set except [keeping.keep]

// Nor is the game handed over for a change without that check.
claim before valley.change(_) { valley.may_change returned true }

const pictures = [
  Pane { label: "Map", least: 160 },
  Pane { label: "Records", size: 270, least: 140 },
]

view Page() {
  <main class="dark" on.mount={presses.watch()} on.keydown={undo.press_key(event)}>
    <header class="bar">
      <h1>"Chasing the Wrong Label"</h1><Toolbar/><StartOver/><History/><Drills/><Help/><Transport/>
    </header>
    <Banner/>
    <Panes class="pictures" panes={pictures} is_stacked={true}>
      view pane(index) {
        if index == 0 { <MapView/> } else { <ChartView/> }
      }
    </Panes>
    <aside>
      if not watching.is_on { <LabReport/> }
      <RecallReport/>
      <Settings/>
      <Balance/>
    </aside>
    <Warnings/>
    <dialog.ConfirmDialog/>
    <toasts.ToastList/>
    <tooltips.Tooltips/>
  </main>
}

view Help() {
  <menus.Popover class="small ghost" aria-label="Colors" popup_label="What the colors mean">
    view label() { <Icon name={icons.info}/><span>"Colors"</span> }
    <Key/>
  </menus.Popover>
}
