// The menu of networks to start again from.
import icons { Icon }
import widgets/dialog
import widgets/menus
import ../town/layouts { Layout }
import ./drawing
import ./watching

action choose(layout: Layout) {
  skip if running

  if drawing.is_drawn {
    is_agreed = await dialog.confirm(
      "Start over with {layout.title}?",
      detail: "The drawn network and the table of recalls will be lost.",
      accept: "Replace it",
      decline: "Keep it",
      is_destructive: true,
    )

    if not is_agreed { return }
  }

  drawing.start_over(layout)
}

pub view StartOver() {
  <menus.Menu class="small ghost" aria-label="Start over" disabled={watching.is_on}>
    view label() { <Icon name={icons.map}/><span>"Start over"</span> }
    for layout in Layout.all {
      <menus.MenuItem on.click={choose(layout)}>{layout.title}</menus.MenuItem>
    }
  </menus.Menu>
}
