// The menu of networks to start again from.
import icons { Icon }
import widgets/menus
import ../town/layouts { Layout }
import ./valley

pub view StartOver() {
  <menus.Menu class="small ghost" aria-label="Start over">
    view label() { <Icon name={icons.map}/><span>"Start over"</span> }
    for layout in Layout.all {
      <menus.MenuItem on.click={valley.start_over(layout)}>{layout.title}</menus.MenuItem>
    }
  </menus.Menu>
}
