// What the browser keeps. It's read once, as the page opens, and written whole at each change, so
// the tab that was changed last is kept and no tab hears of another.
import widgets/toasts
import ../town/bin { Routine }
import ../town/layouts { Layout }
import ../town/setup { Setup }
import ../town/world { World }

pub const storage_key = "wrong-label/setup"

const message_time = 10s

pub const first_routine = Routine.every_6

fn first_setup() -> Setup {
  Setup.of(World(Layout.market_towns.network(), first_routine, 0), first_routine)
}

var kept_text = Storage.get(:local, storage_key)

live kept = if @kept_text is some(text) { Setup.read(text) } else { none }

// What the page opens on.
pub live opening = @kept else first_setup()

task greet {
  if @kept_text is not none and @kept is none {
    toasts.show(
      "The kept network couldn't be read, so this is Market towns.",
      kind: :warning,
      duration: message_time,
    )
  } else if not @opening.looks_like(first_setup()) {
    toasts.show(
      "This is the network that was left here. Start over has others.",
      duration: message_time,
    )
  }
}

var has_warned = false

pub fn keep(latest: Setup) {
  if Storage.set(:local, storage_key, latest.written()) or @has_warned { return }
  @has_warned = true
  toasts.show(
    "This browser won't keep your changes, so a reload will lose them.",
    kind: :warning,
    duration: message_time,
  )
}
