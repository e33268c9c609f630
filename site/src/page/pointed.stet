// The card that describes the delivery under the pointer, or that the keys have picked.
import shading { Vec2, vec2 }
import ./aim
import ./focus
import ./valley
import ./watching
import ./words

const card_size = vec2(230, 82)
const gap: F32 = 18

// The card sits beside `at`, on the left if it fits, since a family tree grows to the right. If it
// fits on neither side, it goes above or below.
fn corner_for(at: Vec2, window: Vec2) -> Vec2 {
  (before, after, last) = (at - card_size - gap, at + gap, window - card_size - 2)
  wanted = if before.x >= 2 {
    vec2(before.x, at.y - 30)
  } else if after.x <= last.x {
    vec2(after.x, at.y - 30)
  } else {
    vec2(before.x, if before.y >= 2 { before.y } else { after.y })
  }

  wanted.min(last).max(vec2(2, 2))
}

pub view PointedCard(at: Vec2, window: Vec2) {
  preview = focus.preview else return
  corner = corner_for(at, window)
  verb = if aim.is_by_keys { "Press Enter" } else { "Tap" }

  <div
    class="pointed"
    style.left="{corner.x}px"
    style.top="{corner.y}px"
    style.width="{card_size.x}px"
  >
    <p>{words.describe(valley.game.world, preview.delivery)}</p>
    if preview.is_recalled {
      <strong>"Already recalled"</strong>
    } else if watching.is_on {
      <strong>"Recalling it would flag {words.kilograms(preview.grams)}"</strong>
    } else {
      <strong>"{verb} to recall it, and flag {words.kilograms(preview.grams)}"</strong>
    }
  </div>
}
