// The card that describes the delivery under the pointer, or that the keys have picked.
import shading { Vec2 }
import ../town/recalls
import ./aim
import ./valley
import ./words

const card_width: F32 = 230

// The card sits beside `at`, on the left if it fits, since a family tree grows to the right.
pub view PointedCard(at: Vec2, window: Vec2) {
  preview = valley.preview else return
  left = if at.x > card_width + 20 { at.x - card_width - 18 } else { at.x + 18 }
  top = max(min(at.y - 30, window.y - 84), 2)
  verb = if aim.is_by_keys { "Press Enter" } else { "Tap" }

  <div
    class="pointed"
    style.left="{max(left, 2)}px"
    style.top="{top}px"
    style.width="{card_width}px"
  >
    <p>{words.describe(valley.game.world, preview.delivery)}</p>
    if recalls.find(valley.game.world, preview.delivery) is none {
      <strong>"{verb} to recall it, and flag {words.kilograms(preview.grams)}"</strong>
    } else {
      <strong>"Already recalled"</strong>
    }
  </div>
}
