// What the trainee is aiming with. There's one aim for both pictures, and the pointer or the key
// that was used last has it, so that two of them never fight over the delivery that's pointed at.
import shading { Vec2 }
import ./drawing
import ./focus

// Places are in a canvas's CSS pixels. The cursor is what the arrow keys move.
pub type Aim =
  | nowhere
  | pointer_on_map(Vec2)
  | cursor_on_map(Vec2)
  | pointer_on_chart(Vec2)
  | keys_on_chart

pub var current = Aim.nowhere

pub fn set(next: Aim) {
  // What the cursor picked up is let go with it.
  if @current is :cursor_on_map(_) and next is not :cursor_on_map(_) { drawing.set_drag(none) }
  if next == :nowhere { focus.point_at(none) }
  @current = next
}

pub live is_by_keys = @current is :cursor_on_map(_) | :keys_on_chart

pub fn drop_pointer() {
  if not @is_by_keys { set(:nowhere) }
}

pub fn drop_keys() {
  if @is_by_keys { set(:nowhere) }
}
