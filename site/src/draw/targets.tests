import ../testing/pictures { scene_of }
import ../testing/worlds { world_after }
import ../town/network { most_open }

// The shops stand in rows east of the river. Most of the valleys drawn are full or nearly so.
test "the ring has the building color just where a tap would build" (
  spare: u8,
  closed: u8?,
  kind: Kind,
  x: u8,
  y: u8,
) {
  var world = world_after(0, Network(), :every_6)
  for k in 0..most_open - Int(spare) % 3 {
    _ = world.build(:shop, vec2(110 + F32(k % 6) * 16, 12 + F32(k / 6) * 16), :every_6)
  }

  if closed is some(id) { world.remove(:business(Int(id) % world.bins.size)) }
  at = vec2(F32(x), F32(y) / 2)
  var pen = Pen()
  draw(edit pen, scene_of(world), :plan(kind, at))
  ring = pen.shapes.first_where(shape => shape.form == :ring) else panic("there's no ring")
  is_built = (world.build(kind, at, :every_6) >= 0) catch _ { false }
  expect ring.color == (if is_built { clean } else { notice }).with_alpha(0.85)
}
