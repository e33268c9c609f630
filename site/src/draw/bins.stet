// A business's bin, which is glass so that its flour shows, and the deliveries that wait for it.
import shading { fract, random, saturate, sin, vec2 }
import ../rules/ledger { BusinessId }
import ../town/bin { Bin, habits, sweeping_time }
import ../town/clock
import ../town/network { Kind }
import ./colors { clean, flour, ink, plaster, slate, timber }
import ./pen { Pen }
import ./scene { Scene }
import ./vans

// The middle of the bin's floor, in its building's coordinates.
pub const base = vec2(-5.2, -1.4)
const width: F32 = 3.8
const height: F32 = 6.6

pub fn draw(edit pen: Pen, scene: Scene, id: BusinessId) {
  (kind, store) = (scene.world.network.businesses[id].kind, scene.world.bins[id])
  draw_glass(edit pen, is_shut: store.is_running_down())
  if store.contents() is some(contents) {
    depth = height * saturate(0.1 + F32(contents.grams) / F32(habits(kind).stock))
    color = scene.color_of(contents)
    pen.box(base.x, base.y - depth / 2, width - 0.5, depth, color, round: 0.35, shade: 0.3)
    if scene.is_suspect(contents) { pen.glow(base - vec2(0, depth / 2), 9, color, 0.45) }
  }

  pen.box(base.x - 1.1, base.y - height / 2 - 0.5, 0.3, height - 2, flour, round: 0.2, alpha: 0.15)
  draw_count(edit pen, store)
  if store.levels.last() is some(level) and level.is_swept {
    draw_sweeping(edit pen, scene.seconds_since(level.since) / clock.seconds(sweeping_time))
  }

  draw_yard(edit pen, scene, store)
}

// The lid stands open while the bin is taking deliveries.
fn draw_glass(edit pen: Pen, is_shut: Bool = false) {
  for side in [F32(-1), 1] { pen.box(base.x + side * 1.4, -0.8, 0.4, 1.4, timber) }
  pen.box(base.x, base.y - height / 2, width, height + 0.5, plaster * 0.6, round: 0.6)
  pen.box(base.x, base.y - height / 2, width - 0.5, height, ink, round: 0.35)

  hinge = base + vec2(width / 2, -height - 0.5)
  lid = if is_shut { vec2(-width, 0) } else { vec2(-width * 0.88, -width * 0.45) }
  pen.line(hinge, hinge + lid, 0.6, if is_shut { clean } else { slate * 2 })
}

// A mark for each delivery that the bin takes between emptyings, which is lit once that's in.
fn draw_count(edit pen: Pen, store: Bin) {
  most = store.routine.deliveries else return
  pitch = min(height / F32(most), 1.1)
  for k in 0..most {
    color = if k < store.tipped { clean } else { timber }
    pen.box(base.x - 2.55, base.y - (F32(k) + 0.5) * pitch, 0.65, pitch * 0.7, color, round: 0.2)
  }
}

fn draw_sweeping(edit pen: Pen, progress: F32) {
  if progress >= 1 { return }
  head = base + vec2(sin(progress * 25) * 0.8, -0.8)
  pen.glow(base - vec2(0, 2.5), 6, clean, 0.3 * (1 - progress))
  pen.line(head, base + vec2(0, -height + 0.6), 0.3, plaster)
  pen.roof(head.x, head.y, 1.8, 1.5, clean, top: 0.35)
  for k in 0..7 {
    age = fract(progress * 2 + random(k))
    dust = base + vec2((random(k + 9) - 0.5) * 7 * age, -height - age * 3)
    pen.dot(dust, 0.2 + age * 0.4, flour, alpha: 0.6 * (1 - age) * (1 - progress))
  }
}

fn draw_yard(edit pen: Pen, scene: Scene, store: Bin) {
  for k, id in store.yard {
    waiting = scene.world.deliveries.all[id]
    sender: Kind = scene.world.network.businesses[waiting.trip.road.from].kind
    at = vec2(-9.6 - F32(k / 3) * 1.7, -0.6 + F32(k % 3) * 1.3)
    pen.oval(at.x, at.y - 0.5, 3.3, 1.8, ink, alpha: 0.45)
    vans.draw_goods(edit pen, at, scene.color_of(waiting.goods), sender)
  }
}
