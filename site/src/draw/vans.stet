// The vans, and what they carry.
import shading { Rgb, Vec2, sin, smoothstep, srgb, vec2 }
import ../town/goods { Delivery, Goods }
import ../town/network { Course, Kind }
import ./colors { ink, lamp, notice }
import ./pen { Pen }
import ./scene { Scene }

const paint = srgb(0x4f86b8)

// Where a van's load is, from the point where the van stands on its road.
pub const load_offset = vec2(0, -1.8)

pub fn place_of(scene: Scene, delivery: Delivery) -> Vec2 {
  scene.world.network.course(delivery.trip.road).at(scene.progress(delivery.trip))
}

pub fn draw_deliveries(edit pen: Pen, scene: Scene) {
  network = scene.world.network
  for delivery in scene.world.deliveries.under_way() {
    set_on_road(edit pen, network.course(delivery.trip.road), scene.progress(delivery.trip), 1)
    draw_van(edit pen, paint)
    draw_load(edit pen, scene, delivery.goods, network.businesses[delivery.trip.road.from].kind)
  }
}

// A van that's going back has its load's color all over, and leaves a trail of chevrons that point
// its way.
pub fn draw_returns(edit pen: Pen, scene: Scene) {
  for leg in scene.world.returns.under_way() {
    (course, progress) = (scene.world.network.course(leg.trip.road), 1 - scene.progress(leg.trip))
    color = scene.color_of(leg.goods)
    for k in 1..=4 {
      behind = progress + (2.5 + F32(k) * 1.8) / course.length()
      if behind >= 1 { break }
      set_on_road(edit pen, course, behind, -1)
      for side in [F32(-1), 1] {
        pen.line(vec2(0.4, 0), vec2(-0.5, side), 0.4, color, alpha: 1 - F32(k) * 0.2)
      }
    }

    set_on_road(edit pen, course, progress, -1)
    draw_van(edit pen, color * 0.55)
    pen.glow(load_offset, 7, color, 0.5)
    height = 1.5 + min(F32(leg.goods.grams) / 40_000, 2.5)
    pen.box(-0.3, -0.7 - height / 2, 3.3, height, color, round: 0.3, shade: 0.25)
    pen.box(-1.2, -0.7 - height / 2, 0.4, height, notice)
  }
}

// `way` is 1 for a van that's going forward, and -1 for one that's going back. A van is small
// as it comes out of a door, and it leans less than its road does.
fn set_on_road(edit pen: Pen, course: Course, progress: F32, way: F32) {
  at = course.at(progress)
  ahead = (course.at(progress + 0.01) - at).normalize_or_zero() * way
  heading = vec2(ahead.x, ahead.y * 0.6).normalize() else vec2(1, 0)
  size = smoothstep(-0.02, 0.07, min(progress, 1 - progress))
  pen.place(at + vec2(0, sin(progress * 90) * 0.06), scale: size, heading: heading)
}

fn draw_van(edit pen: Pen, color: Rgb) {
  pen.oval(0.7, 0.6, 6.4, 1.3, ink, alpha: 0.45)
  pen.glow(vec2(4.9, 0), 3.2, lamp, 0.3)
  pen.box(0.7, -0.35, 5.2, 0.9, color * 0.7, round: 0.3)
  pen.box(2.4, -1.15, 1.8, 2.2, color, round: 0.55)
  pen.box(2.65, -1.5, 0.9, 0.8, ink, round: 0.2)
  pen.dot(vec2(-0.8, 0.3), 0.62, ink)
  pen.dot(vec2(2.2, 0.3), 0.62, ink)
}

fn draw_load(edit pen: Pen, scene: Scene, goods: Goods, sender: Kind) {
  color = scene.color_of(goods)
  if scene.is_suspect(goods) or (scene.shows_rye and goods.rye == 1.0) {
    pen.glow(load_offset, 7, color, 0.5)
  }

  draw_goods(edit pen, vec2(-0.15, -0.7), color, sender)
}

// A farm sends a sack, a mill sends bags and a bakery sends loaves. They rest on `base`.
pub fn draw_goods(edit pen: Pen, base: Vec2, color: Rgb, sender: Kind) {
  (x, y) = (base.x, base.y)
  match sender {
    :farm => {
      pen.roof(x, y - 2.75, 0.5, 0.9, color, top: 2.8)
      pen.box(x, y - 1.25, 2.7, 2.5, color, round: 1, shade: 0.3)
    }
    :mill => {
      pen.box(x, y - 0.4, 3, 0.9, color * 0.7, round: 0.4, shade: 0.3)
      pen.box(x, y - 1.35, 2.6, 1.2, color, round: 0.5, shade: 0.3)
    }
    :bakery | :shop => {
      pen.oval(x - 0.75, y - 0.45, 1.7, 1.1, color * 0.75)
      pen.oval(x + 0.75, y - 0.45, 1.7, 1.1, color * 0.6)
      pen.oval(x, y - 1.2, 2, 1.3, color)
    }
  }
}
