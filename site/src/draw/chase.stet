// A recall on the map: the roads that it has stained, its notices, and the heap that comes back.
import shading { Vec2, exp, random, saturate, sin, smoothstep, sqrt, vec2 }
import ../town/network { Course }
import ../town/notices { Notice }
import ../town/recalls { Recall }
import ./colors { flour, ink, notice, suspect }
import ./pen { Pen }
import ./scene { Scene }
import ./scenery { road_pieces }
import ./vans

// Each road that has carried flagged goods, which is wider the more it has carried. Together
// they're the recalled delivery's family tree, laid over the land.
pub fn draw_stains(edit pen: Pen, scene: Scene, recall: Recall) {
  pen.reset()
  color = if recall.ended is none { suspect * 0.8 } else { suspect * 0.5 }
  for road, grams in recall.roads {
    points = scene.world.network.course(road).points(road_pieces)
    pen.path(points, min(0.2 + sqrt(F32(grams)) * 0.0022, 1.3), color)
    for point in points { pen.glow(point, 4.5, color, 0.045) }
  }
}

// A sign goes up at each business as the notice reaches it, and stays until the recall is over.
pub fn draw_signs(edit pen: Pen, scene: Scene, recall: Recall) {
  fade = if recall.ended is some(end) { 1 - saturate(scene.seconds_since(end) - 1) } else { 1 }
  if fade == 0 { return }
  for business, hearing in recall.heard {
    (at, age) = (scene.world.network.businesses[business].at, scene.seconds_since(hearing.at))
    pen.reset()
    if age < 1.2 {
      pen.ring(at - vec2(0, 4), 4 + age * 13, 0.6, notice, alpha: (1 - age / 1.2).powi(2))
    }

    pen.place(at + sign_offset, scale: fade * (1 + exp(-age * 5) * 0.8))
    pen.box(0, 3.4, 0.35, 4.4, flour * 0.5)
    pen.glow(Vec2.zero(), 6, notice, 0.35)
    pen.dot(Vec2.zero(), 2, notice)
    pen.box(0, 0, 2.7, 0.7, flour, round: 0.1)
  }
}

pub const sign_offset = vec2(9.6, -6.4)
pub const heap_offset = vec2(0, 14.5)

// Each sack's row and its place in that row, in the order that a heap grows.
const heap_places: List<(Int, Int)> =
  [0, 1, 2, 3, 4].flat_map(row => List.filled_by(5 - row, k => (row, Int(k))))

// What has come back is heaped up, a sack at a time, where the recalled delivery set out.
pub fn draw_heap(edit pen: Pen, scene: Scene, recall: Recall) {
  sender = scene.world.deliveries.all[recall.delivery].trip.road.from
  pen.place(scene.world.network.businesses[sender].at + heap_offset, scale: 0.75)
  sacks = scene.heap_of(recall, heap_places.size)
  top = sacks.last() else return
  pen.glow(vec2(0, -2), 11, top.color, 0.25)
  for number, sack in sacks {
    (row, k) = heap_places[number]
    base = vec2((F32(k) + F32(row) / 2) * 2.5 - 5, F32(row) * -1.9)
    vans.draw_goods(edit pen, base, sack.color * (0.7 + random(row * 5 + k) * 0.3), :farm)
  }
}

// A notice flies above its road, and hovers at its sender while the paperwork is done.
pub fn place_of(scene: Scene, letter: Notice) -> Vec2 {
  flight(scene.world.network.course(letter.trip.road), scene.progress(letter.trip))
}

fn flight(course: Course, progress: F32) -> Vec2 { course.at(progress) - vec2(0, 5) }

pub fn draw_notices(edit pen: Pen, scene: Scene) {
  for letter in scene.world.notices.under_way() {
    (course, progress) = (scene.world.network.course(letter.trip.road), scene.progress(letter.trip))
    pen.reset()
    for k in 1..16 {
      behind = progress - F32(k) * 0.016
      if behind > 0 {
        pen.dot(flight(course, behind), 0.6 - F32(k) * 0.03, notice, alpha: 1 - F32(k) / 16)
      }
    }

    pen.place(course.at(progress))
    pen.oval(0, 0, 3.4, 1, ink, alpha: 0.4)
    pen.place(place_of(scene, letter), scale: 0.6 + 0.4 * smoothstep(0, 0.05, progress))
    draw_envelope(edit pen, flap: sin(scene.time * 16))
  }
}

fn draw_envelope(edit pen: Pen, flap: F32 = 0) {
  pen.glow(Vec2.zero(), 8, notice, 0.5)
  for side in [F32(-1), 1] {
    pen.line(vec2(side * 1.8, -0.5), vec2(side * 3.7, flap * 1.2 - 1.3), 0.8, flour)
    pen.line(vec2(side * 1.8, -0.1), vec2(side * 3.1, flap * 0.9 - 0.4), 0.7, flour * 0.7)
  }

  pen.box(0, 0, 4, 2.8, notice, round: 0.3)
  pen.path([vec2(-1.7, -1.1), vec2(0, 0.1), vec2(1.7, -1.1)], 0.28, flour)
}
