// The chart of records. Each bin is a band that swells as it fills and breaks where it's emptied,
// and each delivery is a thread from one band to another. A recall's family tree shows in amber.
import browser
import gpu
import graphics as g
import shading { Rgb, fract, saturate, srgb, vec2 }
import ../rules/ledger { BusinessId }
import ../town/bin { habits }
import ../town/goods { Goods }
import ./colors { clean, ink, notice, rye, suspect }
import ./pen { Pen }
import ./scene { Scene }
import ./shapes { Shape }
import ./sheet { Sheet, left_margin }

const rule = srgb(0x172738)
const plain_band = srgb(0x4a647e)
const plain_thread = srgb(0x38516b)

pub fn draw(canvas: HTMLCanvasElement, page: Sheet, figures: [Shape]) {
  frame = g.Frame.new(canvas)
  pixel_size = page.window.y / F32(frame.height)
  frame.render_to_screen(ink, (edit pass) => {
    pass.camera.size = page.window
    shapes.draw(edit pass, gpu.Buffer.of(figures), pixel_size)
  })
}

pub fn figures(scene: Scene, page: Sheet) -> List<Shape> {
  var pen = Pen()
  draw_rules(edit pen, page)
  draw_deliveries(edit pen, scene, page, stand_out: false)
  draw_returns(edit pen, scene, page)
  draw_deliveries(edit pen, scene, page, stand_out: true)
  for id, y in page.lanes { draw_band(edit pen, scene, page, id, y) }
  draw_sales(edit pen, scene, page)
  draw_notices(edit pen, scene, page)
  draw_margins(edit pen, scene, page)
  draw_roots(edit pen, scene, page)
  pen.shapes
}

// Ordinary flour is dull here, so that whatever is special about some goods stands out.
fn special_color(scene: Scene, goods: Goods) -> Rgb? {
  if scene.highlight_of(goods.lot) is some(highlight) {
    is_dimmed = highlight == :flagged and not scene.is_in_focus(goods)
    return if is_dimmed { highlight.color * 0.3 } else { highlight.color }
  }

  if scene.shows_rye and goods.rye > 0.0 { return plain_band.mix(rye, F32(goods.rye).pow(0.25)) }
  none
}

fn draw_rules(edit pen: Pen, page: Sheet) {
  for mark in page.marks() {
    pen.box(page.x(mark), page.window.y / 2 + 18, 1, page.window.y, rule)
  }

  for _, y in page.lanes { pen.box(page.window.x / 2, y, page.window.x, 1, rule) }
}

fn draw_deliveries(edit pen: Pen, scene: Scene, page: Sheet, stand_out: Bool = false) {
  for id in page.deliveries(scene.world) {
    delivery = scene.world.deliveries.all[id]
    special = special_color(scene, delivery.goods)
    if (special is not none) != stand_out { continue }
    thread = page.thread_of(scene.world, id) else continue
    width = 0.5 + F32(delivery.goods.grams) / 25_000
    if special is some(color) {
      pen.thread(thread.from, thread.to, width + 5, color, alpha: 0.04)
      pen.thread(thread.from, thread.to, width + 0.4, color)
    } else {
      pen.thread(thread.from, thread.to, width, plain_thread, alpha: 0.6)
    }

    if scene.world.is_sack(delivery) { pen.dot(thread.from, 3.6, special else colors.flour * 0.7) }
  }
}

fn draw_band(edit pen: Pen, scene: Scene, page: Sheet, id: BusinessId, y: F32) {
  levels = scene.world.bins[id].levels
  stock = F32(habits(scene.world.network.businesses[id].kind).stock)
  first = max(levels.partition_point(level => page.x(level.since) < left_margin) - 1, 0)
  for k in first..levels.size {
    from = max(page.x(levels[k].since), 0)
    to = min(page.x(levels.get(k + 1)?.since else scene.world.now), page.window.x)
    if from > page.window.x { break }
    if levels[k].is_swept {
      pen.box(from + 1.5, y, 2, page.lane_height * 0.7, clean, round: 1)
    }

    contents = levels[k].goods else continue
    height = 2 + (page.lane_height - 3) * saturate(F32(contents.grams) / stock)
    pen.box(
      (from + to) / 2,
      y,
      to - from + 1,
      height,
      special_color(scene, contents) else plain_band,
    )
  }
}

// Sales drip from under their shop's band.
fn draw_sales(edit pen: Pen, scene: Scene, page: Sheet) {
  for sale in page.sales(scene.world) {
    y = page.lanes.get(sale.shop) else continue
    color = special_color(scene, sale.goods) else continue
    pen.dot(vec2(page.x(sale.at), y + page.lane_height * 0.48), 1.7, color)
  }
}

fn draw_returns(edit pen: Pen, scene: Scene, page: Sheet) {
  for leg in page.returns(scene.world) {
    (trip, color) = (leg.trip, special_color(scene, leg.goods) else suspect)
    thread = page.thread(trip.road.to, trip.sent, trip.road.from, trip.due) else continue
    dots = ((thread.to - thread.from).length() / 5).to_int_clamped(1, 200)
    for k in 0..dots {
      pen.dot(thread.at((F32(k) + fract(scene.time * 2)) / F32(dots)), 1, color, alpha: 0.7)
    }
  }
}

fn draw_notices(edit pen: Pen, scene: Scene, page: Sheet) {
  for letter in page.notices(scene.world) {
    trip = letter.trip
    thread = page.thread(trip.road.from, trip.sent, trip.road.to, trip.due) else continue
    color = if letter.recall == scene.focus { notice } else { notice * 0.35 }
    pen.thread(thread.from, thread.to, 1.8, color)
    pen.dot(thread.to, 3, color)
  }
}

// The names go in the left margin, and what hasn't happened yet is dimmed.
fn draw_margins(edit pen: Pen, scene: Scene, page: Sheet) {
  (middle, height) = (page.window.y / 2, page.window.y + 2)
  now = page.right() + (scene.time - page.until) * page.pixels_per_second()
  pen.box(left_margin / 2 - 1, middle, left_margin, height, ink)
  pen.box(now + 50, middle, 100, height, ink, alpha: 0.975)
  pen.box(now, middle, 1, height, plain_band)
}

// A ring marks each recalled delivery and the one that's pointed at, and a pulse marks the sack
// that the lab has reported.
fn draw_roots(edit pen: Pen, scene: Scene, page: Sheet) {
  for recall in scene.shown_recalls() {
    root = page.thread_of(scene.world, recall.delivery) else continue
    if root.from.x > left_margin { pen.ring(root.from, 8, 2, suspect) }
  }

  if scene.preview is some(shown) and page.thread_of(scene.world, shown.delivery) is some(thread) {
    pen.ring(thread.from, 8, 2, colors.preview)
  }

  sack = scene.world.case.reported_sack() else return
  if page.thread_of(scene.world, sack) is some(thread) and thread.from.x > left_margin {
    pulse = fract(scene.time)
    pen.dot(thread.from, 5.5, rye)
    pen.ring(thread.from, 7 + pulse * 12, 2, rye, alpha: 1 - pulse)
  }
}
