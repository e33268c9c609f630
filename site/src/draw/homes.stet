// The homes around each shop, and the people who carry bread to them.
import shading { Rgb, Vec2, abs, random, sin, smoothstep, srgb, vec2 }
import ../rules/ledger { BusinessId }
import ../town/clock { second }
import ../town/goods { Sale, homes_per_shop }
import ./colors { ink, lamp, plaster, slate, timber }
import ./pen { Pen }
import ./scene { Highlight, Scene }

const walking_seconds: F32 = 2.6

// A home shows that it had suspect or previewed bread for this long after buying it.
const keeping_time = 45 * second

const plots = [vec2(15, -5), vec2(22.5, -6), vec2(25.5, 1.5), vec2(21, 8), vec2(14, 6.5)]
const coats = [srgb(0x7fa6d9), srgb(0xb790c4), srgb(0x79bfae)]

pub fn place_of(scene: Scene, shop: BusinessId, home: Size) -> Vec2 {
  seed = (shop * homes_per_shop + home) * 2
  scene.world.network.businesses[shop].at
    + plots[home]
    + vec2(random(seed), random(seed + 1)) * 2
    - 1
}

pub fn draw(edit pen: Pen, scene: Scene) {
  sales = scene.world.sales
  recent = sales[sales.partition_point(sale => sale.at < scene.world.now - keeping_time)..]
  var windows = Map<(BusinessId, Size), Highlight>()
  for sale in recent {
    if walk_of(scene, sale) < 1 { continue }
    home = (sale.shop, sale.home)
    if scene.highlight_of(sale.goods.lot, so_far: windows.get(home)) is some(highlight) {
      windows[home] = highlight
    }
  }

  for shop, business in scene.world.network.businesses {
    if business.kind != :shop or not business.is_open { continue }
    for home in 0..homes_per_shop {
      pen.place(place_of(scene, shop, home))
      draw_home(edit pen, random(shop * 31 + home), windows.get((shop, home))?.color)
    }
  }

  for sale in recent {
    if walk_of(scene, sale) < 1 and scene.world.is_open(sale.shop) {
      draw_customer(edit pen, scene, sale)
    }
  }
}

fn walk_of(scene: Scene, sale: Sale) -> F32 { scene.seconds_since(sale.at) / walking_seconds }

fn draw_home(edit pen: Pen, variety: F32, window: Rgb?) {
  pen.oval(0.6, 0, 6, 1.3, ink, alpha: 0.4)
  pen.box(1.2, -4.2, 0.7, 1.4, timber)
  pen.box(0, -1.3, 4.2, 2.6, plaster * (0.25 + variety * 0.2), shade: 0.35)
  pen.roof(0, -3.5, 5.2, 1.9, slate * (0.8 + variety * 0.7), top: variety * 0.5)
  pen.box(1.2, -0.85, 0.9, 1.7, timber)
  pen.box(-0.7, -1.4, 1.7, 1.3, window else (lamp * 0.45), round: 0.15)
  if window is some(color) { pen.glow(vec2(-0.7, -1.4), 5, color, 0.45) }
}

pub fn customer_at(scene: Scene, sale: Sale) -> Vec2 {
  walk = walk_of(scene, sale)
  door = scene.world.network.businesses[sale.shop].at + vec2(4.5, 0.4)
  bob = vec2(0, abs(sin(walk * 22)) * 0.25)
  door.mix(place_of(scene, sale.shop, sale.home) + vec2(1.2, 0.5), walk) - bob
}

fn draw_customer(edit pen: Pen, scene: Scene, sale: Sale) {
  walk = walk_of(scene, sale)
  pen.place(customer_at(scene, sale), scale: smoothstep(0, 0.08, min(walk, 1 - walk)))
  pen.box(0, -0.8, 0.95, 1.6, coats[sale.goods.lot % coats.size], round: 0.4)
  pen.dot(vec2(0, -2), 0.42, plaster)
  color = scene.color_of(sale.goods)
  pen.oval(0.75, -1, 1.3, 0.85, color)
  if scene.is_suspect(sale.goods) { pen.glow(vec2(0.75, -1), 3, color, 0.5) }
}
