// Where things go in the picture of the drills' rows, in CSS pixels. Sales run to the right, and
// the flagged weight runs up.
import shading { Vec2, vec2 }
import ../town/drill { Setting }
import ../town/figures { Tenths }
import ../town/shelf { Finished }

// An axis runs from its first mark to its last.
pub data Axis { first: Tenths, step: Tenths, steps: Int }

// Its marks are a round number of kilograms apart, and take in all from `least` to `most`.
fn Axis.over(least: Tenths, most: Tenths, most_steps: Int) -> Axis {
  require 0 <= least <= most and most_steps >= 2

  var power = 10
  loop {
    for step in [power, 2 * power, 5 * power] {
      first = least / step * step
      steps = max((most - first).ceil_div(step), 1)
      if steps <= most_steps { return Axis { first, step, steps } }
    }

    power *= 10
  }
}

pub fn Axis.marks(self) -> List<Tenths> { List.filled_by(@steps + 1, k => @first + k * @step) }

fn Axis.share(self, weight: Tenths) -> F32 { F32(weight - @first) / F32(@step * @steps) }

// One row of the drill that has this number.
pub data Point { number: Int, setting: Setting, is_marked: Bool, sales: Tenths, flagged: Tenths }

fn points_of(drills: [Finished]) -> List<Point> {
  drills.flat_map(it => it.drill.rows.filter_map(row => some(Point {
    number: it.number,
    setting: row.setting,
    is_marked: row.setting == it.drill.marked,
    sales: row.sales_an_hour(),
    flagged: (try row.summary()).average_flagged,
  })))
}

pub data Box { middle: Vec2, size: Vec2 }

pub fn Box.overlaps(self, other: Box) -> Bool {
  (apart, reach) = ((@middle - other.middle).abs(), (@size + other.size) / 2)
  apart.x < reach.x and apart.y < reach.y
}

// The nearest place in the box to `at`.
pub fn Box.nearest(self, at: Vec2) -> Vec2 { at.max(@middle - @size / 2).min(@middle + @size / 2) }

// Names the point at `at`. Drills whose rows for a setting fall together share one, with no number.
pub data Label { setting: Setting, number: Int?, at: Vec2, box: Box }

pub fn caption(setting: Setting) -> Text {
  if setting is :all_bins(routine) and routine.deliveries is some(count) {
    "{count}"
  } else {
    setting.title()
  }
}

pub data Plot { size: Vec2, across: Axis, up: Axis, points: List<Point> }

// The margins hold the axes' words.
pub const left: F32 = 56
pub const top: F32 = 22
const right_margin: F32 = 24
const bottom_margin: F32 = 42

// It's none if no row has any trials.
pub fn Plot.of(drills: [Finished], size: Vec2) -> Plot? {
  points = points_of(drills)
  sales = points.map(point => point.sales)
  across = Axis.over(try sales.min(), try sales.max(), if size.x < 480 { 6 } else { 10 })
  Plot { size, across, up: Axis.over(0, try points.map(point => point.flagged).max(), 7), points }
}

pub fn Plot.right(self) -> F32 { @size.x - right_margin }

pub fn Plot.bottom(self) -> F32 { @size.y - bottom_margin }

pub fn Plot.x(self, sales: Tenths) -> F32 { left + (@right() - left) * @across.share(sales) }

pub fn Plot.y(self, flagged: Tenths) -> F32 { @bottom() + (top - @bottom()) * @up.share(flagged) }

pub fn Plot.place_of(self, point: Point) -> Vec2 { vec2(@x(point.sales), @y(point.flagged)) }

// A marked point has a ring round it.
pub fn Point.radius(self) -> F32 {
  if @is_marked { 11 } else { 7 }
}

// ## Labels

// How near two points are when they look like one.
const blur: F32 = 5

pub fn Plot.labels(self) -> List<Label> {
  var labels = List<Label>()
  var taken =
    @points.map(point => Box { middle: @place_of(point), size: vec2(2, 2) * point.radius() })
  for point in @points.sorted_by(it => it.setting != :as_set) {
    at = @place_of(point)
    twin = labels.find_where(it => it.setting == point.setting and (it.at - at).length() < blur)
    if twin is some(k) {
      labels[k].number = none
      continue
    }

    box = @room_near(at, vec2(F32(caption(point.setting).size) * 7 + 4, 14), taken)
    labels.push(Label { setting: point.setting, number: point.number, at, box })
    taken.push(box)
  }

  labels
}

// The lines mostly rise to the right, so a label is first tried on either side of such a line.
const ways: List<Vec2> = [
  vec2(-0.4, -1), vec2(1, 0.4), vec2(-1, -0.4), vec2(0.4, 1),
  vec2(1, -0.4), vec2(-0.4, 1), vec2(0.4, -1), vec2(-1, 0.4),
]

fn Plot.room_near(self, at: Vec2, size: Vec2, taken: [Box]) -> Box {
  (least, most) = (vec2(left, 0) + size / 2, vec2(@size.x, @bottom()) - size / 2)
  for gap in 8..400 by 4 {
    for way in ways {
      box = Box { middle: (at + way * (size / 2 + F32(gap))).max(least).min(most), size }
      if not taken.any(other => other.overlaps(box)) { return box }
    }
  }

  // With no room anywhere, it's better written over something than left out.
  Box { middle: at.max(least).min(most), size }
}
