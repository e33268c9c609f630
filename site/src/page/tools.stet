// The tools for working on the map, and what each does with a tap or a drag.
import icons { Icon }
import shading { Vec2 }
import widgets/toasts
import ../draw/targets { Mark }
import ../town/goods { DeliveryId }
import ../town/network { Kind, Refusal }
import ./drawing { Drag }
import ./focus
import ./valley
import ./watching

pub table Tool | title: Str | builds: Kind? | hint: Str {
  inspect      | "Inspect"  | none          | "Tap a van to recall its load, or a business to set its bin. Drag a business to move it."
  road         | "Road"     | none          | "Drag from one business to another."
  farm         | "Farm"     | :farm         | "Tap open land to build a farm, then drag from it to a mill."
  mill         | "Mill"     | :mill         | "Tap open land to build a mill, then drag from it to a farm and to a bakery."
  bakery       | "Bakery"   | :bakery       | "Tap open land to build a bakery, then drag from it to a mill and to a shop."
  shop         | "Shop"     | :shop         | "Tap open land to build a shop, then drag from it to a bakery."
  remove       | "Remove"   | none          | "Tap a road or a business. Its records are kept."
}

table icon_of(tool: Tool) -> icons.Drawing {
  :inspect => icons.mouse_pointer_2
  :road    => icons.spline
  :farm    => icons.wheat
  :mill    => icons.fan
  :bakery  => icons.croissant
  :shop    => icons.store
  :remove  => icons.eraser
}

table explain(refusal: Refusal) -> Str {
  :by_river       => "That's too near the river."
  :outside_valley => "That's outside the valley."
  :by_neighbor    => "That's too near another business."
  :too_many       => "The valley has as many businesses as it can hold."
  :no_trade       => "Farms supply mills, mills supply anyone but farms, and bakeries supply shops."
  :already_joined => "There's already a road between those two."
  :place_taken    => "Another business is too near its place. Move that one away, and then undo."
}

var times_refused = Map<Refusal, Int>()

pub fn warn(refusal: Refusal) { @times_refused.get_or_insert(refusal, 0) += 1 }

var taken_up = Tool.inspect

pub live tool = if watching.is_on { Tool.inspect } else { @taken_up }

pub live hint = if watching.is_on {
  "Nothing can be changed in a trial. Open Drill to pick another."
} else if @tool == :inspect and valley.network.open_ids().is_empty() {
  "To begin, choose Farm, Mill, Bakery or Shop above, and tap open land to build one."
} else {
  @tool.hint
}

// Here and below, places are in the map's units.
pub fn tap(at: Vec2) {
  if watching.is_on { return }
  if @tool == :remove {
    if targets.part_at(valley.network, at) is some(part) { drawing.remove(part) }
  } else if targets.business_at(valley.network, at) is some(id) {
    focus.choose(if valley.network.businesses[id].has_bin() { id } else { none })
  } else if @tool.builds is some(kind) {
    drawing.build(kind, at) catch refusal { warn(refusal) }
  } else if van_to_recall(at) is some(van) {
    valley.recall(van)
  } else {
    focus.choose(none)
  }
}

pub fn van_to_recall(at: Vec2) -> DeliveryId? {
  if @tool == :inspect { targets.van_at(valley.scene_of(valley.game.world), at) } else { none }
}

pub fn drag_from(at: Vec2) -> Drag? {
  if watching.is_on { return none }
  id = try targets.business_at(valley.network, at)
  match @tool {
    :inspect => Drag.moving(id, valley.network.businesses[id].at - at)
    :remove => none
    else => Drag.joining(id)
  }
}

pub fn drag_to(drag: Drag, at: Vec2) {
  if drag is :moving(id, grip) { drawing.move(id, at + grip) }
}

pub fn drop(drag: Drag, at: Vec2) {
  if drag is :joining(from) and targets.business_at(valley.network, at) is some(to) and to != from {
    drawing.join(from, to) catch refusal { warn(refusal) }
  }
}

pub fn mark_at(at: Vec2, drag: Drag?) -> Mark? {
  if drag is some(:joining(from)) { return Mark.draft(from, at) }
  if @tool == :remove { return Mark.doomed(try targets.part_at(valley.network, at)) }
  kind = try @tool.builds
  if targets.business_at(valley.network, at) is none { Mark.plan(kind, at) } else { none }
}

pub view Toolbar() {
  <div class="segmented tools" role="group" aria-label="Tools">
    for offered in Tool.all {
      <button
        class="small"
        aria-label={offered.title}
        aria-pressed={@tool == offered}
        disabled={watching.is_on}
        on.click={@taken_up = offered}
      >
        <Icon name={icon_of(offered)}/>
        <span>{offered.title}</span>
      </button>
    }
  </div>
}

pub view Warnings() {
  for refusal, times in @times_refused { <Warning refusal={refusal} times={times}/> }
}

// A repeated warning takes the place of the last. Only a toast that has a button goes when its task
// is stopped, so this has a blank one, which style.css hides.
view Warning(refusal: Refusal, times: Int) {
  task show {
    restart on times

    _ = await toasts.show_with_button(explain(refusal), "", kind: :warning, duration: 5s)
  }
}
