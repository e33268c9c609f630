// The map, with the businesses' names over it. It passes the pointer and the keys to the tools.
import browser
import gpu
import shading { Vec2, clamp, vec2 }
import extra/gestures
import extra/zoomable/buttons
import ../draw/lens { Lens, most_zoom }
import ../draw/map
import ../draw/scenery
import ../draw/targets { Mark }
import ./aim
import ./drawing
import ./focus
import ./pointed { PointedCard }
import ./presses
import ./screen
import ./tools
import ./undo { Offer }
import ./valley

pub var lens = Lens {}

pub fn set_lens(next: Lens) { @lens = next }

var surface: HTMLCanvasElement? = none
var pointers = gestures.Pointers.new()

// Whether the last press has turned out to be a drag, and not a tap.
var has_dragged = false

live is_moving_business = drawing.drag is some(:moving(_, _)) and (@has_dragged or aim.is_by_keys)
live is_placing = tools.tool.builds is not none or @is_moving_business

// Where the pointer or the cursor is over the canvas, in CSS pixels.
live hover = if aim.current is :pointer_on_map(at) | :cursor_on_map(at) { some(at) } else { none }

// How far an arrow moves the cursor, in the map's units at a zoom of 1. No road or van is so small
// that it can be stepped over.
const cursor_step: F32 = 4

task paint {
  run while screen.has_gpu == true and @surface is some(canvas)
  restart on valley.network

  fixed = gpu.Buffer.of(scenery.shapes(valley.network))
  loop {
    @lens.window = screen.fit(canvas)
    if @hover is some(at) { focus.point_at(tools.van_to_recall(@lens.to_map(at))) }

    scene = valley.scene_of(valley.game.world)
    map.draw(
      canvas,
      @lens,
      fixed,
      map.figures(scene, marks()),
      scene.time,
      shows_limits: @is_placing,
    )
    _ = await Window.next_frame()
  }
}

fn marks() -> List<Mark> {
  var shown = List<Mark>()
  if focus.chosen is some(id) { shown.push(:chosen(id)) }
  if @hover is some(at) and tools.mark_at(@lens.to_map(at), drawing.drag) is some(mark) {
    shown.push(mark)
  }

  shown
}

fn press(event: PointerEvent) {
  if event.button != 0 or presses.is_stray { return }
  aim.drop_keys()
  @pointers.press(event)
  @has_dragged = false
  at = @lens.to_map(screen.place_of(event))
  drawing.set_drag(if @pointers.count() == 1 { tools.drag_from(at) } else { none })
}

fn move(event: PointerEvent) {
  aim.set(:pointer_on_map(screen.place_of(event)))
  motion = @pointers.move(event) else return
  @has_dragged = true
  if drawing.drag is some(held) {
    tools.drag_to(held, @lens.to_map(screen.place_of(event)))
  } else {
    follow(motion)
  }
}

fn lift(event: PointerEvent) {
  (at, held) = (@lens.to_map(screen.place_of(event)), drawing.drag)
  drawing.set_drag(none)
  if @pointers.lift(event) {
    tools.tap(at)
  } else if held is some(dropped) {
    tools.drop(dropped, at)
  }
}

fn cancel(event: PointerEvent) {
  @pointers.cancel(event)
  drawing.set_drag(none)
}

fn press_key(event: KeyEvent) {
  if event.ctrl or event.alt or event.meta or @pointers.count() > 0 { return }
  at = @hover else @lens.window / 2
  step = cursor_step * @lens.scale() / @lens.zoom * (if event.shift { 4 } else { 1 })
  match event.key {
    "ArrowLeft" => move_cursor(at - vec2(step, 0))
    "ArrowRight" => move_cursor(at + vec2(step, 0))
    "ArrowUp" => move_cursor(at - vec2(0, step))
    "ArrowDown" => move_cursor(at + vec2(0, step))

    // The first press only shows the cursor, so that nothing is done at a place that can't be seen.
    "Enter" | " " if aim.current is not :cursor_on_map(_) => move_cursor(at)
    "Enter" | " " => if not event.repeat { act_at(@lens.to_map(at), picks_up: event.key == " ") }
    "Escape" => drawing.set_drag(none)
    else => return
  }

  event.prevent_default()
}

// At the edge of the view, the map slides instead.
fn move_cursor(to: Vec2) {
  inside = to.max(Vec2.zero()).min(@lens.window)
  @lens.pan(inside - to)
  aim.set(:cursor_on_map(inside))
  if drawing.drag is some(held) { tools.drag_to(held, @lens.to_map(inside)) }
}

fn act_at(at: Vec2, picks_up: Bool = false) {
  if drawing.drag is some(held) {
    tools.drop(held, at)
    drawing.set_drag(none)
  } else if picks_up {
    drawing.set_drag(tools.drag_from(at))
  } else {
    tools.tap(at)
  }
}

fn follow(motion: gestures.Motion) {
  @lens.pan(vec2(F32(motion.dx), F32(motion.dy)))
  @lens.zoom_about(vec2(F32(motion.x), F32(motion.y)), F32(motion.scale))
}

pub view MapView() {
  <div class="map">
    <div class="picture">
      <canvas
        id="map"
        role="application"
        tabindex="0"
        aria-label="A map of farms, mills, bakeries and shops, with vans on the roads between them"
        class.pointing={tools.tool != :inspect or focus.preview is not none}
        on.mount={@surface = element}
        on.pointerdown={press(event)}
        on.pointermove={move(event)}
        on.pointerup={lift(event)}
        on.pointercancel={cancel(event)}
        on.pointerleave={aim.drop_pointer()}
        on.keydown={press_key(event)}
        on.blur={aim.drop_keys()}
        on.wheel.prevent={follow(gestures.wheel(event, always_zooms: true))}
      ></canvas>
      <p class="keys">
        "Arrows move the cursor, and further with Shift. Enter taps. Space picks up and puts down."
      </p>
      <Names/>
      if aim.current is :cursor_on_map(at) {
        <i class="cursor" style.left="{at.x}px" style.top="{at.y}px"></i>
      }
      if @hover is some(at) { <PointedCard at={at} window={@lens.window}/> }
      if screen.has_gpu == false {
        <p class="no-gpu">"This page needs a browser that has WebGPU."</p>
      }
    </div>
    <div class="strip">
      <p class="hint" class.yields={drawing.undoable is not none}>{tools.hint}</p>
      <Offer/>
      <buttons.Buttons
        can_zoom_in={@lens.zoom < most_zoom}
        can_zoom_out={@lens.zoom > 1}
        on.zoom={@lens.zoom_about(@lens.window / 2, F32(value))}
      />
    </div>
  </div>
}

view Names() {
  font_size = clamp(@lens.scale() * 3, 7, 14)

  for id, business in valley.network.businesses key id {
    if not business.is_open { continue }
    at = @lens.to_window(business.at + vec2(0, 3.4))
    <span class="name" style.left="{at.x}px" style.top="{at.y}px" style.font-size="{font_size}px">
      {business.name}
    </span>
  }
}
