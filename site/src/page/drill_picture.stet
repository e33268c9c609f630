// The picture that compares the finished drills, and its key.
import browser
import shading { Vec2, vec2 }
import ../draw/plot { Plot, left, top }
import ../town/shelf { Finished, most_drills }
import ./words

const plot_height: F32 = 340

pub view DrillPicture(drills: List<Finished>) {
  var width: F32 = 600
  live plotted = Plot.of(drills, vec2(@width, plot_height))

  fn follow_width(frame: HTMLElement) {
    ResizeObserver(_ => @width = F32(max(frame.client_width, 240))).observe(frame)
  }

  if @plotted is none {
    <p class="empty">"No sacks were sent, so there's nothing to plot or watch."</p>
  }

  shown = @plotted else return

  <figure>
    <div class="frame" on.mount={follow_width(element)}><Drawing shown={shown}/></div>
    <figcaption>
      <ul>
        for it in drills {
          <li>
            <Swatch number={it.number}/>
            <span><b>"Drill {it.number}:"</b>" {words.conditions(it.drill)}"</span>
          </li>
        }
      </ul>
      <p>
        "A point's number is how many deliveries go into a bin between emptyings, and a ring marks the setting that you had. "
        "Lower and further right is better, so “as set” beats the eight if it's under their drill's line."
      </p>
      <p>"Each row is one run of trade, so small differences are chance."</p>
    </figcaption>
  </figure>
}

// Drills that are kept together never share a color or a shape, and each keeps its own.
fn style_of(number: Int) -> Int { number % most_drills }

pub view Swatch(number: Int) {
  <svg class="swatch style-{style_of(number)}" viewBox="-8 -8 16 16" aria-hidden="true">
    <Shape number={number}/>
  </svg>
}

// They differ in size too, so that all show when they're at one place.
view Shape(number: Int) {
  match style_of(number) {
    1 => <circle class="solid" r="3.5"/>
    2 => <rect class="hollow" x="-5" y="-5" width="10" height="10"/>
    else => <path class="hollow" d="M0 -7.5 7.5 0 0 7.5 -7.5 0Z"/>
  }
}

view Drawing(shown: Plot) {
  <svg
    class="plot"
    viewBox="0 0 {shown.size.x} {shown.size.y}"
    height={shown.size.y}
    role="img"
    aria-label="Average flagged against sales an hour, for each row of the tables below"
  >
    <Axes shown={shown}/>
    for k, point in shown.points key k {
      if shown.points.get(k + 1) is some(next)
          and next.number == point.number
          and point.setting != :as_set {
        <g class="joint style-{style_of(point.number)}">
          <Line from={shown.place_of(point)} to={shown.place_of(next)}/>
        </g>
      }
    }
    for k, point in shown.points key k {
      at = shown.place_of(point)
      <g class="point style-{style_of(point.number)}" transform="translate({at.x} {at.y})">
        if point.is_marked { <circle class="ring" r={point.radius()}/> }
        <Shape number={point.number}/>
      </g>
    }
    for k, label in shown.labels() key k {
      <g
        class="label style-{label.number.map(style_of) else most_drills}"
        class.as-set={label.setting == :as_set}
      >
        <Line from={label.at} to={label.box.nearest(label.at)}/>
        <text x={label.box.middle.x} y={label.box.middle.y}>{plot.caption(label.setting)}</text>
      </g>
    }
  </svg>
}

view Axes(shown: Plot) {
  <g class="axes">
    for mark in shown.across.marks() {
      <Line from={vec2(shown.x(mark), top)} to={vec2(shown.x(mark), shown.bottom())}/>
      <text x={shown.x(mark)} y={shown.bottom() + 14}>{(mark / 10).with_commas()}</text>
    }
    for mark in shown.up.marks() {
      <Line from={vec2(left, shown.y(mark))} to={vec2(shown.right(), shown.y(mark))}/>
      <text class="beside" x={left - 8} y={shown.y(mark)}>{(mark / 10).with_commas()}</text>
    }
    <text class="title" x={(left + shown.right()) / 2} y={shown.size.y - 9}>
      "Sales an hour, kg"
    </text>
    <text class="title" transform="rotate(-90)" x={-(top + shown.bottom()) / 2} y="7">
      "Average flagged, kg"
    </text>
  </g>
}

view Line(from: Vec2, to: Vec2) { <line x1={from.x} y1={from.y} x2={to.x} y2={to.y}/> }
