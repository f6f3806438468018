import ../desk
import ../dial_shapes { angle_at, band, middle, point, swept, ticks }
import ../rules/arcs { arc_of }
import ../rules/job { Job }
import ../rules/schedule { Side }
import ../text/words
import ./typesetting { Name, if_nobody_gave_way }

const hub_radius = 76
const rim_radius = 170

// The inner and outer radius of the ring that a job's arc slides in.
table ring(side: Side) -> (Int, Int) {
  :a => (124, 156)
  :b => (86, 118)
}

// A drag in progress. `job` is as it was when it was picked up, and has gone `minutes` since.
data Grip { side: Side, pointer: Int, job: Job, angle: F64, minutes: F64 = 0.0 }

fn Grip.dragged(self) -> Job {
  @job.moved(@minutes.round().to_int() else panic("a sum of angles is finite"))
}

fn pointer_angle(event: PointerEvent) -> F64 {
  angle_at(event.x - event.width / 2.0, event.y - event.height / 2.0)
}

pub view Dial() {
  var grip: Grip? = none

  // A press reaches its ring first, and then the dial, which alone knows its angle.
  var pressed: Side? = none

  // The drag lapses if something else changes the job meanwhile.
  live held = if @grip is some(grip) and desk.jobs.job(grip.side) == grip.dragged() {
    @grip
  } else {
    none
  }

  fn pick_up(event: PointerEvent) {
    side = @pressed.take() else return
    if event.button != 0 or @held is not none { return }
    @grip = Grip { side, pointer: event.id, job: desk.jobs.job(side), angle: pointer_angle(event) }
  }

  fn drag(event: PointerEvent) {
    last = @held else return
    if last.pointer != event.id { return }
    angle = pointer_angle(event)
    next = Grip { ..last, angle, minutes: last.minutes + swept(last.angle, angle) * F64(desk.turn) }
    desk.set_amount(next.side, :start, next.dragged().start)
    @grip = next
  }

  fn put_back() {
    if @held is some(held) { desk.set_amount(held.side, :start, held.job.start) }
    @grip = none
  }

  <figure class="dial" class.is-held={@held is not none}>
    <svg
      viewBox="-206 -206 412 412"
      role="group"
      aria-label="A dial of {words.minutes(desk.turn)}"
      on.pointerdown={pick_up(event)}
      on.pointermove={drag(event)}
      on.pointerup={if @grip?.pointer == event.id { @grip = none }}
      on.pointercancel={if @grip?.pointer == event.id { put_back() }}
      on.keydown.escape={put_back()}
    >
      <Face/>
      for side in Side.all {
        <Ring side={side} on.press={@pressed = side}/>
      }
      for at, arc in desk.shared key at {
        <path class="shared" d={band(arc, desk.turn, hub_radius, rim_radius)}/>
      }
      if desk.delays.first() is some(best) and best.delay > 0 {
        (inner, outer) = ring(best.delayed)
        arc = arc_of(best.after.job(best.delayed), desk.turn)
        <path class="suggested" d={band(arc, desk.turn, inner + 3, outer - 3)}/>
      }
      for side in Side.all {
        <Knob side={side}/>
      }
    </svg>
    <figcaption>
      <b>"Drag either arc."</b> " "
      <Name side={:a}/>
      " is the outer, "
      <Name side={:b}/>
      " the inner."
      if desk.is_averted {
        " Red is where they would meet {if_nobody_gave_way}."
      } else if not desk.is_clear {
        " Red is where they meet."
      }
      if not desk.is_clear and desk.spare >= 0 { " The dashes show the delay that parts them." }
    </figcaption>
  </figure>
}

view Face() {
  <defs>
    <pattern
      id="hatching"
      width="5"
      height="5"
      patternUnits="userSpaceOnUse"
      patternTransform="rotate(45)"
    >
      <rect class="hatch-wash" width="5" height="5"/>
      <rect class="hatch" width="1.6" height="5"/>
    </pattern>
  </defs>
  <circle class="rim" r={rim_radius + 4}/>
  <circle class="line" r={rim_radius}/>
  <circle class="line" r={hub_radius}/>
  <g aria-hidden="true">
    for tick in ticks(desk.turn) {
      angle = F64(tick.minute) / F64(desk.turn)
      length = if tick.is_numbered { 11 } else { 5 }
      <line
        class="line"
        y1={-rim_radius}
        y2={length - rim_radius}
        transform="rotate({angle * 360.0})"
      />
      if tick.is_numbered {
        (x, y) = point(angle, F64(rim_radius + 22))

        // A wider number stands further out at the sides, to keep off the rim.
        stretch = if tick.minute >= 1000 { 1.04 } else if tick.minute >= 100 { 1.02 } else { 1.0 }
        <text class="numeral" x={x * stretch} y={y}>"{tick.minute}"</text>
      }
    }
  </g>
  <g class="hub">
    <text class="turn" y="-20">{desk.turn.with_commas()}</text>
    <text y="13">
      if desk.turn == 1 { "minute round" } else { "minutes round" }
    </text>
    <text class="state" class.is-clear={desk.is_clear} y="38">
      if desk.is_clear { "all clear" } else { "{desk.shared_minutes.with_commas()} shared" }
    </text>
  </g>
}

table key_step(key: Str) -> Int? {
  "ArrowRight" or "ArrowUp"  => 1
  "ArrowLeft" or "ArrowDown" => -1
  "PageUp"                   => 10
  "PageDown"                 => -10
  else                       => none
}

// A short run on a long dial is only a hairline, so a mouse can pick up the whole ring. A finger
// scrolls from the bare groove, and has a handle under the knob instead.
view Ring(side: Side, on.press) {
  live arc = arc_of(desk.jobs.job(side), desk.turn)

  (inner, outer) = ring(side)
  radius = (inner + outer) / 2
  (x, y) = point(middle(@arc, desk.turn), F64(radius))

  <g
    class="ring job-{side.name}"
    role="slider"
    tabindex="0"
    aria-label="Arc of {desk.current.name(side)}"
    aria-valuemin="0"
    aria-valuemax={desk.turn - 1}
    aria-valuenow={@arc.from}
    on.keydown={
      if key_step(event.key) is some(step) and not (event.alt or event.meta or event.ctrl) {
        event.prevent_default()
        desk.nudge(side, step)
      }
    }
  >
    <circle
      class="groove"
      r={radius}
      stroke-width={outer - inner}
      on.pointerdown={if not (event.touch or event.pen) { on.press() }}
    />
    // Preventing the move stops the scroll in a browser that has no touch-action for shapes.
    <g class="grasp" on.pointerdown={on.press()} on.touchmove.prevent={}>
      <path class="arc" d={band(@arc, desk.turn, inner, outer)}/>
      <circle class="handle" cx={x} cy={y} r={(outer - inner) / 2}/>
    </g>
  </g>
}

view Knob(side: Side) {
  (inner, outer) = ring(side)
  angle = middle(arc_of(desk.jobs.job(side), desk.turn), desk.turn)

  <g class="knob" transform="rotate({angle * 360.0}) translate(0 {-(inner + outer) / 2})">
    <circle r="10"/>
    <path d="M -2 -3.5 L -6 0 L -2 3.5 M 2 -3.5 L 6 0 L 2 3.5"/>
  </g>
}
