// The cutaway below the street, with the pipes and the water in them.
import ../rules/beat { starved_below }
import ../rules/mains { Bore, Junction, Trench, junction_count, pump_junction }
import ../rules/names
import ../rules/score { junction_under }
import ../rules/water { Flow, Pressure }
import ../state/player
import ../state/presses
import ../state/strokes
import ../state/studio
import ../state/tools
import ./arrows
import ./layout { street_width, x_of, y_of }

// The junctions that have something standing on them.
live risers = Set.of(
  studio.music.score.outlets.map(outlet => junction_under(outlet.site))
    + [pump_junction, studio.music.tank.map(house => junction_under(house)) else pump_junction]
)

// The junction that the pointer or the arrow keys were last at.
var cursor: Junction = pump_junction

fn steer(event: KeyEvent) {
  (across, down) = arrows.direction(event.key) else return
  event.prevent_default()
  (start, end) = (@cursor, mains.moved(@cursor, across, down))
  @cursor = end
  Window.scroll_into_view("cursor")
  if event.shift {
    studio.change(it => it.mains.set_between(start, end, tools.in_hand.bore))
  }
}

fn follow(event: PointerEvent) {
  @cursor = layout.nearest_junction(event)
  strokes.lay_to(event, @cursor)
}

pub view Underground() {
  <svg
    class="underground"
    viewBox="0 0 {street_width} 180"
    role="application"
    tabindex="0"
    aria-label="The mains. The arrow keys move, and use the tool while Shift is held."
    on.keydown={steer(event)}
    on.pointerdown={presses.press_pipes(
      event,
      layout.nearest_junction(event),
      layout.far_junction(event),
    )}
    on.pointermove={follow(event)}
    on.pointerup={strokes.finish(event)}
    on.pointercancel={presses.cancel(event)}
  >
    for junction in 0..junction_count {
      <circle class="peg" cx={x_of(junction)} cy={y_of(junction)} r="3.5"/>
    }
    <Casings/>
    for junction in @risers { <Riser junction={junction}/> }
    for pipe in studio.music.mains.pipes key (pipe.trench.from, pipe.trench.to) {
      <PipeLength flow={flow_in(pipe.trench)} bore={pipe.bore}/>
    }
    for junction in @risers { <Gauge junction={junction}/> }
    <circle id="cursor" class="cursor" cx={x_of(@cursor)} cy={y_of(@cursor)} r="23"/>
  </svg>
}

// A pipe that has just been laid carries nothing until that edit is heard.
fn flow_in(trench: Trench) -> Flow {
  player.heard_beat.water.flows.first_where(it => it.trench == trench)
    else Flow { trench, amount: 0 }
}

fn line(from: Junction, to: Junction) -> Text { "M{x_of(from)} {y_of(from)}L{x_of(to)} {y_of(to)}" }

// These are all drawn before any water, so that the water runs unbroken through each joint.
view Casings() {
  for junction in @risers {
    <path class="casing" d="M{x_of(junction)} 0V{y_of(junction)}"/>
  }
  for pipe in studio.music.mains.pipes key (pipe.trench.from, pipe.trench.to) {
    <path class="casing bore-{pipe.bore.name}" d={line(pipe.trench.from, pipe.trench.to)}/>
  }
}

// Water turns from blue to orange as its pressure passes the point where a whistle starves.
fn starvation(pressure: Pressure) -> Int {
  ((starved_below + 80 - pressure) * 100 / 160).clamp(0, 100)
}

view PipeLength(flow: Flow, bore: Bore) {
  (from, to) = (flow.trench.from, flow.trench.to)
  pressure = (player.heard_beat.water.pressures[from] + player.heard_beat.water.pressures[to]) / 2
  course = if flow.amount < 0 { line(to, from) } else { line(from, to) }

  <g
    id="pipe-{from}-{to}"
    class="pipe bore-{bore.name}"
    class.wet={player.heard_beat.water.reaches(from)}
    style.--starvation="{starvation(pressure)}%"
  >
    <path class="water" d={course}/>
    if flow.amount.abs() >= 100 {
      <path class="bubbles" class.rushing={flow.amount.abs() >= 6000} d={course}/>
    }
  </g>
}

view Riser(junction: Junction) {
  <g
    class="riser"
    class.wet={player.heard_beat.water.reaches(junction)}
    style.--starvation="{starvation(player.heard_beat.water.pressures[junction])}%"
  >
    <path class="water" d="M{x_of(junction)} 0V{y_of(junction)}"/>
  </g>
}

view Gauge(junction: Junction) {
  pressure = player.heard_beat.water.pressures[junction]
  is_wet = player.heard_beat.water.reaches(junction)

  <g
    id="gauge-{junction}"
    class="gauge"
    class.low={pressure < starved_below}
    class.dry={not is_wet}
    transform="translate({x_of(junction)} {y_of(junction)})"
  >
    <circle r="19"/>
    <text y="4">
      if is_wet { {names.percent(pressure)} } else { "dry" }
    </text>
  </g>
}
