// The step grid, with a row for each tap.
import ../rules/mixer { Switch }
import ../rules/names
import ../rules/score { Outlet, Site, Step }
import ../rules/tally { Tally }
import ../state/pens { Pen }
import ../state/player
import ../state/presses
import ../state/selection
import ../state/sheet
import ../state/strokes
import ../state/studio
import ../state/switches
import ./arrows
import ./length_chooser { LengthChooser }
import ./ribbon { Ribbon }
import ./words

live step_count = studio.music.length(sheet.section).steps
live bar_steps = studio.music.length(sheet.section).bar

// A row is a site's, or with none, it's the steps' numbers.
live rows: List<Site?> = [none] + studio.music.score.outlets.map(it => some(it.site))

// Tab stops at just one cell, and the arrow keys go from there to the others.
var last_focused: (Site?, Step) = (1, 0)

live tab_stop = {
  (row, step) = @last_focused
  (
    if @rows.has(row) { row } else { studio.music.score.outlets.first()?.site },
    min(step, @step_count - 1),
  )
}

// The switches have a stop of their own, in the same row, so they're one key away from any step.
var last_switch = Switch.mute

live switch_stop = (@tab_stop.0 else studio.music.score.outlets.first()?.site, @last_switch)

fn steer(event: KeyEvent, row: Site?, step: Step) {
  (across, down) = arrows.direction(event.key) else return
  event.prevent_default()
  at = @rows.find(row) else return
  target = @rows.get(at + down) else return
  column = (step + across).clamp(0, @step_count - 1)
  id = if target is some(site) { "cell-{site}-{column}" } else { "number-{column}" }
  Window.focus(id)
  Window.scroll_into_view(id)
}

fn steer_switches(event: KeyEvent, site: Site, switch: Switch) {
  (across, down) = arrows.direction(event.key) else return
  event.prevent_default()
  at = @rows.find(site) else return
  some(some(row)) = @rows.get(at + down) else return
  column = Switch.all.get(Int(switch) + across) else return
  Window.focus("switch-{row}-{column.name}")
  Window.scroll_into_view("switch-{row}-{column.name}")
}

pub view StepGrid() {
  <div
    class="step-grid"
    class.striking={pens.in_hand == :strike}
    style.--steps={@step_count}
    // The focus falls back on this when the grid turns to a section that's too short to have its
    // cell.
    tabindex="-1"
    on.keydown={if event.target_is_self { steer(event, @tab_stop.0, @tab_stop.1) }}
  >
    if sheet.playhead is some(step) { <div class="playhead" style.--step={step}></div> }
    <div class="lane ruler">
      <span class="lane-head lane-name">
        if studio.music.song.places.size == 1 { "Step" } else { {sheet.section.label} }
      </span>
      for step in 0..@step_count { <StepNumber step={step}/> }
    </div>
    for outlet in studio.music.score.outlets { <Lane outlet={outlet}/> }
  </div>
}

view StepNumber(step: Step) {
  <button
    id="number-{step}"
    class="plain"
    aria-label="Look at step {step + 1}"
    aria-current={sheet.playhead == step}
    tabindex={if @tab_stop == (none, step) { 0 } else { -1 }}
    on.focus={@last_focused = (none, step)}
    on.keydown={steer(event, none, step)}
    on.click={player.pick_step(step)}
  >
    "{step + 1}"
  </button>
}

pub view Legend() {
  live tally = Tally.of(sheet.beats, _ => true)

  <div class="row legend">
    // A list that was opened for one street closes if another tab goes to the next.
    <LengthChooser key={studio.street}/>
    if studio.music.score.outlets.is_empty() {
      <p>
        "There are no taps yet. Click a house to give it a whistle, and its row will appear here."
      </p>
    } else {
      <PenChooser/>
      <span class="count steady">"{@tally.steady} steady"</span>
      <span class="count starved">"{@tally.starved} starved"</span>
      <span class="count dry">"{@tally.dry} dry"</span>
      <p class="muted end">
        "Click"
        <span class="mouse-only">" or drag"</span>
        match pens.in_hand {
          :mark => " to open a tap. Marks that touch make one held note."
          :strike => " on a whistle's marks to strike them afresh, or join them."
        }
      </p>
    }
  </div>
}

view PenChooser() {
  <div class="segmented" role="group" aria-label="What a press on the grid does">
    for pen in Pen.all {
      <button aria-pressed={pens.in_hand == pen} on.click={pens.pick_up(pen)}>{pen.label}</button>
    }
  </div>
}

view Lane(outlet: Outlet) {
  live is_left_out = not switches.current.is_heard(outlet.site)

  <div
    class="lane paint-{outlet.site}"
    class.left-out={@is_left_out}
    role="group"
    aria-label="Steps for {names.site(outlet.site)}"
    aria-description={if @is_left_out { "Not heard" } else { none }}
  >
    <div class="lane-head">
      <button class="plain lane-name" tabindex="-1" on.click={selection.select(outlet.site)}>
        {names.site(outlet.site)}
        if outlet.fitting is :whistle(whistle) { " " <b>{names.pitch(whistle.pitch)}</b> }
      </button>
      for switch in Switch.all { <RowSwitch site={outlet.site} switch={switch}/> }
    </div>
    for step in 0..@step_count { <Cell site={outlet.site} step={step}/> }
  </div>
}

view RowSwitch(site: Site, switch: Switch) {
  <button
    id="switch-{site}-{switch.name}"
    class="plain switch switch-{switch.name}"
    aria-label="{switch.label} {names.site(site)}"
    aria-pressed={switches.current.is_on(switch, site)}
    data-tip={switch.label}
    // A quick second tap that lands on the next switch is meant for it.
    data-allow-double-press=""
    tabindex={if @switch_stop == (site, switch) { 0 } else { -1 }}
    on.focus={
      @last_focused.0 = site
      @last_switch = switch
    }
    on.keydown={steer_switches(event, site, switch)}
    on.click={switches.flip(switch, site)}
  >
    <span>{switch.letter}</span>
  </button>
}

view Cell(site: Site, step: Step) {
  played = sheet.beats.get(step) else return
  reading = played.at(site)

  <button
    id="cell-{site}-{step}"
    class="plain cell"
    class.shaded={step / @bar_steps % 2 == 1}
    aria-label="{names.site(site)}, step {step + 1}"
    class.strikable={reading?.fitting is some(:whistle(_))}
    aria-pressed={reading is not none}
    aria-description={if reading?.is_struck == true { "Struck afresh" } else { none }}
    data-tip={if reading is some(open) { words.trouble(open, played) } else { none }}
    tabindex={if @tab_stop == (site, step) { 0 } else { -1 }}
    on.focus={@last_focused = (site, step)}
    on.keydown={steer(event, site, step)}
    // A click with no count came from a key or a screen reader.
    on.click={
      if event.click_count == 0 { return pens.toggle(site, step) }
      presses.click_cell(event, cells_crossed(event))
    }
    on.pointerdown={presses.press_cell(event, site, step)}
    on.pointermove={strokes.mark_through(event, step + cells_crossed(event))}
    on.pointerup={strokes.finish(event)}
    on.pointercancel={presses.cancel(event)}
  >
    if reading is some(open) { <Ribbon reading={open} step={step}/> }
  </button>
}

// The cell where a drag began goes on hearing it, however far along the row it goes.
fn cells_crossed(event: PointerEvent) -> Int {
  (event.x / max(event.width, 1.0)).floor().to_int_clamped(-score.most_steps, score.most_steps)
}
