// The step grid, with a row for each tap.
import ../rules/mixer { Switch }
import ../rules/names
import ../rules/score { Outlet, Site, Step }
import ../state/pens
import ../state/player
import ../state/presses
import ../state/selection
import ../state/sheet
import ../state/strokes
import ../state/studio
import ../state/switches
import ./grid_focus { Spot }
import ./ribbon { Ribbon }
import ./words

live step_count = studio.music.length(sheet.section).steps
live bar_steps = studio.music.length(sheet.section).bar

pub view StepGrid() {
  <div
    class="step-grid"
    class.striking={pens.in_hand == :strike}
    style.--steps={@step_count}
    // The focus falls back on this when the grid turns to a section that's too short to have its
    // cell.
    tabindex="-1"
    on.keydown={if event.target_is_self { grid_focus.steer(event, grid_focus.step_stop) }}
  >
    if sheet.playhead is some(step) { <div class="playhead" style.--step={step}></div> }
    <div class="lane ruler">
      <span class="lane-head lane-name">
        if studio.music.song.places.size == 1 { "Step" } else { {sheet.section.label} }
      </span>
      for step in 0..@step_count { <StepNumber step={step}/> }
    </div>
    for outlet in studio.music.score.outlets { <Lane outlet={outlet}/> }
  </div>
}

view StepNumber(step: Step) {
  spot = Spot.step(none, step)

  <button
    id={spot.id()}
    class="plain"
    aria-label="Look at step {step + 1}"
    aria-current={sheet.playhead == step}
    tabindex={if grid_focus.step_stop == spot { 0 } else { -1 }}
    on.focus={grid_focus.remember(spot)}
    on.keydown={grid_focus.steer(event, spot)}
    on.click={player.pick_step(step)}
  >
    "{step + 1}"
  </button>
}

view Lane(outlet: Outlet) {
  live is_left_out = not switches.current.is_heard(outlet.site)

  <div
    class="lane paint-{outlet.site}"
    class.left-out={@is_left_out}
    role="group"
    aria-label="Steps for {names.site(outlet.site)}"
    aria-description={if @is_left_out { "Not heard" } else { none }}
  >
    <div class="lane-head">
      <button class="plain lane-name" tabindex="-1" on.click={selection.select(outlet.site)}>
        {names.site(outlet.site)}
        if outlet.fitting is :whistle(whistle) { " " <b>{names.pitch(whistle.pitch)}</b> }
      </button>
      for switch in Switch.all { <RowSwitch site={outlet.site} switch={switch}/> }
    </div>
    for step in 0..@step_count { <Cell site={outlet.site} step={step}/> }
  </div>
}

view RowSwitch(site: Site, switch: Switch) {
  spot = Spot.switch(site, switch)

  <button
    id={spot.id()}
    class="plain switch switch-{switch.name}"
    aria-label="{switch.label} {names.site(site)}"
    aria-pressed={switches.current.is_on(switch, site)}
    data-tip={switch.label}
    // A quick second tap that lands on the next switch is meant for it.
    data-allow-double-press=""
    tabindex={if grid_focus.switch_stop == spot { 0 } else { -1 }}
    on.focus={grid_focus.remember(spot)}
    on.keydown={grid_focus.steer(event, spot)}
    on.click={switches.flip(switch, site)}
  >
    <span>{switch.letter}</span>
  </button>
}

view Cell(site: Site, step: Step) {
  spot = Spot.step(site, step)
  played = sheet.beats.get(step) else return
  reading = played.at(site)

  <button
    id={spot.id()}
    class="plain cell"
    class.shaded={step / @bar_steps % 2 == 1}
    aria-label="{names.site(site)}, step {step + 1}"
    class.strikable={reading?.fitting is some(:whistle(_))}
    aria-pressed={reading is not none}
    aria-description={if reading?.is_struck == true { "Struck afresh" } else { none }}
    data-tip={if reading is some(open) { words.trouble(open, played) } else { none }}
    tabindex={if grid_focus.step_stop == spot { 0 } else { -1 }}
    on.focus={grid_focus.remember(spot)}
    on.keydown={grid_focus.steer(event, spot)}
    // A click with no count came from a key or a screen reader.
    on.click={
      if event.click_count == 0 { return pens.toggle(site, step) }
      presses.click_cell(event, cells_crossed(event))
    }
    on.pointerdown={presses.press_cell(event, site, step)}
    on.pointermove={strokes.mark_through(event, step + cells_crossed(event))}
    on.pointerup={strokes.finish(event)}
    on.pointercancel={presses.cancel(event)}
  >
    if reading is some(open) { <Ribbon reading={open} step={step}/> }
  </button>
}

// The cell where a drag began goes on hearing it, however far along the row it goes.
fn cells_crossed(event: PointerEvent) -> Int {
  (event.x / max(event.width, 1.0)).floor().to_int_clamped(-score.most_steps, score.most_steps)
}
