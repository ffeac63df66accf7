// The step grid, with a row for each tap. A note is a ribbon, which droops and thins as it starves.
import ../rules/beat { Reading }
import ../rules/names
import ../rules/score { Outlet, Site, Step }
import ../rules/tally { Tally }
import ../rules/tone
import ../state/player
import ../state/strokes
import ../state/studio
import ./words

live step_count = studio.music.length.steps
live bar_steps = studio.music.length.bar

pub view StepGrid() {
  <div class="step-grid" style.--steps={@step_count}>
    <div class="playhead" style.--step={player.step}></div>
    <div class="lane ruler">
      <span class="lane-name">"Step"</span>
      for step in 0..@step_count {
        <button
          class="plain"
          tabindex="-1"
          aria-label="Look at step {step + 1}"
          aria-current={step == player.step}
          on.click={player.jump_to(step)}
        >
          "{step + 1}"
        </button>
      }
    </div>
    for outlet in studio.music.score.outlets { <Lane outlet={outlet}/> }
  </div>
}

pub view Legend() {
  live tally = Tally.of(player.beats, _ => true)

  <div class="row legend">
    if studio.music.score.outlets.is_empty() {
      <p>
        "There are no taps yet. Click a house to give it a whistle, and its row will appear here."
      </p>
    } else {
      <span class="count steady">"{@tally.steady} steady"</span>
      <span class="count starved">"{@tally.starved} starved"</span>
      <span class="count dry">"{@tally.dry} dry"</span>
      <p class="muted end">"Click or drag to open a tap. Marks that touch make one held note."</p>
    }
  </div>
}

view Lane(outlet: Outlet) {
  <div
    class="lane paint-{outlet.site}"
    role="group"
    aria-label="Steps for {names.site(outlet.site)}"
  >
    <span class="lane-name">
      {names.site(outlet.site)}
      if outlet.fitting is :whistle(whistle) { " " <b>{names.pitch(whistle.pitch)}</b> }
    </span>
    for step in 0..@step_count { <Cell site={outlet.site} step={step}/> }
  </div>
}

view Cell(site: Site, step: Step) {
  played = player.beats.get(step) else return
  reading = played.at(site)

  <button
    id="cell-{site}-{step}"
    class="plain cell"
    class.shaded={step / @bar_steps % 2 == 1}
    aria-label="{names.site(site)}, step {step + 1}"
    aria-pressed={reading is not none}
    data-tip={if reading is some(open) { words.trouble(open, played) } else { none }}
    on.pointerdown={strokes.begin_marking(event, site, step)}
    on.pointermove={strokes.mark_through(event, step + cells_crossed(event))}
    on.pointerup={strokes.finish(event)}
    on.pointercancel={strokes.cancel(event)}
  >
    if reading is some(open) { <Ribbon reading={open} step={step}/> }
  </button>
}

// The cell where a drag began goes on hearing it, however far along the row it goes.
fn cells_crossed(event: PointerEvent) -> Int {
  (event.x / max(event.width, 1.0)).floor().to_int_clamped(-score.most_steps, score.most_steps)
}

// How far down its cell a ribbon hangs, or none if the tap is shut on that step.
fn hang(site: Site, step: Int) -> F64? {
  reading = try (try player.beats.get(step)).at(site)
  is_level = reading.fitting is :hydrant(_) or reading.condition == :dry
  sag = if is_level { 0 } else { min(tone.cents_flat(reading.pressure), 150) }
  9.5 + F64(sag) / 14.0
}

view Ribbon(reading: Reading, step: Step) {
  y = hang(reading.site, step) else return

  // Neighboring marks are one held note, so their ribbons meet halfway.
  start = hang(reading.site, step - 1).map(before => "0 {(before + y) / 2.0}") else "8 {y}"
  end = hang(reading.site, step + 1).map(after => "24 {(after + y) / 2.0}") else "16 {y}"

  <svg viewBox="0 0 24 24" preserveAspectRatio="none" aria-hidden="true">
    <path
      class="ribbon"
      class.starved={reading.condition is :starved(_)}
      class.dry={reading.condition == :dry}
      d="M{start}Q8 {y} 12 {y}T{end}"
      stroke-width={3.0 + F64(reading.pressure) / 100.0}
    />
  </svg>
}
