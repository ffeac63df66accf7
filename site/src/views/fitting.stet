// The settings of the whistle or hydrant that's selected.
import icons { Icon }
import ../rules/names
import ../rules/score { Opening, Outlet, Voice, Whistle, highest_pitch, lowest_pitch }
import ../state/playhead
import ../state/selection
import ../state/studio

pub view FittingPanel(outlet: Outlet) {
  <div class="stack">
    match outlet.fitting {
      :whistle(whistle) => {
        <h2>"The whistle at {names.site(outlet.site)}"</h2>
        <WhistleSettings whistle={whistle}/>
      }
      :hydrant(opening) => {
        <h2>{names.site(outlet.site)}</h2>
        <HydrantSettings opening={opening}/>
      }
    }
    <p class="muted">"At full pressure it draws {names.liters(outlet.fitting.thirst())} a step."</p>
    <p class="advice">{advice(outlet)}</p>
    <div class="row">
      <button class="ghost" on.click={selection.remove()}>
        <Icon name={icons.trash}/>"Remove"
      </button>
      <button class="end" on.click={selection.clear()}>"Done"</button>
    </div>
  </div>
}

// This panel covers the street's card, so it says what a new fitting needs next.
fn advice(outlet: Outlet) -> Text {
  if not playhead.current_beat.water.reaches(score.junction_under(outlet.site)) {
    "It has no water. Drag a pipe from the pump to the gauge below it."
  } else if not studio.music.parts().any(it => it.site == outlet.site) {
    "Its tap never opens. Mark some steps in its row of the grid."
  } else {
    ""
  }
}

view WhistleSettings(whistle: Whistle) {
  <label>
    "Pitch"
    <select
      value={whistle.pitch}
      on.change={selection.refit(:whistle(Whistle { ..whistle, pitch: value }))}
    >
      for pitch in reverse lowest_pitch..=highest_pitch {
        <option value={pitch}>{names.pitch(pitch)}</option>
      }
    </select>
  </label>
  <div class="segmented" role="group" aria-label="Voice">
    for voice in Voice.all {
      <button
        aria-pressed={voice == whistle.voice}
        on.click={selection.refit(:whistle(Whistle { ..whistle, voice }))}
      >
        {voice.label}
      </button>
    }
  </div>
}

view HydrantSettings(opening: Opening) {
  <div class="segmented" role="group" aria-label="How far it opens">
    for choice in Opening.all {
      <button aria-pressed={choice == opening} on.click={selection.refit(:hydrant(choice))}>
        {choice.label}
      </button>
    }
  </div>
}
