// The controls for playing the piece.
import icons { Icon }
import ../rules/piece { fastest_tempo, slowest_tempo }
import ../state/player
import ../state/presses
import ../state/studio

pub view Transport() {
  <div class="row transport">
    <button class="primary play" on.click={player.play_or_pause()}>
      if player.is_playing {
        <Icon name={icons.pause}/>"Pause"
      } else {
        <Icon name={icons.play}/>"Play"
      }
    </button>
    <button
      class="ghost icon"
      aria-label="Rewind"
      data-tip="Back to the start, with a full tank"
      on.click={player.rewind()}
    >
      <Icon name={icons.skip_back}/>
    </button>
    <input
      type="range"
      aria-label="Tempo"
      min={slowest_tempo}
      max={fastest_tempo}
      value={studio.music.tempo}
      on.input={presses.move_knob(value)}
      on.pointerdown={presses.press_slider(event)}
      on.pointerup={presses.release_slider(event)}
      on.pointercancel={presses.cancel(event)}
    />
    <span class="tempo muted">"{studio.music.tempo} bpm"</span>
  </div>
}
