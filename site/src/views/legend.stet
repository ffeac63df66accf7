// What's under the grid: its length, the pens, and the counts that say what its colors mean.
import ../rules/tally { Tally }
import ../state/pens { Pen }
import ../state/sheet
import ../state/studio
import ./length_chooser { LengthChooser }

pub view Legend() {
  live tally = Tally.of(sheet.beats, _ => true)

  <div class="row legend">
    // A list that was opened for one street closes if another tab goes to the next.
    <LengthChooser key={studio.street}/>
    if studio.music.score.outlets.is_empty() {
      <p>
        "There are no taps yet. Click a house to give it a whistle, and its row will appear here."
      </p>
    } else {
      <PenChooser/>
      <span class="count steady">"{@tally.steady} steady"</span>
      <span class="count starved">"{@tally.starved} starved"</span>
      <span class="count dry">"{@tally.dry} dry"</span>
      <p class="muted end">
        "Click"
        <span class="mouse-only">" or drag"</span>
        match pens.in_hand {
          :mark => " to open a tap. Marks that touch make one held note."
          :strike => " on a whistle's marks to strike them afresh, or join them."
        }
      </p>
    }
  </div>
}

view PenChooser() {
  <div class="segmented" role="group" aria-label="What a press on the grid does">
    for pen in Pen.all {
      <button aria-pressed={pens.in_hand == pen} on.click={pens.pick_up(pen)}>{pen.label}</button>
    }
  </div>
}
