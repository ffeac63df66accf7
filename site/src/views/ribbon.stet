// What's drawn in a marked cell of the grid. A note is a ribbon, which droops as it goes flat and
// thins as it softens.
import ../rules/beat { Reading }
import ../rules/score { Section, Step }
import ../rules/tone
import ../state/sheet
import ../state/studio

// The top and bottom of a ribbon, in a cell that's 24 units square.
data Band { top: F64, bottom: F64 }

fn band_of(reading: Reading) -> Band {
  if reading.condition == :dry { return Band { top: 7.0, bottom: 15.0 } }
  top = 3.0 + F64(min(tone.cents_flat(reading.pressure), 200)).sqrt() * 1.1
  Band { top, bottom: top + 2.0 + F64(reading.pressure) * 0.012 }
}

// The section of the place that's this far along the song from the grid's.
fn section_beside(distance: Int) -> Section? {
  places = studio.music.song.places
  places.get((try places.find(sheet.place)) + distance)?.section
}

fn is_held_from_before(reading: Reading) -> Bool {
  before = section_beside(-1) else return false
  last_step = studio.music.length(before).steps - 1
  not reading.is_struck and studio.music.score.is_marked(before, reading.site, last_step)
}

fn is_held_on(reading: Reading) -> Bool {
  after = section_beside(1) else return false
  studio.music.score.is_marked(after, reading.site, 0)
    and not studio.music.score.is_struck(after, reading.site, 0)
}

// Marks that touch are one held note, so their ribbons meet halfway, unless the later one strikes.
fn joint(reading: Reading, step: Step, neighbor: Int) -> Band? {
  if neighbor < 0 {
    return if is_held_from_before(reading) { band_of(reading) } else { none }
  }

  if neighbor >= sheet.beats.size {
    return if is_held_on(reading) { band_of(reading) } else { none }
  }

  touching = try sheet.beats[neighbor].at(reading.site)
  if (if neighbor > step { touching.is_struck } else { reading.is_struck }) { return none }
  (band, other) = (band_of(reading), band_of(touching))
  Band { top: (band.top + other.top) / 2.0, bottom: (band.bottom + other.bottom) / 2.0 }
}

// The outline goes clockwise from the middle of the top, and is rounded where the note ends. It
// overlaps the cell before it by a hair, so that no seam shows.
fn outline(reading: Reading, step: Step) -> Text {
  band = band_of(reading)
  (top, bottom) = (band.top, band.bottom)
  right = match joint(reading, step, step + 1) {
    some(edge) => "Q19 {top} 24 {edge.top}V{edge.bottom}Q19 {bottom} 12 {bottom}"
    none => "C24 {top} 24 {bottom} 12 {bottom}"
  }

  left = match joint(reading, step, step - 1) {
    some(edge) => "Q5 {bottom} -0.8 {edge.bottom}V{edge.top}Q5 {top} 12 {top}"
    none => "C0 {bottom} 0 {top} 12 {top}"
  }

  "M12 {top}{right}{left}"
}

pub view Ribbon(reading: Reading, step: Step) {
  <svg
    viewBox="0 0 24 24"
    preserveAspectRatio={if reading.fitting is :whistle(_) { "none" } else { "xMidYMid" }}
    aria-hidden="true"
  >
    if reading.fitting is :whistle(_) {
      <path
        class="ribbon"
        class.starved={reading.condition is :starved(_)}
        class.dry={reading.condition == :dry}
        d={outline(reading, step)}
      />
      if reading.is_struck { <path class="strike" d="M1 1v22"/> }
    } else {
      <path
        class="drop"
        class.dry={reading.condition == :dry}
        d="M12 3Q18 11 18 15a6 6 0 0 1 -12 0Q6 11 12 3"
      />
    }
  </svg>
}
