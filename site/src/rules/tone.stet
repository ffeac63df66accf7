// How pressure turns into pitch and loudness.
import ./beat { Beat, Reading }
import ./network { TankLevel }
import ./piece { Piece }
import ./score { Site, Step, Voice }
import ./water { Pressure, full_pressure }

// A whistle with no pressure at all would be this many cents flat, which is a major third.
const deepest_sag = 400

// `cents` is the pitch, at 100 to each of MIDI's notes.
pub data Tone { site: Site, voice: Voice, cents: Int, strength: Pressure }

// A whistle shrugs off a small loss of pressure, and then sags faster and faster.
pub fn cents_flat(pressure: Pressure) -> Int {
  lost = full_pressure - pressure
  deepest_sag * lost * lost / (full_pressure * full_pressure)
}

fn tone_of(reading: Reading) -> Tone? {
  :whistle(whistle) = reading.fitting else return none
  if reading.condition == :dry { return none }
  Tone {
    site: reading.site,
    voice: whistle.voice,
    cents: whistle.pitch * 100 - cents_flat(reading.pressure),
    strength: reading.pressure,
  }
}

// All that's heard during one step. `spray` is the milliliters that the hydrants let out.
pub data Chord { tones: List<Tone> = [], spray: Int = 0 }

pub fn chord_of(played: Beat) -> Chord {
  // The whistles that sound are just the open ones that aren't dry.
  claim every site: Site {
    result.tones.any(tone => tone.site == site) == played.readings.any(
      it => it.site == site and it.fitting is :whistle(_) and it.condition != :dry
    )
  }

  Chord {
    tones: played.readings.filter_map(tone_of),
    spray: played.readings.sum(it => if it.fitting is :hydrant(_) { it.drawn } else { 0 }),
  }
}

// A whistle sounds only on a step that's marked for it, and only if it has a path to a supply.
pub proof fn only_open_supplied_whistles_sound(music: Piece, step: Step, level: TankLevel) {
  claim if chord_of(beat.play(music, step, level)) returns chord {
    every tone in chord.tones {
      music.score.is_marked(tone.site, step) and beat.is_supplied(music, level, tone.site)
    }
  }
}

// Less pressure never sharpens a note, and a starved note is at least a quarter of a semitone flat.
pub proof fn starved_notes_sag(low: Pressure, high: Pressure) {
  claim if low <= high { cents_flat(low) >= cents_flat(high) }
  claim if low < 750 { cents_flat(low) >= 25 }
  claim cents_flat(1000) == 0 and cents_flat(0) == 400
}
