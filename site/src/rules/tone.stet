// How pressure turns into pitch and loudness.
import ./beat { Beat, Reading }
import ./network { TankLevel }
import ./piece { Piece }
import ./score { Section, Site, Step, Voice, Whistle, junction_under }
import ./water { Pressure, full_pressure }

// A whistle with no pressure at all would be this many cents flat, which is a major third.
const deepest_sag = 400

// `cents` is the pitch, at 100 to each of MIDI's notes.
pub data Tone { site: Site, voice: Voice, cents: Int, strength: Pressure, is_struck: Bool = false }

// A whistle shrugs off a small loss of pressure, and then sags faster and faster.
pub fn cents_flat(pressure: Pressure) -> Int {
  lost = full_pressure - pressure
  deepest_sag * lost * lost / (full_pressure * full_pressure)
}

fn tone_of(reading: Reading) -> Tone? {
  :whistle(whistle) = reading.fitting else return none
  if reading.condition == :dry { return none }
  Tone {
    site: reading.site,
    voice: whistle.voice,
    cents: whistle.pitch * 100 - cents_flat(reading.pressure),
    strength: reading.pressure,
    is_struck: reading.is_struck,
  }
}

// All that's heard during one step. `spray` is the milliliters that the hydrants let out.
pub data Chord { tones: List<Tone> = [], spray: Int = 0 }

// The tone has the whistle's voice and pitch. It's as strong as the pressure, and is flat by a
// major third times the square of the share that's been lost.
spec fn is_sound_of(tone: Tone, whistle: Whistle, pressure: Pressure) -> Bool {
  tone.voice == whistle.voice
    and tone.cents == 100 * whistle.pitch - 400 * (1000 - pressure) * (1000 - pressure) / 1_000_000
    and tone.strength == pressure
}

pub fn chord_of(played: Beat) -> Chord {
  // The whistles that sound are just the open ones that aren't dry.
  claim every site: Site {
    result.tones.any(tone => tone.site == site) == played.readings.any(
      it => it.site == site and it.fitting is :whistle(_) and it.condition != :dry
    )
  }

  // Each tone is its own whistle's, sagged and softened by its own pressure.
  claim every tone in result.tones {
    any reading in played.readings {
      reading.site == tone.site
        and reading.fitting is :whistle(whistle)
        and is_sound_of(tone, whistle, reading.pressure)
        and tone.is_struck == reading.is_struck
    }
  }

  claim result.spray == played.readings.filter(it => it.fitting is :hydrant(_)).sum(it => it.drawn)

  Chord {
    tones: played.readings.filter_map(tone_of),
    spray: played.readings.sum(it => if it.fitting is :hydrant(_) { it.drawn } else { 0 }),
  }
}

// A whistle sounds only on a step that's marked for it, and only if it has a path to a supply.
pub proof fn only_open_supplied_whistles_sound(
  music: Piece,
  section: Section,
  step: Step,
  level: TankLevel,
) {
  claim if chord_of(beat.play(music, section, step, level)) returns chord {
    every tone in chord.tones {
      music.score.is_marked(section, tone.site, step) and beat.is_supplied(music, level, tone.site)
    }
  }
}

// A tone strikes just when its mark does.
pub proof fn strikes_are_heard(music: Piece, section: Section, step: Step, level: TankLevel) {
  claim if chord_of(beat.play(music, section, step, level)) returns chord {
    every tone in chord.tones {
      tone.is_struck == music.score.is_struck(section, tone.site, step)
    }
  }
}

// From the piece to the chord: every marked whistle that has a path to a supply is heard, and each
// tone is that of the whistle at its site, at the pressure that's under that house.
pub proof fn whistles_sound_as_tuned(music: Piece, section: Section, step: Step, level: TankLevel) {
  claim if beat.play(music, section, step, level) returns played
      and chord_of(played) returns chord {
    every outlet in music.score.outlets {
      if outlet.fitting is :whistle(_)
          and outlet.is_marked(section, step)
          and beat.is_supplied(music, level, outlet.site) {
        chord.tones.any(tone => tone.site == outlet.site)
      }
    }
  }

  claim if beat.play(music, section, step, level) returns played
      and chord_of(played) returns chord {
    every tone in chord.tones {
      any outlet in music.score.outlets {
        outlet.site == tone.site
          and outlet.fitting is :whistle(whistle)
          and is_sound_of(tone, whistle, played.water.pressures[junction_under(tone.site)])
      }
    }
  }

  // A site has just one outlet, so the reading at a marked site is of that one.
  prove if beat.play(music, section, step, level) returns played {
    every outlet in music.score.outlets {
      not outlet.is_marked(section, step)
        or played.readings.any(it => it.site == outlet.site and it.fitting == outlet.fitting)
    }
  }
}

// Less pressure never sharpens a note, and a starved note is at least a quarter of a semitone flat.
pub proof fn starved_notes_sag(low: Pressure, high: Pressure) {
  claim if low <= high { cents_flat(low) >= cents_flat(high) }
  claim if low < 750 { cents_flat(low) >= 25 }
  claim cents_flat(1000) == 0 and cents_flat(0) == 400

  // A note that's shown as steady is never sharp, or more than a quarter of a semitone flat.
  claim if high >= 750 { 0 <= cents_flat(high) <= 25 }
}
