// Each row's Mute and Solo switches. They act on a step once it's been solved, so a row that's left
// out still draws its water.
import ./beat { Beat }
import ./score { Score, Site }
import ./tone { Chord, chord_of }

pub table Switch | label: Str | letter: Str {
  mute           | "Mute"     | "M"
  solo           | "Solo"     | "S"
}

pub type Mixer { muted: Set<Site>, soloed: Set<Site> }

pub fn Mixer.new() -> Mixer {
  claim is_all_off(result)

  Mixer { muted: Set(), soloed: Set() }
}

spec fn is_all_off(mixer: Mixer) -> Bool {
  every site: Site {
    not mixer.is_on(:mute, site) and not mixer.is_on(:solo, site)
  }
}

pub fn Mixer.is_on(self, switch: Switch, site: Site) -> Bool {
  match switch {
    :mute => @muted.has(site)
    :solo => @soloed.has(site)
  }
}

pub fn Mixer.flip(edit self, switch: Switch, site: Site) {
  claim every any_switch: Switch {
    every any_site: Site {
      (@is_on(any_switch, any_site) != (old self).is_on(any_switch, any_site))
        == (any_switch == switch and any_site == site)
    }
  }

  edit sites = if switch == :mute { @muted } else { @soloed }
  if sites.has(site) { _ = sites.swap_remove(site) } else { _ = sites.add(site) }
}

// Turns off the switches of each row whose outlet has gone.
pub fn Mixer.for_score(self, written: Score) -> Mixer {
  claim every switch: Switch {
    every site: Site {
      result.is_on(switch, site) == (@is_on(switch, site) and written.at(site) is not none)
    }
  }

  // A Solo that can't be seen, or turned off, never silences the street.
  claim if every outlet in written.outlets { not @is_on(:solo, outlet.site) } {
    every outlet in written.outlets { result.is_heard(outlet.site) or @is_on(:mute, outlet.site) }
  }

  var kept = copy self
  kept.muted.retain(site => written.at(site) is not none)
  kept.soloed.retain(site => written.at(site) is not none)
  kept
}

pub fn Mixer.is_heard(self, site: Site) -> Bool {
  claim if any other: Site { @is_on(:solo, other) } {
    result == @is_on(:solo, site)
  } else {
    result == not @is_on(:mute, site)
  }

  if @soloed.is_empty() { not @muted.has(site) } else { @soloed.has(site) }
}

// What the switches let through of a step's chord.
pub fn Mixer.chord(self, played: Beat) -> Chord {
  // The rows that are heard sound just as they would have, and the others add nothing.
  claim result.tones == chord_of(played).tones.filter(it => @is_heard(it.site))
  claim result.spray
    == played.readings
      .filter(it => it.fitting is :hydrant(_) and @is_heard(it.site))
      .sum(it => it.drawn)

  claim every tone in result.tones { @is_on(:solo, tone.site) or not @is_on(:mute, tone.site) }
  claim if is_all_off(self) { result == chord_of(played) }
  claim if played.readings.all(it => not @is_heard(it.site)) { result == Chord {} }

  Chord {
    tones: chord_of(played).tones.filter(it => @is_heard(it.site)),
    spray: played.readings.sum(it => if it.fitting is :hydrant(_) and @is_heard(it.site) {
      it.drawn
    } else {
      0
    }),
  }
}
