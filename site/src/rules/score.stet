// The whistles and hydrants along the street, and the steps on which each one's tap opens.
import json { Json }
import ./mains { Junction }
import ./network { Thirst }

// A site is a column of the street, after the pump's. Houses and curbs take turns.
pub type Site = Int where 1 <= it < mains.column_count

pub fn is_house(site: Int) -> Bool { site % 2 == 0 }

pub fn junction_under(site: Site) -> Junction {
  claim mains.column_of(result) == site and mains.row_of(result) == 0

  mains.junction_at(site, 0)
}

pub const most_steps = 32

pub type Step = Int where 0 <= it < most_steps

// Pitches are MIDI's note numbers, from C3 to C6.
pub const lowest_pitch = 48
pub const highest_pitch = 84

pub type Pitch = Int where lowest_pitch <= it <= highest_pitch

pub table Voice | label: Str {
  flute         | "Flute"
  calliope      | "Calliope"
  warbler       | "Warbler"
}

pub table Opening | label: Str  | thirst: Thirst {
  crack           | "A crack"   | 6000
  half            | "Half open" | 12_000
  full            | "Wide open" | 22_000
}

pub data Whistle { pitch: Pitch, voice: Voice }
pub type Fitting = whistle(Whistle) | hydrant(Opening)

// A deeper whistle is a bigger one, and takes more water.
pub fn Fitting.thirst(self) -> Thirst {
  match self {
    :whistle(whistle) => 1200 + (highest_pitch - whistle.pitch) * 50
    :hydrant(opening) => opening.thirst
  }
}

pub data Outlet { key site: Site, fitting: Fitting, marks: Set<Step> }
  where is_house(site) == (fitting is :whistle(_))

pub type Score { pub readonly outlets: List<Outlet> }
  // A site has one outlet at most, and they're listed in their order along the street.
  // allow(slow-guard): There are only 17 sites, so a longer list fails within 18 outlets.
  claim every later in 0..@outlets.size {
    every earlier in 0..later { @outlets[earlier].site < @outlets[later].site }
  }

pub Score is Json

pub fn Score.new() -> Score { Score { outlets: [] } }

pub fn Score.at(self, site: Site) -> read Outlet? { @outlets.first_where(it => it.site == site) }

pub fn Score.is_marked(self, site: Site, step: Step) -> Bool {
  @outlets.any(outlet => outlet.site == site and outlet.marks.has(step))
}

// Away from this site, no outlet has been added, removed or changed.
spec fn others_are_alike(before: [Outlet], after: [Outlet], site: Site) -> Bool {
  (every outlet in before { outlet.site == site or after.has(outlet) })
    and (every outlet in after { outlet.site == site or before.has(outlet) })
}

// Adds a fitting, or changes the one that's there and keeps its marks.
pub fn Score.fit(edit self, site: Site, fitting: Fitting) {
  require is_house(site) == (fitting is :whistle(_))
  claim @outlets.any(it => it.site == site and it.fitting == fitting)
  claim others_are_alike(old @outlets, @outlets, site)
  claim every place: Site {
    every step: Step { @is_marked(place, step) == (old self).is_marked(place, step) }
  }

  at = @outlets.find_where(outlet => outlet.site >= site) else @outlets.size
  if at < @outlets.size and @outlets[at].site == site {
    @outlets[at].fitting = fitting
  } else {
    @outlets.insert(at, Outlet { site, fitting, marks: Set() })
  }
}

pub fn Score.remove(edit self, site: Site) {
  claim @at(site) is none
  claim others_are_alike(old @outlets, @outlets, site)
  claim every place: Site {
    every step: Step {
      @is_marked(place, step) == (place != site and (old self).is_marked(place, step))
    }
  }

  at = @outlets.find_where(outlet => outlet.site == site) else return
  _ = @outlets.remove(at)
}

pub fn Score.mark(edit self, site: Site, step: Step, is_open: Bool) {
  // Just this step of this outlet changes. A site with no outlet takes no marks.
  claim @is_marked(site, step) == (is_open and (old @outlets).any(it => it.site == site))
  claim every place: Site {
    every other: Step {
      (place == site and other == step)
        or @is_marked(place, other) == (old self).is_marked(place, other)
    }
  }

  // Nothing is added, removed or retuned.
  claim @outlets.size == (old @outlets).size
  claim every place, outlet in old @outlets {
    @outlets[place].site == outlet.site and @outlets[place].fitting == outlet.fitting
  }

  at = @outlets.find_where(outlet => outlet.site == site) else return
  if is_open { @outlets[at].marks.add(step) } else { @outlets[at].marks.swap_remove(step) }
}
