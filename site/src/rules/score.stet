// The whistles and hydrants along the street, and the steps on which each one's tap opens.
import json { Json }
import ./mains { Junction }
import ./network { Thirst }

// A site is a column of the street, after the pump's. Houses and curbs take turns.
pub type Site = Int where 1 <= it < mains.column_count

pub fn is_house(site: Int) -> Bool { site % 2 == 0 }

pub fn junction_under(site: Site) -> Junction {
  claim mains.column_of(result) == site and mains.row_of(result) == 0

  mains.junction_at(site, 0)
}

pub const most_steps = 32

pub type Step = Int where 0 <= it < most_steps

pub table Section | label: Str {
  verse           | "Verse"
  chorus          | "Chorus"
  bridge          | "Bridge"
  ending          | "Ending"
}

pub const section_count = 4

// Pitches are MIDI's note numbers, from C3 to C6.
pub const lowest_pitch = 48
pub const highest_pitch = 84

pub type Pitch = Int where lowest_pitch <= it <= highest_pitch

pub table Voice | label: Str {
  flute         | "Flute"
  calliope      | "Calliope"
  warbler       | "Warbler"
}

pub table Opening | label: Str  | thirst: Thirst {
  crack           | "A crack"   | 6000
  half            | "Half open" | 12_000
  full            | "Wide open" | 22_000
}

pub data Whistle { pitch: Pitch, voice: Voice }
pub type Fitting = whistle(Whistle) | hydrant(Opening)

// A deeper whistle is a bigger one, and takes more water.
pub fn Fitting.thirst(self) -> Thirst {
  match self {
    :whistle(whistle) => 1200 + (highest_pitch - whistle.pitch) * 50
    :hydrant(opening) => opening.thirst
  }
}

// A held mark joins the one before it, and a struck one stops the whistle and speaks afresh.
pub type Mark = held | struck

// `marks` has a row for each section. Only a whistle strikes.
pub data Outlet { key site: Site, fitting: Fitting, marks: [Map<Step, Mark>; section_count] }
  where is_house(site) == (fitting is :whistle(_))
    and (is_house(site) or marks.all(row => row.all((_, mark) => mark == :held)))

pub Outlet is Json {
  version = 2

  fn upgrade(take earlier: OutletV1) -> Outlet {
    claim result.site == earlier.site and result.fitting == earlier.fitting
    claim every section: Section {
      every step: Step {
        result.is_marked(section, step) == (section == :verse and earlier.marks.has(step))
          and not result.is_struck(section, step)
      }
    }

    var verse = Map<Step, Mark>()
    for step in earlier.marks { verse[step] = :held }
    Outlet { site: earlier.site, fitting: earlier.fitting, marks: [verse, Map(), Map(), Map()] }
  }
}

// An outlet as it was saved before there were sections. Its marks are now the Verse's.
data OutletV1 { key site: Site, fitting: Fitting, marks: Set<Step> }
  where is_house(site) == (fitting is :whistle(_))

pub OutletV1 is Json

pub fn Outlet.is_marked(self, section: Section, step: Step) -> Bool {
  @marks[Int(section)].has(step)
}

pub fn Outlet.is_struck(self, section: Section, step: Step) -> Bool {
  @marks[Int(section)].get(step) == :struck
}

pub type Score { pub readonly outlets: List<Outlet> }
  // A site has one outlet at most, and they're listed in their order along the street.
  // allow(slow-guard): There are only 17 sites, so a longer list fails within 18 outlets.
  claim every later in 0..@outlets.size {
    every earlier in 0..later { @outlets[earlier].site < @outlets[later].site }
  }

pub Score is Json

pub fn Score.new() -> Score { Score { outlets: [] } }

pub fn Score.at(self, site: Site) -> read Outlet? { @outlets.first_where(it => it.site == site) }

pub fn Score.is_marked(self, section: Section, site: Site, step: Step) -> Bool {
  @outlets.any(outlet => outlet.site == site and outlet.is_marked(section, step))
}

pub fn Score.is_struck(self, section: Section, site: Site, step: Step) -> Bool {
  @outlets.any(outlet => outlet.site == site and outlet.is_struck(section, step))
}

// Away from this site, no outlet has been added, removed or changed.
spec fn others_are_alike(before: [Outlet], after: [Outlet], site: Site) -> Bool {
  (every outlet in before { outlet.site == site or after.has(outlet) })
    and (every outlet in after { outlet.site == site or before.has(outlet) })
}

pub spec fn has_same_marks(
  score: Score,
  section: Section,
  other: Score,
  its_section: Section,
) -> Bool {
  every site: Site {
    every step: Step {
      score.is_marked(section, site, step) == other.is_marked(its_section, site, step)
        and score.is_struck(section, site, step) == other.is_struck(its_section, site, step)
    }
  }
}

// Nothing has been added, removed or retuned.
pub spec fn has_same_fittings(score: Score, other: Score) -> Bool {
  score.outlets.size == other.outlets.size
    and (every at, outlet in other.outlets {
      score.outlets[at].site == outlet.site and score.outlets[at].fitting == outlet.fitting
    })
}

// Adds a fitting, or changes the one that's there and keeps its marks.
pub fn Score.fit(edit self, site: Site, fitting: Fitting) {
  require is_house(site) == (fitting is :whistle(_))
  claim @outlets.any(it => it.site == site and it.fitting == fitting)
  claim others_are_alike(old @outlets, @outlets, site)
  claim every section: Section { has_same_marks(self, section, old self, section) }

  at = @outlets.find_where(outlet => outlet.site >= site) else @outlets.size
  if at < @outlets.size and @outlets[at].site == site {
    @outlets[at].fitting = fitting
  } else {
    @outlets.insert(at, Outlet { site, fitting, marks: [Map(), Map(), Map(), Map()] })
  }
}

pub fn Score.remove(edit self, site: Site) {
  claim @at(site) is none
  claim others_are_alike(old @outlets, @outlets, site)
  claim every section: Section {
    every other: Site {
      every step: Step {
        @is_marked(section, other, step)
          == (other != site and (old self).is_marked(section, other, step))
      }
    }
  }

  at = @outlets.find_where(outlet => outlet.site == site) else return
  _ = @outlets.remove(at)
}

// Apart from this step of this outlet in this section, no mark or strike has changed.
spec fn other_marks_are_alike(
  before: Score,
  after: Score,
  section: Section,
  site: Site,
  step: Step,
) -> Bool {
  every any_section: Section {
    every any_site: Site {
      every any_step: Step {
        (any_section == section and any_site == site and any_step == step)
          or (after.is_marked(any_section, any_site, any_step)
              == before.is_marked(any_section, any_site, any_step)
            and after.is_struck(any_section, any_site, any_step)
              == before.is_struck(any_section, any_site, any_step))
      }
    }
  }
}

pub fn Score.mark(edit self, section: Section, site: Site, step: Step, is_open: Bool) {
  // A site with no outlet takes no marks.
  claim @is_marked(section, site, step) == (is_open and (old @outlets).any(it => it.site == site))
  claim @is_struck(section, site, step) == (is_open and (old self).is_struck(section, site, step))
  claim other_marks_are_alike(old self, self, section, site, step)
  claim has_same_fittings(self, old self)

  at = @outlets.find_where(outlet => outlet.site == site) else return
  edit row = @outlets[at].marks[Int(section)]
  if is_open { _ = row.get_or_insert(step, :held) } else { _ = row.swap_remove(step) }
}

pub fn Score.strike(edit self, section: Section, site: Site, step: Step, is_struck: Bool) {
  // Only a whistle's mark takes a strike, and no tap opens or shuts for it.
  claim @is_marked(section, site, step) == (old self).is_marked(section, site, step)
  claim @is_struck(section, site, step)
    == (is_struck and is_house(site) and @is_marked(section, site, step))
  claim other_marks_are_alike(old self, self, section, site, step)
  claim has_same_fittings(self, old self)

  at = @outlets.find_where(outlet => outlet.site == site) else return
  if is_house(site) and @outlets[at].is_marked(section, step) {
    @outlets[at].marks[Int(section)][step] = if is_struck { :struck } else { :held }
  }
}

pub fn Score.copy_marks(edit self, from: Section, to: Section) {
  claim every section: Section {
    has_same_marks(self, section, old self, if section == to { from } else { section })
  }

  claim has_same_fittings(self, old self)

  for edit outlet in @outlets { outlet.marks[Int(to)] = outlet.marks[Int(from)] }
}
