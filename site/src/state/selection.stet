// The whistle or hydrant that's being adjusted.
import ../rules/score { Fitting, Pitch, Site, Whistle, is_house }
import ./player
import ./playhead
import ./studio

// New whistles climb a pentatonic scale, so that any pattern of them sounds well.
const first_pitches: List<Pitch> = [60, 62, 64, 67, 69, 72, 74, 76]

pub var site: Site? = none

// Selects what stands at a site, having first put something there if it was bare.
pub fn select(chosen: Site) {
  @site = chosen
  if studio.music.score.at(chosen) is none {
    studio.change(it => it.score.fit(chosen, first_fitting(chosen)))
  }
}

fn first_fitting(bare: Site) -> Fitting {
  if not is_house(bare) { return :hydrant(:half) }
  :whistle(Whistle { pitch: first_pitches[bare / 2 - 1], voice: :flute })
}

pub fn clear() { @site = none }

pub fn remove() {
  removed = @site.take() else return
  studio.change(it => it.score.remove(removed))
}

// A tap only ever opens on its marked steps, so the change is tried out on one of those.
pub fn refit(fitting: Fitting) {
  chosen = @site else return
  studio.change(it => it.score.fit(chosen, fitting))
  if player.heard_beat.at(chosen) is none {
    player.show_edit(playhead.beats.find_where(it => it.at(chosen) is not none) else return)
  }

  player.sound_edit()
}
