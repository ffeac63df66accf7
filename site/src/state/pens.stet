// The pen that's in hand for the grid, which says what a press there sets or clears.
import ../rules/score { Score, Section, Site, Step }
import ./player
import ./sheet
import ./studio

pub table Pen | label: Str {
  mark        | "Mark"
  strike      | "Strike"
}

pub var in_hand = Pen.mark

pub fn pick_up(chosen: Pen) { @in_hand = chosen }

pub fn Pen.has_set(self, written: Score, section: Section, site: Site, step: Step) -> Bool {
  match self {
    :mark => written.is_marked(section, site, step)
    :strike => written.is_struck(section, site, step)
  }
}

pub fn Pen.set(self, edit written: Score, section: Section, site: Site, step: Step, is_set: Bool) {
  match self {
    :mark => written.mark(section, site, step, is_set)
    :strike => written.strike(section, site, step, is_set)
  }
}

// The keys work on one step, with no stroke.
pub fn toggle(site: Site, step: Step) {
  (pen, section) = (@in_hand, sheet.section)
  studio.change(it => {
    is_set = pen.has_set(it.score, section, site, step)
    pen.set(edit it.score, section, site, step, not is_set)
  })

  player.show_edit(step)
  player.sound_edit()
}
