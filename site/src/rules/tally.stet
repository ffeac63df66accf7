// Counts how the notes fared. A held note counts once for each of its steps.
import ./beat { Beat }
import ./score { Site }

pub data Tally { steady: Int = 0, starved: Int = 0, dry: Int = 0 }

pub fn Tally.of(beats: [Beat], is_counted: fn(Site) -> Bool) -> Tally {
  var tally = Tally {}
  for played in beats {
    for note in played.readings {
      if note.fitting is :hydrant(_) or not is_counted(note.site) { continue }
      match note.condition {
        :flowing => tally.steady += 1
        :starved(_) => tally.starved += 1
        :dry => tally.dry += 1
      }
    }
  }

  tally
}
