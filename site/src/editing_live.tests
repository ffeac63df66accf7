// Edits that are made while the music plays.
import test_tabs { BrowserTab, css, open_tab, wait }
import ./audio/speaker { Speaker }
import ./hands { is_marked, open_piece, playhead }
import ./listener { Listener, chords_queued }
import ./rules/beat { Beat }
import ./rules/names
import ./rules/piece { Piece, Tempo }
import ./rules/tone { chord_of }

with test_tabs, Speaker = Listener {}

test "a mark that's 0.6 s ahead is shown at once, and heard in this pass" {
  tab = open_tab("/")
  tab.type("Tempo", "200")
  tab.click("Play")
  tab.press_in("No. 2, step 5", "enter")
  expect is_marked(tab, "No. 2, step 5")
  wait(600ms)
  expect Speaker.play.calls[..5].map(call => call.args.chord.tones.any(it => it.site == 4))
    == [false, false, false, false, true]
}

// Hydrant B is always open, on a tank that's one length short of the pump. So each step's spray
// tells how full the tank was.
fn leaky_street(tempo: Tempo) -> Piece {
  var music = Piece { tempo, tank: 2, lengths: piece.verse_of(:short_waltz) }
  music.mains.set_between(3, 9, :narrow)
  music.score.fit(3, :hydrant(:crack))
  for step in 0..12 { music.score.mark(:verse, 3, step, true) }
  music
}

type Edit = mend_the_gap | move_the_tank

// Makes the edit on the page, and returns what that should make of the piece.
fn make(tab: BrowserTab, change: Edit, take music: Piece) -> Piece {
  match change {
    :mend_the_gap => {
      tab.press_in(css("svg.underground"), "shift+right")
      music.mains.set_between(0, 3, :narrow)
    }
    :move_the_tank => {
      tab.type("Rooftop tank", "Tank on No. 8")
      music.tank = 16
    }
  }

  music
}

const steps_heard = 7

// The steps, if the edit is first heard on step `first`.
fn spliced(before: Piece, after: Piece, first: Int) -> List<Beat> {
  var beats = List<Beat>()
  for step in 0..steps_heard {
    level = beats.last()?.tank_after else 60_000
    beats.push(beat.play(if step < first { before } else { after }, :verse, step, level))
  }

  beats
}

test "an edit is heard within 0.5 s, and each step has the water that the last one heard left" {
  set_time_limit(120s)
  before = leaky_street(each(50, 110, 200))
  (length, change) = (30s / before.tempo, each(Edit.mend_the_gap, :move_the_tank))
  into_step = each(5ms, length - 5ms)
  tab = open_piece(before)
  tab.click("Play")

  // The edit comes during the second step.
  wait(into_step)
  var after = copy before, shown = List<Text>()
  for step in 0..steps_heard {
    if step == 1 { after = make(tab, change, before) }
    expect playhead(tab) == "{step + 1}"
    shown.append(tab.texts(css(".tank-level")))
    wait(length)
  }

  chords = chords_queued()[..steps_heard]
  latest = 2 + (into_step + 500ms) / length
  allowed = List.filled_by(latest + 1, first => spliced(before, after, first))
  played = allowed.first_where(beats => beats.map(chord_of) == chords) else []
  expect played.map(chord_of) == chords
  expect shown == played.map(it => "The tank holds {names.liters(it.tank_after)} of 60.0 L.")
}
