import ./piece { Piece }
import ./tunes

fn mixer_of(presses: [(Switch, Site)]) -> Mixer {
  var mixer = Mixer()
  for (switch, site) in presses { mixer.flip(switch, site) }
  mixer
}

fn rows_heard(mixer: Mixer) -> List<Site> {
  rows: List<Site> = [2, 3, 4]
  rows.filter(site => mixer.is_heard(site))
}

test "Solo outranks Mute, and several rows can have either" {
  expect rows_heard(Mixer()) == [2, 3, 4]
  expect rows_heard(mixer_of([(:mute, 2), (:mute, 3)])) == [4]
  expect rows_heard(mixer_of([(:solo, 2), (:solo, 3)])) == [2, 3]
  expect rows_heard(mixer_of([(:mute, 4), (:solo, 4)])) == [4]
  expect rows_heard(mixer_of([(:mute, 4), (:solo, 4), (:solo, 4)])) == [2, 3]
}

test "a Solo goes with its outlet, and the other rows keep their switches" {
  var written = tunes.swoon_street().score
  written.remove(4)
  expect mixer_of([(:mute, 2), (:mute, 4), (:solo, 4)]).for_score(written) == mixer_of([(:mute, 2)])
}

test "a muted hydrant is silent, and the chord still swoons" {
  downbeat = beat.play(tunes.swoon_street(), :verse, 0, 60_000)
  heard = mixer_of([(:mute, 3)]).chord(downbeat)
  expect heard == Chord { tones: chord_of(downbeat).tones } and chord_of(downbeat).spray > 8000
  expect heard.tones[0].cents == 5300 - 65
}

test "of two hydrants that are open together, each has its own switches" {
  var music: Piece = tunes.swoon_street()
  music.score.fit(11, :hydrant(:crack))
  music.score.mark(:verse, 11, 0, true)
  played = beat.play(music, :verse, 0, 60_000)
  expect played.at(3)?.drawn != played.at(11)?.drawn
  expect mixer_of([(:mute, 3)]).chord(played).spray == played.at(11)?.drawn
  expect mixer_of([(:solo, 3)]).chord(played) == Chord { spray: played.at(3)?.drawn else -1 }
}
