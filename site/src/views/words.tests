import ../rules/mains
import ../rules/piece { Piece }
import ../rules/samples
import ../rules/score { Whistle, junction_under }

// The open outlets that water poured in under this site would get to, thirstiest first.
fn joined_outlets(music: Piece, played: Beat, site: Site) -> List<Reading> {
  var flooded = Set.of([junction_under(site)])
  for _ in music.mains.pipes {
    for pipe in music.mains.pipes {
      if flooded.has(pipe.trench.from) { flooded.add(pipe.trench.to) }
      if flooded.has(pipe.trench.to) { flooded.add(pipe.trench.from) }
    }
  }

  played.readings.filter(it => flooded.has(junction_under(it.site))).sorted_by(it => -it.drawn)
}

// The outlets that a text names, in its order.
fn named_in(said: Str, played: Beat) -> List<Reading> {
  played.readings
    .filter(it => said.contains(names.site(it.site)))
    .sorted_by(it => said.cut_text(names.site(it.site)).0.size)
}

test "on a street that's cut in two, each starved note names its own thirstiest and the street's" {
  var unjoined = 0
  for seed in 0..120 {
    var music = samples.thirsty_street(2 * seed)
    for row in 0..3 {
      cut = mains.junction_at(1 + seed % 16, row)
      music.mains.set_between(cut, mains.moved(cut, 1, 0), none)
    }

    for played in beat.play_pass(music, :verse, 60_000) {
      for note in played.readings.filter(it => it.condition is :starved(_)) {
        own = joined_outlets(music, played, note.site)[0]
        most = played.readings.sorted_by(it => -it.drawn)[0]
        if own != most { unjoined += 1 }

        tip = trouble(note, played) else ""
        expect named_in(tip, played) == (if own == most { [own] } else { [own, most] })
        expect tip.contains(names.liters(own.drawn)) and tip.contains(names.liters(most.drawn))
        expect tip.contains("isn't joined") == (own != most)

        group = joined_outlets(music, played, note.site).filter(it => it.condition is :starved(_))
        cause = tip.cut_text("%. ").1 else ""
        expect verdict(played)
          .replace("their", "its")
          .replace("them", "it")
          .contains("{subject(group.sorted_by(it => it.site))} starved. {cause}")
      }
    }
  }

  expect unjoined > 100
}

// The two whistles share the tank's last liter by their thirsts, which are 3 L and 2 L.
test "whistles that are joined share a sentence, which may name one of them" {
  var music = Piece { tank: 16 }
  for (start, end) in [(0, 3), (42, 48)] { music.mains.set_between(start, end, :wide) }
  music.score.fit(1, :hydrant(:full))
  for (site, pitch) in [(14, 68), (16, 48)] {
    music.score.fit(site, :whistle(Whistle { pitch, voice: :flute }))
  }

  for site in [1, 14, 16] { music.score.mark(:verse, site, 0, true) }
  expect verdict(beat.play(music, :verse, 0, 1000))
    == "No. 7 and No. 8 are starved. No. 8 is drawing the most water on their own pipes, 0.6 L. "
      + "Hydrant A draws the most on the street, 20.8 L, and isn't joined to them."
}
