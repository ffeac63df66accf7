// How each place of the song fares. A long song takes a while to solve, so the answers are kept.
import ./beat { Beat, level_after, play_pass }
import ./network { TankLevel }
import ./piece { Piece }
import ./song { Place }
import ./tally { Tally }

// One pass through a place, in brief.
pub data Outlook { tank_before: TankLevel, tank_after: TankLevel, tally: Tally }

pub fn Outlook.of(pass: [Beat]) -> Outlook {
  Outlook {
    tank_before: pass[0].tank_before,
    tank_after: level_after(pass),
    tally: Tally.of(pass, _ => true),
  }
}

fn solve(music: Piece, place_index: Size, level: TankLevel) -> Outlook {
  claim result.tank_before == level

  Outlook.of(play_pass(music, music.song.places[place_index].section, level))
}

// The round that the page shows. The playhead is at `place_index`, and its pass leaves `left` in
// the tank.
pub data Round { music: Piece, starting_level: TankLevel, place_index: Size, left: TankLevel }

// Places behind the playhead go from the start of the round, and those ahead from what it leaves.
fn Round.level_for(self, at: Size, earlier: [Outlook]) -> TankLevel {
  require at <= earlier.size

  if at == 0 {
    @starting_level
  } else if at == @place_index + 1 {
    @left
  } else {
    earlier[at - 1].tank_after
  }
}

// Each outlook is true of its place in `music`, at the level that it begins with.
pub type Forecast { music: Piece, pub readonly outlooks: List<Outlook> }
  claim @outlooks.size <= @music.song.places.size
  claim every at, outlook in @outlooks { outlook == solve(@music, at, outlook.tank_before) }

pub fn Forecast.new() -> Forecast { Forecast { music: Piece {}, outlooks: [] } }

// The last that was known of a place, which may be out of date.
pub fn Forecast.last_known(self, place: Place) -> Outlook? {
  @outlooks.get(try @music.song.places.find(place))
}

// Forgets all that's known if the piece has been edited.
pub fn Forecast.for_piece(self, music: Piece) -> Forecast {
  claim result.music == music

  if @music == music { self } else { Forecast { music, outlooks: [] } }
}

fn Forecast.recall_or_solve(self, place_index: Size, level: TankLevel) -> Outlook {
  claim result == solve(@music, place_index, level)

  if place_index < @outlooks.size and @outlooks[place_index].tank_before == level {
    return @outlooks[place_index]
  }

  solve(@music, place_index, level)
}

// The playhead's own place is left out, since the grid has solved that.
pub fn Forecast.is_current(self, round: Round) -> Bool {
  spec size = round.music.song.places.size
  claim if result and size > 1 {
    @music == round.music
      and @outlooks.size == size
      and (every at, outlook in @outlooks {
        at == round.place_index or outlook == solve(@music, at, round.level_for(at, @outlooks))
      })
  }

  claim result
    == (size == 1
      or (@music == round.music
        and @outlooks.size == size
        and (every at, outlook in @outlooks {
          at == round.place_index or outlook.tank_before == round.level_for(at, @outlooks)
        })))

  count = round.music.song.places.size
  if count == 1 { return true }
  if @outlooks.size != count or @music != round.music { return false }
  for at, outlook in @outlooks {
    if at != round.place_index and outlook.tank_before != round.level_for(at, @outlooks) {
      return false
    }
  }

  true
}

pub fn Forecast.updated(self, round: Round) -> Forecast {
  claim result.is_current(round)

  known = @for_piece(round.music)
  var outlooks = List<Outlook>()
  for at in 0..round.music.song.places.size {
    invariant outlooks.size == at
    invariant every place_index, outlook in outlooks {
      outlook == solve(known.music, place_index, outlook.tank_before)
        and outlook.tank_before == round.level_for(place_index, outlooks)
    }

    outlooks.push(known.recall_or_solve(at, round.level_for(at, outlooks)))
  }

  Forecast { music: known.music, outlooks }
}

// What's in the tank at the start of a place, if the song is played up to it.
spec fn level_reached(music: Piece, starting_level: TankLevel, place_index: Size) -> TankLevel {
  if place_index == 0 { return starting_level }
  solve(music, place_index - 1, level_reached(music, starting_level, place_index - 1)).tank_after
}

// This is right however little is known, and is quick if the forecast is current.
pub fn Forecast.level_at(self, starting_level: TankLevel, place_index: Size) -> TankLevel {
  claim result == level_reached(@music, starting_level, place_index)

  var level = starting_level
  for earlier in 0..place_index { level = @recall_or_solve(earlier, level).tank_after }
  level
}
