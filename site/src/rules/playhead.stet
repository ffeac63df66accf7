// How the playhead goes from step to step, from place to place, and from one round to the next.
import ./beat { Beat, is_played }
import ./network { TankLevel, tank_capacity }
import ./piece { Piece }
import ./score { Section, Site, Step }
import ./song { Place, Song }

// `place_index` counts from 0 along `song`, which is the order as the playhead last saw it.
//
// The tank's water carries over, so no two rounds need sound alike. `starting_level` is what it
// held when this round began, `pass_level` when this pass through the place did, and `level` when
// this step did. Those two are none for a step that was picked by hand, and hasn't been played.
// `has_repeated` says that a place has been played over in this round.
pub data Position {
  song: Song = Song(),
  place_index: Size = 0,
  step: Step = 0,
  starting_level: TankLevel = tank_capacity,
  pass_level: TankLevel? = none,
  level: TankLevel? = none,
  has_repeated: Bool = false,
} where place_index < song.places.size

pub fn Position.section(self) -> Section { @song.places[@place_index].section }

// Where the playhead's place is in a song that may have been rearranged, or none if it has gone.
fn Position.index_in(self, order: Song) -> Size? {
  claim match result {
    some(at) => at < order.places.size and order.places[at] == @song.places[@place_index]
    none => not order.places.has(@song.places[@place_index])
  }

  order.places.find(@song.places[@place_index])
}

// The place that was this far on from the playhead's, going round if need be.
fn Position.place_ahead(self, distance: Size) -> Place {
  require distance < @song.places.size

  at = @place_index + distance
  @song.places[if at < @song.places.size { at } else { at - @song.places.size }]
}

// `heir` is the first of the places that followed the playhead's to be left in the song. If none
// is, it's the song's first.
spec fn is_heir(from: Position, order: Song, heir: Size) -> Bool {
  heir < order.places.size
    and ((any distance in 1..from.song.places.size {
      order.places[heir] == from.place_ahead(distance)
        and (every nearer in 1..distance { not order.places.has(from.place_ahead(nearer)) })
    })
      or (heir == 0
        and (every distance in 1..from.song.places.size {
          not order.places.has(from.place_ahead(distance))
        })))
}

fn Position.heir_in(self, order: Song) -> Size {
  claim is_heir(self, order, result)

  for distance in 1..@song.places.size {
    if order.places.find(@place_ahead(distance)) is some(at) { return at }
  }

  0
}

// The first step of a place. A round begins whenever the song's first place does.
fn Position.entering(self, order: Song, place_index: Size, level: TankLevel?) -> Position {
  require place_index < order.places.size

  starting_level = if place_index == 0 { level else @starting_level } else { @starting_level }
  has_repeated = @has_repeated and place_index != 0
  Position { song: order, place_index, starting_level, pass_level: level, level, has_repeated }
}

// A step that's picked by hand has the water that it would have if the round were played up to it.
// After a repeat that would be another pass's water, so it goes from the start of this pass.
pub fn Position.picking(self, step: Step) -> Position {
  Position { ..self, step, pass_level: if @has_repeated { @pass_level } else { none }, level: none }
}

// The playhead stays with its place, or if that has gone, waits at the start of the next.
pub fn Position.in_song(self, order: Song) -> Position {
  claim result.song == order and result.level == @level
  claim if order.places.has(@song.places[@place_index]) {
    order.places[result.place_index] == @song.places[@place_index]
      and result == Position { ..self, song: order, place_index: result.place_index }
  } else {
    is_heir(self, order, result.place_index) and result.step == 0
  }

  if @index_in(order) is some(place_index) { return Position { ..self, song: order, place_index } }
  @entering(order, @heir_in(order), @level)
}

// The section may have been shortened since the playhead last moved, which leaves it on the last
// step.
pub fn Position.step_in(self, music: Piece) -> Step {
  spec steps = music.length(@section()).steps
  claim result == (if @step < steps { @step } else { steps - 1 })

  min(@step, music.length(@section()).steps - 1)
}

// The pass that the grid shows. `planned` is the section played from the pass's start, which after
// an edit isn't how the playhead got here. So from here on, it's played with what's in the tank.
pub fn Position.pass(self, music: Piece, planned: [Beat]) -> List<Beat> {
  require planned.size == music.length(@section()).steps
  spec here = @step_in(music)
  claim result.size == planned.size
  claim if is_played(music, @section(), planned) { is_played(music, @section(), result) }
  claim result[here].tank_before == (@level else planned[here].tank_before)
  claim every step in 0..here { result[step] == planned[step] }
  claim every step in here + 1..result.size {
    result[step].tank_before == result[step - 1].tank_after
  }

  first = @step_in(music)
  var pass: List<Beat> = planned[..first]
  for step in first..planned.size {
    level = if step == first {
      @level else planned[step].tank_before
    } else {
      pass[step - 1].tank_after
    }

    pass.push(
      if planned[step].tank_before == level {
        planned[step]
      } else {
        beat.play(music, @section(), step, level)
      }
    )
  }

  pass
}

// A step as it's heard, and where the playhead goes as it begins. `music` is the piece as it stood
// when the step was cued, and `is_repeating` is whether Repeat was on.
pub type Cue {
  pub readonly position: Position,
  pub readonly music: Piece,
  pub readonly played: Beat,
  pub readonly is_repeating: Bool = false,
}
  claim @position.song == @music.song and @position.level == @played.tank_before
  claim @position.step < @music.length(@position.section()).steps
  claim @played == beat.play(@music, @position.section(), @position.step, @played.tank_before)

pub fn Position.cue(self, music: Piece, level: TankLevel) -> Cue {
  require @song == music.song
  claim result.position == Position { ..self, step: @step_in(music), level }
  claim result.music == music

  step = @step_in(music)
  played = beat.play(music, @section(), step, level)
  Cue { position: Position { ..self, step, level }, music, played }
}

pub fn Cue.duration(self) -> Duration {
  Duration.from_float_seconds(@music.step_seconds()) else panic("a step lasts for under a second")
}

// No step is skipped or repeated, and each starts with the water that the one before it left. The
// next place's first step follows a place's last, or any that's been cut from it, or any of a place
// that's been removed. With Repeat on, a place that's still there follows itself.
pub spec fn follows(earlier: Cue, later: Cue) -> Bool {
  (from, to, left) = (earlier.position, later.position, earlier.played.tank_after)
  (order, was_at) = (later.music.song, from.song.places[from.place_index])
  goes_on = order.places.has(was_at) and from.step + 1 < later.music.length(was_at.section).steps
  place_before =
    order.places[if to.place_index == 0 { order.places.size - 1 } else { to.place_index - 1 }]
  place_followed = if later.is_repeating { order.places[to.place_index] } else { place_before }
  later.played.tank_before == left
    and (if goes_on {
      order.places[to.place_index] == was_at
        and to.step == from.step + 1
        and to.starting_level == from.starting_level
        and to.pass_level == from.pass_level
    } else {
      (if order.places.has(was_at) {
        place_followed == was_at
      } else {
        is_heir(from, order, to.place_index)
      })
        and to.step == 0
        and to.starting_level == (if to.place_index == 0 { left } else { from.starting_level })
        and to.pass_level == left
    })
}

pub fn Cue.next(self, music: Piece, is_repeating: Bool = false) -> Cue {
  claim follows(self, result) and result.music == music and result.is_repeating == is_repeating

  (order, step, level) = (music.song, @position.step + 1, @played.tank_after)
  position = match @position.index_in(order) {
    some(place_index) if step < music.length(@position.section()).steps => Position {
      ..@position,
      song: order,
      place_index,
      step,
    }
    some(place_index) if is_repeating =>
      Position { ..@position, has_repeated: true }.entering(order, place_index, level)
    some(place_index) if place_index + 1 < order.places.size =>
      @position.entering(order, place_index + 1, level)
    some(_) => @position.entering(order, 0, level)
    none => @position.entering(order, @position.heir_in(order), level)
  }

  Cue { ..position.cue(music, level), is_repeating }
}

// The next step is played with what this one leaves in the tank, even if it begins another place or
// round.
pub proof fn the_tank_carries_over(music: Piece, last: Cue, is_repeating: Bool) {
  claim if last.next(music, is_repeating: is_repeating) returns cue {
    section = music.song.places[cue.position.place_index].section
    cue.played == beat.play(music, section, cue.position.step, last.played.tank_after)
  }
}

// Unless there's been an edit since, it's the step that the grid shows once the playhead has moved,
// whatever the pass began with.
pub proof fn what_is_heard_is_shown(
  music: Piece,
  last: Cue,
  is_repeating: Bool,
  pass_level: TankLevel,
) {
  claim if last.next(music, is_repeating: is_repeating) returns cue
      and beat.play_pass(music, cue.position.section(), pass_level) returns planned
      and cue.position.pass(music, planned) returns shown {
    cue.played == shown[cue.position.step]
  }
}

// However the piece is edited or rearranged, a step that the playhead has come to starts with the
// water that the last one left. No edit can reach back and fill the tank, or drain it.
pub proof fn no_edit_makes_water(
  music: Piece,
  edited: Piece,
  last: Cue,
  is_repeating: Bool,
  pass_level: TankLevel,
) {
  claim if last.next(music, is_repeating: is_repeating) returns cue
      and cue.position.in_song(edited.song) returns here
      and beat.play_pass(edited, here.section(), pass_level) returns planned
      and here.pass(edited, planned) returns shown {
    now = shown[here.step_in(edited)]
    now.tank_after + now.water.from_tank == last.played.tank_after
  }
}

// Nothing leaks in from another section, or from a place that's been removed: whatever has been
// done to the song, the taps that open next are those of a place that's in it now.
pub proof fn only_its_own_marks_are_heard(music: Piece, last: Cue, is_repeating: Bool) {
  claim if last.next(music, is_repeating: is_repeating) returns cue {
    section = music.song.places[cue.position.place_index].section
    cue.position.step < music.length(section).steps
      and (every site: Site {
        cue.played.readings.any(it => it.site == site)
          == music.score.is_marked(section, site, cue.position.step)
      })
  }
}
