// The order in which the sections are played.
import json { Json }
import ./score { Section }

pub const most_places = 12

// A place keeps its id as the song is rearranged, which is how the playhead stays with it.
pub data Place { key id: Int, section: Section }

// The id of a place that's been removed isn't given to the next one that's added.
pub type Song { pub readonly places: List<Place>, next_id: Int }
  claim 1 <= @places.size <= 12
  claim every place in @places { place.id < @next_id }
  // allow(slow-guard): There are at most 12 places.
  claim every later in 0..@places.size {
    every earlier in 0..later { @places[earlier].id != @places[later].id }
  }

pub Song is Json

pub fn Song.new() -> Song {
  Song { places: [Place { id: 0, section: :verse }], next_id: 1 }
}

pub fn Song.of(sections: [Section]) -> Song? {
  claim match result {
    some(made) => made.sections() == sections
    none => sections.is_empty() or sections.size > 12
  }

  if sections.is_empty() or sections.size > most_places { return none }
  places = List.filled_by(sections.size, id => Place { id, section: sections[id] })
  Song { places, next_id: sections.size }
}

pub fn Song.sections(self) -> List<Section> { @places.map(it => it.section) }

// Adds a place at the end, or returns false if the song is full.
pub fn Song.add(edit self, section: Section) -> Bool {
  claim result == ((old @places).size < 12)
  claim if result {
    @places == old @places + [Place { id: old @next_id, section }]
  } else {
    identical(self, old self)
  }

  if @places.size == most_places { return false }
  @places.push(Place { id: @next_id, section })
  @next_id += 1
  true
}

// Returns false if it's the only place, which has to stay.
pub fn Song.remove(edit self, at: Size) -> Bool {
  require at < @places.size
  claim result == ((old @places).size > 1)
  claim if result {
    @places == (old @places)[..at] + (old @places)[at + 1..]
  } else {
    identical(self, old self)
  }

  if @places.size == 1 { return false }
  _ = @places.remove(at)
  true
}

pub fn Song.move(edit self, from: Size, to: Size) {
  require from < @places.size and to < @places.size
  claim @places.size == (old @places).size and @places[to] == (old @places)[from]

  // The others keep their order.
  claim @places[..to] + @places[to + 1..] == (old @places)[..from] + (old @places)[from + 1..]

  moved = @places.remove(from)
  @places.insert(to, moved)
}
