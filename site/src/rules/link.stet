// Packs a piece into text that's short enough for a link. After a header of six bytes, each pipe
// takes one byte and each outlet seven. That holds the Verse, and is all of a first version's link.
// A second version's goes on with the rest of the song.
import codec
import ./mains { Junction, Pipe }
import ./piece { House, Length, Piece, Tempo }
import ./score {
  Fitting, Opening, Outlet, Pitch, Section, Site, Step, Voice, Whistle, is_house, most_steps,
}
import ./song { Song }

const verse_version: u8 = 1
const song_version: u8 = 2
const header_size = 6
const outlet_size = 7
const row_size = 4
const later_sections: List<Section> = [:chorus, :bridge, :ending]

// A piece that the first version can hold is written in it, which is shorter.
pub fn encode(music: Piece) -> Text {
  (pipes, outlets) = (music.mains.pipes, music.score.outlets)
  var bytes: List<u8> = [
    if is_one_plain_verse(music) { verse_version } else { song_version },
    u8(music.tempo),
    u8(Int(music.length(:verse))),
    u8(music.tank.map(it => Int(it)) else 0),
    u8(pipes.size),
    u8(outlets.size),
  ]
  for pipe in pipes { bytes.push(pipe_byte(pipe)) }
  for outlet in outlets { put_outlet(edit bytes, outlet) }
  if not is_one_plain_verse(music) { put_song(edit bytes, music) }
  codec.base64_url(bytes)
}

fn is_one_plain_verse(music: Piece) -> Bool {
  music.song.sections() == [:verse]
    and music.lengths == piece.verse_of(music.length(:verse))
    and music.score.outlets.all(it => it.marks[1..].all(row => row.is_empty()))
    and music.score.outlets.all(it => it.marks[0].all((_, mark) => mark == :held))
}

// Each later section has its length, and then a row of marks for each outlet along the street. Then
// each section has a row of strikes for each whistle. Last come the number of places, and their
// sections.
fn put_song(edit bytes: List<u8>, music: Piece) {
  for section in later_sections {
    bytes.push(u8(Int(music.length(section))))
    for outlet in music.score.outlets {
      put_row(edit bytes, step => outlet.is_marked(section, step))
    }
  }

  for section in Section.all {
    for outlet in music.score.outlets {
      if is_house(outlet.site) { put_row(edit bytes, step => outlet.is_struck(section, step)) }
    }
  }

  bytes.push(u8(music.song.places.size))
  for place in music.song.places { bytes.push(u8(Int(place.section))) }
}

fn put_row(edit bytes: List<u8>, has: fn(Step) -> Bool) {
  var row: u32 = 0
  for step in 0..most_steps {
    if has(step) { row |= u32(1) << step }
  }

  bytes.put_le32(row)
}

fn pipe_byte(pipe: Pipe) -> u8 {
  goes_down = pipe.trench.to == pipe.trench.from + 1
  u8(pipe.trench.from * 4 + (if goes_down { 2 } else { 0 }) + Int(pipe.bore))
}

fn put_outlet(edit bytes: List<u8>, outlet: Outlet) {
  bytes.push(u8(outlet.site))
  match outlet.fitting {
    :whistle(whistle) => bytes.extend([u8(Int(whistle.voice)), u8(whistle.pitch)])
    :hydrant(opening) => bytes.extend([u8(Int(opening)), 0])
  }

  put_row(edit bytes, step => outlet.is_marked(:verse, step))
}

// Gives none for text that's been cut short, or that doesn't describe a piece.
pub fn decode(text: Str) -> Piece? {
  bytes = try codec.from_base64(text)
  [version, tempo, length, tank, pipe_count, outlet_count, ..] = bytes else return none
  first_outlet = header_size + Int(pipe_count)
  verse_end = first_outlet + Int(outlet_count) * outlet_size
  if bytes.size < verse_end { return none }

  var music = Piece {
    tempo: try Tempo.of(tempo),
    lengths: piece.verse_of(try Length.all.get(length)),
  }

  if tank != 0 { music.tank = try House.of(tank) }
  for byte in bytes[header_size..first_outlet] {
    from = try Junction.of(byte / 4)
    to = if byte & 2 != 0 { mains.moved(from, 0, 1) } else { mains.moved(from, 1, 0) }
    music.mains.set_between(from, to, mains.Bore.all[byte & 1])
  }

  for outlet in bytes[first_outlet..verse_end].chunks(outlet_size) {
    site = try Site.of(outlet[0])
    music.score.fit(site, try read_fitting(site, outlet[1], outlet[2]))
    for step in try read_row(outlet, 3) { music.score.mark(:verse, site, step, true) }
  }

  // A pipe that leaves the grid isn't laid, and a repeated pipe or outlet replaces the first.
  if music.mains.pipes.size != pipe_count or music.score.outlets.size != outlet_count {
    return none
  }

  if version == song_version { return with_song(music, bytes[verse_end..]) }
  if version == verse_version and bytes.size == verse_end { music } else { none }
}

fn with_song(take music: Piece, bytes: [u8]) -> Piece? {
  sites = music.score.outlets.map(it => it.site)
  var at = 0
  for section in later_sections {
    music.resize(section, try Length.all.get(try bytes.get(at)))
    at += 1
    for site in sites {
      for step in try read_row(bytes, at) { music.score.mark(section, site, step, true) }
      at += row_size
    }
  }

  for section in Section.all {
    for site in sites.filter(it => is_house(it)) {
      for step in try read_row(bytes, at) {
        if not music.score.is_marked(section, site, step) { return none }
        music.score.strike(section, site, step, true)
      }

      at += row_size
    }
  }

  if bytes.size != at + 1 + Int(try bytes.get(at)) { return none }
  var order = List<Section>()
  for byte in bytes[at + 1..] { order.push(try Section.all.get(byte)) }
  music.song = try Song.of(order)
  music
}

fn read_row(bytes: [u8], at: Size) -> List<Step>? {
  row = try bytes.le32(at)
  var steps = List<Step>()
  for step in 0..most_steps {
    if (row >> step) & 1 == 1 { steps.push(step) }
  }

  steps
}

fn read_fitting(site: Site, kind: u8, pitch: u8) -> Fitting? {
  if not is_house(site) { return :hydrant(try Opening.all.get(kind)) }
  :whistle(Whistle { pitch: try Pitch.of(pitch), voice: try Voice.all.get(kind) })
}
