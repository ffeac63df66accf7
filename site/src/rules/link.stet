// Packs a piece into text that's short enough for a link. After a header of six bytes, each pipe
// takes one byte and each outlet seven.
import codec
import ./mains { Junction, Pipe }
import ./piece { House, Length, Piece, Tempo }
import ./score { Fitting, Opening, Outlet, Pitch, Site, Voice, Whistle, most_steps }

const version: u8 = 1
const header_size = 6
const outlet_size = 7

pub fn encode(music: Piece) -> Text {
  (pipes, outlets) = (music.mains.pipes, music.score.outlets)
  var bytes: List<u8> = [
    version,
    u8(music.tempo),
    u8(Int(music.length)),
    u8(music.tank.map(it => Int(it)) else 0),
    u8(pipes.size),
    u8(outlets.size),
  ]
  for pipe in pipes { bytes.push(pipe_byte(pipe)) }
  for outlet in outlets { put_outlet(edit bytes, outlet) }
  codec.base64_url(bytes)
}

fn pipe_byte(pipe: Pipe) -> u8 {
  goes_down = pipe.trench.to == pipe.trench.from + 1
  u8(pipe.trench.from * 4 + (if goes_down { 2 } else { 0 }) + Int(pipe.bore))
}

fn put_outlet(edit bytes: List<u8>, outlet: Outlet) {
  bytes.push(u8(outlet.site))
  match outlet.fitting {
    :whistle(whistle) => bytes.extend([u8(Int(whistle.voice)), u8(whistle.pitch)])
    :hydrant(opening) => bytes.extend([u8(Int(opening)), 0])
  }

  var marks: u32 = 0
  for step in outlet.marks { marks |= u32(1) << step }
  bytes.put_le32(marks)
}

// Gives none for text that's been cut short, or that doesn't describe a piece.
pub fn decode(text: Str) -> Piece? {
  bytes = try codec.from_base64(text)
  [found_version, tempo, length, tank, pipe_count, outlet_count, ..] = bytes else return none
  first_outlet = header_size + Int(pipe_count)
  if found_version != version or bytes.size != first_outlet + Int(outlet_count) * outlet_size {
    return none
  }

  var music = Piece { tempo: try Tempo.of(tempo), length: try Length.all.get(length) }
  if tank != 0 { music.tank = try House.of(tank) }
  for byte in bytes[header_size..first_outlet] {
    from = try Junction.of(byte / 4)
    to = if byte & 2 != 0 { mains.moved(from, 0, 1) } else { mains.moved(from, 1, 0) }
    music.mains.set_between(from, to, mains.Bore.all[byte & 1])
  }

  for outlet in bytes[first_outlet..].chunks(outlet_size) {
    site = try Site.of(outlet[0])
    music.score.fit(site, try read_fitting(site, outlet[1], outlet[2]))
    marks = try outlet.le32(3)
    for step in 0..most_steps { music.score.mark(site, step, (marks >> step) & 1 == 1) }
  }

  // A pipe that leaves the grid isn't laid, and a repeated pipe or outlet replaces the first.
  if music.mains.pipes.size != pipe_count or music.score.outlets.size != outlet_count {
    return none
  }

  music
}

fn read_fitting(site: Site, kind: u8, pitch: u8) -> Fitting? {
  if not score.is_house(site) { return :hydrant(try Opening.all.get(kind)) }
  :whistle(Whistle { pitch: try Pitch.of(pitch), voice: try Voice.all.get(kind) })
}
