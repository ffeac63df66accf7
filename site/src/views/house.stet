// A house, drawn up from the middle of its doorstep. Its windows and door make a face, which sings
// when its whistle does, and the whole house leans as the pressure under it falls.
import ../rules/beat { Reading }
import ../rules/names
import ../rules/network { tank_capacity }
import ../rules/score { Site, Whistle, highest_pitch, junction_under }
import ../rules/water { full_pressure }
import ../state/player
import ../state/studio

const wall_heights = [104, 120, 96, 114, 122, 100, 110, 118]

type Mood = asleep | singing | swooning | parched

fn mood_of(reading: Reading?) -> Mood {
  match reading?.condition {
    none => :asleep
    some(:flowing) => :singing
    some(:starved(_)) => :swooning
    some(:dry) => :parched
  }
}

// How much of the pressure has gone, from 0 to 1. A house that never had any stands up straight.
fn swoon_at(site: Site) -> F64 {
  if not player.heard_beat.water.reaches(junction_under(site)) { return 0.0 }
  1.0 - F64(player.heard_beat.water.pressures[junction_under(site)]) / F64(full_pressure)
}

pub view House(site: Site) {
  height = wall_heights[site / 2 - 1]
  mood = mood_of(player.heard_beat.at(site))
  fitting = studio.music.score.at(site)?.fitting

  <g id="site-{site}" class="house paint-{site} mood-{mood.name}">
    <g class="body" style.--swoon={swoon_at(site)}>
      if studio.music.tank == site { <Tank roof={-height}/> }
      if fitting is some(:whistle(whistle)) {
        <RoofWhistle whistle={whistle} roof={-height} is_sounding={mood is :singing | :swooning}/>
      }
      <rect class="wall" x="-40" y={-height} width="80" height={height}/>
      <path class="roof" transform="translate(0 {-height})" d={roof_shape(site / 2 % 3)}/>
      <Face top={-height}/>
      <text class="number-plate" y={-height - 6}>{names.address(site)}</text>
    </g>
    if fitting is some(found) { <text class="tuning" y="21">{names.setting(found)}</text> }
  </g>
}

table roof_shape(style: Int) -> Literal {
  0    => "M-46 2L0 -34L46 2z"
  1    => "M-45 2L-33 -25H33L45 2z"
  else => "M-44 2V-9h13v-10h14a17 14 0 0 1 34 0h14v10h13V2z"
}

view Face(top: Int) {
  for x in [-19, 19] {
    <g transform="translate({x} {top + 18})">
      <rect class="window" x="-11" width="22" height="27" rx="4"/>
      <circle class="pupil" cy="15" r="4.5"/>
      <rect class="blind" x="-11" width="22" height="27" rx="3"/>
      <rect class="sill" x="-14" y="26" width="28" height="4" rx="2"/>
    </g>
  }
  <g class="mouth">
    <path class="door" d="M-13 0V-26a13 13 0 0 1 26 0V0z"/>
    <path class="tongue" d="M-10 0a10 9 0 0 1 20 0z"/>
  </g>
}

view RoofWhistle(whistle: Whistle, roof: Int, is_sounding: Bool) {
  length = 46 + highest_pitch - whistle.pitch

  <g class="whistle" transform="translate(27 {roof - length})">
    <rect class="brass" x="-7" width="14" height={length} rx="2"/>
    <rect class="shine" x="-4" width="3" height={length}/>
    <rect class="brass" x="-9" y="-2" width="18" height="5" rx="2"/>
    <path class="slot" d="M-5 19a5 8 0 0 1 10 0z"/>
    if is_sounding {
      for puff in 0..3 { <circle class="puff" cy="-8" r="7" style.--turn={puff}/> }
    }
  </g>
}

view Tank(roof: Int) {
  <g class="tank" transform="translate(-14 {roof - 42})">
    <path class="legs" d="M-17 0L-21 42M17 0L21 42M-17 2L19 24M17 2L-19 24"/>
    <rect class="glass" x="-24" y="-48" width="48" height="48" rx="4"/>
    <rect
      class="level"
      x="-22"
      y="-46"
      width="44"
      height="46"
      style.--fullness={F64(player.heard_beat.tank_after) / F64(tank_capacity)}
    />
    <path class="hoops" d="M-24 -48h48V0h-48zM-24 -32h9M-24 -16h9"/>
    <path class="lid" d="M-29 -47L0 -64L29 -47z"/>
  </g>
}
