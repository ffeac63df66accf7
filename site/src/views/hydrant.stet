// A stretch of curb, and the hydrant that may stand on it.
import ../rules/names
import ../rules/score { Site }
import ../state/player
import ../state/studio

pub view Curb(site: Site) {
  drawn = player.heard_beat.at(site)?.drawn else 0

  <g id="site-{site}" class="curb">
    if studio.music.score.at(site) is not none {
      if drawn > 0 { <Spray drawn={drawn}/> }
      <Hydrant/>
      <Tag site={site}/>
    }
  </g>
}

// A bare letter would read as a pitch, so it's on a red tag, with the drop that the grid uses.
view Tag(site: Site) {
  <g class="tag">
    <rect x="-17" y="8" width="34" height="16" rx="8"/>
    <path d="M-7 10Q-3 15 -3 18a4 4 0 0 1 -8 0Q-11 15 -7 10"/>
    <text x="6" y="21">{names.address(site)}</text>
  </g>
}

view Hydrant() {
  <g class="hydrant">
    <rect class="trim" x="-16" y="-28" width="32" height="10" rx="3"/>
    <path class="barrel" d="M-10 0V-36a10 11 0 0 1 20 0V0z"/>
    <path class="trim" d="M-13 -37h26v4h-26zM-14 -5h28v5h-28zM-3 -51h6v5h-6z"/>
    <circle class="cap" cy="-22" r="4.5"/>
  </g>
}

// The more water a hydrant gets, the farther it throws it.
view Spray(drawn: Int) {
  throw = F64(drawn).sqrt()

  <g class="spray">
    for side in [-1, 1] {
      for jet in 0..4 {
        reach = F64(side) * throw * (1.0 - F64(jet) * 0.14)
        rise = throw * (0.3 + F64(jet) * 0.36)
        <path d="M{side * 16} -23q{reach * 0.55} {-rise} {reach} 23"/>
      }
    }
    <ellipse rx={throw + 24.0} ry="4" cy="1"/>
  </g>
}
