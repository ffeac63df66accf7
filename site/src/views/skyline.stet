// The street above ground: the pump house, the houses and the curbs between them.
import ../rules/mains { column_count }
import ../rules/names
import ../rules/score { Site, is_house }
import ../state/selection
import ../state/studio
import ./house { House }
import ./hydrant { Curb }
import ./layout { column_x, street_width }

const ground = 238

pub view Skyline() {
  <svg class="skyline" viewBox="0 0 {street_width} 266" role="group" aria-label="The street">
    <Backdrop/>
    <g transform="translate({column_x(0)} {ground})"><PumpHouse/></g>
    // The curbs come last, so that a hydrant sprays in front of its neighbors.
    for site in 1..column_count if is_house(site) {
      <Lot site={site}><House site={site}/></Lot>
    }
    for site in 1..column_count if not is_house(site) {
      <Lot site={site}><Curb site={site}/></Lot>
    }
  </svg>
}

fn invitation(site: Site, is_bare: Bool) -> Text {
  if not is_bare { return "Adjust {names.site(site)}" }
  if is_house(site) { "Attach a whistle to {names.site(site)}" } else { "Add {names.site(site)}" }
}

// Makes a house or a curb into a button.
view Lot(site: Site, children: view()) {
  is_bare = studio.music.score.at(site) is none

  <g
    class="lot"
    class.selected={selection.site == site and not is_bare}
    transform="translate({column_x(site)} {ground})"
    role="button"
    tabindex="0"
    aria-label={invitation(site, is_bare)}
    data-tip={invitation(site, is_bare)}
    on.click={selection.select(site)}
    on.keydown.enter={selection.select(site)}
  >
    <rect class="reach" x="-21" y="-56" width="42" height="84"/>
    <rect class="plaque" x="-20" y="6" width="40" height="20" rx="10"/>
    children()
    if is_bare { <path class="plus" d="M-5 16h10M0 11v10"/> }
  </g>
}

view Backdrop() {
  <g aria-hidden="true">
    for star in 1..40 {
      <circle
        class="star"
        cx={star * 283 % 1150}
        cy={star * star * 37 % 110 + 6}
        r={0.7 + F64(star % 3) * 0.4}
      />
    }
    <path class="moon" d="M104 22a22 22 0 1 0 20 34a19 19 0 0 1 -20 -34z"/>
    <path class="far-hills" d="M0 190Q140 130 300 180T620 170T930 165T1150 160V240H0z"/>
    <path class="near-hills" d="M0 215Q200 175 420 210T820 205T1150 195V240H0z"/>
    <rect class="sidewalk" y={ground} width={street_width} height="28"/>
    <rect class="sidewalk-edge" y={ground} width={street_width} height="4"/>
  </g>
}

view PumpHouse() {
  <g class="pump">
    <path class="brick-dark" d="M-36 0V-136h-4v-9h26v9h-4V0z"/>
    <path class="brick" d="M-42 0V-70a40 30 0 0 1 80 0V0z"/>
    <circle class="porthole" cy="-48" cx="-2" r="29"/>
    <g class="flywheel">
      <circle cy="-48" cx="-2" r="21"/>
      <path d="M-23 -48h42M-2 -69v42M-17 -63l30 30M13 -63l-30 30"/>
    </g>
    <text y="21">"Pump"</text>
  </g>
}
