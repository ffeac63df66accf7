// What this street is about, and the menu of the others.
import icons { Icon }
import widgets/menus
import ../rules/shelf { Street }
import ../state/studio
import ../state/visits
import ./checklist { Checklist }

pub view StreetMenu() {
  <menus.Menu>
    view label() {
      <Icon name={icons.signpost}/>"Streets"<Icon name={icons.chevron_down}/>
    }
    for street in Street.all if street != :shared or studio.has_received {
      <menus.RadioItem checked={street == studio.street} on.click={studio.visit(street)}>
        {street.title}
      </menus.RadioItem>
    }
  </menus.Menu>
}

pub view StreetCard() {
  <div class="street-card">
    <h2>{studio.street.title}</h2>
    <Story street={studio.street}/>
    <Checklist/>
    <div class="row buttons">
      <button class="ghost small" disabled={not studio.is_edited} on.click={visits.start_over()}>
        <Icon name={icons.rotate_ccw}/>"Start over"
      </button>
      <button class="small end" on.click={studio.visit(studio.street.next())}>
        "Next street"<Icon name={icons.arrow_right}/>
      </button>
    </div>
  </div>
}

view Story(street: Street) {
  match street {
    :swoon => {
      <p>
        "Every whistle here drinks from one pump. Press " <b>"Play"</b> ", and the chord swoons "
        "each time Hydrant B opens, while the melody stays safe on a main of its own."
      </p>
      <h3>"Things to try"</h3>
      <ul>
        <li>"Lay wide main from the pump to the hydrant, and the chord stands up."</li>
        <li>
          "Add a hydrant between No. 7 and No. 8, open it wide, and mark it under the melody."
        </li>
        <li>"Dig up a pipe, and hear who goes quiet."</li>
      </ul>
    }
    :waltz => {
      <p>
        "One narrow pipe feeds this whole street. The tank on No. 6 holds the melody up while the "
        "hydrant splashes, and fills again before the next bar."
      </p>
      <h3>"Things to try"</h3>
      <ul>
        <li>"Take the tank away, and the melody sags too."</li>
        <li>"Then rescue it with a loop of wide main, from the pump to the far end."</li>
      </ul>
    }
    :last_drop => {
      <p>
        "This lullaby has been cut off from the pump, and has only the tank on No. 5. It plays "
        "until the water runs out. " <b>"Rewind"</b> " fills the tank again."
      </p>
      <h3>"Things to try"</h3>
      <ul><li>"Let it run dry, and then mend the gap while it's still playing."</li></ul>
    }
    :joy => {
      <p>
        "This is a whole song, the Ode to Joy. The full band drinks more than the pump can send, "
        "so the tank runs low, and each quiet Bridge fills it up again. The strip shows it coming."
      </p>
      <h3>"Things to try"</h3>
      <ul>
        <li>"Remove the first Bridge, and the next Chorus has nothing to draw on."</li>
        <li>"Pick a Chorus, turn " <b>"Repeat"</b> " on, and lay pipe until it holds up."</li>
      </ul>
    }
    :empty => {
      <p>"This street is yours to build."</p>
      <ol>
        <li>"Click a house to give it a whistle."</li>
        <li>"Drag a pipe from the pump's gauge to the gauge under that house."</li>
        <li>"Mark some steps on the grid, and press " <b>"Play"</b> "."</li>
        <li>"Click a + between the houses for a hydrant, and mark it on the downbeat."</li>
      </ol>
    }
    :shared => <p>
      "This street came in a link. Press "
      <b>"Play"</b>
      " to hear it, and change whatever you like."
    </p>
    :dry_end => <p>
      "The pipe gives out halfway through Frère Jacques. Finish it, and then find where one length "
      "of wide main does the most good."
    </p>
    :wobble => <p>
      "The first three houses love to swoon, but the rest are getting seasick. Spare the melody "
      "without spoiling the fun."
    </p>
    :fire_drill => <p>
      "The fire brigade opens two hydrants at once, and even the pump can't keep up. No width of "
      "pipe will save this tune."
    </p>
  }
}
