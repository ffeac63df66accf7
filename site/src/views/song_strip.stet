// The song's places in their order, and the controls that arrange them.
import icons { Icon }
import extra/sortable { Sortable }
import widgets/menus
import ../rules/forecast { Outlook }
import ../rules/names
import ../rules/score { Section }
import ../rules/song { Place }
import ../state/arranging
import ../state/forecaster
import ../state/player
import ../state/playhead
import ../state/presses
import ../state/studio

live places = studio.music.song.places

fn name_of(place: Place) -> Text {
  "place {(@places.find(place) else @places.size) + 1}, {place.section.label}"
}

pub view SongStrip() {
  <div class="song" class.behind={forecaster.is_behind}>
    <div class="row controls">
      <h2>"Song"</h2>
      <button
        class="small repeat"
        aria-pressed={player.is_repeating}
        data-tip="Play the playhead's place over and over"
        on.click={player.set_repeating(not player.is_repeating)}
      >
        <Icon name={icons.repeat_1}/>"Repeat"
      </button>
      <AddMenu/>
      <CopyForm/>
      <span class="muted catching-up">
        if forecaster.is_behind { "Catching up…" }
      </span>
    </div>
    <Sortable
      class="places"
      items={@places}
      id={place => place.id}
      name={place => name_of(place)}
      label="The song's places"
      flow={:across}
      tabindex="-1"
      aria-busy={forecaster.is_behind}
      on.move={arranging.move(value.from.index, value.to.index)}
    >
      view row(place) { <PlaceCard place={place}/> }
    </Sortable>
  </div>
}

// A finger that rested on a card would lift it, and a swipe would then rearrange the song. So a
// finger drags a place only by its dots.
fn leave_to_scroll(event: PointerEvent) {
  if presses.may_scroll(event) { event.stop_propagation() }
}

view PlaceCard(place: Place) {
  at = @places.find(place) else return
  outlook = if at == playhead.place_index {
    forecaster.playhead_outlook
  } else {
    forecaster.known.last_known(place)
  }

  <button
    class="plain place"
    aria-label="Pick {name_of(place)}"
    aria-describedby="figures-{place.id}"
    aria-current={at == playhead.place_index}
    on.pointerdown={leave_to_scroll(event)}
    on.click={player.pick_place(at)}
  >
    <b class="section-name">{place.section.label}</b>
    <span id="figures-{place.id}" class="figures">
      if outlook is some(found) { <Figures outlook={found}/> }
    </span>
  </button>
  <button
    class="ghost icon remove"
    aria-label="Remove {name_of(place)}"
    on.pointerdown={leave_to_scroll(event)}
    on.click={arranging.remove(place.id)}
  >
    <Icon name={icons.x}/>
  </button>
}

view Figures(outlook: Outlook) {
  <span class="liters">
    if studio.music.tank is none { "no tank" } else { {names.liters(outlook.tank_before)} }
  </span>
  " "
  <span class="trouble">
    <span class.starved={outlook.tally.starved > 0}>"{outlook.tally.starved} starved"</span>
    ", "
    <span class.dry={outlook.tally.dry > 0}>"{outlook.tally.dry} dry"</span>
  </span>
}

view AddMenu() {
  <menus.Menu class="small">
    view label() { <Icon name={icons.plus}/>"Add a place" }
    for section in Section.all {
      <menus.MenuItem on.click={arranging.add(section)}>{section.label}</menus.MenuItem>
    }
  </menus.Menu>
}

// This names both sections, since the grid may turn while it's open.
view CopyForm() {
  var from = Section.verse
  var to = Section.chorus

  fn make_copy() {
    (source, target) = (@from, @to)
    studio.change(it => it.copy_section(source, target))
    menus.close_popover()
  }

  <menus.Popover class="small" popup_label="Copy one section over another">
    view label() { <Icon name={icons.files}/>"Copy a section" }
    <div class="stack">
      <label>"Copy the" <select value={edit @from}><SectionOptions/></select></label>
      <label>"Over the" <select value={edit @to}><SectionOptions/></select></label>
      <button class="primary" disabled={@from == @to} on.click={make_copy()}>
        "Replace the {@to.label}"
      </button>
    </div>
  </menus.Popover>
}

view SectionOptions() {
  for section in Section.all { <option value={section.name}>{section.label}</option> }
}
