// The keyboard's focus in the step grid. Tab stops at one step and one switch, and the arrow keys
// go from there to the others.
import ../rules/mixer { Switch }
import ../rules/score { Site, Step }
import ../state/sheet
import ../state/studio
import ./arrows

// A row is a site's, or with none, it's the steps' numbers.
type Row = Site?

// A button that the arrow keys can reach.
pub type Spot = step(Row, Step) | switch(Site, Switch)

pub fn Spot.id(self) -> HtmlName {
  match self {
    :step(none, step) => "number-{step}"
    :step(some(site), step) => "cell-{site}-{step}"
    :switch(site, switch) => "switch-{site}-{switch.name}"
  }
}

live rows: List<Row> = [none] + studio.music.score.outlets.map(it => some(it.site))
live first_site = studio.music.score.outlets.first()?.site
live last_step = studio.music.length(sheet.section).steps - 1

// Where the focus last was. Its row or its step may have gone since.
var focused_row: Row = 1
var focused_step: Step = 0
var focused_switch = Switch.mute

live stop_row = if @rows.has(@focused_row) { @focused_row } else { @first_site }

pub live step_stop = Spot.step(@stop_row, min(@focused_step, @last_step))

// The switches' stop is in the same row, so they're one key away from any step.
pub live switch_stop: Spot? =
  (@stop_row else @first_site).map(site => Spot.switch(site, @focused_switch))

pub fn remember(focused: Spot) {
  @focused_row = focused.row()
  match focused {
    :step(_, step) => @focused_step = step
    :switch(_, switch) => @focused_switch = switch
  }
}

pub fn steer(event: KeyEvent, from: Spot) {
  (across, down) = arrows.direction(event.key) else return
  event.prevent_default()
  target = neighbor(from, across, down) else return
  Window.focus(target.id())
  Window.scroll_into_view(target.id())
}

fn Spot.row(self) -> Row {
  match self {
    :step(row, _) => row
    :switch(site, _) => site
  }
}

// The arrows never go between the steps and the switches.
fn neighbor(from: Spot, across: Int, down: Int) -> Spot? {
  row = try @rows.get((try @rows.find(from.row())) + down)
  match from {
    :step(_, step) => Spot.step(row, (step + across).clamp(0, @last_step))
    :switch(_, switch) => Spot.switch(try row, try Switch.all.get(Int(switch) + across))
  }
}
