// The list of lengths. It's for the grid's section, but while it's open the grid turns without it.
import browser
import ../rules/piece { Length }
import ../state/sheet
import ../state/studio

// No event says that a list has closed. If a browser is too old to be asked, the list is taken to
// be open for as long as it has the focus.
fn is_open() -> Bool {
  focused = document.active_element else return false
  focused.id == "length" and (focused.matches(":open") catch _ { true })
}

pub view LengthChooser() {
  var section = sheet.section

  task follow_the_grid {
    restart on sheet.section

    while is_open() { _ = await Window.next_frame() }
    @section = sheet.section
  }

  <select
    id="length"
    aria-label="Length"
    value={studio.music.length(@section)}
    // Either of these may be about to open it afresh.
    on.mousedown={@section = sheet.section}
    on.keydown={@section = sheet.section}
    on.change={
      resized = @section
      studio.change(it => it.resize(resized, value))
    }
  >
    for length in Length.all { <option value={length.name}>{length.label}</option> }
  </select>
}
