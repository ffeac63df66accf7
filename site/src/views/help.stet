// A page of explanation, and the button that opens it.
import icons { Icon }
import widgets/dialog
import widgets/shortcuts
import ../rules/beat { starved_below }
import ../rules/names
import ../rules/song { most_places }
import ../state/commands

pub view HelpButton() {
  var is_open = false

  <button
    class="ghost icon"
    aria-label="How it works"
    data-tip="How it works"
    on.click={@is_open = true}
  >
    <Icon name={icons.info}/>
  </button>
  if @is_open {
    <dialog.Dialog aria-label="How the organ works" on.close={@is_open = false}>
      <div class="stack">
        <div class="row">
          <h2>"How the organ works"</h2>
          <button class="end" on.click={@is_open = false}>"Close"</button>
        </div>
        <Explanation/>
        <shortcuts.Sheet commands={commands.all}/>
      </div>
    </dialog.Dialog>
  }
}

view Explanation() {
  <p>
    "Every open tap takes pressure from the rest, and a whistle with less pressure plays flatter "
    "and softer. Below {names.percent(starved_below)} it's " <b>"starved"</b> ", and turns orange. "
    "Click a step's number to see who's drawing the most water. 100¢ flat is one semitone."
  </p>
  <p>
    "A " <b>"wide main"</b> " loses far less pressure than a narrow pipe. A " <b>"loop"</b>
    " gives the water a second way round. The " <b>"tank"</b> " pours out when the pressure "
    "drops, and fills when the street is quiet."
  </p>
  <p>
    "Marks that touch make one held note. To repeat a note without a rest, choose " <b>"Strike"</b>
    " under the grid, and press a whistle's mark. It stops and speaks again, on the same water."
  </p>
  <p>
    "To pick out a part, use the switches by its row's name. " <b>"Mute"</b> " (M) leaves a row "
    "out. If any row has " <b>"Solo"</b> " (S) on, just the soloed rows are heard, muted or not. A "
    "row that's left out is dimmed, and still draws its water. The switches cover every section, "
    "and aren't saved, shared, recorded or undone."
  </p>
  <p>
    "A "
    <b>"song"</b>
    " is up to {most_places} places, each playing one of four sections. The strip "
    "over the grid shows the tank's liters as each place begins, and its starved and dry notes. "
    "Pick a place to go to it. The grid edits its section, wherever that's played, and "
    <b>"Copy a section"</b> " gives you a start on another. " <b>"Repeat"</b> " stays in one place "
    "while you work on it, and the tank carries on."
  </p>
  <p>
    "To move a place, drag it by its dots, or tap them and then where it should go. By the keys, "
    "press Enter on the dots, then the arrows, then Enter. Its × removes it, and its section "
    "keeps its marks."
  </p>
  <p>
    "On the grid, the arrow keys move and Enter marks or strikes a step, or looks at it if you're "
    "on its number. Shift+Tab goes from a step to its row's switches, where the arrows move and "
    "Enter turns one on or off. Among the pipes, hold Shift with an arrow key to use the tool. On "
    "a list, use the arrows, or open it with Alt and the down arrow."
  </p>
}
