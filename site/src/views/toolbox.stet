// The tools for working on the mains.
import icons { Icon }
import ../rules/mains { column_count }
import ../rules/names
import ../rules/piece { House }
import ../state/studio
import ../state/tools { Tool }

pub view Toolbox() {
  <div class="row toolbox">
    <div class="segmented" role="group" aria-label="Tool">
      for tool in Tool.all {
        <button aria-pressed={tools.in_hand == tool} on.click={tools.pick_up(tool)}>
          if tool == :dig {
            <Icon name={icons.shovel}/>
          } else {
            <span class="sample sample-{tool.name}"></span>
          }
          {tool.label}
        </button>
      }
    </div>
    <TankChooser/>
    <p class="muted hint">
      "Drag between the pegs. Click a house or a curb to fit it out."
      <span class="narrow-only">" Swipe the sky to see the rest of the street."</span>
    </p>
  </div>
}

view TankChooser() {
  chosen: Int = studio.music.tank else 0

  <select
    aria-label="Rooftop tank"
    value={chosen}
    on.change={studio.change(it => it.tank = House.of(value))}
  >
    <option value="0">"No rooftop tank"</option>
    for house in 2..column_count by 2 {
      <option value={house}>"Tank on {names.site(house)}"</option>
    }
  </select>
}
