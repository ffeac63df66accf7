// The tools for working on the mains.
import icons { Icon }
import ../state/strokes { Tool }

pub view Toolbox() {
  <div class="row toolbox">
    <div class="segmented" role="group" aria-label="Tool">
      for tool in Tool.all {
        <button aria-pressed={strokes.tool == tool} on.click={strokes.pick_up(tool)}>
          if tool == :dig {
            <Icon name={icons.shovel}/>
          } else {
            <span class="sample sample-{tool.name}"></span>
          }
          {tool.label}
        </button>
      }
    </div>
    <p class="muted hint">"Drag between the pegs. Click a house or a curb to fit it out."</p>
  </div>
}
