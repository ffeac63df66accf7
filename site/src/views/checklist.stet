// What a job asks for, and how much of that has been done.
import icons { Icon }
import ../rules/jobs { Goal, pipe_price, rounds_judged, tank_price }
import ../rules/names
import ../state/studio

// This plays several rounds, so it waits for a drag to end.
live checks = jobs.inspect(studio.kept, studio.street.original(), studio.street.goals())

fn wording(goal: Goal) -> Text {
  match goal {
    :steady_from(1) => "No note is starved or dry"
    :steady_from(first) => "The melody is steady, from {names.site(first)} on"
    :swoons_through(_) => "The chord starves just when the hydrant opens"
    :hydrants_get(least) => "Each hydrant gets at least {names.liters(least)}"
    :costs_at_most(budget) => "Spend at most {budget} coins (now {jobs.cost(studio.music)})"
    :same_tune => "Leave the tune as it's written"
  }
}

pub view Checklist() {
  if @checks.is_empty() { return }

  <ul class="checklist">
    for at, check in @checks key at {
      <li class.met={check.is_met}>
        <Icon name={if check.is_met { icons.circle_check } else { icons.circle }}/>
        <span class="sr-only">
          if check.is_met { "Done: " } else { "To do: " }
        </span>
        <span class="goal">{wording(check.goal)}</span>
      </li>
    }
  </ul>
  <div role="status">
    if @checks.all(check => check.is_met) {
      <p class="finished"><Icon name={icons.party_popper}/>"Job done! The street thanks you."</p>
    } else {
      <p class="muted prices">
        "Narrow pipe costs {pipe_price(:narrow)} coin a length, wide main {pipe_price(:wide)}, "
        "and a tank {tank_price}. Digging up refunds in full. It all has to hold {rounds_judged} "
        "times round the loop."
      </p>
    }
  </div>
}
