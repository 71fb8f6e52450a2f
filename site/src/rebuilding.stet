// The offers to rebuild each machine a grade higher, or to sell it back a grade.
import ./couplings { Price }
import ./rules/grade { Grade }
import ./rules/village { Machine }
import ./state
import ./wording

pub view Offers() {
  <ul class="machines">
    for machine in Machine.all { <Offer machine={machine}/> }
  </ul>
}

view Offer(machine: Machine) {
  live grade = state.works.plan.grade(machine)

  // A grand machine has no grade to come, so it shows its own figures.
  live shown = @grade.above() else @grade
  live figures = @shown.figures(machine)

  <li class="offer {machine.name}" tabindex="-1">
    <header>
      <h3>{wording.machine_title(machine, @grade)}</h3>
      if @grade.above() is some(next) { <Rebuild machine={machine} from={@grade} to={next}/> }
    </header>
    <small class="figures">
      "{@shown.title}: {@figures.takings.with_commas()} a minute at {wording.aim(@figures)}."
    </small>
    <small class="demands">
      "{@figures.strain}% of his pull, {@figures.beats.with_noun("beat", "beats")} a lap."
    </small>
    if @grade.below() is some(last) {
      <button
        class="link"
        aria-label="Sell the {machine.noun()} back to {last.name}"
        on.click={state.make(:regrade(machine, last))}
      >
        "Sell back for {(@grade.price(machine) - last.price(machine)).with_commas()}"
      </button>
    }
  </li>
}

view Rebuild(machine: Machine, from: Grade, to: Grade) {
  live missing = state.rank.missing_for(state.works.plan.after(:regrade(machine, to)))

  if @missing is some(rank) {
    <small class="locked">"{to.title} needs {wording.charter(rank)}"</small>
  } else {
    <button
      class="small"
      aria-label="Rebuild the {machine.noun()} {to.name}"
      on.click={state.make(:regrade(machine, to))}
    >
      "Rebuild {to.name}"<Price coins={to.price(machine) - from.price(machine)}/>
    </button>
  }
}
