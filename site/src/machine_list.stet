// A row for each machine, with its speed, its takings and its coupling.
import ./couplings { CouplingControls }
import ./gauges { BeatChart }
import ./rules/reading
import ./rules/village { Machine }
import ./state
import ./wording

pub view MachineList() {
  <BeatChart/>
  <ul class="machines">
    for machine in Machine.all { <MachineRow machine={machine}/> }
  </ul>
}

view MachineRow(machine: Machine) {
  live figures = state.works.figures(machine)
  live title = wording.machine_title(machine, state.works.plan.grade(machine))

  <li class="machine {machine.name}">
    if state.works.ratio_of(machine) is some(ratio) {
      <header>
        <h3>{@title}" "<small>{ratio.label()}</small></h3>
        <p class="income">
          <strong>{state.forecast.income_of(machine).with_commas()}</strong>
          " of {@figures.takings.with_commas()} a minute"
        </p>
      </header>
      <SpeedDial machine={machine} speed={ratio.scale(state.workshop.drive.pace)}/>
    } else {
      <header>
        <h3 class="unconnected">{@title}</h3>
        <p class="income">"up to {@figures.takings.with_commas()} a minute"</p>
      </header>
      <small class="wants">
        "Best at {wording.aim(@figures)}. Takes {@figures.strain}% of his pull."
      </small>
    }
    // A clutch stays on a machine that's been disconnected, and can still be sold.
    if state.works.drives(machine) or state.works.plan.coupling(machine) != :fixed {
      <CouplingControls machine={machine}/>
    }
  </li>
}

view SpeedDial(machine: Machine, speed: Int) {
  // The dial runs from half the best speed to double it.
  live share = (F64(speed) / F64(state.works.figures(machine).best_speed())).clamp(0.5, 2.0)
  live verdict = reading.for_machine(machine, state.works, state.workshop)

  <div class="speed">
    <div class="dial"><div class="needle" style.left="{50.0 + 50.0 * @share.log2()}%"></div></div>
    <small>"{wording.rpm(speed)}, "<span class="verdict">{@verdict.words}</span></small>
  </div>
}
