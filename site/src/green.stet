// The village green, with the works turning on it.
import ./picture/donkey { Donkey, Track }
import ./picture/scenery { Scenery }
import ./picture/teeth { Spin }
import ./picture/wheels { Cog, Flywheel, GreatCog, move_to }
import ./rules/village { Machine }
import ./rules/wheel { great_wheel }
import ./sites { Footing, House }
import ./state

pub view Green() {
  <svg
    class="green"
    viewBox="0 0 {village.width} {village.height}"
    role="img"
    aria-label="The village green"
  >
    <Scenery/>
    <g transform={move_to(great_wheel.at)}><Track beat={state.beat}/></g>
    for machine in Machine.all { <Footing machine={machine}/> }
    <Gearing/>
    for machine in Machine.all { <House machine={machine}/> }
    <g transform={move_to(great_wheel.at)}>
      <Donkey laps={state.laps} is_resting={state.is_resting} is_straining={state.is_overloaded}/>
    </g>
  </svg>
}

view Gearing() {
  live spins = teeth.spins(state.works.train).sorted_by(spin => Int(spin.wheel.material))

  for spin in @spins key spin.wheel {
    <Turning spin={spin}>
      if spin.wheel == great_wheel {
        <GreatCog wheel={spin.wheel}/>
      } else {
        <Cog wheel={spin.wheel}/>
      }
    </Turning>
  }
  for at in state.works.plan.flywheels key at {
    spin = @spins.first_where(other => other.wheel.at == at) else continue
    <Turning spin={spin}><Flywheel/></Turning>
  }
}

view Turning(spin: Spin, children: view()) {
  <g
    class="part"
    class.still={spin.rate == 0.0}
    transform="{move_to(spin.wheel.at)} rotate({spin.angle(state.laps).to_fixed(2)})"
  >
    children()
  </g>
}
