// The village green, with the works turning on it.
import extra/zoomable { Zoom, Zoomable }
import ./ghost { Ghost, Guides }
import ./hand
import ./picture/donkey { Donkey, Track }
import ./picture/festival { Fireworks }
import ./picture/landmarks
import ./picture/scenery { Landmarks, Scenery }
import ./picture/teeth { Spin }
import ./picture/villagers { Bunting }
import ./picture/wheels { Cog, Flywheel, GreatCog, move_to }
import ./rules/village { Machine }
import ./rules/wheel { Point, great_wheel }
import ./sites { Footing, House }
import ./state
import ./turning

pub view Green() {
  var zoom = Zoom()
  var zoom_at_press = Zoom()

  fn begin_press(event: PointerEvent) {
    @zoom_at_press = @zoom
    hand.begin_press(event)
  }

  fn click(event: PointerEvent) {
    // Two quick clicks with a tool in hand aren't a request to zoom.
    if hand.tool != :look { @zoom = @zoom_at_press }
    hand.click(point_of(event))
  }

  <Zoomable label="Map" most={4.0} zoom={edit @zoom}>
    <div role="application" aria-label="The village green" tabindex="0" on.keydown={steer(event)}>
      <svg
        class="green"
        class.zoomed={@zoom.scale >= 2.0}
        viewBox="0 0 {village.width} {village.height}"
        role="presentation"
        on.pointermove={hand.aim_at(point_of(event))}
        on.pointerleave={hand.stop_aiming()}
        on.pointerdown={begin_press(event)}
        on.click={click(event)}
      >
        <Layers/>
      </svg>
    </div>
  </Zoomable>
}

view Layers() {
  live standing = landmarks.standing(state.works.plan, state.rank)

  <Scenery rank={state.rank}/>
  <g transform={move_to(great_wheel.at)}><Track beat={state.beat}/></g>
  for machine in Machine.all { <Footing machine={machine}/> }
  <Gearing/>
  if state.has_flags { <Bunting/> }
  <Landmarks landmarks={@standing}/>
  for machine in Machine.all { <House machine={machine}/> }
  <g transform={move_to(great_wheel.at)}>
    <Donkey
      laps={turning.laps}
      is_resting={state.is_resting}
      is_straining={state.is_overloaded}
      is_crowned={state.rank == :city}
    />
  </g>

  // They hold off while there's building to be done.
  if state.rank == :city and state.has_flags and hand.tool == :look {
    <Fireworks
      places={[(240, 90), (900, 290), (600, 70), (1110, 90), (130, 440), (780, 90)]}
      size={1.3}
    />
  }
  if hand.lifted is some(at) { <circle class="lifted" transform={move_to(at)} r="40"/> }
  if hand.tool != :look { <Guides/> }
  <Ghost/>
}

fn point_of(event: PointerEvent) -> Point {
  scale = F64(village.width) / event.width
  Point.near(event.x * scale, event.y * scale)
}

fn steer(event: KeyEvent) {
  step = if event.shift { 4 } else { 20 }
  match event.key {
    "ArrowLeft" => hand.move_aim(-step, 0)
    "ArrowRight" => hand.move_aim(step, 0)
    "ArrowUp" => hand.move_aim(0, -step)
    "ArrowDown" => hand.move_aim(0, step)
    "Enter" | " " => hand.take_offer()
    else => return
  }

  event.prevent_default()
}

view Gearing() {
  live spins = teeth.spins(state.works.train).sorted_by(spin => Int(spin.wheel.material))

  for spin in @spins key spin.wheel {
    <Turning spin={spin}>
      if spin.wheel == great_wheel {
        <GreatCog wheel={spin.wheel}/>
      } else {
        <Cog wheel={spin.wheel}/>
      }
    </Turning>
  }
  for at in state.works.plan.flywheels key at {
    spin = @spins.first_where(other => other.wheel.at == at) else continue
    <Turning spin={spin}><Flywheel/></Turning>
  }
}

view Turning(spin: Spin, children: view()) {
  <g
    class="part"
    class.still={spin.rate == 0.0}
    transform="{move_to(spin.wheel.at)} rotate({spin.angle(turning.laps).to_fixed(2)})"
  >
    children()
  </g>
}
