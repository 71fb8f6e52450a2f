// The village green, with the works turning on it.
import extra/zoomable { Zoom, Zoomable }
import ./hand
import ./picture/donkey { Donkey, Track }
import ./picture/festival { Fireworks }
import ./picture/landmarks
import ./picture/scenery { Landmarks, Scenery }
import ./picture/teeth { Spin }
import ./picture/villagers { Bunting }
import ./picture/wheels { Cog, Flywheel, GreatCog, move_to }
import ./rules/village { Machine }
import ./rules/wheel { Point, great_wheel }
import ./sites { Footing, House }
import ./state

// How things stood when the pointer came down. Not every browser's click says what made it.
data Press {
  zoom: Zoom = Zoom(),
  warning: Point? = none,
  is_finger: Bool = false,
  is_pen: Bool = false,
}

pub view Green() {
  var zoom = Zoom()
  var press = Press {}

  fn click(event: PointerEvent) {
    // Two quick clicks with a tool in hand aren't a request to zoom.
    if hand.tool != :look { @zoom = @press.zoom }

    // A pen that can't hover has aimed at nothing, and is like a finger.
    if @press.is_finger or (@press.is_pen and hand.aim is none) {
      hand.tap(point_of(event), @press.warning)
    } else {
      hand.click(point_of(event))
    }
  }

  <Zoomable label="Map" most={4.0} zoom={edit @zoom}>
    <div role="application" aria-label="The village green" tabindex="0" on.keydown={steer(event)}>
      <svg
        class="green"
        class.zoomed={@zoom.scale >= 2.0}
        viewBox="0 0 {village.width} {village.height}"
        role="presentation"
        on.pointermove={hand.aim_at(point_of(event))}
        on.pointerleave={hand.stop_aiming()}
        on.pointerdown={@press = Press {
          zoom: @zoom,
          warning: hand.warning,
          is_finger: event.touch,
          is_pen: event.pen,
        }}
        on.click={click(event)}
      >
        <Layers/>
      </svg>
    </div>
  </Zoomable>
}

view Layers() {
  live standing = landmarks.standing(state.works.plan, state.rank)

  <Scenery rank={state.rank}/>
  <g transform={move_to(great_wheel.at)}><Track beat={state.beat}/></g>
  for machine in Machine.all { <Footing machine={machine}/> }
  <Gearing/>
  if state.has_flags { <Bunting/> }
  <Landmarks landmarks={@standing}/>
  for machine in Machine.all { <House machine={machine}/> }
  <g transform={move_to(great_wheel.at)}>
    <Donkey
      laps={state.laps}
      is_resting={state.is_resting}
      is_straining={state.is_overloaded}
      is_crowned={state.rank == :city}
    />
  </g>

  // They hold off while there's building to be done.
  if state.rank == :city and state.has_flags and hand.tool == :look {
    <Fireworks
      places={[(240, 90), (900, 290), (600, 70), (1110, 90), (130, 440), (780, 90)]}
      size={1.3}
    />
  }
  if hand.lifted is some(at) { <circle class="lifted" transform={move_to(at)} r="40"/> }
  if hand.tool != :look { <Guides/> }
  <Ghost/>
}

fn point_of(event: PointerEvent) -> Point {
  scale = F64(village.width) / event.width
  Point.near(event.x * scale, event.y * scale)
}

fn steer(event: KeyEvent) {
  step = if event.shift { 4 } else { 20 }
  match event.key {
    "ArrowLeft" => hand.move_aim(-step, 0)
    "ArrowRight" => hand.move_aim(step, 0)
    "ArrowUp" => hand.move_aim(0, -step)
    "ArrowDown" => hand.move_aim(0, step)
    "Enter" | " " => hand.use_tool()
    else => return
  }

  event.prevent_default()
}

// While a tool is in hand, each shaft shows its ratio, and rings mark the gaps that can be bridged.
view Guides() {
  for at in state.works.plan.shafts() key at {
    ratio = state.works.ratio_at(at) else continue
    <text class="caption ratio" x={at.x} y={at.y + 5}>{ratio.label()}</text>
  }
  for index, at in hand.bridges key index { <circle class="bridge" cx={at.x} cy={at.y} r="10"/> }
}

// The part that a click would add or move, or a ring round the one that it would sell or lift.
view Ghost() {
  <g class="ghost-part" class.refused={hand.outlook is some(:refused(_))}>
    match hand.proposal {
      some(:add_wheel(wheel)) => <g transform={move_to(wheel.at)}>
        <Cog wheel={wheel}/>
        <circle class="halo" r={wheel.radius() + 7}/>
        if hand.outlook is some(:allowed(_, some(ratio))) {
          <text class="caption" y="5">{ratio.label()}</text>
        }
        if hand.outlook == some(:refused(:jammed)) { <text class="caption" y="5">"Jam!"</text> }
      </g>
      some(:add_flywheel(at)) => <g transform={move_to(at)}>
        <Flywheel/><circle class="halo" r="38"/>
      </g>
      some(:move_flywheel(from, to)) => {
        <path class="move-line" d="M{from.x} {from.y}L{to.x} {to.y}"/>
        <g transform={move_to(to)}>
          <Flywheel/>
          <circle class="halo" r="38"/>
          if hand.outlook is some(:allowed(_, some(ratio))) {
            <text class="caption" y="5">{ratio.label()}</text>
          }
        </g>
      }
      some(:remove_wheel(wheel)) => <circle
        class="halo sold"
        transform={move_to(wheel.at)}
        r={wheel.radius() + 7}
      />
      some(:remove_flywheel(at)) => <circle class="halo sold" transform={move_to(at)} r="38"/>
      _ if hand.liftable is some(at) => <circle class="halo" transform={move_to(at)} r="38"/>
      else => if hand.aim is some(at) { <circle class="halo" transform={move_to(at)} r="10"/> }
    }
  </g>
}

view Gearing() {
  live spins = teeth.spins(state.works.train).sorted_by(spin => Int(spin.wheel.material))

  for spin in @spins key spin.wheel {
    <Turning spin={spin}>
      if spin.wheel == great_wheel {
        <GreatCog wheel={spin.wheel}/>
      } else {
        <Cog wheel={spin.wheel}/>
      }
    </Turning>
  }
  for at in state.works.plan.flywheels key at {
    spin = @spins.first_where(other => other.wheel.at == at) else continue
    <Turning spin={spin}><Flywheel/></Turning>
  }
}

view Turning(spin: Spin, children: view()) {
  <g
    class="part"
    class.still={spin.rate == 0.0}
    transform="{move_to(spin.wheel.at)} rotate({spin.angle(state.laps).to_fixed(2)})"
  >
    children()
  </g>
}
