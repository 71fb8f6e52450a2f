// Each machine's place on the green: its shaft's footing, its belt, its house and its sign.
import ./picture/colors { shade }
import ./picture/machines { Drawing }
import ./picture/villagers { Villager }
import ./picture/wheels { move_to }
import ./rules/village { Machine }
import ./state
import ./turning
import ./wording

// This goes under the wheels.
pub view Footing(machine: Machine) {
  (post, house) = (village.post(machine), village.house(machine))
  belt = "M{post.x} {post.y}L{house.x} {house.y + 16}"

  <path d={belt} stroke="#6b4a2b" stroke-width="8"/>
  <path d={belt} class="belt" stroke-dashoffset={turning.turns_of(machine).floor_mod(1.0) * -96.0}/>
  <g transform={move_to(post)}>
    <circle r="15" fill="#d8d3c6"/>
    <rect x="-4" y="-4" width="8" height="8" fill={shade}/>
    if machine == :mill and state.next_step.is_first_step(state.works) {
      <circle class="beacon" r="19"/>
    }
    if not state.works.plan.has_shaft(post) {
      <text class="caption shaft-price" class.left={post.x < house.x} y="38">
        "Shaft, {wording.coins(machine.shaft_price)}"
      </text>
    }
  </g>
}

pub view House(machine: Machine) {
  <g
    class="house"
    class.idle={not state.works.drives(machine)}
    transform={move_to(village.house(machine))}
  >
    <Drawing
      machine={machine}
      grade={state.works.plan.grade(machine)}
      turns={turning.turns_of(machine)}
    />
    if state.works.drives(machine) { <Queue machine={machine}/> }
    <Sign machine={machine}/>
    if state.speed_of(machine) > 0 {
      <circle class="takings" cx="42" cy="-66" r="8"/>
    }
  </g>
}

const house_foot = 42
const large_sign_height = 78

// The style sheet shows one of these two, by how large the green is on the screen.
view Sign(machine: Machine) {
  live speed = "{state.works.figures(machine).best_rpm} rpm"

  // Between the loom and the edge of the green, there's room for only one line.
  has_room = village.house(machine).y + house_foot + large_sign_height <= village.height

  <g class="small-sign">
    <rect class="sign" x="-76" y="50" width="152" height="25" rx="6"/>
    <text class="sign-words" y="68">"{machine.title} · {@speed}"</text>
  </g>
  <g class="large-sign" transform="translate(0 {house_foot})">
    if has_room {
      <rect class="sign" x="-90" width="180" height={large_sign_height} rx="12"/>
      <text y="33">{machine.title}</text>
      <text y="68">{@speed}</text>
    } else {
      <rect class="sign" x="-135" width="270" height="46" rx="12"/>
      <text y="34">"{machine.title} · {@speed}"</text>
    }
  </g>
}

// Customers line up on the side away from the wheels, and more come as the orders pile up.
view Queue(machine: Machine) {
  live length = 1 + state.workshop.backlog(machine) / 40

  side = if village.post(machine).x < village.house(machine).x { 1 } else { -1 }

  for place in 0..@length {
    <g transform="translate({side * (78 + place * 16)} {42 + place * 7})">
      <Villager kind={Int(machine) * 3 + place}/>
    </g>
  }
}
