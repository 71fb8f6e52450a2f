// Whether there's room on the green for a set of wheels.
import ./village { Machine }
import ./wheel { Wheel, great_wheel }

pub type Obstacle = edge | donkey | house(Machine) | post(Machine) | wheel | shaft

// Wheels that don't mesh need this much between them, or the tips of their teeth would catch.
const tooth_clearance = 9
const shaft_spacing = 24

// No wheel may come nearer than this to the axle, or it would be in his way.
const donkey_clearance = 104

pub fn first_obstacle(wheels: [Wheel]) -> Obstacle? {
  for index, wheel in wheels {
    if obstacle(wheel, wheels[..index]) is some(found) { return found }
  }

  none
}

pub fn obstacle(wheel: Wheel, others: [Wheel]) -> Obstacle? {
  (at, radius) = (wheel.at, wheel.radius())
  if not (radius <= at.x <= village.width - radius) { return :edge }
  if not (radius <= at.y <= village.height - radius) { return :edge }
  if at.is_within(donkey_clearance + radius, great_wheel.at) { return :donkey }
  if clash(wheel, great_wheel) or others.any(other => clash(wheel, other)) { return :wheel }
  if others.any(other => other.at != at and other.at.is_within(shaft_spacing, at)) { return :shaft }

  for machine in Machine.all {
    // A machine's own wheel may reach in under its floor.
    if village.post(machine) == at { continue }
    if at.is_within(village.house_radius + radius, village.house(machine)) {
      return :house(machine)
    }

    if at.is_within(shaft_spacing, village.post(machine)) { return :post(machine) }
  }

  none
}

fn clash(a: Wheel, b: Wheel) -> Bool {
  a.material == b.material
    and a.at.is_within(a.radius() + b.radius() + tooth_clearance, b.at)
    and not a.meshes_with(b)
}
