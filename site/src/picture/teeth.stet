// The geometry of drawn wheels: their outlines, and the angles at which their teeth interlock.
import ../rules/train { Train }
import ../rules/wheel { Wheel }

const tooth_height = 4.2

// A path round the teeth, with the first of them pointing right.
pub fn outline(wheel: Wheel) -> Text {
  (root, tip) = (F64(wheel.radius()) - tooth_height, F64(wheel.radius()) + tooth_height)
  var corners = List<Text>()
  for tooth in 0..wheel.teeth {
    for (offset, radius) in [(-0.3, root), (-0.15, tip), (0.15, tip), (0.3, root)] {
      corners.push(polar(radius, (F64(tooth) + offset) * 360.0 / F64(wheel.teeth)))
    }
  }

  "M{corners.join("L")}Z"
}

pub fn circle(radius: Int) -> Text {
  arc = "A{radius} {radius} 0 1 0"
  "M{radius} 0{arc} {-radius} 0{arc} {radius} 0Z"
}

pub fn spokes(count: Int, length: Int) -> Text {
  List.filled_by(count, spoke => "M0 0L{polar(F64(length), F64(spoke * 360 / count))}").join("")
}

fn polar(radius: F64, degrees: F64) -> Text {
  angle = degrees.to_radians()
  "{(radius * angle.cos()).to_fixed(1)} {(radius * angle.sin()).to_fixed(1)}"
}

// A wheel stands at `start` degrees before the donkey has moved, and turns `rate` more each lap.
pub data Spin { wheel: Wheel, start: F64, rate: F64 }

pub fn Spin.angle(self, laps: F64) -> F64 { (@start + @rate * laps).floor_mod(360.0) }

pub fn spins(train: Train) -> List<Spin> {
  var starts = Map<Wheel, F64>()
  for wheel in train.wheels { set_angle(wheel, 0.0, train.wheels, edit starts) }

  List.filled_by(train.wheels.size, index => {
    wheel = train.wheels[index]
    rate = match train.ratio(index) {
      some(ratio) => ratio.approximately() * if ratio.is_reversed { -360.0 } else { 360.0 }
      none => 0.0
    }

    Spin { wheel, start: starts.get(wheel) else panic("every wheel was set"), rate }
  })
}

// Sets a wheel's angle, and then turns each of its neighbors so that a gap meets each tooth.
fn set_angle(wheel: Wheel, angle: F64, wheels: [Wheel], edit starts: Map<Wheel, F64>) {
  if starts.has(wheel) { return }
  starts[wheel] = angle
  for next in wheels {
    if not wheel.meshes_with(next) { continue }
    toward = wheel.at.bearing_of(next.at).to_degrees()
    rolled = ((toward - angle) * F64(wheel.teeth) - 180.0) / F64(next.teeth)
    set_angle(next, toward + 180.0 + rolled, wheels, edit starts)
  }
}
