import ./samples { brass, oak }

fn speeds(wheels: [Wheel]) -> List<Text> {
  train = Train(wheels)
  List.filled_by(wheels.size, index => match train.ratio(index) {
    some(ratio) => if ratio.is_reversed { "{ratio.label()} back" } else { ratio.label() }
    none => "still"
  })
}

test "a small wheel turns faster, and the other way" {
  expect speeds([oak(60, 0, 0), oak(20, 160, 0), oak(48, 296, 0)]) == ["×1", "×3 back", "×5/4"]
}

test "two wheels on one shaft multiply the ratios" {
  wheels = [oak(60, 0, 0), oak(20, 160, 0), brass(48, 160, 0), brass(12, 280, 0)]
  expect speeds(wheels) == ["×1", "×3 back", "×3 back", "×12"]
}

test "a wheel is still if it's out of reach, or of the other material" {
  expect speeds([oak(60, 0, 0), oak(20, 162, 0), brass(20, 0, 160)]) == ["×1", "still", "still"]
}

test "three wheels in a ring jam, even if nothing drives them" {
  ring = [oak(20, 0, 0), oak(20, 80, 0), oak(20, 40, 69)]
  expect Train(ring) fails Fault.jammed
  expect Train([oak(60, 900, 900)] + ring) fails Fault.jammed
}

test "four wheels in a ring turn" {
  ring = [oak(20, 0, 0), oak(20, 80, 0), oak(20, 80, 80), oak(20, 0, 80)]
  expect speeds(ring) == ["×1", "×1 back", "×1", "×1 back"]
}

test "two shafts jam if they're joined at two different ratios" {
  pair = [oak(20, 0, 0), oak(12, 64, 0)]
  expect Train(pair + [brass(24, 0, 0), brass(8, 64, 0)]) fails Fault.jammed
  expect speeds(pair + [brass(20, 0, 0), brass(12, 64, 0)]).last() == "×5/3 back"
}

test "a ratio that can't be kept exact is refused" {
  var wheels = List<Wheel>()
  for stage in 0..6 {
    x = stage * 208
    wheels.extend([oak(8, x, 0), oak(48, x + 112, 0), brass(8, x + 112, 0), brass(40, x + 208, 0)])
  }

  expect Train(wheels) fails Fault.too_intricate
}

// On this lattice of triangles, neighbors mesh if they have 40 teeth in all, so loops are common.
type Third = Int where 0 <= it <= 2
data Peg { column: Third, is_lower: Bool, size: Third, is_brass: Bool }

fn Peg.wheel(self) -> Wheel {
  (x, y) = if @is_lower { (@column * 80 + 40, 69) } else { (@column * 80, 0) }
  if @is_brass { brass(10 + @size * 10, x, y) } else { oak(10 + @size * 10, x, y) }
}

// Turns one wheel by hand, and pushes on every contact over and over. It's none if any wheel is
// pushed at two speeds.
fn model_speeds(wheels: [Wheel], turned: Int) -> List<F64>? {
  var found = List.filled(wheels.size, 0.0)
  found[turned] = 1.0
  for _ in 0..=wheels.size {
    for i, a in wheels {
      for j, b in wheels {
        if found[i] == 0.0 or not (a.at == b.at or a.meshes_with(b)) { continue }
        pushed = if a.at == b.at { found[i] } else { -found[i] * F64(a.teeth) / F64(b.teeth) }
        if found[j] != 0.0 and (found[j] - pushed).abs() > 1e-9 { return none }
        found[j] = pushed
      }
    }
  }

  found
}

test "speeds and refusals match a slow model" (first: Peg, others: List<Peg>) {
  wheels = ([first] + others[..min(others.size, 9)]).map(peg => peg.wheel())
  for turned in 0..wheels.size {
    if model_speeds(wheels, turned) is none {
      expect Train(wheels) fails Fault.jammed
      return
    }
  }

  train = Train(wheels)
  for index, expected in model_speeds(wheels, 0) else [] {
    speed = match train.ratio(index) {
      some(ratio) => F64(ratio.turns) / F64(if ratio.is_reversed { -ratio.per } else { ratio.per })
      none => 0.0
    }

    expect (speed - expected).abs() < 1e-9
  }
}
