// Works out how fast every wheel turns, and refuses wheels that would lock each other.
import ./ratio { Ratio, roll_together }
import ./wheel { Wheel }

pub type Fault = jammed | too_intricate

// A wheel's speed beside that of its `leader`, the first of the wheels that it's connected to.
pub data Motion { leader: Int, ratio: Ratio }

const driving = Motion { leader: 0, ratio: Ratio { turns: 1, per: 1, is_reversed: false } }

// No ratio is zero, so these claims also say that every wheel is free to turn, even in a loop that
// nothing drives yet.
pub type Train { pub readonly wheels: List<Wheel>, motions: List<Motion> }
  claim @motions.size == @wheels.size
  // Every speed is measured against the first wheel's.
  claim if @wheels.size > 0 { @motions[0] == driving }
  // Wheels on one shaft turn as one.
  claim every i, a in @wheels {
    every j, b in @wheels {
      if a.at == b.at { @motions[i] == @motions[j] }
    }
  }
  // Wheels that mesh turn opposite ways, tooth for tooth.
  claim every i, a in @wheels {
    every j, b in @wheels {
      if a.meshes_with(b) {
        @motions[i].leader == @motions[j].leader
          and teeth_passed(a, @motions[i].ratio) * @motions[j].ratio.per
            == -teeth_passed(b, @motions[j].ratio) * @motions[i].ratio.per
      }
    }
  }

// How many of a wheel's teeth go by, forward or back, in `ratio.per` turns of its leader.
spec fn teeth_passed(wheel: Wheel, ratio: Ratio) -> Int {
  if ratio.is_reversed { -ratio.turns * wheel.teeth } else { ratio.turns * wheel.teeth }
}

// The first of the wheels is the one that drives.
pub fn Train.new(wheels: [Wheel]) -> Train {
  claim if succeeds { result.wheels == wheels }

  motions = propose_motions(wheels)

  // Each wheel got its speed by one route. If another route disagrees, there's a loop that jams.
  for i, a in wheels {
    for j, b in wheels {
      if not agree(a, motions[i], b, motions[j]) { fail Fault.jammed }
    }
  }

  Train { wheels, motions }
}

// A wheel's speed beside the driving wheel's, or none if nothing connects them.
pub fn Train.ratio(self, index: Int) -> Ratio? {
  motion = @motions[index]
  if motion.leader == 0 { motion.ratio } else { none }
}

// The same rules hold for the speeds that a train gives out. A turning wheel turns all that it
// touches, so none that's connected to the first can stand still.
pub proof fn speeds_follow_the_teeth(train: Train, i: Int, j: Int) {
  require 0 <= i < train.wheels.size and 0 <= j < train.wheels.size

  claim train.ratio(0) == Ratio { turns: 1, per: 1, is_reversed: false }
  claim if train.wheels[i].at == train.wheels[j].at { train.ratio(i) == train.ratio(j) }
  claim if train.wheels[i].meshes_with(train.wheels[j]) and train.ratio(i) is some(a) {
    train.ratio(j) is some(b)
      and teeth_passed(train.wheels[i], a) * b.per == -teeth_passed(train.wheels[j], b) * a.per
  }
}

fn agree(a: Wheel, of_a: Motion, b: Wheel, of_b: Motion) -> Bool {
  if a.at == b.at and of_a != of_b { return false }
  if not a.meshes_with(b) { return true }
  of_a.leader == of_b.leader and roll_together(of_a.ratio, a.teeth, of_b.ratio, b.teeth)
}

fn propose_motions(wheels: [Wheel]) -> List<Motion> {
  claim if succeeds { result.size == wheels.size }
  claim if succeeds and wheels.size > 0 { result[0] == driving }

  var found = Map<Int, Motion>()
  for leader in 0..wheels.size {
    invariant if leader == 0 { found.is_empty() } else { found.get(0) == driving }

    if not found.has(leader) { spread(wheels, leader, edit found) }
  }

  List.filled_by(wheels.size, index => found.get(index) else panic("every wheel has a leader"))
}

// Turns the leader once, and follows that through all the wheels that it's connected to.
fn spread(wheels: [Wheel], leader: Int, edit found: Map<Int, Motion>) {
  claim if leader == 0 or old found.get(0) == driving { found.get(0) == driving }

  found[leader] = Motion { leader, ratio: Ratio {} }
  var waiting: List<(Wheel, Ratio)> = [(wheels[leader], Ratio {})]
  while waiting.pop() is some((driver, speed)) {
    for index, driven in wheels {
      if found.has(index) { continue }
      ratio = if driver.at == driven.at {
        speed
      } else if driver.meshes_with(driven) {
        speed.through(driver.teeth, driven.teeth) else fail Fault.too_intricate
      } else {
        continue
      }

      found[index] = Motion { leader, ratio }
      waiting.push((driven, ratio))
    }
  }
}
