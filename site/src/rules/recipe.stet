// The wheels that the millwright suggests for a fine or a grand machine.
import ./grade { Grade }
import ./ratio { Teeth }
import ./village { Machine }
import ./wheel { great_wheel }
import ./works { Works }

// The teeth that suit a machine. A stack is an oak wheel, a brass one on its shaft, and the brass
// one that this drives.
pub type Recipe = single(Teeth) | stack(Teeth, Teeth, Teeth)

// These are for the fine machine, and for the grand one. They're geared a little high, since a
// whole town slows him to about 4.2 rpm.
table recipes(machine: Machine) -> (Recipe, Recipe) {
  :mill     => (:single(8), :stack(12, 30, 8))
  :press    => (:stack(48, 15, 40), :single(20))
  :saw      => (:stack(12, 40, 8), :single(12))
  :loom     => (:stack(12, 40, 15), :single(30))
  :clock    => (:stack(48, 8, 15), :single(24))
  :forge    => (:single(20), :stack(12, 48, 15))
  :carousel => (:stack(40, 48, 40), :stack(48, 8, 40))
}

// A plain machine has a tip of its own instead.
pub fn for_grade(machine: Machine, grade: Grade) -> Recipe? {
  (fine, grand) = recipes(machine)
  match grade {
    :plain => none
    :fine => fine
    :grand => grand
  }
}

// Whether a machine has the ratio that its recipe gives, by whatever wheels and whichever way
// round.
pub fn is_met(works: Works, machine: Machine) -> Bool {
  ratio = works.ratio_of(machine) else return false
  recipe = for_grade(machine, works.plan.grade(machine)) else return false
  match recipe {
    :single(teeth) => ratio.turns * teeth == ratio.per * great_wheel.teeth
    :stack(oak, driver, driven) =>
      ratio.turns * oak * driven == ratio.per * great_wheel.teeth * driver
  }
}
