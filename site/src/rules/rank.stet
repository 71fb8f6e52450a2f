// The town's rank, which each charter raises, and the grades that it allows.
import json { Json }
import ./grade { Grade }
import ./plan { Plan }
import ./village { Machine }

pub table Rank | title: Str    | charters: Int | top_grade: Grade {
  village      | "Village"     | 0             | :plain
  market_town  | "Market town" | 1             | :fine
  borough      | "Borough"     | 2             | :grand
  city         | "City"        | 3             | :grand
}

pub fn Rank.next(self) -> Rank? { Rank.all.get(@charters + 1) }

// The lowest rank that allows a grade.
pub table needed_for(grade: Grade) -> Rank {
  :plain => :village
  :fine  => :market_town
  :grand => :borough
}

// The first charter allows fine machines, and the second grand ones.
pub spec fn Rank.allows(self, plan: Plan) -> Bool {
  every machine: Machine {
    match plan.grades.get(machine) {
      none | some(:plain) => true
      some(:fine) => self != :village
      some(:grand) => self == :borough or self == :city
    }
  }
}

// The rank that's needed by one of the plan's machines, if the town is still below it.
pub fn Rank.missing_for(self, plan: Plan) -> Rank? {
  claim (result is none) == @allows(plan)

  machine = try Machine.all.first_where(it => plan.grade(it).steps > @top_grade.steps)
  needed_for(plan.grade(machine))
}

pub Rank is Json
