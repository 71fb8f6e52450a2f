// The millwright, who says what to try next.
import ./picture/villagers { Villager }
import ./rules/advice { Advice }
import ./rules/rank { Rank }
import ./rules/recipe
import ./rules/village { Machine }
import ./state
import ./wording

pub view Millwright() {
  live speech = speech_for(state.next_step)
  live detail = recipe_for(state.next_step) else @speech.1

  <div class="millwright" class.festive={state.has_flags}>
    <svg viewBox="-13 -37 26 26" aria-hidden="true"><Villager kind={0}/></svg>
    <p role="status"><strong>{@speech.0}</strong>" {@detail}"</p>
  </div>
}

// A headline, and a tip.
fn speech_for(advice: Advice) -> (Text, Text) {
  match advice {
    :begin => (
      "We have one donkey, and we'll never have two.",
      "Let's put him to work. Pick the 20-tooth oak wheel from the tray, and put it on the millstone's shaft.",
    )
    :bridge(machine) => ("Now bridge the gap to the {machine.noun()}.", bridging_tip(machine))
    :fit_cams => (
      "That's more than he can pull at once.",
      "Fit a machine with a clutch, and switch it out to spare him. Then add cams, and choose beats so that the machines take turns.",
    )
    :fit_flywheel => (
      "The hammer is too much for him alone.",
      "Give the forge a cam with one beat, and put a flywheel on a fast shaft to carry him through it.",
    )
    :keeps_resting => (
      "He keeps having to rest.",
      "Move work off the beats that go over the line, or gear a machine down, which makes it lighter.",
    )
    :too_few_beats(machine) => (
      "There's a queue at the {machine.noun()}.",
      "It needs its clutch in for {state.works.figures(machine).beats.with_noun("beat", "beats")} of each lap to keep up.",
    )
    :regear(machine) => (
      "The {machine.noun()} is well off its best speed.",
      "Fewer teeth on its shaft make it faster, and more make it slower. Every part sells for what it cost.",
    )
    :donkey_too_slow(machine) => (
      "The {machine.noun()}'s wheels are right, but the donkey is too slow on its beats.",
      "Move work off them, or off the beats just before.",
    )
    :donkey_too_quick(machine) => (
      "The {machine.noun()}'s wheels suit a busy donkey, but he's too quick on its beats.",
      "Move work onto them, or gear it down a little.",
    )
    :connect(machine) => ("Next, the {machine.noun()}.", connecting_tip(machine))
    :rebuild(machine, grade) => (
      "Next, a {grade.name} {machine.noun()}.",
      "It has four times the takings. Buy it in the Rebuild tab, and then gear it afresh for {wording.aim(grade.figures(machine))}.",
    )
    :celebrate => (praise(state.rank), after_flags())
  }
}

table praise(rank: Rank) -> Str {
  :village     => "A whole town on one axle!"
  :market_town => "Seven fine machines on one axle!"
  :borough     => "Seven grand machines on one axle!"
  :city        => "A whole City on one axle!"
}

fn after_flags() -> Text {
  next = state.rank.next() else {
    best = Machine.all.sum(machine => state.works.figures(machine).takings)
    return "The flags are out for him. How near can you tune it to {best.with_commas()} a minute?"
  }

  if state.judges.shortfalls.keys().first() is some(machine) {
    return "The {machine.noun()} fell short with the judges. Let a whole spell run, and if it does so again, tune it nearer its best speed."
  }

  "The flags are out for him. Now change nothing for five minutes, and the judges may grant {wording.charter(next)}."
}

table connecting_tip(machine: Machine) -> Str {
  :mill     => "The great wheel has 60 teeth, so a wheel of 20 turns three times as fast."
  :press    => "It likes to go slowly: 40 teeth to the great wheel's 60 makes ×3/2. The wheels in between don't change that."
  :saw      => "For ×10, stack wheels. Put a 40-tooth brass on the shaft of a 12-tooth oak, and have it drive a 20-tooth brass on the saw."
  :loom     => "It's light work. You can branch off any wheel that's turning, and fewer wheels mean less friction."
  :clock    => "It has to crawl. Put the smallest brass on the shaft of the largest oak, and have it drive a large brass."
  :forge    => "Its hammer takes more than his whole pull, so save up for a clutch, a cam and a flywheel too."
  :carousel => "The children have waited long enough. Gear it down through brass, and find it two light beats."
}

fn bridging_tip(machine: Machine) -> Str {
  // These need stacked wheels, so their tips stay in sight.
  if machine is :saw | :clock | :carousel { return connecting_tip(machine) }
  "Blue rings show where the wheel in your hand would do it. If there are none, try a larger wheel, or two in a row."
}

// Advice on gearing a fine or a grand machine gives its recipe, in place of the tip.
fn recipe_for(advice: Advice) -> Text? {
  :bridge(machine) | :regear(machine) | :connect(machine) = advice else return none
  how = match try recipe.for_grade(machine, state.works.plan.grade(machine)) {
    :single(teeth) => "Try an oak of {teeth} teeth on its shaft, driven through oak alone."
    :stack(oak, driver, driven) =>
      "Try a brass of {driver} on the shaft of an oak of {oak}, driving a brass of {driven}."
  }

  figures = state.works.figures(machine)
  "It wants {figures.best_rpm} rpm, or a bit over {wording.best_ratio(figures)}. {how}"
}
