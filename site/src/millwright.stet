// The millwright, who says what to try next.
import ./picture/villagers { Villager }
import ./rules/advice { Advice }
import ./rules/village { Machine }
import ./state

pub view Millwright() {
  live speech = speech_for(state.next_step)

  <div class="millwright" class.festive={state.next_step == :celebrate}>
    <svg viewBox="-13 -37 26 26" aria-hidden="true"><Villager kind={0}/></svg>
    <p role="status"><strong>{@speech.0}</strong>" {@speech.1}"</p>
  </div>
}

fn speech_for(advice: Advice) -> (Text, Text) {
  match advice {
    :begin => (
      "We have one donkey, and we'll never have two.",
      "Let's put him to work. Pick the 20-tooth oak wheel from the tray, and put it on the millstone's shaft.",
    )
    :bridge(machine) => (
      "Now bridge the gap to the {machine.noun()}.",
      // These need stacked wheels, so their recipe stays in sight.
      if machine is :saw | :clock | :carousel { tip(machine) } else { bridging_tip },
    )
    :fit_cams => (
      "That's more than he can pull at once.",
      "Fit a machine with a clutch, and switch it out to spare him. Then add cams, and choose beats so that the machines take turns.",
    )
    :fit_flywheel => (
      "The hammer is too much for him alone.",
      "Give the forge a cam with one beat, and put a flywheel on a fast shaft to carry him through it.",
    )
    :lighten => (
      "He keeps having to rest.",
      "Move work off the beats that go over the line, or gear a machine down, which makes it lighter.",
    )
    :give_beats(machine) => (
      "There's a queue at the {machine.noun()}.",
      "It needs its clutch in for {state.works.figures(machine).beats.with_noun("beat", "beats")} of each lap to keep up.",
    )
    :regear(machine) => (
      "The {machine.noun()} is well off its best speed.",
      "Fewer teeth on its shaft make it faster, and more make it slower. Every part sells for what it cost.",
    )
    :connect(machine) => ("Next, the {machine.noun()}.", tip(machine))
    :celebrate => (
      "A whole town on one axle!",
      "The flags are out for him. How near can you tune it to {Machine.all.sum(machine => state.works.figures(machine).takings).with_commas()} a minute?",
    )
  }
}

const bridging_tip = "Blue rings show where the wheel in your hand would do it. If there are none, try a larger wheel, or two in a row."

table tip(machine: Machine) -> Str {
  :mill     => "The great wheel has 60 teeth, so a wheel of 20 turns three times as fast."
  :press    => "It likes to go slowly: 40 teeth to the great wheel's 60 makes ×3/2. The wheels in between don't change that."
  :saw      => "For ×10, stack wheels. Put a 40-tooth brass on the shaft of a 12-tooth oak, and have it drive a 20-tooth brass on the saw."
  :loom     => "It's light work. You can branch off any wheel that's turning, and fewer wheels mean less friction."
  :clock    => "It has to crawl. Put the smallest brass on the shaft of the largest oak, and have it drive a large brass."
  :forge    => "Its hammer takes more than his whole pull, so save up for a clutch, a cam and a flywheel too."
  :carousel => "The children have waited long enough. Gear it down through brass, and find it two light beats."
}
