// The tray of parts, and the line that says what the one in hand would do.
import icons { Icon }
import ./hand { Tool }
import ./picture/wheels { Cog, Flywheel }
import ./rules/plan { Change }
import ./rules/ratio { Ratio }
import ./rules/snap
import ./rules/wheel { Material }
import ./state
import ./wording

pub view Tray() {
  <div class="tray" role="group" aria-label="Parts">
    <div class="materials">
      for material in Material.all {
        <button
          class="plain {material.name}"
          aria-pressed={hand.material == material}
          on.click={hand.choose_material(material)}
        >
          if material == :oak { "Oak" } else { "Brass" }
        </button>
      }
    </div>
    for teeth in hand.sizes {
      wheel = hand.wheel_of(teeth)
      reach = 26 + wheel.radius() * 4 / 5
      <Slot tool={:wheel(teeth)} label="{teeth} teeth" price={plan.wheel_price(wheel)}>
        <svg viewBox="{-reach} {-reach} {2 * reach} {2 * reach}" aria-hidden="true">
          <Cog wheel={wheel}/>
        </svg>
      </Slot>
    }
    <Slot tool={:flywheel} label="Flywheel" price={plan.flywheel_price}>
      <svg viewBox="-40 -40 80 80" aria-hidden="true"><Flywheel/></svg>
    </Slot>
    <Slot tool={:move} label="Move" price={none}><Icon name={icons.move}/></Slot>
    <Slot tool={:sell} label="Sell" price={none}><Icon name={icons.hand_coins}/></Slot>
  </div>
}

view Slot(tool: Tool, label: Str, price: Int?, children: view()) {
  <button
    class="plain slot"
    aria-label={label}
    aria-pressed={hand.tool == tool}
    on.click={hand.choose(tool)}
  >
    children()
    <span>{label}</span>
    if price is some(coins) {
      <small class="price" class.dear={coins > state.coins}>"{coins}"</small>
    } else {
      <small>
        if tool == :move { "free" } else { "at cost" }
      </small>
    }
  </button>
}

pub view Prospect() {
  live words = match hand.offer {
    some(:change(_, :refused(why))) => wording.refusal(why)
    some(:change(change, :allowed(cost, ratio))) => terms(change, cost, ratio)
    some(:lift(at)) => "Lift this flywheel. {motion(state.works.ratio_at(at))}"
    _ if hand.lifted is not none => "It's lifted. Pick another shaft, or its own to put it down."
    else => inspection() else instruction(hand.tool)
  }

  <p class="prospect" class.refused={hand.is_refused} role="status">{@words}</p>
}

fn terms(change: Change, cost: Int, ratio: Ratio?) -> Text {
  sum = wording.coins(cost.abs())
  match change {
    :add_wheel(wheel) => {
      shaft = if state.works.plan.has_shaft(wheel.at) { "" } else { " and its shaft" }
      "Buy this {wording.wheel_name(wheel)}{shaft} for {sum}. {motion(ratio)}"
    }
    :add_flywheel(_) => "Buy a flywheel for {sum}. {motion(ratio)}"
    :remove_wheel(wheel) => "Sell this {wording.wheel_name(wheel)} for {sum}."
    :remove_flywheel(_) => "Sell this flywheel for {sum}."
    :move_flywheel(_, _) => {
      warning = if hand.warned_shaft is none { "" } else { " Spinning it up will slow him." }
      "Move it here. {motion(ratio)}{warning}"
    }
    :couple(_, _) | :regrade(_, _) => panic("no tool changes a machine")
  }
}

fn inspection() -> Text? {
  wheel = try snap.wheel_under(state.works.train.wheels, try hand.aim)
  "This is the {wording.wheel_name(wheel)}. {motion(state.works.ratio_at(wheel.at))}"
}

fn motion(ratio: Ratio?) -> Text {
  turning = ratio else return "Nothing turns it yet."
  "It turns at {turning.label()} the donkey's pace."
}

table instruction(tool: Tool) -> Str {
  :look     => "Pick a part from the tray, or point at a wheel to see how it's geared."
  :wheel(_) => "Put it on a shaft, or against a wheel of its own kind."
  :flywheel => "Put it on a shaft. The faster that turns, the more it stores."
  :move     => "Pick one of your flywheels to lift, and then a shaft to set it on."
  :sell     => "Pick one of your wheels or flywheels to sell."
}
