// What the owner is holding, where it's aimed, what's on offer there, and what each press does.
import ./rules/plan { Change }
import ./rules/quote { Quote }
import ./rules/ratio { Ratio, Teeth }
import ./rules/snap
import ./rules/village
import ./rules/wheel { Material, Point, Wheel, great_wheel }
import ./rules/works { Refusal }
import ./state

pub type Tool = look | wheel(Teeth) | flywheel | move | sell

pub const sizes: List<Teeth> = [8, 12, 15, 20, 24, 30, 40, 48]

pub var tool = Tool.look
pub var material = Material.oak

// The shaft whose flywheel was picked up. That's only in the hand, and the game knows nothing of
// it.
pub var lifted: Point? = none

// A move, an undo, another tab or a fresh start can each take it off that shaft.
task let_go_of_missing_flywheel {
  run while @lifted is some(at) and not state.works.plan.flywheels.has(at)

  @lifted = none
}

// Choosing the tool that's already in hand puts it down.
pub fn choose(chosen: Tool) {
  @tool = if @tool == chosen { :look } else { chosen }
  @lifted = none
}

pub fn choose_material(chosen: Material) { @material = chosen }

pub fn wheel_of(teeth: Teeth, at: Point = great_wheel.at) -> Wheel {
  Wheel { at, teeth, material: @material }
}

pub live bridges: List<Point> = match @tool {
  :wheel(teeth) => snap.bridges(state.works, wheel_of(teeth))
  else => []
}

pub var aim: Point? = none

// The arrow keys go on from here, even while no aim is shown.
var last_aim = great_wheel.at

pub fn aim_at(at: Point) {
  @aim = at
  @last_aim = at
}

pub fn stop_aiming() { @aim = none }

pub fn move_aim(across: Int, down: Int) {
  aim_at(Point {
    x: (@last_aim.x + across).clamp(0, village.width),
    y: (@last_aim.y + down).clamp(0, village.height),
  })
}

// What a press would do. The line under the green and the outline on it both show this.
pub type Offer = change(Change, Outlook) | lift(Point) | put_down

// A change's `ratio` is that of the shaft that it adds a part to, if that would turn.
pub type Outlook = allowed(cost: Int, ratio: Ratio?) | refused(Refusal)

// Finding a place for a wheel is slow on a crowded green, so it isn't done again for every coin
// that comes in, as the offer is.
live snapped_aim: Point? = match (@tool, @aim) {
  (:wheel(teeth), some(at)) => snap.settle(state.works, wheel_of(teeth, at: at))
  else => @aim
}

pub live offer: Offer? = if @snapped_aim is some(at) { offer_at(at) } else { none }
pub live is_refused = @offer is some(:change(_, :refused(_)))

// The shaft that the page is warning of. A flywheel that's moved to a faster one has to be spun up.
pub live warned_shaft: Point? = match @offer {
  some(:change(:move_flywheel(from, to), :allowed(_, _)))
    if state.works.inertia_at(to) > state.works.inertia_at(from) => to
  else => none
}

fn offer_at(at: Point) -> Offer? {
  built = state.works.plan
  match (@tool, @lifted) {
    (:look, _) => none
    (:wheel(teeth), _) => offer_of(:add_wheel(wheel_of(teeth, at: at)))
    (:flywheel, _) => offer_of(:add_flywheel(snap.wheel_under(built.wheels, at)?.at else at))
    (:sell, _) => offer_of(try snap.sale_at(built, at))
    (:move, none) => :lift(try snap.flywheel_under(built, at))
    (:move, some(from)) => {
      to = snap.shaft_under(built, at) else at
      if to == from { :put_down } else { offer_of(:move_flywheel(from, to)) }
    }
  }
}

fn offer_of(change: Change) -> Offer {
  built = state.works.plan
  quoted = Quote(built, built.after(change), state.rank, state.coins) catch why {
    return :change(change, :refused(why))
  }

  ratio = match change {
    :add_wheel(added) => quoted.works.ratio_at(added.at)
    :add_flywheel(at) | :move_flywheel(_, at) => quoted.works.ratio_at(at)
    else => none
  }

  :change(change, :allowed(quoted.cost, ratio))
}

// A press on the green comes as three events: `begin_press`, `end_press` and then `click`. This is
// how things stood at the first, since not every browser's click says what made it.
data Press { is_finger: Bool = false, is_pen: Bool = false, warned_shaft: Point? = none }

var press = Press {}

pub fn begin_press(event: PointerEvent) {
  @press = Press { is_finger: event.touch, is_pen: event.pen, warned_shaft: @warned_shaft }
}

// This hears a press anywhere on the page. A mouse takes the warning away by moving off, but a
// finger has already left the green, so its next tap has to.
pub fn end_press(event: PointerEvent) {
  if event.touch and @warned_shaft is not none { stop_aiming() }
}

pub fn click(at: Point) {
  // A pen that can't hover has aimed at nothing, and is like a finger.
  if @press.is_finger or (@press.is_pen and @aim is none) { return tap(at) }

  // A mouse has aimed already, and more finely than a click is reported. If nothing is on offer
  // where it rests, as after a change, the click only aims.
  if @aim is none { aim_at(at) } else { take_offer() }
}

// A finger can't point without pressing. So a tap that would slow him only brings up the warning,
// unless that was already showing for the same shaft as the finger came down.
fn tap(at: Point) {
  aim_at(at)
  if @warned_shaft is none or @warned_shaft == @press.warned_shaft { take_offer() }
}

pub fn take_offer() {
  match @offer else return {
    :lift(at) => @lifted = at
    :put_down => @lifted = none

    // Coins that have come in since the refusal was shown don't turn it into a purchase.
    :change(_, :refused(why)) => state.refuse(why)

    // With the aim left on a new wheel, the next one would at once be shown as in its way.
    :change(change, :allowed(_, _)) => if state.make(change) { stop_aiming() }
  }
}
