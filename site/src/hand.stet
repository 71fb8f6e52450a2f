// What the owner is holding, where it's aimed, and what a click there would do.
import ./rules/plan { Change }
import ./rules/ratio { Ratio, Teeth }
import ./rules/snap
import ./rules/village
import ./rules/wheel { Material, Point, Wheel, great_wheel }
import ./rules/works { Refusal, Works }
import ./state
import ./wording

pub type Tool = look | wheel(Teeth) | flywheel | move | sell

pub const sizes: List<Teeth> = [8, 12, 15, 20, 24, 30, 40, 48]

pub var tool = Tool.look
pub var material = Material.oak
pub var aim: Point? = none

// The arrow keys go on from here, even while no aim is shown.
var last_aim = great_wheel.at

// The shaft whose flywheel was picked up. That's only in the hand, and the game knows nothing of
// it.
pub var lifted: Point? = none

// A move, an undo, another tab or a fresh start can each take it off that shaft.
task let_go_of_missing_flywheel {
  run while @lifted is some(at) and not state.works.plan.flywheels.has(at)

  @lifted = none
}

// The flywheel that a click would lift.
pub live liftable: Point? = if @tool == :move and @lifted is none and @aim is some(at) {
  snap.flywheel_under(state.works.plan, at)
} else {
  none
}

pub live proposal: Change? = if @aim is some(at) { change_at(at) } else { none }
pub live outlook = @proposal.map(change => outlook_for(change))

// The shaft that the page is warning of. A flywheel that's moved to a faster one has to be spun up.
pub live warning: Point? = match (@proposal, @outlook) {
  (some(:move_flywheel(from, to)), some(:allowed(_, _)))
    if state.works.inertia_at(to) > state.works.inertia_at(from) => to
  else => none
}

pub live bridges: List<Point> = match @tool {
  :wheel(teeth) => snap.bridges(state.works, wheel_of(teeth))
  else => []
}

// A change's `ratio` is that of the shaft that it adds a part to, if that would turn.
pub type Outlook = allowed(cost: Int, ratio: Ratio?) | refused(Refusal)

// Choosing the tool that's already in hand puts it down.
pub fn choose(chosen: Tool) {
  @tool = if @tool == chosen { :look } else { chosen }
  @lifted = none
}

pub fn choose_material(chosen: Material) { @material = chosen }

pub fn aim_at(at: Point) {
  @aim = at
  @last_aim = at
}

pub fn stop_aiming() { @aim = none }

pub fn move_aim(across: Int, down: Int) {
  aim_at(Point {
    x: (@last_aim.x + across).clamp(0, village.width),
    y: (@last_aim.y + down).clamp(0, village.height),
  })
}

// A mouse has aimed already, and more finely than a click is reported. If nothing is on offer where
// it rests, as after a change, the click only aims.
pub fn click(at: Point) {
  if @aim is none { aim_at(at) } else { use_tool() }
}

// A finger can't point without pressing. So a tap that would slow him only brings up the warning,
// unless that was already showing for the same shaft as the finger came down.
pub fn tap(at: Point, warned_of: Point?) {
  aim_at(at)
  if @warning is none or @warning == warned_of { use_tool() }
}

pub fn drop_warning() {
  if @warning is not none { stop_aiming() }
}

pub fn use_tool() {
  change = @proposal else {
    // With no move on offer, a click lifts a flywheel, or puts one down on its own shaft.
    if @aim is not none { @lifted = @liftable }
    return
  }

  // Coins that have come in since the refusal was shown don't turn it into a purchase.
  if @outlook is some(:refused(why)) { return state.refuse(why) }

  // With the aim left on a new wheel, the next one would at once be shown as in its way.
  if state.make(change) { stop_aiming() }
}

pub fn wheel_of(teeth: Teeth, at: Point = great_wheel.at) -> Wheel {
  Wheel { at, teeth, material: @material }
}

fn change_at(at: Point) -> Change? {
  match @tool {
    :look => none
    :wheel(teeth) =>
      :add_wheel(wheel_of(teeth, at: snap.settle(state.works, wheel_of(teeth, at: at))))
    :flywheel => :add_flywheel(snap.wheel_under(state.works.plan.wheels, at)?.at else at)
    :move => {
      (from, to) = (try @lifted, snap.shaft_under(state.works.plan, at) else at)
      if to == from { none } else { :move_flywheel(from, to) }
    }
    :sell => snap.sale_at(state.works.plan, at)
  }
}

fn outlook_for(change: Change) -> Outlook {
  changed = Works(state.works.plan.after(change)) catch why { return :refused(why) }
  cost = changed.plan.price() - state.works.plan.price()
  if cost > state.coins { return :refused(:too_dear(cost - state.coins)) }
  match change {
    :add_wheel(added) => :allowed(cost, changed.ratio_at(added.at))
    :add_flywheel(at) | :move_flywheel(_, at) => :allowed(cost, changed.ratio_at(at))
    else => :allowed(cost, none)
  }
}
