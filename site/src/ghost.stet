// What's drawn on the green to show what the tool in hand would do.
import ./hand { Outlook }
import ./picture/wheels { Cog, Flywheel, move_to }
import ./rules/plan { Change }
import ./rules/wheel { Point, Wheel }
import ./state

const flywheel_halo = 38

fn wheel_halo(wheel: Wheel) -> Int { wheel.radius() + 7 }

// While a tool is in hand, each shaft shows its ratio, and rings mark the gaps that can be bridged.
pub view Guides() {
  for at in state.works.plan.shafts() key at {
    ratio = state.works.ratio_at(at) else continue
    <text class="caption ratio" x={at.x} y={at.y + 5}>{ratio.label()}</text>
  }
  for index, at in hand.bridges key index { <circle class="bridge" cx={at.x} cy={at.y} r="10"/> }
}

// The part that a click would add or move, or a ring round the one that it would sell or lift.
pub view Ghost() {
  <g class="ghost-part" class.refused={hand.is_refused}>
    match hand.offer {
      some(:change(change, outlook)) => <ChangeOutline
        change={change}
        caption={caption_for(outlook)}
      />
      some(:lift(at)) => <Ring at={at} radius={flywheel_halo}/>
      some(:put_down) | none => if hand.aim is some(at) { <Ring at={at} radius={10}/> }
    }
  </g>
}

fn caption_for(outlook: Outlook) -> Text? {
  match outlook {
    :allowed(_, ratio) => ratio?.label()
    :refused(:jammed) => "Jam!"
    :refused(_) => none
  }
}

view ChangeOutline(change: Change, caption: Text?) {
  match change {
    :add_wheel(wheel) => <Outline at={wheel.at} radius={wheel_halo(wheel)} caption={caption}>
      <Cog wheel={wheel}/>
    </Outline>
    :add_flywheel(at) => <FlywheelOutline at={at}/>
    :move_flywheel(from, to) => {
      <path class="move-line" d="M{from.x} {from.y}L{to.x} {to.y}"/>
      <FlywheelOutline at={to} caption={caption}/>
    }
    :remove_wheel(wheel) => <Ring at={wheel.at} radius={wheel_halo(wheel)} is_sold={true}/>
    :remove_flywheel(at) => <Ring at={at} radius={flywheel_halo} is_sold={true}/>
    :couple(_, _) | :regrade(_, _) => {}
  }
}

view FlywheelOutline(at: Point, caption: Text? = none) {
  <Outline at={at} radius={flywheel_halo} caption={caption}><Flywheel/></Outline>
}

view Outline(at: Point, radius: Int, caption: Text?, children: view()) {
  <g transform={move_to(at)}>
    children()
    <circle class="halo" r={radius}/>
    if caption is some(words) { <text class="caption" y="5">{words}</text> }
  </g>
}

view Ring(at: Point, radius: Int, is_sold: Bool = false) {
  <circle class="halo" class.sold={is_sold} transform={move_to(at)} r={radius}/>
}
