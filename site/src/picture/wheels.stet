// Wheels and flywheels, each drawn round the origin.
import ../rules/wheel { Point, Wheel }
import ./teeth

pub fn move_to(at: Point) -> Text { "translate({at.x} {at.y})" }

pub view Cog(wheel: Wheel) {
  live opening = wheel.radius() - if wheel.material == :oak { 14 } else { 10 }
  live spokes = teeth.spokes(if wheel.teeth < 30 { 4 } else { 6 }, @opening + 2)

  <g class="cog {wheel.material.name}">
    if wheel.teeth < 15 {
      <path class="rim" d={teeth.outline(wheel)}/>
    } else {
      <path class="spoke-edges" d={@spokes}/>
      <path class="spokes" d={@spokes}/>
      <path class="rim" d={teeth.outline(wheel) + teeth.circle(@opening)}/>
    }
    <circle class="rim" r="9"/>
    <rect class="axle" x="-3.5" y="-3.5" width="7" height="7"/>
  </g>
}

pub view GreatCog(wheel: Wheel) {
  <g class="cog oak">
    <rect class="rim" x="-106" y="-5" width="212" height="10" transform="rotate(45)"/>
    <path class="rim" d={teeth.outline(wheel) + teeth.circle(104)}/>
    <circle class="pegs" r="110" pathLength="24"/>
    <circle class="rim" r="13"/>
    <rect class="axle" x="-5" y="-5" width="10" height="10"/>
  </g>
}

pub view Flywheel() {
  <g class="flywheel">
    <path d={teeth.spokes(3, 26)}/>
    <circle class="tire" r="27"/>
    <circle class="paint" r="27" pathLength="6"/>
  </g>
}
