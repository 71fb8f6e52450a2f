// The donkey, and the track that he walks.
import math { tau }
import ../rules/village { Beat, beat_count }
import ./colors { gold, red }
import ./shadow { Shadow }
import ./teeth

// He walks this far from the axle.
const walking_radius = 62.0
const steps_a_lap = 11.0

pub view Track(beat: Beat) {
  <g stroke="none">
    <circle r="112" fill="#ecd9a6"/>
    <path
      class="lit-beat"
      d="M0 0V-108A108 108 0 0 1 93.5 -54Z"
      fill="#f9eec9"
      transform="rotate({beat * 60})"
    />
    <path d={teeth.spokes(beat_count, 108)} stroke="#d6bd82" transform="rotate(30)"/>
    <circle r="70" fill="none" stroke="#d6bd82" stroke-width="4" stroke-dasharray="1 13"/>
    for number in 1..=beat_count {
      angle = (F64(number) - 0.5) * tau / F64(beat_count)
      <text class="beat-number" x={91.0 * angle.sin()} y={5.0 - 91.0 * angle.cos()}>
        "{number}"
      </text>
    }
  </g>
}

// He sets off clockwise from the top, and is seen from the side, facing the way that he's going.
fn placement(laps: F64) -> Text {
  angle = laps.floor_mod(1.0) * tau
  (x, y) = (walking_radius * angle.sin(), -walking_radius * angle.cos())
  breadth = min(0.55 + 1.5 * angle.cos().abs(), 1.0)
  facing = if angle.cos() < 0.0 { -breadth } else { breadth }
  "translate({x.to_fixed(1)} {y.to_fixed(1)}) scale({facing.to_fixed(2)} 1)"
}

pub view Donkey(laps: F64, is_resting: Bool, is_straining: Bool, is_crowned: Bool) {
  live swing = 24.0 * (laps.floor_mod(1.0) * steps_a_lap * tau).sin()
  live nod = if is_resting { 26.0 } else if is_straining { 34.0 } else { @swing / 8.0 }

  <g class="donkey" class.resting={is_resting} transform={placement(laps)}>
    <Shadow y={29} width={32}/>
    if not is_resting {
      <Leg x={-15} swing={-@swing} coat="#7f7873"/>
      <Leg x={14} swing={@swing} coat="#7f7873"/>
      <Leg x={-15} swing={@swing} coat="#a39b94"/>
      <Leg x={14} swing={-@swing} coat="#a39b94"/>
    }
    <g fill="#a39b94" transform="translate(0 {if is_resting { 14 } else { 0 }})">
      <g transform="translate(-24 -5) rotate({@swing / 2.0})">
        <path d="M0 0q-8 3-8 14" fill="none" stroke-width="3"/>
        <ellipse cx="-8" cy="17" rx="2.5" ry="5" fill="#4a3a30"/>
      </g>
      <rect x="-26" y="-13" width="50" height="28" rx="14"/>
      <path d="M-12 13q11-8 24 0z" fill="#e9e2d8" stroke="none"/>
      <path d="M-12-13h19v15q-9 4-19 0z" fill={red}/>
      <path d="M-10-2q7 3 15 0" fill="none" stroke={gold}/>
      <g transform="translate(15 -3) rotate({@nod})">
        <Head is_asleep={is_resting}/>
        if is_crowned {
          <path class="crown" d="M5-23l-1-13l6 5l5-8l3 9l7-3l-5 13z" fill={gold}/>
        }
      </g>
      if is_resting { <path d="M-19 11h14v6h-14zM9 11h17v6H9z"/><Dream/> }
      if is_straining {
        <path d="M8-34q-7 10 0 11q7-1 0-11z" fill="#8fd0ee" stroke-width="1"/>
      }
    </g>
  </g>
}

// His statue.
pub view GoldenDonkey() {
  <g fill={gold}>
    for index, (x, swing) in [(-15, 12.0), (14, -40.0), (-15, -8.0), (14, 4.0)] key index {
      <Leg x={x} swing={swing} coat={gold}/>
    }
    <path d="M-24-5q-10 3-9 20l5-2z"/>
    <rect x="-26" y="-13" width="50" height="28" rx="14"/>
    <g transform="translate(15 -3)"><Head is_asleep={false}/></g>
  </g>
}

// He dreams of a carrot.
view Dream() {
  <g fill="#fffaec">
    <circle cx="12" cy="-32" r="3"/>
    <ellipse cx="-8" cy="-50" rx="23" ry="16"/>
    <path d="M-1-54l9-4M-1-54l3-7" stroke="#5d9a3c" stroke-width="3"/>
    <path d="M-22-42l16-15q8 0 6 8z" fill="#f08a2c"/>
  </g>
}

view Leg(x: Int, swing: F64, coat: Literal) {
  <g transform="translate({x} 7) rotate({swing})">
    <rect x="-3.5" width="7" height="20" fill={coat}/>
    <rect x="-3.5" y="18" width="7.5" height="4" fill="#4a3a30"/>
  </g>
}

view Head(is_asleep: Bool) {
  <path d="M11-22q0-19 7-21q4 10-3 22z" fill="#7f7873"/>
  <path d="M-7-9L5-23" stroke-width="6"/>
  <path d="M-6-7L6-22q7-4 13 1l11 9q4 8-5 10L13-5L8 8"/>
  <path d="M25-16l5 4q4 8-5 10l-5-1q-1-8 5-13z" fill="#f1ebe1"/>
  <path d="M6-20q-10-16-5-23q10 6 10 22"/>
  <path d="M7-24l-4-13" stroke="#e5b9ae"/>
  <path d="M-6-9L9 5" stroke="#6b3f1d" stroke-width="5"/>
  <path d={if is_asleep { "M13-15q2 2 5 0" } else { "M16-16v1.5" }} stroke-width="2.6" fill="none"/>
  <path d="M27-10v.1"/>
}
