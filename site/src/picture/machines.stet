// The machines, each drawn round the origin and posed by how many turns its shaft has given it.
import math { tau }
import ../rules/grade { Grade }
import ../rules/village { Machine }
import ../rules/wheel { Point, Wheel }
import ./colors {
  blue, brick, glass, gold, iron, marble, plaster, purple, red, shade, stone, timber,
}
import ./shadow { Shadow }
import ./teeth

pub view Drawing(machine: Machine, grade: Grade, turns: F64) {
  <Shadow y={42} width={72} depth={11}/>
  match machine {
    :mill => <Shed roof="#d9b45a" grade={grade}><Mill turns={turns}/></Shed>
    :press => <Shed roof="#c9694a" grade={grade}><Press turns={turns}/></Shed>
    :saw => <Shed roof="#6f8f62" grade={grade}><Saw turns={turns}/></Shed>
    :loom => <Shed roof="#8c6c9c" grade={grade}><Loom turns={turns}/></Shed>
    :forge => <Shed roof="#66727e" grade={grade}><Forge turns={turns}/></Shed>
    :clock => <ClockTower grade={grade} turns={turns}/>
    :carousel => <Carousel grade={grade} turns={turns}/>
  }
}

fn part_turn(turns: F64) -> F64 { turns.floor_mod(1.0) }

// Swings between -1 and 1, once a turn.
fn wave(turns: F64) -> F64 { (part_turn(turns) * tau).sin() }

// A fine machine is housed in brick, and a grand one in marble and gold.
view Shed(roof: Literal, grade: Grade, children: view()) {
  <path d="M-58 42v-80h116v80z" fill={walls(grade)}/>
  <path d="M-50 42v-58l14-14h72l14 14v58z" fill={shade}/>
  if grade == :fine {
    <path
      d="M-54 42v-76M54 42v-76"
      stroke={plaster}
      stroke-width="7"
      stroke-linecap="butt"
      stroke-dasharray="7 7"
    />
  }
  if grade == :grand { <Column x={-56}/><Column x={56}/> }
  children()
  match grade {
    :plain => {
      <path d="M-68-34l20-34h96l20 34z" fill={roof}/>
      <path d="M-54-45h108M-44-56h90" stroke="#0004" stroke-dasharray="9 7"/>
    }
    :fine => <GabledRoof color={roof}/>
    :grand => <DomedRoof color={roof}/>
  }
}

table walls(grade: Grade) -> Literal {
  :plain => plaster
  :fine  => brick
  :grand => marble
}

view Column(x: Int) {
  <g transform="translate({x} 0)">
    <path d="M-6 40v-70h12v70z" fill={marble}/>
    <path d="M-2 36v-62M2 36v-62" stroke={stone} stroke-width="1"/>
    <path d="M-9-34h18l-2 8H-7zM-9 38h18v6H-9z" fill={gold}/>
  </g>
}

view GabledRoof(color: Literal) {
  <path d="M30-70v-16h12v16M27-86h18v-4H27z" fill={brick}/>
  <path d="M-68-36l16-38h104l16 38z" fill={color}/>
  <path
    d="M-56-52{"q7 8 14 0".repeat(8)}M-49-65{"q7 8 14 0".repeat(7)}"
    fill="none"
    stroke="#0005"
  />
  <path d="M-68-36{"a8.5 7 0 0 0 17 0".repeat(8)}z" fill={marble}/>
  <path d="M-24-36v-24L0-86l24 26v24z" fill={plaster}/>
  <path d="M-29-56L0-88l29 32" fill="none" stroke={timber} stroke-width="6"/>
  <circle cy="-55" r="10" fill={glass}/>
  <path d="M-10-55h20M0-65v20"/>
  for side in [-1, 1] {
    <path d="M0-32v6m-4 0h8l1 12H-5z" fill={gold} transform="translate({side * 66} 0)"/>
  }
}

view DomedRoof(color: Literal) {
  for side in [-1, 1] { <Pennant x={side * 52} y={-70}/> }
  <g transform="translate(0 -72)"><Dome/></g>
  <path d="M-68-40q12-10 14-32h108q2 22 14 32z" fill={color}/>
  <path d="M-55-72h110" stroke={gold} stroke-width="4"/>
  <path d="M-44-41L0-68l44 27z" fill={marble}/>
  <circle cy="-51" r="6" fill={gold}/>
  <path d="M-71-42h142v9H-71z" fill={gold}/>
  <path d="M-64-37.5h130" stroke={red} stroke-width="3.5" stroke-dasharray="0 8"/>
}

// It stands on the origin.
pub view Dome() {
  <path d="M0-26v-8"/>
  <circle cy="-34" r="3" fill={gold}/>
  <path d="M-26 0Q-28-20 0-28Q28-20 26 0z" fill={gold}/>
  <path d="M-12 0q-2-18 12-28q14 10 12 28" fill="none" stroke="#86600d" stroke-width="1"/>
}

pub view Pennant(x: Int, y: Int) { <path d="M{x} {y}v-26l18 6l-18 6" fill={red}/> }

view Mill(turns: F64) {
  <path d="M-36 26v8a36 8 0 0 0 72 0v-8z" fill="#a39b8d"/>
  <path d="M-33 10v11a33 11 0 0 0 66 0V10z" fill={stone}/>
  <ellipse cy="10" rx="33" ry="12" fill="#e4dfd2"/>
  <path
    d={teeth.spokes(6, 31)}
    transform="translate(0 10) scale(1 .36) rotate({part_turn(turns) * 360.0})"
    stroke-width="2.5"
  />
  <path
    d="M0-10V9"
    stroke={gold}
    stroke-width="4"
    stroke-dasharray="0 6"
    stroke-dashoffset={part_turn(turns) * -72.0}
  />
  <path d="M-19-28h38L4-9h-8z" fill="#b9793f"/>
  <path d="M-62 44q-6-20 6-27l-3-6h13l-3 6q12 7 6 27z" fill="#fffaec"/>
}

view Press(turns: F64) {
  live squeeze = 5.0 * wave(turns)

  <path d="M-4-24h8V12h-8z" fill="#d9a465"/>
  <path
    d="M0-22V8"
    stroke-width="8"
    stroke-linecap="butt"
    stroke-dasharray="1.5 4"
    stroke-dashoffset={-@squeeze}
  />
  <rect x="-19" y={9.0 + @squeeze} width="38" height={21.0 - @squeeze} rx="7" fill="#8ea344"/>
  <rect x="-24" y={3.0 + @squeeze} width="48" height="6" fill="#d9a465"/>
  <path
    d="M{-20.0 * wave(turns * 2.0)} {@squeeze - 3.0}h{40.0 * wave(turns * 2.0)}"
    stroke={stone}
    stroke-width="4"
  />
  <path d="M-32 42v-68h64v68zm8-13h48v-47h-48z" fill="#b9793f"/>
  <path d="M42 44q-12-14-1-24v-5h12v5q11 10-1 24z" fill="#c9694a"/>
}

view Saw(turns: F64) {
  <g transform="translate(6 16) rotate({part_turn(turns) * 360.0}) scale(.55)">
    <path d={teeth.outline(Wheel { at: Point { x: 0, y: 0 }, teeth: 22 })} fill="#dde3e8"/>
    <path d="M-26 0h.1M26 0h.1" stroke-width="9"/>
  </g>
  <g transform="translate({6.0 * wave(turns / 4.0)} 0)">
    <rect x="-62" y="3" width="58" height="17" rx="5" fill={timber}/>
    <ellipse cx="-59" cy="11.5" rx="5" ry="8.5" fill="#ecc98c"/>
  </g>
  <path d="M-46 42V20h92v22h-7V28h-78v14z" fill="#b9793f"/>
  <path d="M34 44v-5h38v5zM38 39v-5h36v5z" fill="#ecc98c"/>
}

view Loom(turns: F64) {
  <path
    d="M-28-6h57"
    stroke={plaster}
    stroke-width="30"
    stroke-linecap="butt"
    stroke-dasharray="1.2 3.8"
  />
  <path d="M-29 9h58v25h-58z" fill={blue}/>
  <path d="M-28 25l7-7l7 7l7-7l7 7l7-7l7 7l7-7l7 7" fill="none" stroke={gold} stroke-width="3"/>
  <rect x="-34" y={-11.0 + 5.0 * wave(turns * 2.0)} width="68" height="5" fill="#d9a465"/>
  <path d="M-39 42v-67h78v67h-6v-60h-66v60z" fill="#b9793f"/>
  <path d="M-12 4q12-8 24 0q-12 8-24 0z" fill={red} transform="translate({26.0 * wave(turns)} 0)"/>
}

view Forge(turns: F64) {
  <path d="M24 42V4a13 13 0 0 1 26 0v38z" fill="#a8674e"/>
  <path d="M29 20q-2-10 4-13l2 5l5-11q8 10 5 19z" fill="#ffa630"/>
  <path d="M-12 42l6-12l-12-9h40l-8 9l5 12z" fill="#8d98a3"/>
  <path d="M-4 19h18" stroke="#ff7a2f" stroke-width="4"/>

  // The hammer is lifted through the whole turn, and then drops.
  <g transform="translate(-42 6) rotate({part_turn(turns) * -28.0})">
    <path d="M-6-4h46v8H-6z" fill="#d9a465"/>
    <path d="M37-10h19v21H37z" fill="#8d98a3"/>
  </g>
  <path d="M-48 42l3-40h6l3 40z" fill="#b9793f"/>
  if 0.0 < part_turn(turns) < 0.2 {
    <path d="M-10 13l-9-5M20 13l9-6M19 3l5-10" stroke={gold} stroke-width="3"/>
  }
}

view ClockTower(grade: Grade, turns: F64) {
  <path d="M-56 42V6h112v36z" fill={walls(grade)}/>
  match grade {
    :plain => {
      <path d="M-62 8l10-20h104l10 20z" fill="#c9694a"/>
      <path d="M-30 42v-104h60V42z" fill="#e4d6b8"/>
      <path d="M-37-60L0-98l37 38z" fill={blue}/>
    }
    :fine => {
      <path d="M-62 8l10-24h104l10 24z" fill={blue}/>
      <path d="M-30 42v-104h60V42z" fill={brick}/>
      <path
        d="M-26 42v-102M26 42v-102"
        stroke={plaster}
        stroke-width="7"
        stroke-linecap="butt"
        stroke-dasharray="7 7"
      />
      <path d="M-18-66v-20h36v20zM-35-60h70v-7h-70z" fill={plaster}/>
      <path d="M-8-70q2-13 8-13t8 13z" fill={gold}/>
      <path d="M-26-85Q-6-92 0-106Q6-92 26-85z" fill={blue}/>
    }
    :grand => {
      for side in [-1, 1] {
        <g transform="translate({side * 46} 0) scale(.65)"><Dome/></g>
      }
      <path d="M-64 0h128v8H-64z" fill={gold}/>
      <path d="M-30 42v-104h60V42z" fill={marble}/>
      for side in [-1, 1] { <Pennant x={side * 34} y={-68}/> }
      <g transform="translate(0 -69)"><Dome/></g>
      <path d="M-37-69h74v9h-74z" fill={gold}/>
      <circle cy="-32" r="27" fill={gold}/>
    }
  }
  <path d="M-16 42V16a16 16 0 0 1 32 0v26zM-48 18h10v13h-10zM38 18h10v13H38z" fill={shade}/>
  <g transform="translate(0 2) rotate({18.0 * wave(turns * 30.0)})">
    <path d="M0 0v26" stroke={gold}/>
    <circle cy="28" r="6" fill={gold}/>
  </g>
  <g transform="translate(0 -32)">
    <circle r="23" fill="#fffaec"/>
    <circle r="18" fill="none" pathLength="12" stroke-dasharray="0 1" stroke-width="3"/>
    <path d="M0 0l8 5" stroke-width="3"/>
    <path
      d="M0 3v-18"
      stroke={red}
      stroke-width="2.5"
      transform="rotate({part_turn(turns) * 360.0})"
    />
  </g>
}

const horse_colors: List<Literal> = ["#fffaec", glass, "#f3b2a4", gold]

view Carousel(grade: Grade, turns: F64) {
  paint = match grade {
    :plain => red
    :fine => blue
    :grand => purple
  }

  <path d="M-62 32v6a62 10 0 0 0 124 0v-6z" fill={paint}/>
  <ellipse cy="32" rx="62" ry="10" fill={plaster}/>
  <Horses turns={turns} is_near={false}/>
  <path d="M-9 33v-70h18v70z" fill={blue}/>
  <Horses turns={turns} is_near={true}/>
  <path d="M0-74v-20l18 6l-18 6" fill={gold}/>
  <path d="M-66-38Q-22-52 0-76Q22-52 66-38z" fill={paint}/>
  <path d="M-42-38Q-12-54 0-76L-14-38zM42-38Q12-54 0-76L14-38z" fill={plaster}/>
  <path d="M-66-38{"a11 10 0 0 0 22 0".repeat(6)}z" fill={gold}/>
  if grade != :plain {
    for side in [-1, 1] { <Pennant x={side * 58} y={-48}/> }
    <path d="M-68-49h136v12H-68z" fill={if grade == :grand { gold } else { marble }}/>
    <path d="M-60-43h122" stroke={paint} stroke-width="6" stroke-dasharray="0 12"/>
  }
  if grade == :grand {
    <path d="M-24-56v-18h48v18z" fill={marble}/>
    <path d="M-16-65h34" stroke={paint} stroke-width="7" stroke-dasharray="0 10.7"/>
    <g transform="translate(0 -74) scale(1.1)"><Dome/></g>
  }
}

// The horses on one side of the carousel's column.
view Horses(turns: F64, is_near: Bool) {
  for index, color in horse_colors key index {
    place = turns + F64(index) / 4.0 + 0.1
    depth = wave(place + 0.25)
    if (depth >= 0.0) != is_near { continue }
    <g transform="translate({47.0 * wave(place)} {5.0 * depth}) scale({if is_near { 1 } else { -1 }} 1)">
      <path d="M0-42v73" stroke={iron} stroke-width="2"/>
      <path
        d="M-13 0h17l5-12l11 6l-2 4l-6-1l-1 10l7 8h-5l-7-5H-7l-7 7h-4l5-9l-6-2z"
        fill={color}
        transform="translate(0 {4.0 * wave(place * 6.0)})"
      />
    </g>
  }
}
