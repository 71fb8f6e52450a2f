// What the charters bring to the town, each drawn round the origin.
import ./colors {
  blue, brick, glass, gold, iron, marble, plaster, purple, red, shade, stone, timber,
}
import ./donkey { GoldenDonkey }
import ./machines { Dome, Pennant }
import ./shadow { Shadow }
import ./villagers { Villager }

const awnings: List<Literal> = [red, blue, purple, "#5d9a3c"]

pub view Stall(kind: Int) {
  <Shadow y={26} width={32}/>
  <g transform="translate(0 26)"><Villager kind={kind}/></g>
  <path d="M-25 26v-42M25 26v-42" stroke={timber} stroke-width="3"/>
  <path d="M-21 10h.1M-13 9h.1M13 9h.1M21 10h.1" stroke="#f08a2c" stroke-width="8"/>
  <path d="M-27 12h54v14h-54z" fill="#b9793f"/>
  <path d="M-30-16l6-14h48l6 14{"a6 5 0 0 1-12 0".repeat(5)}z" fill={awnings[kind % awnings.size]}/>
  <path d="M-18-16l4-14h9l-1 14a6 5 0 0 1-12 0zM18-16l-4-14H5l1 14a6 5 0 0 0 12 0z" fill={marble}/>
}

pub view Well() {
  <Shadow y={22} width={22}/>
  <path d="M-17 6v12a17 6 0 0 0 34 0V6z" fill={stone}/>
  <ellipse cy="6" rx="17" ry="6" fill={glass}/>
  <path d="M-14 6v-20M14 6v-20" stroke={timber} stroke-width="3"/>
  <path d="M0-12v7m-3 0h6v6h-6z" fill={timber}/>
  <path d="M-21-11L0-26l21 15z" fill={red}/>
}

pub view TownHall() {
  <Shadow y={46} width={54}/>
  <path d="M-48 46V0h96v46z" fill={brick}/>
  <path d="M-54 2l10-20h88l10 20z" fill={iron}/>
  <path d="M-11-14v-18h22v18zM-19 46V-2L0-17L19-2v48z" fill={plaster}/>
  <path d="M-15-31Q-4-36 0-48Q4-36 15-31z" fill="#5fa392"/>
  <path d="M-9 46V30a9 9 0 0 1 18 0v16z" fill={shade}/>
  <path d="M-7-2H7v9L0 14L-7 7z" fill={red}/>
  <path d="M-40 10h12v11h-12zM28 10h12v11H28zM-40 28h12v11h-12zM28 28h12v11H28z" fill={glass}/>
}

pub view Townhouses() {
  <Shadow y={32} width={38}/>
  for (x, color) in [(-17, blue), (17, "#e3a857")] key x {
    <g transform="translate({x} 0)">
      <path d="M-17 32v-46h5v-8h6v-8H6v8h6v8h5v46z" fill={color}/>
      <path d="M-11-6h8v10h-8zM3-6h8v10H3zM3 13h8v10H3zM-3-20h6v7h-6z" fill={marble}/>
      <path d="M-12 32V14h10v18z" fill={shade}/>
    </g>
  }
}

pub view Lamp() {
  <circle cy="-13" r="11" fill="#fff4b899" stroke="none"/>
  <path d="M0-6v26m-5 0h10" stroke-width="3"/>
  <path d="M-4-7l-2-11l6-5l6 5l-2 11z" fill={gold}/>
}

pub view Cathedral() {
  <Shadow y={72} width={84}/>
  <g transform="translate(0 -28) scale(1.5)"><Dome/></g>
  <path d="M-78 72V30l18-12H60l18 12v42z" fill="#e4d6b8"/>
  <path d="M-34 72V-12L0-38l34 26v84z" fill={marble}/>
  for side in [-1, 1] {
    <g transform="translate({side * 46} 0)">
      <Pennant x={0} y={-68}/>
      <path d="M-15 72V-28h30V72z" fill={marble}/>
      <path d="M-18-28L0-78l18 50z" fill={blue}/>
      <path d="M-6 4v-16a6 7 0 0 1 12 0V4zM-6 52V34a6 7 0 0 1 12 0v18z" fill={shade}/>
      <path d="M-17 14h34v5h-34z" fill={gold}/>
    </g>
  }
  <circle cy="4" r="17" fill={blue}/>
  <circle
    cy="4"
    r="10"
    fill={gold}
    stroke={red}
    stroke-width="7"
    stroke-linecap="butt"
    pathLength="16"
    stroke-dasharray="1 1"
  />
  <path d="M-16 72V48q0-12 16-19q16 7 16 19v24zM0 29v43" fill={timber}/>
}

pub view Statue() {
  <Shadow y={42} width={34}/>
  <path d="M-31 42v-7h62v7zM-24 35V14h48v21z" fill={marble}/>
  <path d="M-11 21h22v8h-22z" fill={gold}/>
  <g transform="translate(0 -9) scale(-.8 .8)"><GoldenDonkey/></g>
}

pub view Boat() {
  <path d="M0 12v-36l17 32H0M-3-14L-15 8h12z" fill={marble}/>
  <path d="M-19 12h38l-8 10h-22z" fill={red}/>
}
