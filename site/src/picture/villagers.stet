// The people of the village, and the flags that they hang out.
import ../rules/village
import ./colors { blue, gold, red }

const dyes: List<Literal> = [blue, red, gold, "#8c6c9c", "#fffaec"]
const skins: List<Literal> = ["#f0c9a0", "#c68d5e", "#8f5f3d"]

// A villager stands on the origin.
pub view Villager(kind: Int) {
  <g class="villager">
    <path d="M-3 0v-6M3 0v-6" stroke-width="3"/>
    <path d="M-8-6q0-15 8-15t8 15z" fill={dyes[kind % dyes.size]}/>
    <circle cy="-25" r="6" fill={skins[kind % skins.size]}/>
    <path d="M-2-25v.6M2-25v.6"/>
    if kind % 2 == 0 {
      <path d="M-10-28h20l-5-2q-5-8-10 0z" fill="#d9b45a"/>
    } else {
      <path d="M-6-27q6-10 12 0z" fill="#6b4a2b"/>
    }
  </g>
}

const swag_width = 300
const flag_spacing = 30

pub view Bunting() {
  <g class="bunting">
    <path d="M0 4{"q150 72 300 0".repeat(village.width / swag_width)}" fill="none"/>
    for flag in 0..village.width / flag_spacing {
      x = flag * flag_spacing + flag_spacing / 2
      along = F64(x % swag_width) / F64(swag_width)
      <path
        d="M-11 0h22L0 26z"
        fill={dyes[flag % dyes.size]}
        transform="translate({x} {4.0 + 144.0 * along * (1.0 - along)}) rotate({25.0 - 50.0 * along})"
      />
    }
  </g>
}
