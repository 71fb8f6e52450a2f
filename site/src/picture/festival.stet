// The celebrations: the picture on each charter, and the City's fireworks.
import ../rules/rank { Rank }
import ./donkey { Donkey }
import ./teeth
import ./town
import ./villagers { Villager }

const sparks: List<Literal> = ["#ff5a4a", "#ffd23f", "#4fc3ff", "#ff7ad9", "#ffffff"]

// They burst one after another, at these places.
pub view Fireworks(places: [(Int, Int)], size: F64) {
  <g class="fireworks" fill="none">
    for index, (x, y) in places key index {
      <g transform="translate({x} {y}) scale({size})">
        <g class="burst" style.animation-delay="{-index * 700}ms">
          <path
            d={teeth.spokes(18, 50)}
            stroke={sparks[index % sparks.size]}
            stroke-width="3.5"
            stroke-dasharray="0 16 9 7 18"
          />
          <circle
            r="58"
            stroke={sparks[(index + 1) % sparks.size]}
            stroke-width="5"
            pathLength="24"
            stroke-dasharray="0 1"
          />
        </g>
      </g>
    }
  </g>
}

// The townspeople cheer him, in front of what the charter has brought.
pub view Festival(rank: Rank) {
  <svg class="festival" viewBox="0 0 480 240" aria-hidden="true">
    <path
      d="M0 0h480v240H0z"
      fill={if rank == :city { "#26305c" } else { "#cfe8ef" }}
      stroke="none"
    />
    <path d="M0 170q240-24 480 0v70H0z" fill="#b8cd87" stroke="none"/>
    if rank == :city {
      <Fireworks places={[(60, 55), (330, 45), (150, 40), (425, 70), (245, 30)]} size={0.8}/>
      <g transform="translate(240 96)"><town.Cathedral/></g>
      <g transform="translate(92 126)"><town.TownHall/></g>
      <g transform="translate(388 130)"><town.Statue/></g>
    } else if rank == :borough {
      <g transform="translate(240 86) scale(1.7)"><town.TownHall/></g>
      for x in [80, 400] {
        <g transform="translate({x} 128) scale(1.4)"><town.Townhouses/></g>
      }
    } else {
      for place in 0..5 {
        <g transform="translate({56 + place * 92} 132) scale(1.3)"><town.Stall kind={place}/></g>
      }
    }
    for kind in 0..8 + 4 * rank.charters {
      side = if kind % 2 == 0 { -1 } else { 1 }
      <g transform="translate({240 + side * (62 + kind * 8)} {208 + kind / 2 % 2 * 22})">
        <Villager kind={kind / 2 + kind}/>
      </g>
    }
    <g transform="translate(240 264)">
      <Donkey laps={0.0} is_resting={false} is_straining={false} is_crowned={rank == :city}/>
    </g>
  </svg>
}
