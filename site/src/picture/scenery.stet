// The ground, and what stands on it: grass, fields, a stream, trees and cottages.
import ../rules/rank { Rank }
import ../rules/village
import ./colors { glass, plaster }
import ./landmarks { Landmark }
import ./shadow { Shadow }
import ./town
import ./wheels { move_to }

const stream = "M1090-20C1080 70 1175 110 1160 230S1215 330 1220 380"

// In a City, this is paved over for the cathedral.
const field = "M0 0H240Q225 130 0 215Z"

const lane = "M-20 440C120 430 150 400 260 420S420 440 500 400M700 400C800 400 860 560 980 540S1150 530 1220 560"
  + "M620 300C640 200 700 120 680-20M640 490C700 580 740 660 725 800"

pub view Scenery(rank: Rank) {
  <defs>
    <pattern id="meadow" width="190" height="150" patternUnits="userSpaceOnUse">
      <path
        d="M20 30l-3-6m3 6v-8m0 8l4-6M130 105l-3-6m3 6v-8m0 8l4-6M70 135l-2-5m2 5l3-6"
        stroke="#a3ba72"
      />
      <path d="M95 40v.1M103 46v.1M170 70v.1M40 95v.1" stroke="#f7f3d9" stroke-width="4"/>
    </pattern>
    <pattern
      id="wheat"
      width="18"
      height="24"
      patternUnits="userSpaceOnUse"
      patternTransform="rotate(-8)"
    >
      <path d="M9 21V6m0 5l-3-4m3 4l3-4m-3 9l-3-4m3 4l3-4" stroke="#c79d3b" stroke-width="1.3"/>
    </pattern>
    <pattern id="cobbles" width="20" height="16" patternUnits="userSpaceOnUse">
      <rect width="20" height="16" fill="#e2dcc6" stroke="none"/>
      <path d="M3 4h4M13 12h4" stroke="#cdc4a8" stroke-width="5.5"/>
    </pattern>
  </defs>
  <g stroke="none">
    <rect width={village.width} height={village.height} fill="#b8cd87"/>
    <ellipse cx="600" cy="390" rx="500" ry="330" fill="#c4d694"/>
    <rect width={village.width} height={village.height} fill="url(#meadow)"/>
    <path d={field} fill="#ecd07a"/>
    <path d={field} fill={if rank == :city { "url(#cobbles)" } else { "url(#wheat)" }}/>
  </g>
  <g fill="none">
    <path d="M244 0Q229 133 0 219" stroke="#7d9b55" stroke-width="13" stroke-dasharray="0 10"/>
    if rank.charters >= 2 { <path d={lane} stroke="#b3ab92" stroke-width="40"/> }
    <path
      d={lane}
      stroke={if rank == :village { "#d9dba2" } else { "url(#cobbles)" }}
      stroke-width="32"
    />
    <path d={stream} stroke="#dfe3b0" stroke-width="50"/>
    <path d={stream} stroke={glass} stroke-width="38"/>
    <path d={stream} stroke="#d6eff3" stroke-width="2.5" stroke-dasharray="14 38"/>
  </g>
}

pub view Landmarks(landmarks: [Landmark]) {
  for landmark in landmarks {
    <g class="landmark {landmark.kind.name}" transform={move_to(landmark.at)}>
      match landmark.kind {
        :tree => <Tree leaves="#6f9a50"/>
        :olive => <Tree leaves="#93a877"/>
        :home => <Cottage/>
        :stall => <town.Stall kind={landmark.at.x}/>
        :well => <town.Well/>
        :town_hall => <town.TownHall/>
        :townhouse => <town.Townhouses/>
        :lamp => <town.Lamp/>
        :cathedral => <town.Cathedral/>
        :statue => <town.Statue/>
        :boat => <town.Boat/>
      }
    </g>
  }
}

view Tree(leaves: Literal) {
  <g transform="translate(0 11)" stroke="#4d6538">
    <Shadow y={14} width={20} depth={5}/>
    <path d="M0 13V-6" stroke="#6b4a2b" stroke-width="6"/>
    <path d="M-14 0a12 12 0 0 1-3-23a17 17 0 0 1 34 0a12 12 0 0 1-3 23z" fill={leaves}/>
    <path d="M-10-12v.1M3-26v.1M12-10v.1" stroke-width="4"/>
  </g>
}

view Cottage() {
  <g transform="translate(0 10)">
    <Shadow y={16} width={36}/>
    <path d="M-26 16v-28h52v28zM10-30v-10h8v10" fill={plaster}/>
    <path d="M-32-10l10-22h44l10 22z" fill="#c9694a"/>
    <path d="M-16 16V-1h11v17z" fill="#6b4a2b"/>
    <path d="M6-2h11v9H6z" fill={glass}/>
  </g>
}
