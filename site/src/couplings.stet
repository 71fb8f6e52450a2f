// The controls that fit a clutch to a machine, then a cam to the clutch, and set them.
import ./rules/plan { Coupling }
import ./rules/village { Beat, Machine, beat_count }
import ./state

pub view CouplingControls(machine: Machine) {
  live name = machine.noun()

  fn fit(coupling: Coupling) { state.make(:couple(machine, coupling)) }

  <div class="coupling" tabindex="-1">
    match state.works.plan.coupling(machine) {
      :fixed => <button
        class="small"
        aria-label="Fit a clutch to the {@name}"
        on.click={fit(:clutch(true))}
      >
        "Fit a clutch"<Price coins={plan.clutch_price}/>
      </button>
      :clutch(is_in) => {
        <input
          type="checkbox"
          role="switch"
          aria-label="{machine.title} clutch"
          checked={is_in}
          on.change={fit(:clutch(checked))}
        />
        <button
          class="small"
          aria-label="Fit a cam to the {@name}"
          on.click={fit(:cam([is_in; beat_count]))}
        >
          "Fit a cam"<Price coins={plan.cam_price}/>
        </button>
        <small>
          <span class="backlog">"Order book {state.workshop.backlog(machine)}% full"</span>
          <button class="link" aria-label="Sell clutch of the {@name}" on.click={fit(:fixed)}>
            "Sell clutch"
          </button>
        </small>
      }
      :cam(lobes) => {
        <Lobes machine={machine} lobes={lobes}/>
        <small>
          <span class="needs">
            "Needs {state.works.figures(machine).beats.with_noun("beat", "beats")} a lap"
          </span>
          <button class="link" aria-label="Sell cam of the {@name}" on.click={fit(:clutch(true))}>
            "Sell cam"
          </button>
        </small>
      }
    }
  </div>
}

pub view Price(coins: Int) {
  <span class="price" class.dear={coins > state.coins}>"{coins.with_commas()}"</span>
}

view Lobes(machine: Machine, lobes: [Bool]) {
  <div class="beats">
    for beat in 0..beat_count {
      <button
        class="plain lobe"
        class.now={state.cam_beat == beat}
        aria-label="{machine.title}, beat {beat + 1}"
        aria-pressed={lobes[beat]}
        on.click={flip_lobe(machine, beat)}
      >
        "{beat + 1}"
      </button>
    }
  </div>
}

fn flip_lobe(machine: Machine, beat: Beat) {
  :cam(before) = state.works.plan.coupling(machine) else return
  var lobes = before
  lobes[beat] = not lobes[beat]
  state.make(:couple(machine, :cam(lobes)))
}
