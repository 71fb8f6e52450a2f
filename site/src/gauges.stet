// Gauges for the donkey: how he's doing now, and what each beat of the lap asks of him.
import ./rules/drive { Load }
import ./rules/village { beat_count }
import ./state
import ./wording

// The gauges read up to half as much again as he can pull.
const full_scale = drive.full_pull * 3 / 2

fn extent(amount: Int) -> Int { min(amount * 100 / full_scale, 100) }

fn is_too_much(load: Load) -> Bool { load.total() > drive.full_pull }

fn mood() -> Text {
  (axle, total) = (state.workshop.drive, state.load.total())
  if state.is_resting {
    return "Resting for {axle.rest_left.ceil_div(drive.ticks_a_second)} s"
  }

  if state.is_overloaded { return "Overloaded!" }
  if state.cam_beat is none { return "Getting up to pace" }
  if is_too_much(state.load) { return "Carried by momentum" }
  if total > drive.full_pull * 3 / 4 { return "Working hard" }
  if total > drive.full_pull / 4 { "Pulling steadily" } else { "Strolling" }
}

pub view DonkeyGauge() {
  <section class="donkey-gauge" class.over={is_too_much(state.load)} aria-label="The donkey">
    <h2 class="mood">{mood()}</h2>
    <span class="pace">{wording.rpm(state.workshop.drive.pace)}</span>
    <div class="strain-bar">
      <div class="by-friction" style.width="{extent(state.load.friction)}%"></div>
      <div class="by-machines" style.width="{extent(state.load.machines)}%"></div>
    </div>
    <small class="strain">
      "Load {wording.strain(state.load.total())} of his pull, with {wording.strain(state.load.friction)} on friction"
    </small>
  </section>
}

pub view BeatChart() {
  <div class="beat-chart">
    <small>"The load on each beat of his lap. The line is his limit."</small>
    <ol class="beats">
      for beat in 0..beat_count {
        load = state.works.load(beat)
        <li class.now={state.beat == beat} class.over={is_too_much(load)}>
          <span class="beat-load">{wording.strain(load.total())}</span>
          <div class="column">
            <div class="by-friction" style.height="{extent(load.friction)}%"></div>
            <div class="by-machines" style.height="{extent(load.machines)}%"></div>
          </div>
        </li>
      }
    </ol>
  </div>
}
