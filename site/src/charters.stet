// The town's rank, what the judges are doing, and the announcement of a charter.
import widgets/dialog
import ./picture/festival { Festival }
import ./rules/judges { passing_percent }
import ./rules/rank { Rank }
import ./state
import ./wording

pub view Standing() {
  live shortfalls = state.judges.shortfalls.map((machine, percent) => "{machine.noun()} {percent}%")

  <section class="standing" aria-label="Charters">
    <h2 class="rank">{state.rank.title}</h2>
    <Seals count={state.rank.charters}/>
    if state.duty == :watching {
      <span class="spell" role="timer">
        "{wording.minutes_and_seconds(state.judges.ticks_left())} left"
      </span>
    }
    <small class="duty">{duty_words()}</small>
    if not @shortfalls.is_empty() {
      <small class="shortfalls">
        "Short of {passing_percent}% last spell: {@shortfalls.join(", ")}."
      </small>
    }
  </section>
}

view Seals(count: Int) {
  <span class="seals" role="img" aria-label="{count} of 3 charters">
    for charter in 0..3 { <span class.won={charter < count}></span> }
  </span>
}

fn duty_words() -> Text {
  match state.duty {
    :watching if state.judges.saw_rest =>
      "His rests restart the spell. He needs 5 minutes without one."
    :watching => {
      next = state.rank.next() else panic("a City isn't judged")
      "The judges are watching, for {wording.charter(next)}."
    }
    :awaiting_grade(grade) => "The judges are waiting for seven {grade.name} machines."
    :awaiting_gearing => "The judges are waiting for seven machines geared to him."
    :gone_home => "The judges have gone home, and he works on."
  }
}

// Only its button or Escape closes it, since a charter can come while nobody is at the works, or
// just ahead of a click that was meant for them.
pub view Proclamation(rank: Rank) {
  <dialog.AlertDialog
    class="proclamation"
    role="dialog"
    aria-label="A charter"
    on.close={state.close_announcement(rank)}
  >
    <Festival rank={rank}/>
    <Seals count={rank.charters}/>
    <h2 tabindex="-1" autofocus>"Now we're a {rank.title}!"</h2>
    <p>"You've won {wording.charter(rank)}. "{privilege(rank)}</p>
    <button class="primary" on.click={state.close_announcement(rank)}>"Hurrah!"</button>
  </dialog.AlertDialog>
}

fn privilege(rank: Rank) -> Text {
  if rank == :city {
    return "Seven grand machines turn on one axle, and there's still just the one donkey. Ring the bells for him!"
  }

  "Your machines may now be rebuilt {rank.top_grade.name}."
}
