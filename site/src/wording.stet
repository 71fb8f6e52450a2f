// Puts the game's numbers and refusals into words.
import ./rules/drive
import ./rules/grade { Figures, Grade }
import ./rules/rank { Rank }
import ./rules/room { Obstacle }
import ./rules/village { Machine }
import ./rules/wheel { Wheel }
import ./rules/works { Refusal, top_ratio, usual_rpm }

pub fn coins(count: Int) -> Text {
  if count == 1 { "1 coin" } else { "{count.with_commas()} coins" }
}

pub fn rpm(speed: Int) -> Text { "{(F64(speed) / F64(drive.one_rpm)).to_fixed(1)} rpm" }

pub fn strain(load: Int) -> Text { "{drive.percent_of_pull(load)}%" }

// This rounds up, so that it's 0:00 only when no time is left.
pub fn minutes_and_seconds(ticks: Int) -> Text {
  seconds = ticks.ceil_div(drive.ticks_a_second)
  "{seconds / 60}:{(seconds % 60).zero_pad(2)}"
}

pub fn machine_title(machine: Machine, grade: Grade) -> Text {
  if grade == :plain { machine.title } else { "{grade.title} {machine.noun()}" }
}

// A machine's best speed, and the ratio that gives it.
pub fn aim(figures: Figures) -> Text { "{figures.best_rpm} rpm, or about {best_ratio(figures)}" }

pub fn best_ratio(figures: Figures) -> Text { "×{F64(figures.best_rpm) / F64(usual_rpm)}" }

pub fn wheel_name(wheel: Wheel) -> Text { "{wheel.teeth}-tooth {wheel.material.name} wheel" }

// The charter that raises the town to this rank.
pub fn charter(rank: Rank) -> Text {
  match rank {
    :village => panic("a village has no charter")
    :market_town => "the first charter"
    :borough => "the second charter"
    :city => "the third charter"
  }
}

pub fn while_away(earned: Int, has_stopped: Bool) -> Text {
  stop = if has_stopped { " He stopped after the first hour." } else { "" }
  "While you were away, he earned {coins(earned)}.{stop}"
}

pub fn refusal(why: Refusal) -> Text {
  match why {
    :no_room(what) => obstacle(what)
    :jammed => "That would jam: it closes a loop that turns a wheel two ways at once."
    :too_intricate => "That train has too many stages to keep exact."
    :too_fast => "A shaft would fly apart at more than ×{top_ratio}."
    :flywheel_without_shaft => "A flywheel goes on the shaft of one of your wheels."
    :second_flywheel => "That shaft already has a flywheel."
    :needs_charter(rank) => "That needs {charter(rank)}."
    :too_dear(short_by) => "You're {coins(short_by)} short."
  }
}

fn obstacle(what: Obstacle) -> Text {
  match what {
    :edge => "That's over the edge of the green."
    :donkey => "That's in the donkey's way. Build further out."
    :house(machine) => "The {machine.noun()} is in the way."
    :post(machine) => "That's too near the {machine.noun()}'s shaft."
    :wheel => "Another wheel is in the way."
    :shaft => "That's too near another shaft."
  }
}
