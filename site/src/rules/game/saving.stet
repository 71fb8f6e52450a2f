// The form that a game is saved in, and the checks that it has to pass to be played again.
part of game

// Speeds and loads aren't saved. They're worked out again, so a saved plan meets the same checks as
// a new one.
pub data Saved {
  plan: Plan,
  workshop: Workshop,
  judges: Judges = Judges(),
  purse: Amount,
  time: Moment,
}

pub Saved is Json { is_saved = true }

pub fn Game.saved(self) -> Saved {
  Saved { plan: @works.plan, workshop: @workshop, judges: @judges, purse: @purse, time: @time }
}

// A saved total above this is too near to overflowing. He'd have to work for 13 years to reach it.
const largest_total = 7_500_000_000_000_000_000

fn Saved.has_totals_within(self, limit: Int) -> Bool {
  @purse <= limit and @workshop.has_totals_within(limit)
}

pub fn Saved.restore(self) -> Game? {
  claim (result is not none)
    == (@has_totals_within(largest_total)
      and @judges.rank.allows(@plan)
      and @judges.agree_with(@workshop)
      and Works(@plan) returns _)
  claim if result is some(game) { identical(game.saved(), self) }

  if not @has_totals_within(largest_total) { return none }
  if @judges.rank.missing_for(@plan) is not none { return none }
  if not @judges.agree_with(@workshop) { return none }
  works = Works(@plan) catch _ { return none }
  Game { works, workshop: @workshop, judges: @judges, purse: @purse, time: @time }
}
