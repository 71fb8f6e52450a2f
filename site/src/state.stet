// The game that's being played, and the clock that moves it.
import ./rules/game { Game }

var current = Game(Clock.now())

// How far the donkey has walked. Every wheel's angle follows from this one number.
pub var laps = 0.0

pub live works = @current.works
pub live workshop = @current.workshop
pub live coins = @current.coins()
pub live beat = @workshop.beat()
pub live is_resting = @workshop.drive.is_resting()
pub live is_overloaded = @workshop.drive.is_overloaded_by(@works.load(@beat))

task keep_time {
  loop {
    _ = await Window.next_frame()
    now = Clock.now()
    if not @current.is_up_to(now) { @current.advance_to(now) }
    @laps = @current.laps_at(now)
  }
}
