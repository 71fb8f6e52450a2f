// What happens to a change that comes before the page has caught up with the clock. A test's tab
// draws a frame before every click, so these run the page's state alone, and give it no frames.
// Notices can't be shown there, so they lag by under a minute, and nothing is refused.
import json
import page { FakeStorage }
import tasks
import ui_model
import ./playing { save_key }
import ./rules/drive
import ./rules/plan { Plan }
import ./rules/samples { save_of, to_mill, whole_town }
import ./state

with Storage = FakeStorage.new(), Window = Frameless {}

fn store(plan: Plan, coins: Int) {
  expect Storage.set(:local, save_key, json.encode(save_of(plan, coins)))
}

fn fall_behind(time: Duration) {
  before = copy state.workshop
  _ = tasks.sleep(time)
  expect state.workshop == before
}

test "a change that's made before the page has caught up starts the spell from then" {
  store(whole_town().after(:couple(:clock, :clutch(true))), 0)
  ui_model.run(() => {
    for step in 0..3 {
      (walked, plan) = (state.workshop.drive.walked, copy state.works.plan)
      fall_behind(50s)
      match step {
        0 => state.make(:couple(:clock, :fixed))
        1 => state.take_step(:undo)
        else => state.take_step(:redo)
      }

      // Those 50 seconds have been worked, and none of them is in the new spell.
      expect state.works.plan != plan and state.workshop.drive.walked > walked + 3 * drive.lap
      expect state.judges.ticks_left() == 3_000
    }
  })
}

test "a late change does nothing if another tab turns out to have changed the works" {
  store(Plan { wheels: to_mill }, 100)
  ui_model.run(() => {
    fall_behind(2s)
    Storage.get.answer_next(json.encode(save_of(Plan {}, 100)))
    expect not state.make(:couple(:mill, :clutch(true)))
    expect state.works.plan == Plan {} and state.coins == 100
  })
}

// A window that has no frame and no event for as long as a test lasts.
type Frameless {}

Frameless is Window {
  forward address,
    is_visible,
    is_online,
    matches_media,
    size,
    utc_offset_minutes,
    public_setting,
    uploads,
    wait_for_uploads,
    focus,
    place_caret,
    report_change,
    scroll,
    scroll_into_view,
    scroll_to,
    reveal_row,
    scroll_to_row,
    print,
    show_above_modals,
    measure,
    wait_for_move,
    find,
    focus_match,
    click_match,
    wait_for_match,
    wait_for_input,
    wait_for_press_outside,
    wait_for_key,
    wait_for_swipe,
    move_description,
    uuid

  fn wait_for(self, _names: [Str]) { _ = tasks.sleep(24h) }

  fn next_frame(self) -> F64 {
    _ = tasks.sleep(24h)
    0.0
  }
}
