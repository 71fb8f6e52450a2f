import json
import ./samples { whole_town }

// A workshop whose machines have each been paid three quarters of five minutes' plain takings.
fn paid_just_enough(mill_less: Int = 0, rest_left: Int = 0) -> Workshop {
  trades = Machine.all.map(machine => {
    earned = machine.plain_takings * 5 * coin * 3 / 4 - if machine == :mill { mill_less } else { 0 }
    json.fill(`[?,{"earned":?}]`, machine.name, earned)
  })

  json.decode<Workshop>("\{\"drive\":\{\"rest_left\":{rest_left}},\"trades\":[{trades.join(",")}]}")
}

fn after_last_tick(workshop: Workshop) -> Judges {
  var judges = Judges { watched: spell_ticks - 1, saw_rest: true }
  judges.watch(Works(whole_town()), Workshop(), workshop)
  judges
}

test "just three quarters is enough" {
  expect after_last_tick(paid_just_enough()) == Judges { rank: :market_town, is_announcing: true }
}

test "the least part of a coin less isn't, and is rounded down" {
  judges = after_last_tick(paid_just_enough(mill_less: 1))
  expect judges.rank == :village and judges.shortfalls.keys() == [:mill]
  expect judges.shortfalls.get(:mill) == 74 and not judges.saw_rest
}

test "a rest that begins on the last tick spoils the spell" {
  expect after_last_tick(paid_just_enough(rest_left: 60)) == Judges { saw_rest: true }
}
