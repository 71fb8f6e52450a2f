expect Ratio {}.through(60, 20) == Ratio { turns: 3, is_reversed: true }
expect Ratio { turns: 3, is_reversed: true }.through(20, 48) == Ratio { turns: 5, per: 4 }
expect Ratio { turns: 100_000_000 }.through(48, 8) is none
expect Ratio { turns: 5, per: 4 }.scale(10) == 12
expect Ratio { turns: 5, per: 4 }.label() == "×5/4"
expect Ratio { turns: 3 }.label() == "×3"

test "a wheel in between changes the direction, and not the speed" (a: Teeth, b: Teeth, c: Teeth) {
  direct = Ratio {}.through(a, c) else panic("the terms are small")
  expect Ratio {}.through(a, b)?.through(b, c) == Ratio { ..direct, is_reversed: false }
}
