// How fast one shaft turns beside another, as an exact fraction.

// With terms this small, two of them and a tooth count can be multiplied without overflow.
pub type Term = Int where 1 <= it <= 100_000_000
pub type Teeth = Int where 1 <= it <= 60

// A shaft makes `turns` turns for every `per` of the other. A ratio is never zero.
pub data Ratio { turns: Term = 1, per: Term = 1, is_reversed: Bool = false }

// Whether two wheels can mesh at these speeds. They have to turn opposite ways, and pass the same
// number of teeth in the same time.
pub fn roll_together(a: Ratio, a_teeth: Teeth, b: Ratio, b_teeth: Teeth) -> Bool {
  a.is_reversed != b.is_reversed and a.turns * b.per * a_teeth == b.turns * a.per * b_teeth
}

// The speed of a wheel that this one drives, in lowest terms. It's none if those are too large.
pub fn Ratio.through(self, driver: Teeth, driven: Teeth) -> Ratio? {
  claim if result is some(next) { roll_together(self, driver, next, driven) }

  turns = @turns * driver
  per = @per * driven
  common = turns.gcd(per)
  Ratio {
    turns: try Term.of(turns / common),
    per: try Term.of(per / common),
    is_reversed: not @is_reversed,
  }
}

// Multiplies an amount by the ratio, whichever way it turns, and rounds down.
pub fn Ratio.scale(self, amount: Int) -> Int { amount * @turns / @per }

// This is only for drawing.
pub fn Ratio.approximately(self) -> F64 { F64(@turns) / F64(@per) }

pub fn Ratio.label(self) -> Text {
  if @per == 1 { "×{@turns}" } else { "×{@turns}/{@per}" }
}
