fn row(grade: Grade) -> List<(Int, Int, Int, Int)> {
  Machine.all.map(machine => {
    Figures { best_rpm, strain, beats, takings } = grade.figures(machine)
    (best_rpm, strain, beats, takings)
  })
}

expect row(:plain) == [
  (15, 40, 2, 60), (7, 45, 1, 150), (50, 35, 2, 360), (24, 15, 3, 700), (1, 4, 6, 1_200),
  (35, 110, 1, 2_500), (3, 25, 2, 5_000),
]

expect row(:fine) == [
  (35, 20, 3, 240), (2, 65, 1, 600), (110, 25, 2, 1_440), (60, 10, 4, 2_800), (3, 4, 6, 4_800),
  (14, 120, 1, 10_000), (8, 15, 3, 20_000),
]

expect row(:grand) == [
  (80, 60, 1, 960), (12, 25, 2, 2_400), (20, 15, 3, 5_760), (9, 6, 6, 11_200), (10, 10, 2, 19_200),
  (70, 160, 1, 40_000), (1, 20, 2, 80_000),
]

expect Grade.all.map(grade => grade.price(:mill)) == [0, 12_000, 12_000 + 96_000]
expect Grade.all.map(grade => grade.price(:carousel)) == [0, 1_000_000, 9_000_000]
expect Grade.all.map(grade => grade.above()) == [some(Grade.fine), some(Grade.grand), none]
expect Grade.all.map(grade => grade.below()) == [none, some(Grade.plain), some(Grade.fine)]
