import ./grade { Grade }

const mill = Grade.plain.figures(:mill)

// These speeds are on either side of where the work fetches 65% and 90% of its price.
expect [115, 116, 132, 133, 169, 170, 195, 196].map(it => for_speed(mill, it * 1_000).words) == [
  "too slow", "a bit slow", "a bit slow", "just right",
  "just right", "a bit fast", "a bit fast", "too fast",
]
