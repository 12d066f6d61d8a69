test "even the busiest moon, with 34 events an age, never repeats a name" (seed: Seed) {
  expect Set.of(List.filled_by(24 * 34 + 1, number => word(seed, number))).size == 24 * 34 + 1
}
