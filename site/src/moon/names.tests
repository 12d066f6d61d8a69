import ./history { History }
import ./recipe { Recipe }

expect moon_name(341) == "Morvan"

test "moon 9 has a Gwenna and a Morvan, and the name beside them is unchanged" {
  events = History.grow(Recipe { seed: 9 }).events
  expect [71, 72, 81].map(index => event_name(9, index, events[index]))
    == ["Gwenna Band", "Kelawn Crater", "Morvan Crater"]
}

test "even the busiest moon, with 34 events an age, never repeats a name" (seed: Seed) {
  expect Set.of(List.filled_by(24 * 34 + 1, number => word(seed, number))).size == 24 * 34 + 1
}
