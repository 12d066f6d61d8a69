import crc { crc32 }
import ./history { History }
import ./recipe { Recipe }

expect moon_name(341) == "Morvan"

test "moon 9 has a Gwenna and a Morvan, and the name beside them is unchanged" {
  events = History.grow(Recipe { seed: 9 }).events
  expect [71, 72, 81].map(index => event_name(9, index, events[index]))
    == ["Gwenna Band", "Kelawn Crater", "Morvan Crater"]
}

test "even the busiest moon, with 34 events an age, never repeats a name" (seed: Seed) {
  expect Set.of(List.filled_by(24 * 34 + 1, number => word(seed, number))).size == 24 * 34 + 1
}

// The first 957 moons have one name each, and there are no others.
fn all_names() -> List<Text> {
  List.filled_by(starts.size * endings.size, seed => moon_name(seed))
}

expect Set.of(all_names()).size == 957

test "no name is an insult, or doubles a letter that would look like a misprint" {
  insults = ["anus", "arse", "cretin", "dunce", "fool", "idiot", "loser", "moron", "turd"]
  misprints = ["aa", "hh", "ii", "uu", "ww", "yy"]
  unfit = all_names().filter(name => {
    insults.has(name.lower_ascii()) or misprints.any(pair => name.lower_ascii().contains(pair))
  })

  expect unfit == []
}

// A link holds only a moon's number, so changing this checksum renames moons that people have kept.
test "every moon and scar keeps its name" {
  names = all_names() + List.filled_by(24 * 34 + 1, number => word(999_999, number))
  expect crc32(0, names.join(" ")) == 0xb0f63891
}
