fn link_of(query: Str) -> Link { read_link(params_of("/?{query}")) }

// The entries that are kept, and whether that's all of them.
fn kept(later: Str) -> (Text, Bool) {
  link = read_link([Param { name: "eras", value: later }])
  (spell_later_eras(link.eras), link.is_sound)
}

expect kept("") == ("", true)
expect kept("2-0-0-0_24-100-12-40") == ("2-0-0-0_24-100-12-40", true)
expect kept("9-100-1-32_5-50-2-2_12-101-0-0_15-60_20-30-0-0") == ("9-100-1-32_20-30-0-0", false)

test "an entry is a start, a strain, impacts and a drift" {
  expect link_of("strain=1&eras=9-65-3-12").eras.all == [
    Era { start: 1, forces: Forces { strain: 1 } },
    Era { start: 9, forces: Forces { strain: 65, impacts: 3, drift: 12 } },
  ]
}

test "a bad entry is left out, and the ones round it are kept" {
  malformed = [
    "", "9", "9-1-1", "9-1-1-1-1", "9-1-1-", "-9-1-1-1", "9--1-1", "9-+1-1-1", "9-1.0-1-1",
  ]
  unreadable = ["9-1-1-x", " 9-1-1-1", "9-१-1-1", "9-99999999999999999999-1-1"]
  out_of_range = ["0-1-1-1", "25-1-1-1", "9-101-1-1", "9-1-13-1", "9-1-1-41", "23-101-1-1"]
  too_early = ["1-1-1-1", "4-1-1-1", "5-1-1-1"]
  for entry in malformed[..] + unreadable + out_of_range + too_early {
    expect kept("5-50-5-5_{entry}_20-30-0-0") == ("5-50-5-5_20-30-0-0", false)
  }

  expect kept("1-50-5-5") == ("", false)
}

test "a seventh era is left out, but an entry that was left out doesn't count as one" {
  five = "2-0-0-0_3-0-0-0_4-0-0-0_5-0-0-0_6-0-0-0"
  expect kept(five) == (five, true)
  expect kept("{five}_7-0-0-0") == (five, false)
  expect kept("x_{five}") == (five, false)
}

test "any moon reads back from its link" (seed: Seed, first: Forces, later: List<Era>) {
  var eras = Eras(first)
  for era in later.sorted_by(era => era.start) {
    if eras.can_add(era) { eras.add(era) }
  }

  expect read_link(params_of("{write_link(seed, eras)}")) == Link { seed, eras, is_sound: true }
}

type Damage = intact | missing | empty | period | spaced | word | negative | too_large | huge

// What a link says for one key, and the number that should come of it.
fn spelled(key: Str, number: Int, damage: Damage, most: Int, usual: Int) -> (Text, Int) {
  match damage {
    :intact => ("{key}={number}", number)
    :missing => ("{key}s={number}.", usual)
    :empty => ("{key}=", usual)
    :period => ("{key}={number}.", usual)
    :spaced => ("{key}={number}%20", usual)
    :word => ("{key}=x{number}", usual)
    :negative => ("{key}={-1 - number}", usual)
    :too_large => ("{key}={most + 1 + number}", usual)
    :huge => ("{key}=99999999999999999999{number}", usual)
  }
}

test "whichever number is damaged, it gets its usual value, and only a lost value is warned of" (
  seed: Seed,
  forces: Forces,
) {
  (damaged, damage) = (each(0..4), each(Damage.all))
  var parts = List<(Text, Int)>()
  for i, (key, number, most, usual) in [
    ("moon", Int(seed), 999_999, 6),
    ("strain", Int(forces.strain), 100, 75),
    ("impacts", Int(forces.impacts), 12, 4),
    ("drift", Int(forces.drift), 40, 16),
  ] {
    parts.push(spelled(key, number, if i == damaged { damage } else { :intact }, most, usual))
  }

  link = link_of(parts.map(part => part.0).join("&") + "&eras=9-65-3-12")
  Forces { strain, impacts, drift } = link.eras.all[0].forces
  expect [Int(link.seed), strain, impacts, drift][..] == parts.map(part => part.1)
  expect spell_later_eras(link.eras) == "9-65-3-12"
  expect link.is_sound == (damage is :intact | :missing | :empty)
}

test "a key that's repeated keeps its first value, and another value is warned of" {
  for (query, repeat, is_sound) in [
    ("moon=77", "moon=77", true),
    ("moon=77", "moon=", true),
    ("moon=77", "moon=78", false),
    ("moon=77", "moon=abc", false),
    ("drift=", "drift=32", false),
    ("eras=9-65-3-12", "eras=9-65-3-12", true),
    ("eras=9-65-3-12", "eras=17-30-1-0", false),
  ] {
    expect link_of("{query}&{repeat}") == Link { ..link_of(query), is_sound }
  }
}

test "a number with a sign or leading zeros is read" {
  expect link_of("moon=%2B077&drift=-0") == link_of("moon=77&drift=0")
}
