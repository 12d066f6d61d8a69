// Made-up names, which sound a little like the Celtic ones on Europa.
import ./history { Event }
import ./recipe { Seed }

const starts: List<Text> = """
  Ad Ag Am Ar Bel Br Cad Cal Cor Del Dun El Er Fal Gal Gw Har Id Is Kel Lir Man Mor Ner Or Pel Rh
  Sar Tal Tir Ul Val Yn
  """.words()
  .list()
  .map(word => Text(word))

const endings: List<Text> = """
  ach ael aine an ara as awn eda edd en era eth ian ic ina ion is ith och on ora os una us wen yr
  ys emar uin
  """.words()
  .list()
  .map(word => Text(word))

// No start and ending spell these replacements, so a moon still never repeats a name.
table respelled(joined: Str) -> Str {
  "Moron" => "Morvan"
  "Gwwen" => "Gwenna"
  else    => joined
}

// The stride has no factor in common with the number of names, so it visits each of them once.
fn word(seed: Seed, number: Int) -> Text {
  pick = (seed * 131 + number * 367) % (starts.size * endings.size)
  respelled(starts[pick % starts.size] + endings[pick / starts.size])
}

pub fn moon_name(seed: Seed) -> Text { word(seed, 0) }

// An event's name, without its kind.
pub fn short_name(seed: Seed, index: Size) -> Text { word(seed, index + 1) }

pub fn event_name(seed: Seed, index: Size, event: Event) -> Text {
  kind = match event.feature {
    :crack(crack) => if crack.is_band() { "Band" } else { "Ridge" }
    :crater(_) => "Crater"
  }

  "{short_name(seed, index)} {kind}"
}
