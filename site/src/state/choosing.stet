// The feature whose story is being read.
import ../moon/fate { fate_of }
import ../moon/recipe { Recipe }
import ./making
import ./playback

// An index means nothing in another recipe's history.
data Choice { recipe: Recipe, index: Size }

var choice: Choice? = none

// A feature isn't chosen at a time before it exists.
pub live chosen: Size? = match @choice {
  some(Choice { recipe, index }) if recipe == making.recipe and index < playback.events.size =>
    index
  else => none
}

// This doesn't depend on the time, so playback never has to wait for it.
pub live chosen_fate = @choice.map(picked => fate_of(picked.recipe, picked.index))

pub fn choose(index: Size) { @choice = Choice { recipe: making.recipe, index } }

pub fn clear() { @choice = none }
