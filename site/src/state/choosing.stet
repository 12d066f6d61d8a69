// The feature whose story is being read.
import ../moon/fate { fate_of }
import ../moon/recipe { Age, Recipe }
import ./making
import ./playback

// An index means nothing in another recipe's history, unless that's the same through its age.
data Choice { recipe: Recipe, index: Size, age: Age }

var choice: Choice? = none

live surviving: Size? = match @choice {
  some(Choice { recipe, index, age }) if recipe.agrees_through(making.recipe, age) => index
  else => none
}

// A feature isn't chosen at a time before it exists.
pub live chosen: Size? = match @surviving {
  some(index) if index < playback.events.size => index
  else => none
}

// This doesn't depend on the time, so playback never has to wait for it.
pub live chosen_fate = @surviving.map(index => fate_of(making.recipe, index))

pub fn choose(index: Size) {
  @choice = Choice { recipe: making.recipe, index, age: making.history.events[index].age }
}

pub fn clear() { @choice = none }
