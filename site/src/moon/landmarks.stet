// The great craters, which the flat map names.
import ./history { Event }
import ./names { short_name }
import ./recipe { Seed }
import ./sphere { Vector }
import ./spots { burier_of, is_spot_buried, origin_now }
import ./strata { carried }

const most_landmarks = 8

// `index` is the crater's event, and `spot` is where it struck, wherever cracks have carried that.
pub data Landmark { index: Size, name: Text, spot: Vector }

// The widest craters that are whole and still have their spots, from the widest down.
pub fn landmarks_among(shown: [Event], seed: Seed) -> List<Landmark> {
  spec great = great_craters(shown)
  claim result.size == great.size
    and every i, landmark in result { landmark.marks(shown, great[i], seed) }

  // Nobody is pointed to a spot that doesn't exist, or to one that's another crater's.
  claim every landmark in result {
    any index in 0..shown.size { counts(shown, index) and landmark.marks(shown, index, seed) }
  }

  great_craters(shown).map(index => {
    Landmark { index, name: short_name(seed, index), spot: origin_now(shown, index) }
  })
}

spec fn Landmark.marks(self, shown: [Event], index: Size, seed: Seed) -> Bool {
  @index == index
    and @name == short_name(seed, index)
    and identical(@spot, carried(shown[index + 1..], shown[index].origin()))
}

spec fn is_whole_crater(event: Event) -> Bool {
  event.feature is :crater(_) and event.growth == 1.0
}

spec fn counts(shown: [Event], index: Size) -> Bool {
  index < shown.size
    and is_whole_crater(shown[index])
    and not is_spot_buried(shown, shown.size, index)
}

// Whether one crater is wider than another, or as wide and older.
spec fn outranks(shown: [Event], one: Size, other: Size) -> Bool {
  (:crater(first), :crater(second)) = (shown[one].feature, shown[other].feature) else return false
  first.radius > second.radius or (first.radius == second.radius and one < other)
}

spec fn is_ranked(shown: [Event], indexes: [Size]) -> Bool {
  every later in 0..indexes.size {
    every earlier in 0..later {
      indexes[later] != indexes[earlier] and not outranks(shown, indexes[later], indexes[earlier])
    }
  }
}

// Following a spot is the slow part, so only those of the widest few craters are followed.
fn great_craters(shown: [Event]) -> List<Size> {
  claim result.size <= 8 and every index in result { counts(shown, index) }
  claim is_ranked(shown, result)

  // A crater that counts is left out only for eight that it doesn't outrank.
  claim every index in 0..shown.size {
    if counts(shown, index) and not result.has(index) {
      result.size == 8 and every named in result { not outranks(shown, index, named) }
    }
  }

  var great = List<Size>()
  craters = whole_craters_by_width(shown)
  for at, index in craters {
    invariant every named in great { craters[..at].has(named) }

    if great.size == most_landmarks { break }
    if burier_of(shown, index) is none { great.push(index) }
  }

  great
}

// The widest comes first, and the older wins a tie.
fn whole_craters_by_width(shown: [Event]) -> List<Size> {
  claim every index in result { index < shown.size and is_whole_crater(shown[index]) }
  claim every index in 0..shown.size {
    if is_whole_crater(shown[index]) { result.has(index) }
  }

  claim is_ranked(shown, result)

  var craters = List<Size>()
  for index, event in shown {
    invariant craters.all_distinct(found => found)

    if event.feature is :crater(_) and event.growth == 1.0 { craters.push(index) }
  }

  craters.sorted_by(index => (-radius_of(shown[index]), index))
}

fn radius_of(event: Event) -> F64 {
  if event.feature is :crater(crater) { crater.radius } else { 0.0 }
}
