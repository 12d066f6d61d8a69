// The great craters, which the flat map names.
import ./fate { burier_of }
import ./history { Event }
import ./names { short_name }
import ./recipe { Seed }
import ./sphere { Vector }
import ./story { origin_now }

const most_landmarks = 8

// `spot` is where the crater struck, wherever cracks have since carried that.
pub data Landmark { name: Text, spot: Vector }

// The widest craters that are whole and still have their spots, from the widest down.
pub fn landmarks_among(shown: [Event], seed: Seed) -> List<Landmark> {
  great_craters(shown).map(index => {
    Landmark { name: short_name(seed, index), spot: origin_now(shown, index) }
  })
}

// Following a spot is the slow part, so only those of the widest few craters are followed.
fn great_craters(shown: [Event]) -> List<Size> {
  var great = List<Size>()
  for index in whole_craters_by_width(shown) {
    if great.size == most_landmarks { break }
    if burier_of(shown, index) is none { great.push(index) }
  }

  great
}

// The widest comes first, and the older wins a tie.
fn whole_craters_by_width(shown: [Event]) -> List<Size> {
  var craters = List<Size>()
  for index, event in shown {
    if event.feature is :crater(_) and event.growth == 1.0 { craters.push(index) }
  }

  craters.sorted_by(index => -radius_of(shown[index]))
}

fn radius_of(event: Event) -> F64 {
  if event.feature is :crater(crater) { crater.radius } else { 0.0 }
}
