import random
import ./recipe { Recipe }
import ./samples { crowded_patch }
import ./sphere { random_point }
import ./strata { maker_of }

fn random_place_on_outline(event: Event, edit rng: random.Rng) -> Vector {
  match event.feature {
    :crack(crack) => {
      x = crack.course.first_x + crack.course.span() * rng.float()
      side = if rng.chance(0.5) { 1e-12 } else { -1e-12 }
      crack.carry(crack.chart.lift(x, crack.course.y_at(x) + side), 1.0)
    }
    :crater(crater) => {
      heading = crater.center.cross(random_point(edit rng)).normalize_or_zero()
      angle = 2.0 * (crater.radius / 2.0).asin()
      crater.center * angle.cos() + heading * angle.sin()
    }
  }
}

// The claims about a scar's edges take these points as given.
test "an outline is tried every kilometer, all round, and on the right side" (recipe: Recipe) {
  set_time_limit(120s)
  var rng = random.new(recipe.seed)
  for event in crowded_patch(recipe) {
    (inside, outside) = (outline_of(event, margin: -hair), outline_of(event, margin: hair))
    expect outside.all(point => maker_of([event], point) is none)

    // Each bank has two tips, where a crack has no width.
    expect inside.count(point => maker_of([event], point) is none) <= 4
    for _ in 0..4 {
      place = random_place_on_outline(event, edit rng)
      expect inside.any(point => distance(point, place) * 1500.0 < 0.6)
      expect outside.any(point => distance(point, place) * 1500.0 < 0.6)
    }
  }
}
