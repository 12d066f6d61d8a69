import ../moon/recipe { Recipe }
import ../moon/timeline { Tick }
import ./projection { Camera }

test "the map's first and last columns are painted alike" (recipe: Recipe, tick: Tick, center: i8) {
  bytes = paint_rows(Shot { recipe, tick, framing: :map(F64(center)) }, 15, 20, 0, 20)
  for row in bytes.chunks(4 * 15) { expect row[..4] == row[4 * 14..] }
}

test "a picture is the same however it's cut into strips" {
  shot = Shot { recipe: Recipe {}, framing: :globe(Camera {}, 0) }
  strips = paint_rows(shot, 90, 70, 0, 31) + paint_rows(shot, 90, 70, 31, 70)
  expect strips == paint_rows(shot, 90, 70, 0, 70)
}
