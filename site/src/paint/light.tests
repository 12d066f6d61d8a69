const gray = rgb(0.5, 0.5, 0.5)

// At latitude 0 and longitude 0, east is along the y axis and north is along z.
const up = vec3(1.0, 0.0, 0.0)

// If either of these were the other way round, every crater would look like a dome.
test "in the portrait, ground is brighter if it climbs away from the sun" {
  (sun, climb) = (vec3(0.6, 0.8, 0.0), vec3(0.0, -0.3, 0.0))
  expect sunlit(gray, up, climb, sun).red > sunlit(gray, up, -climb, sun).red
}

test "on the map, ground is brighter if it climbs to the south or the east" {
  climb = each(vec3(0.0, 0.0, -0.3), vec3(0.0, 0.3, 0.0))
  expect hillshaded(gray, up, climb).red > hillshaded(gray, up, -climb).red
}
