// Which ground each pixel of a picture shows.
import math { tau }
import vectors { vec3 }
import ../moon/sphere { Chart, Vector, latitude_of, longitude_of, point_at, wrap_longitude }

pub const most_zoom = 8.0

// Without zoom, the globe's radius is this part of the picture's shorter side.
const globe_fill = 0.45

// Looks straight down on the globe, with north at the top.
pub data Camera { latitude: F64 = 12.0, longitude: F64 = 0.0, zoom: F64 = 1.0 }

pub fn Camera.radius(self, width: F64, height: F64) -> F64 {
  min(width, height) * globe_fill * @zoom
}

// Drags the ground right and down, by distances in globe radii, and multiplies the zoom.
pub fn Camera.moved(self, right: F64, down: F64, scale: F64) -> Camera {
  Camera {
    latitude: (@latitude + down.to_degrees()).clamp(-89.0, 89.0),
    longitude: wrap_longitude(@longitude - right.to_degrees()),
    zoom: (@zoom * scale).clamp(1.0, most_zoom),
  }
}

// Goes that part of the way to being over `place`, the short way round.
pub fn Camera.toward(self, place: Vector, part: F64) -> Camera {
  (east, north) = (wrap_longitude(longitude_of(place) - @longitude), latitude_of(place) - @latitude)
  @moved(-east.to_radians() * part, north.to_radians() * part, 1.0)
}

// A camera's view in a picture of a certain size. Positions are in pixels.
pub data Globe { chart: Chart, x: F64, y: F64, radius: F64 }

pub fn Globe.new(camera: Camera, width: F64, height: F64) -> Globe {
  chart = Chart.upright(point_at(camera.latitude, camera.longitude))
  Globe { chart, x: width / 2.0, y: height / 2.0, radius: camera.radius(width, height) }
}

// How much of the pixel at this position the globe fills, from 0 to 1.
pub fn Globe.coverage(self, x: F64, y: F64) -> F64 {
  (right, up) = (x - @x, @y - y)
  (@radius - (right * right + up * up).sqrt()).clamp(0.0, 1.0)
}

pub fn Globe.ground_at(self, x: F64, y: F64) -> Vector? {
  (right, up) = ((x - @x) / @radius, (@y - y) / @radius)
  depth_squared = 1.0 - right * right - up * up
  if depth_squared <= 0.0 { return none }
  @from_view(vec3(right, up, depth_squared.sqrt()))
}

// Turns a direction that's given as right, up and toward the viewer into the moon's own axes.
pub fn Globe.from_view(self, seen: Vector) -> Vector {
  @chart.x_axis * seen.x + @chart.y_axis * seen.y + @chart.center * seen.z
}

// An equirectangular map with the longitude `center` in its middle.
pub data FlatMap { center: F64, width: Size, height: Size } where width >= 2 and height >= 1

// The first and last columns both lie on the meridian opposite the center.
pub fn FlatMap.ground_at(self, column: Size, row: Size) -> Vector {
  (x, y) = (F64(column % (@width - 1)) + 0.5, F64(row) + 0.5)
  ground_on_map(@center, F64(@width), F64(@height), x, y)
}

// The ground at any position on such a map, whose size needn't be a round number of pixels.
pub fn ground_on_map(center: F64, width: F64, height: F64, x: F64, y: F64) -> Vector {
  point_at(90.0 - 180.0 * y / height, center - 180.0 + 360.0 * (x - 0.5) / (width - 1.0))
}

// The reverse of `ground_at`, in pixels from the top left corner. A pixel's middle is at a half.
pub fn FlatMap.position_of(self, place: Vector) -> (F64, F64) {
  east = wrap_longitude(longitude_of(place) - @center) + 180.0
  (0.5 + F64(@width - 1) * east / 360.0, F64(@height) * (90.0 - latitude_of(place)) / 180.0)
}

// The width of a pixel at the equator, in moon radii.
pub fn FlatMap.pixel_size(self) -> F64 { tau / F64(@width) }

pub proof fn edges_show_same_ground(map: FlatMap, row: Size) {
  claim identical(map.ground_at(0, row), map.ground_at(map.width - 1, row))
}
