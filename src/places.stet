// Where the homes are, and how far apart. Distances are as the crow flies.

pub type Latitude = F64 where -90.0 <= it <= 90.0
pub type Longitude = F64 where -180.0 <= it <= 180.0

pub data Place { latitude: Latitude, longitude: Longitude }

// Five decimals locate a door to within about a meter, in the form that map apps accept.
pub fn Place.coordinates(self) -> Text { "{@latitude.to_fixed(5)}, {@longitude.to_fixed(5)}" }

const earth_radius_km = 6371.0

pub fn Place.km_to(self, other: Place) -> F64 {
  north = ((other.latitude - @latitude).to_radians() / 2.0).sin()
  east = ((other.longitude - @longitude).to_radians() / 2.0).sin()
  haversine =
    north * north + east * east * @latitude.to_radians().cos() * other.latitude.to_radians().cos()

  // Rounding can take this just past 1 for places on opposite sides of the earth.
  2.0 * earth_radius_km * min(haversine, 1.0).sqrt().asin()
}

const steps_per_km = 100.0
type Steps = Int where -1_000_000 <= it <= 1_000_000

// A place in space, in steps of ten meters from the earth's center. The search uses these because
// they need no trigonometry, and whole numbers keep its running totals exact.
pub type Point { x: Steps, y: Steps, z: Steps }

pub fn Place.point(self) -> Point {
  latitude = @latitude.to_radians()
  longitude = @longitude.to_radians()
  Point {
    x: steps_of(latitude.cos() * longitude.cos()),
    y: steps_of(latitude.cos() * longitude.sin()),
    z: steps_of(latitude.sin()),
  }
}

fn steps_of(radii: F64) -> Steps {
  Steps((radii * earth_radius_km * steps_per_km).round().to_int() else panic("a place is finite"))
}

pub fn Point.squared_distance(self, other: Point) -> Int {
  (@x - other.x) * (@x - other.x)
    + (@y - other.y) * (@y - other.y)
    + (@z - other.z) * (@z - other.z)
}

fn at(latitude: Latitude, longitude: Longitude) -> Place { Place { latitude, longitude } }

test "known distances, including across the date line and the whole earth" {
  expect at(51.5074, -0.1278).km_to(at(48.8566, 2.3522)).to_fixed(0) == "344"
  expect at(0.0, 179.99).km_to(at(0.0, -179.99)).to_fixed(1) == "2.2"
  expect at(90.0, 10.0).km_to(at(90.0, -170.0)).to_fixed(1) == "0.0"
  expect at(12.0, 94.0).km_to(at(-12.0, -86.0)).to_fixed(0) == "20015"
}

test "within a town, points are as far apart as their places" {
  one = each(at(52.37, 4.9), at(-16.8, 179.99), at(69.6, -18.9))
  other =
    at(one.latitude + 0.03, if one.longitude > 179.0 { -179.96 } else { one.longitude + 0.05 })
  km = F64(one.point().squared_distance(other.point())).sqrt() / steps_per_km
  expect (km - one.km_to(other)).abs() < 0.02
}

expect Place { latitude: 52.37, longitude: -4.9 }.coordinates() == "52.37000, -4.90000"
