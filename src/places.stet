// Where the homes are.

pub type Latitude = F64 where -90.0 <= it <= 90.0
pub type Longitude = F64 where -180.0 <= it <= 180.0

pub data Place { latitude: Latitude, longitude: Longitude }

// Five decimals locate a door to within about a meter, in the form that map apps accept.
pub fn Place.coordinates(self) -> Text { "{@latitude.to_fixed(5)}, {@longitude.to_fixed(5)}" }

expect Place { latitude: 52.37, longitude: -4.9 }.coordinates() == "52.37000, -4.90000"
