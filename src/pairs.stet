// A pair of members, who cook together and travel together.
import ./places { Place }

// A table has to seat its hosts and at least one other pair.
pub type Seats = Int where it >= 4

pub data Pair {
  name: Text,
  address: Text,  // This is only for printing, and may be empty.
  home: Place,
  seats: Seats,           // This counts people, including the hosts.
  languages: List<Text>,  // Each language has one spelling across all the pairs.
}
