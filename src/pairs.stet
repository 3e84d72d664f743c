// A pair of members, who cook together and travel together.
import ./animals { Animal }
import ./diets { Diet }
import ./places { Place }

// A table has to seat its hosts and at least one other pair.
pub type Seats = Int where it >= 4

pub data Pair {
  name: Text,
  address: Text,  // This is only for printing, and may be empty.
  home: Place,
  seats: Seats,           // This counts people, including the hosts.
  languages: List<Text>,  // Each language has one spelling across all the pairs.
  diets: List<Diet> = [],
  pets: List<Animal> = [],
  avoids: List<Animal> = [],
  has_assistance_dog: Bool = false,  // It goes everywhere with them, and takes no seat.
  met_last_time: List<Size> = [],    // These are positions in the list of pairs.
}

// Returns whether this pair's home has an animal that `guest` must avoid.
pub fn Pair.is_unsafe_for(self, guest: Pair) -> Bool {
  claim result == any pet in @pets {
    any avoided in guest.avoids { animals.may_be(pet, avoided) }
  }

  @pets.any(pet => guest.avoids.any(avoided => animals.may_be(pet, avoided)))
}

pub fn Pair.avoids_dogs(self) -> Bool {
  claim result == (@avoids.has(:dog) or @avoids.has(:any_kind))

  @avoids.any(avoided => animals.may_be(:dog, avoided))
}

// Returns whether either pair must avoid the other's assistance dog, so that they can't share a
// table in any home.
pub fn Pair.has_dog_clash(self, other: Pair) -> Bool {
  (@has_assistance_dog and other.avoids_dogs()) or (other.has_assistance_dog and @avoids_dogs())
}
