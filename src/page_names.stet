// The names of the pairs on a saved page. Whatever is matched to such a page is looked up here.
//
// Names match as `names.key` says, with one exception that no other module needs to know. An
// earlier release told ı and İ from i, so its page may have two pairs whose names now have one key,
// such as Sıla and Sila. Just those names are still told apart, so that the page can be revised.
import unicode
import ./names

pub type PageNames {
  pub readonly all: List<Text>,
  shared_keys: Set<Text>,      // Each of these is the usual key of several names.
  positions: Map<Text, Size>,  // These are by `key_of`.
}
  claim indexes(@positions, @all, @shared_keys)

fn key_of(name: Str, shared_keys: Set<Text>) -> Text {
  usual = names.key(name)
  if shared_keys.has(usual) { unicode.name_key(name) } else { usual }
}

spec fn indexes(positions: Map<Text, Size>, all: [Text], shared_keys: Set<Text>) -> Bool {
  every at, name in all { positions.get(key_of(name, shared_keys)) == at }
    and every key, at in positions { at < all.size and key_of(all[at], shared_keys) == key }
}

// A name that can't be told from an earlier one.
pub data Repeated { name: Text }

pub fn PageNames.new(all: [Text]) -> PageNames {
  claim if succeeds { result.all == all }

  var seen = Set<Text>(), shared_keys = Set<Text>()
  for name in all {
    if not seen.add(names.key(name)) { shared_keys.add(names.key(name)) }
  }

  var positions = Map<Text, Size>()
  for at, name in all {
    invariant indexes(positions, all[..at], shared_keys)

    if positions.get_or_insert(key_of(name, shared_keys), at) != at { fail Repeated { name } }
  }

  PageNames { all, shared_keys, positions }
}

// Returns the position in `all` of the pair with this name.
pub fn PageNames.find(self, name: Str) -> Size? {
  claim if result is some(at) { at < @all.size }
  claim every at, listed in @all {
    (result == at) == (key_of(name, @shared_keys) == key_of(listed, @shared_keys))
  }

  @positions.get(key_of(name, @shared_keys))
}
