// The manager's map of the garage.
import error
import json { Json }

pub const max_spaces = 1_000

// The name of a space or an apartment, such as "G1-14" or "52B".
pub type Name = Text where is_name(it), "must be 1 to 24 letters, digits or hyphens"

fn is_name(text: Str) -> Bool {
  1 <= text.size <= 24 and text.bytes.all(c => c.is_letter() or c.is_digit() or c == '-')
}

// Vehicles and spaces come in the same three sizes.
pub type CarSize = small | medium | large

pub fn CarSize.fits_in(self, space: CarSize) -> Bool {
  claim result == (self == space or self == :small or space == :large)

  Int(self) <= Int(space)
}

pub data Space is Json { name: Name, size: CarSize, accessible: Bool = false }

// The car in `back` can't leave until the one in `front` is moved.
pub data Pair is Json { front: Name, back: Name }

pub data Garage is Json { spaces: List<Space>, pairs: List<Pair> = [] }

// The size of each space, by its name.
pub fn Garage.sizes(self) -> Map<Text, CarSize> {
  Map.of(@spaces, space => (space.name, space.size))
}

// The other half of each space that's in a pair.
pub fn Garage.partners(self) -> Map<Name, Name> {
  Map.of_pairs(@pairs.flat_map(pair => [(pair.front, pair.back), (pair.back, pair.front)]))
}

pub spec fn Garage.has_distinct_names(self) -> Bool {
  every later in 0..@spaces.size {
    every earlier in 0..later { @spaces[earlier].name != @spaces[later].name }
  }
}

// Fails with a 400 that names the field at fault, unless the map makes sense.
pub fn Garage.check(self) {
  claim if succeeds { @has_distinct_names() }

  if @spaces.size > max_spaces {
    fail invalid("spaces", "a garage has at most {max_spaces} spaces")
  }

  var names = Set<Text>()
  for at, space in @spaces {
    if names.has(space.name) {
      fail invalid("spaces[{at}].name", "another space has this name")
    }

    names.add(space.name)
  }

  var paired = Set<Text>()
  for at, pair in @pairs {
    for name in [pair.front, pair.back] {
      if not names.has(name) { fail invalid("pairs[{at}]", "there is no such space") }
      if paired.has(name) {
        fail invalid("pairs[{at}]", "a space can only be paired once")
      }

      paired.add(name)
    }
  }
}

// Fails with a 400 for `field`, unless the space exists and a vehicle of this size fits it. `sizes`
// is from `Garage.sizes`.
pub fn check_fit(sizes: Map<Text, CarSize>, space: Name, vehicle: CarSize, field: Str) {
  size = sizes.get(space) else fail invalid(field, "there is no such space")
  if not vehicle.fits_in(size) { fail invalid(field, "the vehicle doesn't fit this space") }
}

pub fn invalid(field: Str, take reason: error.Sentence) -> error.Error {
  error.with_field(error.bad_request(reason, code: "invalid"), field)
}
