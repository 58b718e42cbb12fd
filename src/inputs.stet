// All that a draw depends on. A record publishes this, so that anyone can run the draw again.
import json { Json }
import ./garage { CarSize, Garage, Name, check_fit, invalid }

pub const max_vehicles = 2_000
pub const max_vehicles_per_apartment = 6
pub const max_choices = 100
pub const max_trusted = 10

pub type Choices = List<Name> where it.size <= max_choices, "can have at most 100 spaces"
pub type Trusted = List<Name> where it.size <= max_trusted, "can have at most 10 apartments"

pub type Vehicles = List<Vehicle>
  where 1 <= it.size <= max_vehicles_per_apartment, "must have 1 to 6 vehicles"

// `choices` are spaces, with the best first.
pub data Vehicle is Json { size: CarSize, choices: Choices = [] }

// How an apartment did in a draw, from best to worst.
pub type Standing = first_choice | top_five | lower_choice | leftover | vehicle_left_out | no_space

// An apartment that takes part. An approved need is for its first vehicle.
pub data Entry is Json {
  apartment: Name,
  last_year: Standing = :first_choice,
  approved_need: Bool = false,
  vehicles: Vehicles,
  trusts: Trusted = [],
}

pub type Seed = Text where it.size <= 64

pub data Inputs is Json { seed: Seed, garage: Garage, entries: List<Entry> }

// The rules in safety.stet find spaces and apartments by name, so they'd mean little without this.
pub spec fn Inputs.has_distinct_names(self) -> Bool {
  @garage.has_distinct_names() and every later in 0..@entries.size {
    every earlier in 0..later { @entries[earlier].apartment != @entries[later].apartment }
  }
}

// Fails with a 400 that names the field at fault, unless a draw can be run on these.
pub fn Inputs.check(self) {
  claim if succeeds { @has_distinct_names() }

  @garage.check()
  if @entries.sum(entry => entry.vehicles.size) > max_vehicles {
    fail invalid("entries", "a draw has at most {max_vehicles} vehicles")
  }

  sizes = @garage.sizes()
  var apartments = Set<Text>()
  for at, entry in @entries {
    if apartments.has(entry.apartment) {
      fail invalid("entries[{at}].apartment", "this apartment is entered twice")
    }

    apartments.add(entry.apartment)
    check_choices(entry.vehicles, sizes, path: "entries[{at}].")
  }
}

// `sizes` has the size of each space, and `path` is what comes before "vehicles" in a field's name.
pub fn check_choices(vehicles: [Vehicle], sizes: Map<Text, CarSize>, path: Str = "") {
  for number, vehicle in vehicles {
    for rank, choice in vehicle.choices {
      field = "{path}vehicles[{number}].choices[{rank}]"
      check_fit(sizes, choice, vehicle.size, field)
      if vehicle.choices[..rank].has(choice) { fail invalid(field, "this space is ranked twice") }
    }
  }
}

// Drops each name that wasn't returned. It makes no difference to a draw, and it's nobody's
// business.
pub fn with_mutual_trust_only(entries: [Entry]) -> List<Entry> {
  claim result.size == entries.size
  claim every at, entry in entries {
    result[at] == Entry { ..entry, trusts: result[at].trusts } and every neighbor: Name {
      result[at].trusts.has(neighbor)
        == (entry.trusts.has(neighbor) and any other in entries {
          other.apartment == neighbor and other.trusts.has(entry.apartment)
        })
    }
  }

  entries.map(entry => {
    trusts = entry.trusts.filter(neighbor => {
      entries.any(other => other.apartment == neighbor and other.trusts.has(entry.apartment))
    })

    Entry { ..entry, trusts }
  })
}
