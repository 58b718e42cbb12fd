import ./inputs { Standing, Vehicle }

fn names_in_order(seed: Str, standings: [(Text, Standing)]) -> List<Text> {
  entries = standings.map(((apartment, last_year)) => {
    Entry { apartment, last_year, vehicles: [Vehicle { size: :small }] }
  })

  of(seed, entries).map(entry => entry.apartment)
}

fn equals() -> List<(Text, Standing)> { ["11", "12", "21", "22"].map(name => (name, :top_five)) }

// The expected values come from another implementation of SHA-256.
test "the commitment and the tickets are plain SHA-256" {
  expect commitment("abc") == "ba7816bf8f01cfea414140de5dae2223b00361a396177a9cb410ff61f20015ad"
  expect names_in_order("abc", equals()) == ["21", "11", "12", "22"]
  expect names_in_order("abc", equals().reversed()) == names_in_order("abc", equals())
}

test "the worst placed go first, whatever the seed" (seed: Text) {
  standings = Standing.all.map(standing => ("{Int(standing)}", standing))
  expect names_in_order(seed, standings) == ["5", "4", "3", "2", "1", "0"]
}

test "equals are equally likely to go first" {
  var firsts = Map<Text, Int>()
  for seed in 0..2_000 { firsts.increment(names_in_order("{seed}", equals())[0]) }
  expect firsts.size == 4 and firsts.all((_, count) => 440 < count < 560)
}
