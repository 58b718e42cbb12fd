import random
import ./parking_model

test "waiting vehicles get the same spaces as in the model, and then none can be served" {
  set_time_limit(120s)
  var rng = random.new(2), served_in_all = 0
  for _ in 0..5_000 {
    before = parking_model.random_occupancy(edit rng)
    var after = copy before
    for served in serve(before) {
      edit vehicle = after.households[served.apartment].vehicles[served.vehicle]
      expect vehicle.space is none
      vehicle.space = served.space
      served_in_all += 1
    }

    expect not parking_model.wastes_a_bay(after)
    expect after == parking_model.served(before)
    expect serve(after).is_empty()
  }

  expect served_in_all > 5_000
}
