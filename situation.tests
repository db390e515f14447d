import random
import ./filter
import ./support/overlaps { open_model, overlapping_logbook }

test "no leg has the same situation twice, which would count its histories twice" (seed: Int) {
  var rng = random.new(seed)
  waypoints = filter.forward(open_model(), overlapping_logbook(edit rng)) catch :impossible(_) {
    return
  }

  for waypoint in waypoints {
    expect Set.of(waypoint.stage.situations).size == waypoint.stage.situations.size
  }
}
