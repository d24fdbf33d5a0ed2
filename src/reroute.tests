import random
import ./checks { check_as_good_as_undoing }
import ./model { Truck, Wish }
import ./slips { timed_channels, truck_with_pictures }

// Without picture rows, a wrong camera's crowd is correct, and has to be kept on the way.
fn camera_and_crowd(edit rng: random.Rng, truck: Truck, is_timed: Bool) -> List<Wish> {
  if is_timed { return slips.timed_sheet(edit rng, truck, 2, [1, 3]) }
  slips.sheet_of(edit rng, truck, 2, [1, 3])
}

test "with tie lines, advice on any two wrong routes is at least as good as undoing them" {
  set_time_limit(120s)
  var rng = random.new(1)
  (ties, is_timed) = (each(slips.Ties.all), each(false, true))
  intended = slips.with_ties(slips.with_pictures(slips.ordinary_truck(edit rng, 2), 2, 0), 2, ties)
  routes = slips.routes(intended)
  for index, one in routes {
    for other in routes[..index] {
      for slipped in slips.every_routing(intended, one) {
        for truck in slips.every_routing(slipped, other) {
          check_as_good_as_undoing(truck, intended, camera_and_crowd(edit rng, intended, is_timed))
        }
      }
    }
  }
}

test "with tie lines and more cameras, two wrong routes get advice as good as undoing them" (
  seed: u64,
) {
  var rng = random.new(seed)
  for ties in slips.Ties.all {
    camera_count = 3 + rng.below(4)
    intended = slips.with_ties(truck_with_pictures(edit rng, camera_count), camera_count, ties)
    wishes = if rng.below(2) == 0 {
      slips.ordinary_sheet(edit rng, intended, camera_count)
    } else {
      slips.timed_sheet(edit rng, intended, camera_count, timed_channels[rng.below(3)])
    }

    check_as_good_as_undoing(
      slips.with_two_routes_misset(edit rng, copy intended),
      intended,
      wishes,
    )
  }
}

test "however a truck is cabled, two wrong routes get advice as good as undoing them" (seed: u64) {
  var rng = random.new(seed)
  for _ in 0..20 {
    intended = model.with_pictures(edit rng, model.random_truck(edit rng))
    var wishes = intended.wishes(rng.below(3))
    if rng.below(2) == 0 { wishes = intended.with_picture_rows(edit rng, wishes) }
    if wishes.is_empty() { continue }
    check_as_good_as_undoing(
      slips.with_two_routes_misset(edit rng, copy intended),
      intended,
      wishes,
    )
  }
}
