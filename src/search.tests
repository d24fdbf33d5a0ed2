import random
import ./checks { carried_out, check_cut_short, report_on }
import ./model { Truck, Wish }
import ./reader { suggestions_in }
import ./slips { timed_channels, truck_with_pictures }
import ./tangles

fn check_one_change(truck: Truck, wishes: [Wish]) {
  if wishes.all(wish => truck.verdict(wish) == "ok") { return }
  suggestions = suggestions_in(report_on(truck, wishes))
  expect suggestions.size == 1
  repaired = carried_out(truck, suggestions)
  expect wishes.all(wish => repaired.verdict(wish) == "ok")
}

test "one wrong setting is put right by one change" (seed: u64) {
  var rng = random.new(seed)
  for _ in 0..10 {
    intended = model.random_truck(edit rng)
    wishes = intended.wishes(0)
    check_one_change(tangles.scrambled(edit rng, intended, 1), wishes)
  }
}

test "with pictures, one wrong setting is put right by one change" (seed: u64) {
  var rng = random.new(seed)
  for _ in 0..10 {
    intended = model.with_pictures(edit rng, model.random_truck(edit rng))

    // No row has a tolerance. With or without pictures, the search can miss a delay that only suits
    // several rows at the edges of theirs.
    wishes = intended.with_picture_rows(edit rng, intended.wishes(0))
      .map(wish => if wish.tolerance == 0 {
        wish
      } else {
        Wish { ..wish, tolerance: 0, timed_by: none }
      })

    check_one_change(tangles.scrambled(edit rng, intended, 1), wishes)
  }
}

test "pictures leave their sounds a shuffler, even with no work left for trials" {
  var rng = random.new(1)
  intended = truck_with_pictures(edit rng, 3)
  wishes = slips.timed_sheet(edit rng, intended, 3, each(timed_channels))
  var truck = copy intended
  for setting in intended.settings.keys().filter(name => name.starts_with("route")) {
    truck.settings[setting] = "off"
  }

  expect not check_cut_short(truck, wishes, 0).contains("NO SAFE FIX FOUND")
}
