import random
import ./checks { check_cut_short, report_on }
import ./model
import ./slips
import ./tangles

test "advice does what it says, wherever the trials run out of work" (seed: u64) {
  var rng = random.new(seed)
  var ordinary = slips.ordinary_truck(edit rng, 3)
  wishes = slips.ordinary_sheet(edit rng, ordinary, 3)
  for _ in 0..3 { slips.make_slip(edit rng, edit ordinary, 3) }

  // One trial takes a few hundred units of work on these trucks.
  _ = check_cut_short(ordinary, wishes, rng.below(1 << rng.below(15)))

  intended = model.random_truck(edit rng)
  if intended.wishes(0).is_empty() { return }
  tangled = tangles.scrambled(edit rng, copy intended, rng.below(10))
  _ = check_cut_short(tangled, intended.wishes(rng.below(4)), rng.below(1 << rng.below(12)))
}

test "advice on bypassed shufflers does what it says at each stage of the trials" {
  var rng = random.new(1)
  var truck = slips.ordinary_truck(edit rng, 3)
  wishes = slips.ordinary_sheet(edit rng, truck, 3)
  for n in 1..=3 {
    truck.settings["route R.to-v{n}"] = "from in-cam{n}"
    truck.settings["shuffle E{n}.out:1"] = "from in-cam:2 delay 40"
    truck.settings["shuffle E{n}.out:2"] = "from in-cam:1 delay 40"
  }

  var reports = List<Text>()
  for power in 0..20 {
    reports.push_unique(check_cut_short(truck, wishes, (1 << power) - 1))
  }

  // The work really did run out partway, and in the end there was enough.
  expect reports.size > 2 and reports.last() == report_on(truck, wishes)
}
