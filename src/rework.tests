// These tests run the whole search, on trucks where the first repairs are often not the best.
import random
import ./advice { Advice }
import ./checks {
  carried_out, check_advice, check_as_good_as_undoing, check_paths, cost, report_on, undoing,
}
import ./helpers { read_files }
import ./model { Truck, Wish }
import ./reader { suggestions_in }
import ./report
import ./slips { timed_channels, truck_with_pictures }
import ./tangles

test "advice on ordinary slips is at least as good as undoing them" (seed: u64) {
  var rng = random.new(seed)
  for camera_count in [2, 3, 4, 12] {
    intended = slips.ordinary_truck(edit rng, camera_count)
    wishes = slips.ordinary_sheet(edit rng, intended, camera_count)
    var truck = copy intended
    for _ in 0..2 { slips.make_slip(edit rng, edit truck, camera_count) }
    check_as_good_as_undoing(truck, intended, wishes)
  }
}

test "advice on ordinary slips is as good as undoing them, where some feeds are clean" (seed: u64) {
  var rng = random.new(seed)
  camera_count = 2 + rng.below(5)
  intended = slips.with_clean_feeds(
    slips.ordinary_truck(edit rng, camera_count),
    camera_count,
    rng.below(1 << camera_count),
  )
  var truck = copy intended
  for _ in 0..2 { slips.make_slip(edit rng, edit truck, camera_count) }
  check_as_good_as_undoing(truck, intended, slips.sheet_of(edit rng, intended, camera_count, [
    1, 2, 3, 4, 5,
  ]))
}

test "with pictures, advice on ordinary slips is at least as good as undoing them" (seed: u64) {
  var rng = random.new(seed)
  for channels in timed_channels {
    camera_count = 2 + rng.below(4)
    intended = truck_with_pictures(edit rng, camera_count)
    wishes = slips.timed_sheet(edit rng, intended, camera_count, channels)
    var truck = copy intended
    for _ in 0..2 { slips.make_slip(edit rng, edit truck, camera_count) }
    check_as_good_as_undoing(truck, intended, wishes)
  }
}

// With a second slip, the search can retime several sounds where a route would have done, so this
// doesn't count the changes.
test "a needless synchronizer and an ordinary slip leave no channel wrong" (seed: u64) {
  var rng = random.new(seed)
  for channels in timed_channels {
    camera_count = 2 + rng.below(3)
    intended = slips.with_synchronizers(truck_with_pictures(edit rng, camera_count), camera_count)
    wishes = slips.timed_sheet(edit rng, intended, camera_count, channels)
    var truck = copy intended
    truck.settings["route R.to-e1"] = "from in-sync1"
    check_as_good_as_undoing(truck, intended, wishes)

    slips.make_slip(edit rng, edit truck, camera_count)
    if undoing(truck, intended, wishes) is none { continue }
    text = report_on(truck, wishes)
    check_advice(truck, wishes, text)
    expect not text.contains("NO SAFE FIX FOUND")
  }
}

test "with pictures, any wrong route is found with any slip in the same camera's shuffler" {
  set_time_limit(120s)
  var rng = random.new(1)
  intended = slips.with_synchronizers(
    slips.with_pictures(slips.ordinary_truck(edit rng, 2), 2, each(0, 2)),
    2,
  )
  channels = each(timed_channels)
  for slipped in slips.every_shuffle_slip(intended, 1) {
    for route in ["route R.to-e1", "route R.to-v1"] {
      for truck in slips.every_routing(slipped, route) {
        check_as_good_as_undoing(
          truck,
          intended,
          slips.timed_sheet(edit rng, intended, 2, channels),
        )
      }
    }
  }
}

test "any slip in a shuffler is put right as well as by undoing it, whichever feeds are clean" {
  var rng = random.new(1)
  intended = slips.with_clean_feeds(slips.ordinary_truck(edit rng, 2), 2, each(0..4))
  check_slips_on_one_camera(edit rng, intended, [1, 2, 3, 4, 5])
}

test "any two servers and any two cameras can be crossed, whichever feeds are clean" {
  set_time_limit(120s)
  var rng = random.new(1)
  intended = slips.with_clean_feeds(slips.ordinary_truck(edit rng, 4), 4, each(0..16))
  for crossed in slips.every_crossing(intended, "route R.to-v", 4) {
    for truck in slips.every_crossing(crossed, "route R.to-e", 4) {
      wishes = slips.sheet_of(edit rng, intended, 4, [1, 2, 3, 4, 5])
      check_as_good_as_undoing(truck, intended, wishes)

      // A sheet may leave out the silent channels, and then nothing says that a feed is clean.
      check_as_good_as_undoing(truck, intended, wishes.filter(wish => wish.sound != "silence"))
    }
  }
}

// Slips that get in each other's way are too rare to leave to chance, so this tries them all.
test "no slip in one camera's shuffler costs the other its fix, however that one is routed" {
  set_time_limit(120s)
  var rng = random.new(1)
  intended = slips.ordinary_truck(edit rng, 2)
  for slipped in slips.every_shuffle_slip(intended, 1) {
    for fed in slips.every_routing(slipped, "route R.to-e2") {
      for truck in slips.every_routing(fed, "route R.to-v2") {
        wishes = slips.sheet_of(edit rng, intended, 2, [1, 2, 3, 4, 5])
        check_as_good_as_undoing(truck, intended, wishes)
      }
    }
  }
}

// Tries every selection for each of a camera's routes, with every slip in its shuffler.
fn check_slips_on_one_camera(edit rng: random.Rng, intended: Truck, channels: [Int]) {
  for camera in 1..=2 {
    for slipped in slips.every_shuffle_slip(intended, camera) {
      for route in ["route R.to-e{camera}", "route R.to-v{camera}"] {
        for truck in slips.every_routing(slipped, route) {
          check_as_good_as_undoing(truck, intended, slips.sheet_of(edit rng, intended, 2, channels))
        }
      }
    }
  }
}

test "a wrong route and a slip in the same camera's shuffler are both found" {
  var rng = random.new(1)
  intended = slips.ordinary_truck(edit rng, 2)
  check_slips_on_one_camera(edit rng, intended, [1, 2, 3, 4, 5])
}

test "a wrong route and a slip behind it are found though a correct channel uses the route" {
  var rng = random.new(1)
  intended = slips.with_common_tone(slips.ordinary_truck(edit rng, 2), 2)
  check_slips_on_one_camera(edit rng, intended, each([1, 6], [1, 2, 6], [1, 2, 3, 4, 5, 6]))
}

// Gives the same truck twice, with its rows and lines in two orders. Expects the same paths and
// advice that's as good, and returns the settings that each report leads to.
fn compare_orders(edit rng: random.Rng, truck: Truck, wishes: [Wish]) -> (Truck, Truck) {
  var lines = truck.dump_text().lines().map(line => "{line}"), reordered = copy wishes
  rng.shuffle(edit lines)
  rng.shuffle(edit reordered)
  (dump, requests) = read_files(lines.join("\n"), reordered.map(wish => wish.row()).join("\n"))
  text = report.write(dump, Advice(dump, requests))
  check_paths(truck, reordered, text)
  check_advice(truck, reordered, text)

  (first, second) = (suggestions_in(report_on(truck, wishes)), suggestions_in(text))
  (one, other) = (carried_out(copy truck, first), carried_out(copy truck, second))
  expect wishes.map(wish => one.verdict(wish)) == wishes.map(wish => other.verdict(wish))
  expect cost(one, wishes, first) == cost(other, wishes, second)
  (one, other)
}

test "ordinary slips get advice that's as good in any order, and one slip the very same" (
  seed: u64,
) {
  var rng = random.new(seed)
  for slip_count in [1, 2] {
    camera_count = 2 + rng.below(3)
    var truck = slips.ordinary_truck(edit rng, camera_count)
    wishes = slips.ordinary_sheet(edit rng, truck, camera_count)
    for _ in 0..slip_count { slips.make_slip(edit rng, edit truck, camera_count) }
    (one, other) = compare_orders(edit rng, truck, wishes)

    // Two slips can leave a tie between plans, which goes by the order.
    if slip_count == 1 { expect one.settings == other.settings }
  }
}

test "one wrong setting on any truck gets advice that's as good in any order" (seed: u64) {
  var rng = random.new(seed)
  for _ in 0..5 {
    intended = model.random_truck(edit rng)
    wishes = intended.wishes(0)
    if wishes.is_empty() { continue }
    _ = compare_orders(edit rng, tangles.scrambled(edit rng, intended, 1), wishes)
  }
}
