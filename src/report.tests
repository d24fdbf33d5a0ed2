import random
import ./checks {
  carried_out, check_advice, check_as_good_as_undoing, check_cut_short, check_missing_cables,
  check_paths, cost, report_on, undoing,
}
import ./helpers { advice_on, read_job }
import ./model { Truck, Wish }
import ./reader { suggestions_in }
import ./slips { timed_channels, truck_with_pictures }
import ./tangles

const equipment = """
  route RTR.out from one
  source SRC
  router RTR
  server VT
  sound SRC.one:1 camera cam1 mono
  sound SRC.one:2 crowd crowd mono
  sound SRC.two:1 camera cam2 mono
  sound SRC.two:3 other tone mono
  picture SRC.one cam1
  picture SRC.two cam2
  cable SRC.one to RTR.one
  cable SRC.two to RTR.two
  cable RTR.out to VT.a
  cable SRC.one to VT.direct
  """

test "a shared setting is named, with the channels that depend on it" {
  expect advice_on(equipment, "VT,a,1,cam2,,0,0\nVT,a,2,crowd,,0,0") == """
    NO SAFE FIX FOUND
    route RTR.out (dump line 1) is shared with other channels
        VT.a:1  WRONG SOUND: cam1 at 0 ms; promised cam2 at 0 ms
            fixing it there could spoil VT.a:2

    Checked 2 channels: 1 wrong, of which the suggested changes fix 0.

    """
}

test "a channel that a change affects but doesn't fix says what it will record" {
  expect advice_on(equipment, "VT,a,1,cam2,,0,0\nVT,a,3,welsh,,0,0") == """
    SUGGESTED CHANGES
    1. route RTR.out (dump line 1)
        now:     route RTR.out from one
        make it: route RTR.out from two
        VT.a:1  WRONG SOUND: cam1 at 0 ms; promised cam2 at 0 ms
        VT.a:3  SILENCE: no sound; promised welsh at 0 ms
            after the changes, WRONG SOUND: tone at 0 ms; promised welsh at 0 ms

    NO SAFE FIX FOUND
    No source in the dump has welsh
        VT.a:3  SILENCE: no sound; promised welsh at 0 ms
            after the changes, WRONG SOUND: tone at 0 ms; promised welsh at 0 ms

    Checked 2 channels: 2 wrong, of which the suggested changes fix 1.

    """
}

test "a picture isn't fixed by taking the right sound from a row that it leaves not timed" {
  expect advice_on(equipment, "VT,a,2,crowd,,picture,0\nVT,a,picture,cam2,,,") == """
    NO SAFE FIX FOUND
    route RTR.out (dump line 1) is shared with other channels
        VT.a:2  NOT TIMED: crowd at 0 ms; promised crowd with the picture
        VT.a:picture  WRONG PICTURE: cam1 at 0 ms; promised cam2
            fixing it there could spoil VT.a:2

    Checked 2 channels: 2 wrong, of which the suggested changes fix 0.

    """
}

test "a channel that no setting can fix says why" {
  (row, heading) = each(
    ("EVS,a,1,cam1,,0,0", "The dump has no server named EVS"),
    ("VT,b,1,cam1,,0,0", "VT.b has no cable"),
    ("VT,b,1,welsh,,0,0", "No source in the dump has welsh"),
    ("VT,b,1,silence,,,", "The dump has no input named VT.b"),
    ("VT,direct,1,cam1,,40,0", "No delay setting on the path can make up the difference"),
    ("VT,direct,1,silence,,,", "No setting is on the path"),
    ("VT,a,1,crowd,,0,0", "No free routes or shuffles were found to bring crowd here"),
  )
  expect advice_on(equipment, row).starts_with("NO SAFE FIX FOUND\n{heading}\n")
}

test "a change can't be typed if its line would be read as another, or not at all" {
  job = dump.read("""
    router A
    router B
    shuffler SH
    route A.out from in
    route B.out from in
    shuffle SH.out:1 from in:2 delay 7
    """)

  [a, b, shuffle] = job.settings.map((setting, choice) => Change { setting, choice })
    else panic("the dump has three settings")
  expect can_be_typed(job, [a, b, shuffle, Change { ..shuffle, choice: :off }])
  expect not can_be_typed(job, [b, Change { ..a, choice: each(b.choice, shuffle.choice) }])
  expect not can_be_typed(job, [Change { ..shuffle, choice: a.choice }])
}

test "whichever cable is out, the rows that it cuts off are put down to it" {
  var rng = random.new(1)
  intended = truck_with_pictures(edit rng, 2)
  wishes = each(
    slips.sheet_of(edit rng, intended, 2, [1, 2, 3, 4, 5]),
    slips.timed_sheet(edit rng, intended, 2, [1, 2, 3, 4, 5]),
  )
  for input in intended.cables.keys() {
    var truck = copy intended
    _ = truck.cables.swap_remove(input)
    check_missing_cables(truck, wishes, report_on(truck, wishes))
  }
}

test "with pictures, one wrong setting is put right by one change" (seed: u64) {
  var rng = random.new(seed)
  for _ in 0..10 {
    intended = model.with_pictures(edit rng, model.random_truck(edit rng))

    // No row has a tolerance. With or without pictures, the search can miss a delay that only suits
    // several rows at the edges of theirs.
    wishes = intended.with_picture_rows(edit rng, intended.wishes(0))
      .map(wish => if wish.tolerance == 0 {
        wish
      } else {
        Wish { ..wish, tolerance: 0, timed_by: none }
      })

    check_one_change(tangles.scrambled(edit rng, intended, 1), wishes)
  }
}

fn check_one_change(truck: Truck, wishes: [Wish]) {
  if wishes.all(wish => truck.verdict(wish) == "ok") { return }
  suggestions = suggestions_in(report_on(truck, wishes))
  expect suggestions.size == 1
  repaired = carried_out(truck, suggestions)
  expect wishes.all(wish => repaired.verdict(wish) == "ok")
}

test "one wrong setting is put right by one change" (seed: u64) {
  var rng = random.new(seed)
  for _ in 0..10 {
    intended = model.random_truck(edit rng)
    wishes = intended.wishes(0)
    check_one_change(tangles.scrambled(edit rng, intended, 1), wishes)
  }
}

test "advice on ordinary slips is at least as good as undoing them" (seed: u64) {
  var rng = random.new(seed)
  for camera_count in [2, 3, 4, 12] {
    intended = slips.ordinary_truck(edit rng, camera_count)
    wishes = slips.ordinary_sheet(edit rng, intended, camera_count)
    var truck = copy intended
    for _ in 0..2 { slips.make_slip(edit rng, edit truck, camera_count) }
    check_as_good_as_undoing(truck, intended, wishes)
  }
}

test "advice on ordinary slips is as good as undoing them, where some feeds are clean" (seed: u64) {
  var rng = random.new(seed)
  camera_count = 2 + rng.below(5)
  intended = slips.with_clean_feeds(
    slips.ordinary_truck(edit rng, camera_count),
    camera_count,
    rng.below(1 << camera_count),
  )
  var truck = copy intended
  for _ in 0..2 { slips.make_slip(edit rng, edit truck, camera_count) }
  check_as_good_as_undoing(truck, intended, slips.sheet_of(edit rng, intended, camera_count, [
    1, 2, 3, 4, 5,
  ]))
}

test "with pictures, advice on ordinary slips is at least as good as undoing them" (seed: u64) {
  var rng = random.new(seed)
  for channels in timed_channels {
    camera_count = 2 + rng.below(4)
    intended = truck_with_pictures(edit rng, camera_count)
    wishes = slips.timed_sheet(edit rng, intended, camera_count, channels)
    var truck = copy intended
    for _ in 0..2 { slips.make_slip(edit rng, edit truck, camera_count) }
    check_as_good_as_undoing(truck, intended, wishes)
  }
}

// With a second slip, the search can retime several sounds where a route would have done, so this
// doesn't count the changes.
test "a needless synchronizer and an ordinary slip leave no channel wrong" (seed: u64) {
  var rng = random.new(seed)
  for channels in timed_channels {
    camera_count = 2 + rng.below(3)
    intended = slips.with_synchronizers(truck_with_pictures(edit rng, camera_count), camera_count)
    wishes = slips.timed_sheet(edit rng, intended, camera_count, channels)
    var truck = copy intended
    truck.settings["route R.to-e1"] = "from in-sync1"
    check_as_good_as_undoing(truck, intended, wishes)

    slips.make_slip(edit rng, edit truck, camera_count)
    if undoing(truck, intended, wishes) is none { continue }
    text = report_on(truck, wishes)
    check_advice(truck, wishes, text)
    expect not text.contains("NO SAFE FIX FOUND")
  }
}

test "pictures leave their sounds a shuffler, even with no work left for trials" {
  var rng = random.new(1)
  intended = truck_with_pictures(edit rng, 3)
  wishes = slips.timed_sheet(edit rng, intended, 3, each(timed_channels))
  var truck = copy intended
  for setting in intended.settings.keys().filter(name => name.starts_with("route")) {
    truck.settings[setting] = "off"
  }

  expect not check_cut_short(truck, wishes, 0).contains("NO SAFE FIX FOUND")
}

test "with pictures, any wrong route is found with any slip in the same camera's shuffler" {
  set_time_limit(120s)
  var rng = random.new(1)
  intended = slips.with_synchronizers(
    slips.with_pictures(slips.ordinary_truck(edit rng, 2), 2, each(0, 2)),
    2,
  )
  channels = each(timed_channels)
  for slipped in slips.every_shuffle_slip(intended, 1) {
    for route in ["route R.to-e1", "route R.to-v1"] {
      for truck in slips.every_routing(slipped, route) {
        check_as_good_as_undoing(
          truck,
          intended,
          slips.timed_sheet(edit rng, intended, 2, channels),
        )
      }
    }
  }
}

test "any slip in a shuffler is put right as well as by undoing it, whichever feeds are clean" {
  var rng = random.new(1)
  intended = slips.with_clean_feeds(slips.ordinary_truck(edit rng, 2), 2, each(0..4))
  check_slips_on_one_camera(edit rng, intended, [1, 2, 3, 4, 5])
}

test "any two servers and any two cameras can be crossed, whichever feeds are clean" {
  set_time_limit(120s)
  var rng = random.new(1)
  intended = slips.with_clean_feeds(slips.ordinary_truck(edit rng, 4), 4, each(0..16))
  for crossed in slips.every_crossing(intended, "route R.to-v", 4) {
    for truck in slips.every_crossing(crossed, "route R.to-e", 4) {
      wishes = slips.sheet_of(edit rng, intended, 4, [1, 2, 3, 4, 5])
      check_as_good_as_undoing(truck, intended, wishes)

      // A sheet may leave out the silent channels, and then nothing says that a feed is clean.
      check_as_good_as_undoing(truck, intended, wishes.filter(wish => wish.sound != "silence"))
    }
  }
}

// Slips that get in each other's way are too rare to leave to chance, so this tries them all.
test "no slip in one camera's shuffler costs the other its fix, however that one is routed" {
  set_time_limit(120s)
  var rng = random.new(1)
  intended = slips.ordinary_truck(edit rng, 2)
  for slipped in slips.every_shuffle_slip(intended, 1) {
    for fed in slips.every_routing(slipped, "route R.to-e2") {
      for truck in slips.every_routing(fed, "route R.to-v2") {
        wishes = slips.sheet_of(edit rng, intended, 2, [1, 2, 3, 4, 5])
        check_as_good_as_undoing(truck, intended, wishes)
      }
    }
  }
}

// Without picture rows, a wrong camera's crowd is correct, and has to be kept on the way.
fn camera_and_crowd(edit rng: random.Rng, truck: Truck, is_timed: Bool) -> List<Wish> {
  if is_timed { return slips.timed_sheet(edit rng, truck, 2, [1, 3]) }
  slips.sheet_of(edit rng, truck, 2, [1, 3])
}

test "with tie lines, advice on any two wrong routes is at least as good as undoing them" {
  set_time_limit(120s)
  var rng = random.new(1)
  (ties, is_timed) = (each(slips.Ties.all), each(false, true))
  intended = slips.with_ties(slips.with_pictures(slips.ordinary_truck(edit rng, 2), 2, 0), 2, ties)
  routes = slips.routes(intended)
  for index, one in routes {
    for other in routes[..index] {
      for slipped in slips.every_routing(intended, one) {
        for truck in slips.every_routing(slipped, other) {
          check_as_good_as_undoing(truck, intended, camera_and_crowd(edit rng, intended, is_timed))
        }
      }
    }
  }
}

test "with tie lines and more cameras, two wrong routes get advice as good as undoing them" (
  seed: u64,
) {
  var rng = random.new(seed)
  for ties in slips.Ties.all {
    camera_count = 3 + rng.below(4)
    intended = slips.with_ties(truck_with_pictures(edit rng, camera_count), camera_count, ties)
    wishes = if rng.below(2) == 0 {
      slips.ordinary_sheet(edit rng, intended, camera_count)
    } else {
      slips.timed_sheet(edit rng, intended, camera_count, timed_channels[rng.below(3)])
    }

    check_as_good_as_undoing(
      slips.with_two_routes_misset(edit rng, copy intended),
      intended,
      wishes,
    )
  }
}

test "however a truck is cabled, two wrong routes get advice as good as undoing them" (seed: u64) {
  var rng = random.new(seed)
  for _ in 0..20 {
    intended = model.with_pictures(edit rng, model.random_truck(edit rng))
    var wishes = intended.wishes(rng.below(3))
    if rng.below(2) == 0 { wishes = intended.with_picture_rows(edit rng, wishes) }
    if wishes.is_empty() { continue }
    check_as_good_as_undoing(
      slips.with_two_routes_misset(edit rng, copy intended),
      intended,
      wishes,
    )
  }
}

// Tries every selection for each of a camera's routes, with every slip in its shuffler.
fn check_slips_on_one_camera(edit rng: random.Rng, intended: Truck, channels: [Int]) {
  for camera in 1..=2 {
    for slipped in slips.every_shuffle_slip(intended, camera) {
      for route in ["route R.to-e{camera}", "route R.to-v{camera}"] {
        for truck in slips.every_routing(slipped, route) {
          check_as_good_as_undoing(truck, intended, slips.sheet_of(edit rng, intended, 2, channels))
        }
      }
    }
  }
}

test "a wrong route and a slip in the same camera's shuffler are both found" {
  var rng = random.new(1)
  intended = slips.ordinary_truck(edit rng, 2)
  check_slips_on_one_camera(edit rng, intended, [1, 2, 3, 4, 5])
}

test "a wrong route and a slip behind it are found though a correct channel uses the route" {
  var rng = random.new(1)
  intended = slips.with_common_tone(slips.ordinary_truck(edit rng, 2), 2)
  check_slips_on_one_camera(edit rng, intended, each([1, 6], [1, 2, 6], [1, 2, 3, 4, 5, 6]))
}

// Gives the same truck twice, with its rows and lines in two orders. Expects the same paths and
// advice that's as good, and returns the settings that each report leads to.
fn compare_orders(edit rng: random.Rng, truck: Truck, wishes: [Wish]) -> (Truck, Truck) {
  var lines = truck.dump_text().lines().map(line => "{line}"), reordered = copy wishes
  rng.shuffle(edit lines)
  rng.shuffle(edit reordered)
  (job, requests) = read_job(lines.join("\n"), reordered.map(wish => wish.row()).join("\n"))
  text = write(job, Advice(job, requests))
  check_paths(truck, reordered, text)
  check_advice(truck, reordered, text)

  (first, second) = (suggestions_in(report_on(truck, wishes)), suggestions_in(text))
  (one, other) = (carried_out(copy truck, first), carried_out(copy truck, second))
  expect wishes.map(wish => one.verdict(wish)) == wishes.map(wish => other.verdict(wish))
  expect cost(one, wishes, first) == cost(other, wishes, second)
  (one, other)
}

test "ordinary slips get advice that's as good in any order, and one slip the very same" (
  seed: u64,
) {
  var rng = random.new(seed)
  for slip_count in [1, 2] {
    camera_count = 2 + rng.below(3)
    var truck = slips.ordinary_truck(edit rng, camera_count)
    wishes = slips.ordinary_sheet(edit rng, truck, camera_count)
    for _ in 0..slip_count { slips.make_slip(edit rng, edit truck, camera_count) }
    (one, other) = compare_orders(edit rng, truck, wishes)

    // Two slips can leave a tie between plans, which goes by the order.
    if slip_count == 1 { expect one.settings == other.settings }
  }
}

test "one wrong setting on any truck gets advice that's as good in any order" (seed: u64) {
  var rng = random.new(seed)
  for _ in 0..5 {
    intended = model.random_truck(edit rng)
    wishes = intended.wishes(0)
    if wishes.is_empty() { continue }
    _ = compare_orders(edit rng, tangles.scrambled(edit rng, intended, 1), wishes)
  }
}

test "advice does what it says, wherever the trials run out of work" (seed: u64) {
  var rng = random.new(seed)
  var ordinary = slips.ordinary_truck(edit rng, 3)
  wishes = slips.ordinary_sheet(edit rng, ordinary, 3)
  for _ in 0..3 { slips.make_slip(edit rng, edit ordinary, 3) }

  // One trial takes a few hundred units of work on these trucks.
  _ = check_cut_short(ordinary, wishes, rng.below(1 << rng.below(15)))

  intended = model.random_truck(edit rng)
  if intended.wishes(0).is_empty() { return }
  tangled = tangles.scrambled(edit rng, copy intended, rng.below(10))
  _ = check_cut_short(tangled, intended.wishes(rng.below(4)), rng.below(1 << rng.below(12)))
}

test "advice on bypassed shufflers does what it says at each stage of the trials" {
  var rng = random.new(1)
  var truck = slips.ordinary_truck(edit rng, 3)
  wishes = slips.ordinary_sheet(edit rng, truck, 3)
  for n in 1..=3 {
    truck.settings["route R.to-v{n}"] = "from in-cam{n}"
    truck.settings["shuffle E{n}.out:1"] = "from in-cam:2 delay 40"
    truck.settings["shuffle E{n}.out:2"] = "from in-cam:1 delay 40"
  }

  var reports = List<Text>()
  for power in 0..20 {
    reports.push_unique(check_cut_short(truck, wishes, (1 << power) - 1))
  }

  // The work really did run out partway, and in the end there was enough.
  expect reports.size > 2 and reports.last() == report_on(truck, wishes)
}
