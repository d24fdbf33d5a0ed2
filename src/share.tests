import random
import ./advice { Advice }
import ./checks {
  carried_out, check_advice, check_count, check_listing, check_missing_cables, check_paths,
  check_references, outcome, picked, report_on, worsening,
}
import ./helpers { advice_on, read_files }
import ./model { Truck, Wish }
import ./plan { usual_work }
import ./reader { Suggestion, channel_on, foretold, section, suggestions_in }
import ./report
import ./slips { timed_channels, truck_with_pictures }
import ./tangles

// Both servers take the router's output, and VT2 takes it through a shuffler, which also has the
// desk.
const dump_text = """
  route RTR.out from one
  source SRC
  router RTR
  shuffler SH
  server VT1
  server VT2
  picture SRC.one cam1
  picture SRC.two cam2
  sound SRC.one:1 crowd crowd mono
  sound SRC.two:1 commentary english mono
  sound SRC.desk:1 crowd crowd mono
  cable SRC.one to RTR.one
  cable SRC.two to RTR.two
  cable SRC.desk to SH.desk
  cable RTR.out to VT1.a
  cable RTR.out to SH.in
  cable SH.out to VT2.a
  shuffle SH.out:1 from in:1
  """

const picture_held_back = """
  NO SAFE FIX FOUND
  route RTR.out (dump line 1) is shared with other channels
      VT1.a:picture  WRONG PICTURE: cam1 at 0 ms; promised cam2
          fixing it there could spoil VT2.a:1

  Checked 1 channel on VT1: 1 wrong, of which the suggested changes fix 0.

  """

test "another server's correct row is protected, and named" {
  expect advice_on(dump_text, "VT2,a,1,crowd,,0,0\nVT1,a,picture,cam2,,,", "VT1")
    == picture_held_back
}

test "a picture isn't fixed if only another server's change would give a row its sound back" {
  rows = "VT2,a,1,crowd,,40,0\nVT1,a,picture,cam2,,,"
  expect advice_on(dump_text, rows, none)
    .ends_with("2 wrong, of which the suggested changes fix 2.\n")
  expect advice_on(dump_text, rows, "VT1") == picture_held_back
}

test "a change that does nothing for a server isn't suggested, though it's on a wrong row's path" {
  rows = "VT2,a,1,welsh,,0,0\nVT1,a,picture,cam2,,,"
  expect advice_on(dump_text, rows, none).contains("after the changes, UNWANTED COMMENTARY")
  expect advice_on(dump_text, rows, "VT2") == """
    NO SAFE FIX FOUND
    No source in the dump has welsh
        VT2.a:1  WRONG SOUND: crowd at 0 ms; promised welsh at 0 ms

    Checked 1 channel on VT2: 1 wrong, of which the suggested changes fix 0.

    """
}

test "a server's own row keeps its sound by a second change, though it stays out of step" {
  (dump, requests) = read_files(
    dump_text.replace("SH.out to VT2.a", "SH.out to VT1.b delay 9"),
    "VT1,b,1,crowd,,0,0\nVT1,a,picture,cam2,,,",
  )
  expect Advice(dump, requests, "VT1").changes.size == 2
  expect Advice(dump, requests, "VT1").changes == Advice(dump, requests).changes
}

// VT1 only needs R.out. That leaves VT2.a:2 silent without HUB.feed, which is only on VT1's path by
// way of a shuffle that's changed for VT2.b.
test "a fix is held back if it's only safe with a change that none of the server's rows then pass" {
  (dump, requests) = read_files(
    """
      route R.out from old
      source SRC
      router R
      router HUB
      shuffler SH
      server VT1
      server VT2
      sound SRC.old:2 crowd crowd mono
      sound SRC.new:1 camera cam1 mono
      sound SRC.new:2 crowd crowd mono
      cable SRC.old to R.old delay 9
      cable SRC.new to HUB.new delay 1
      cable SRC.new to SH.slow delay 5
      cable HUB.feed to SH.fast
      cable SH.out to R.mix
      cable SH.out to VT2.b
      cable R.out to VT1.a
      cable R.out to VT2.a
      shuffle SH.out:1 from slow:1
      shuffle SH.out:2 from fast:2 delay 3
      """,
    "VT2,b,1,cam1,,1,0\nVT1,a,1,cam1,,3,2\nVT2,a,2,crowd,,4,0",
  )
  expect Advice(dump, requests).problems[1].needs.size == 3
  expect report.write(dump, Advice(dump, requests, "VT1")).ends_with("""

    NO SAFE FIX FOUND
    route R.out (dump line 1) is shared with other channels
        VT1.a:1  SILENCE: no sound; promised cam1 at 3 +/- 2 ms
            fixing it there could spoil VT2.a:2

    Checked 1 channel on VT1: 1 wrong, of which the suggested changes fix 0.

    """)
}

// Compares each server's report with the model, and with the full report.
fn check_each_server(truck: Truck, wishes: [Wish], work_allowed: Int = usual_work) {
  full = report_on(truck, wishes, work_allowed)
  check_commentary(truck, wishes, wishes, full)
  for server in Set.of(wishes.map(wish => wish.server())) {
    own = wishes.filter(wish => wish.server() == server)
    text = report_on(truck, wishes, work_allowed, server)
    check_paths(truck, own, text)
    check_advice(truck, own, text)
    check_listing(truck, own, text)
    check_references(truck, text)
    check_count(truck, own, text, " on {server}")
    check_missing_cables(truck, own, text)
    expect section(text, "PATHS").lines()
      == section(full, "PATHS").lines().filter(line => line.trim().starts_with("{server}."))
    expect text.lines()
      .filter_map(line => channel_on(line))
      .all(channel => channel.starts_with("{server}."))

    suggestions = suggestions_in(text)
    expect suggestions.map(suggestion => -suggestion.channels.size).is_sorted()
    for Suggestion { setting, choice, channels } in suggestions {
      expect not channels.is_empty() and full.contains("make it: {setting} {choice}\n")
    }

    check_other_servers(truck, wishes, suggestions)
    check_commentary(truck, wishes, own, text)
    check_share(truck, wishes, own, full, text)
  }
}

// A server only gets changes if they help it, and none that it can do without. Its rows do as well
// as by all that the full report has for those that it helps, unless that would leave some row
// worse.
fn check_share(truck: Truck, wishes: [Wish], own: [Wish], full: Str, text: Str) {
  (all_changes, given) = (suggestions_in(full), suggestions_in(text))
  (planned, finished) = (carried_out(copy truck, all_changes), carried_out(copy truck, given))
  expect given.is_empty() or own.any(wish => worsening(truck, finished, wish) < 0)
  for index, change in given {
    without = carried_out(copy truck, picked(given, ~(1 << index)))
    is_needed = own.any(wish => worsening(finished, without, wish) > 0)
      or wishes.any(wish => worsening(truck, without, wish) > 0)
    expect (change.setting, is_needed) == (change.setting, true)
  }

  helped = own.filter(wish => worsening(truck, planned, wish) < 0)
  needed = all_changes.filter(change => helped.any(wish => change.channels.has(wish.name())))
  partly = carried_out(copy truck, needed)
  if wishes.any(wish => worsening(truck, partly, wish) > 0) { return }
  expect given.all(change => needed.any(other => other.setting == change.setting))
  expect own.filter(wish => worsening(partly, finished, wish) > 0) == []
}

// Each row that the changes would newly give unwanted commentary is told of, in its own entry if it
// has one. No other row is listed as another server's.
fn check_commentary(truck: Truck, wishes: [Wish], shown: [Wish], text: Str) {
  finished = carried_out(copy truck, suggestions_in(text))
  var warnings = List<Text>()
  for wish in wishes {
    if finished.verdict(wish) != "UNWANTED COMMENTARY" { continue }
    if truck.verdict(wish) == "UNWANTED COMMENTARY" { continue }
    if shown.has(wish) {
      expect foretold(text, wish) == outcome(finished, wish)
    } else {
      warnings.push("{wish.name()}  after the changes, {outcome(finished, wish)}")
    }
  }

  title = "COMMENTARY ON OTHER SERVERS"
  expect section(text, title).lines().map(line => "{line.cut(';').0}") == warnings
  expect text.contains(title) == not warnings.is_empty()
}

fn check_other_servers(truck: Truck, wishes: [Wish], suggestions: [Suggestion]) {
  correct = wishes.filter(wish => truck.verdict(wish) == "ok")
  for subset in 1..1 << suggestions.size {
    changed = carried_out(copy truck, picked(suggestions, subset))
    expect correct.filter(wish => changed.verdict(wish) != "ok") == []
  }

  finished = carried_out(copy truck, suggestions)
  expect wishes.filter(wish => worsening(truck, finished, wish) > 0) == []
}

test "a server's report has just its rows, and its advice is safe for every server" (seed: u64) {
  var rng = random.new(seed)
  flaws: List<tangles.Flaw> = [:other_sound, :other_delay]
  for _ in 0..5 {
    var (truck, wishes) = tangles.draw(edit rng, has_pictures: true, flaws: flaws) else continue
    model.spread_out(edit rng, edit truck, edit wishes)
    check_each_server(truck, wishes, if rng.below(4) == 0 { rng.below(2000) } else { usual_work })
  }
}

test "on ordinary slips, a server's report has just its rows, and is safe for every server" (
  seed: u64,
) {
  var rng = random.new(seed)
  camera_count = 2 + rng.below(3)
  var truck = truck_with_pictures(edit rng, camera_count)
  var wishes = slips.timed_sheet(edit rng, truck, camera_count, timed_channels[rng.below(3)])
  for _ in 0..3 { slips.make_slip(edit rng, edit truck, camera_count) }
  model.spread_out(edit rng, edit truck, edit wishes)
  check_each_server(truck, wishes)
}

// A server is most often handed another's change when they want one feed in different ways.
test "where servers compete for settings, each gets only the changes that it needs" (seed: u64) {
  var rng = random.new(seed)
  for _ in 0..10 {
    var truck = model.random_truck(edit rng), wishes = List<Wish>()
    truck.spares = []
    for input in model.server_inputs {
      truck.cables[input] = (model.pick(edit rng, ["H2.o1", "H2.o1", "H2.o1", "R2.o1"]), 0)
      for channel in 1..=1 + rng.below(2) {
        sound = model.pick(edit rng, ["crowd mono", model.pick(edit rng, model.sounds.values())])
        wishes.push(Wish { input, channel, sound, delay: 5 + rng.below(10), tolerance: 0 })
      }
    }

    model.spread_out(edit rng, edit truck, edit wishes)
    check_each_server(truck, wishes)
  }
}
