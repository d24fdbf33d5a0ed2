import ./helpers { read_files }

// Both cameras carry the crowd on channel 2, and the spare doesn't.
const dump_text = """
  source CAMS
  router RTR
  server VT
  sound CAMS.one:1 camera cam1 mono
  sound CAMS.one:2 crowd crowd mono
  sound CAMS.two:1 camera cam2 mono
  sound CAMS.two:2 crowd crowd mono
  sound CAMS.spare:1 camera cam2 mono
  cable CAMS.one to RTR.one
  cable CAMS.two to RTR.two
  cable CAMS.spare to RTR.spare
  cable RTR.out to VT.a
  """

fn selecting(input: Str) -> Settings {
  dump.read("{dump_text}\nroute RTR.out from {input}").settings
}

test "trying a change says what it fixes and spoils, and leaves the draft as it was" {
  // A channel that's only late can be spoiled too, but only one that's right counts as moved.
  (crowd_delay, moved_count) = each((0, 1), (40, 0))
  (dump, requests) = read_files(
    "{dump_text}\nroute RTR.out from one",
    "VT,a,1,cam2,,0,0\nVT,a,2,crowd,,{crowd_delay},0",
  )
  var draft = Draft(dump, requests)
  expect draft.effect_of(selecting("two"))
    == Effect { fixed_count: 1, improved_count: 1, moved_count }
  expect draft.effect_of(selecting("spare")).spoiled == [1]
  expect draft.preview(selecting("spare"), 1).trace.outcome == :ends(:unused_channel)
  expect draft.settings == dump.settings and draft.fault(0) == :wrong_sound
}

test "an open row is displaced and not spoiled, until it's closed" {
  (dump, requests) = read_files(dump_text, "VT,a,1,cam2,,0,0")
  var draft = Draft(dump, requests)
  draft.accept(selecting("two"))
  draft.reopen([0])
  expect draft.effect_of(selecting("one")) == Effect { displaced_count: 1 }
  draft.close(0)
  expect draft.effect_of(selecting("one")) == Effect { spoiled: [0] }
}

test "a row that the plan has fixed is protected from then on" {
  (dump, requests) = read_files(dump_text, "VT,a,1,cam2,,0,0")
  var draft = Draft(dump, requests)
  expect draft.effect_of(selecting("one")).spoiled == [] and draft.settings.is_empty()
  draft.accept(selecting("two"))
  expect draft.fault(0) is none and draft.effect_of(selecting("one")).spoiled == [0]
}
