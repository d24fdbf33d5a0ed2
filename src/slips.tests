// An ordinary truck for the model, and the slips that people make on one. Each camera goes through
// the router to its own shuffler, which adds the crowd and commentary from BED, and then through
// the router again to a server input.
import random { Rng }
import ./model { Truck, Wish }

pub fn ordinary_truck(edit rng: Rng, camera_count: Int) -> Truck {
  var truck = Truck {
    cables: Map.of_pairs([("BED.in", ("S.desk", 0))]),
    settings: Map(),
    latencies: Map.of_pairs([("S", 2), ("R", 0), ("BED", 0)]),
    sounds: Map(),
  }

  for index, sound in ["crowd left", "crowd right", "english mono"] {
    truck.sounds["S.desk:{index + 1}"] = sound
    truck.settings["shuffle BED.out:{index + 1}"] = "from in:{index + 1}"
  }

  var cameras = List.filled_by(camera_count, index => index + 1)
  rng.shuffle(edit cameras)  // This is the order of the dump's lines.
  for n in cameras {
    truck.latencies["E{n}"] = 0
    truck.sounds["S.cam{n}:1"] = "cam{n} left"
    truck.sounds["S.cam{n}:2"] = "cam{n} right"
    truck.cables["R.in-cam{n}"] = ("S.cam{n}", 0)
    truck.cables["E{n}.in-cam"] = ("R.to-e{n}", 0)
    truck.cables["E{n}.in-bed"] = ("BED.out", 0)
    truck.cables["R.in-e{n}"] = ("E{n}.out", 0)
    truck.cables["V.i{n}"] = ("R.to-v{n}", 0)
    truck.settings["route R.to-e{n}"] = "from in-cam{n}"
    truck.settings["route R.to-v{n}"] = "from in-e{n}"
    for index, input in shuffler_inputs {
      truck.settings["shuffle E{n}.out:{index + 1}"] = "from {input} delay 40"
    }
  }

  truck
}

// Adds a tone that's the same in every camera's feed, and is recorded on channel 6. It's correct
// whichever camera is selected.
pub fn with_common_tone(take truck: Truck, camera_count: Int) -> Truck {
  for n in 1..=camera_count {
    truck.sounds["S.cam{n}:3"] = "tone mono"
    truck.settings["shuffle E{n}.out:6"] = "from in-cam:3 delay 40"
  }

  truck
}

// Takes the commentary off the shufflers whose bits are set, so that they can't stand in for the
// rest.
pub fn with_clean_feeds(take truck: Truck, camera_count: Int, bits: Int) -> Truck {
  for n in 1..=camera_count {
    if ((bits >> (n - 1)) & 1) == 1 { truck.settings["shuffle E{n}.out:5"] = "off" }
  }

  truck
}

// Gives each camera a picture, which is in step with its shuffler's sound. The cameras whose bits
// are set are 20 ms slower.
pub fn with_pictures(take truck: Truck, camera_count: Int, bits: Int) -> Truck {
  for n in 1..=camera_count {
    delay = 40 + 20 * ((bits >> (n - 1)) & 1)
    truck.pictures["S.cam{n}"] = ("cam{n}", delay)
    truck.passes["E{n}.out"] = ("in-cam", 0)
    for index, input in shuffler_inputs {
      truck.settings["shuffle E{n}.out:{index + 1}"] = "from {input} delay {delay}"
    }
  }

  truck
}

pub fn truck_with_pictures(edit rng: Rng, camera_count: Int) -> Truck {
  ordinary = ordinary_truck(edit rng, camera_count)
  with_pictures(ordinary, camera_count, rng.below(1 << camera_count))
}

// Also brings each camera to the router through a synchronizer, which makes its picture late.
pub fn with_synchronizers(take truck: Truck, camera_count: Int) -> Truck {
  for n in 1..=camera_count {
    truck.latencies["SYNC{n}"] = 0
    truck.cables["SYNC{n}.in"] = ("S.cam{n}", 0)
    truck.cables["R.in-sync{n}"] = ("SYNC{n}.out", 0)
    truck.passes["SYNC{n}.out"] = ("in", 30)
    for channel in 1..=2 {
      truck.settings["shuffle SYNC{n}.out:{channel}"] = "from in:{channel}"
    }
  }

  truck
}

// Where an ordinary truck has more routers, with a tie line for each camera.
pub type Ties =
  | before_servers       // R2 feeds the servers
  | after_cameras        // R0 takes the cameras
  | at_both_ends         // both of those
  | around_shufflers     // the shufflers feed R2, and the tie lines bypass them
  | with_spare_and_back  // R2 feeds the servers, and there's an idle tie line each way

pub fn with_ties(take truck: Truck, camera_count: Int, ties: Ties) -> Truck {
  for n in 1..=camera_count {
    if ties is :after_cameras | :at_both_ends {
      truck.latencies["R0"] = 0
      truck.cables["R0.in-cam{n}"] = ("S.cam{n}", 0)
      truck.cables["R.in-cam{n}"] = ("R0.tie{n}", 0)
      truck.settings["route R0.tie{n}"] = "from in-cam{n}"
    }

    if ties is :after_cameras { continue }
    truck.latencies["R2"] = 0
    truck.cables["R2.in-tie{n}"] = ("R.to-v{n}", 0)
    truck.cables["V.i{n}"] = ("R2.to-v{n}", 0)
    truck.settings["route R2.to-v{n}"] = "from in-tie{n}"
    if ties is :around_shufflers {
      _ = truck.cables.swap_remove("R.in-e{n}")
      truck.cables["R2.in-e{n}"] = ("E{n}.out", 0)
      truck.settings["route R.to-v{n}"] = "from in-cam{n}"
      truck.settings["route R2.to-v{n}"] = "from in-e{n}"
    }
  }

  if ties is :with_spare_and_back {
    for (output, input) in [("R.spare", "R2.in-spare"), ("R2.back", "R.in-back")] {
      truck.cables[input] = (output, 0)
      truck.settings["route {output}"] = "off"
    }
  }

  truck
}

// The second sheet is for cameras without microphones, which all sound alike.
pub const timed_channels: List<List<Int>> = [[1, 2, 3, 4, 5], [3, 4], [1, 2]]

// Promises each input's picture, and times these channels by it.
pub fn timed_sheet(edit rng: Rng, truck: Truck, camera_count: Int, channels: [Int]) -> List<Wish> {
  var wishes = sheet_of(edit rng, truck, camera_count, [model.picture] + channels)
  for edit wish in wishes {
    if wish.channel != model.picture {
      wish.timed_by = truck.listen(wish.input, model.picture).sound
    }
  }

  wishes
}

const shuffler_inputs: List<Text> = ["in-cam:1", "in-cam:2", "in-bed:1", "in-bed:2", "in-bed:3"]

// Promises the first two to five channels of each input, in any order.
pub fn ordinary_sheet(edit rng: Rng, truck: Truck, camera_count: Int) -> List<Wish> {
  channels = List.filled_by(2 + rng.below(4), index => index + 1)
  sheet_of(edit rng, truck, camera_count, channels)
}

// Promises what these channels of each input record, in any order.
pub fn sheet_of(edit rng: Rng, truck: Truck, camera_count: Int, channels: [Int]) -> List<Wish> {
  var wishes = List<Wish>()
  for n in 1..=camera_count {
    for channel in channels {
      heard = truck.listen("V.i{n}", channel)
      wishes.push(Wish {
        input: "V.i{n}",
        channel,
        sound: heard.sound,
        delay: heard.delay,
        tolerance: 0,
      })
    }
  }

  rng.shuffle(edit wishes)
  wishes
}

type Slip =
  | swapped_bed
  | swapped_pair
  | wrong_channel
  | switched_off
  | wrong_delay
  | crossed_servers
  | crossed_cameras
  | bypass

// Slips are made on the first three cameras, so that they often meet.
pub fn make_slip(edit rng: Rng, edit truck: Truck, camera_count: Int) {
  n = 1 + rng.below(min(camera_count, 3))
  other = 1 + rng.below(camera_count)
  index = rng.below(shuffler_inputs.size)
  shuffle = "shuffle E{n}.out:{index + 1}"
  match Slip.all[rng.below(Slip.all.size)] {
    :swapped_bed => exchange(edit truck, "shuffle BED.out:1", "shuffle BED.out:2")
    :swapped_pair => {
      left = 1 + 2 * rng.below(2)
      exchange(edit truck, "shuffle E{n}.out:{left}", "shuffle E{n}.out:{left + 1}")
    }
    :wrong_channel =>
      truck.settings[shuffle] = "from {model.pick(edit rng, shuffler_inputs)} delay 40"
    :switched_off => truck.settings[shuffle] = "off"
    :wrong_delay => truck.settings[shuffle] = "from {shuffler_inputs[index]} delay 80"
    :crossed_servers => exchange(edit truck, "route R.to-v{n}", "route R.to-v{other}")
    :crossed_cameras => exchange(edit truck, "route R.to-e{n}", "route R.to-e{other}")
    :bypass => truck.settings["route R.to-v{n}"] = "from in-cam{n}"
  }
}

// Returns the truck with each selection for this route, including the one that it has.
pub fn every_routing(truck: Truck, route: Str) -> List<Truck> {
  router = "{route.trim_prefix("route ").cut('.').0}."
  inputs = truck.cables.keys().filter_map(input => input.strip_prefix(router).map(name => "{name}"))
  (inputs.map(input => "from {input}") + ["off"]).map(choice => with_choice(truck, [route], choice))
}

pub fn routes(truck: Truck) -> List<Text> {
  truck.settings.keys().filter(setting => setting.starts_with("route"))
}

// Returns the truck with any selection for each of two routes.
pub fn with_two_routes_misset(edit rng: Rng, take truck: Truck) -> Truck {
  var names = routes(truck)
  rng.shuffle(edit names)
  for route in names[..2] {
    routings = every_routing(truck, route)
    truck = routings[rng.below(routings.size)]
  }

  truck
}

// Returns the truck with each two of these routes crossed. A route's name ends in its camera's
// number.
pub fn every_crossing(truck: Truck, prefix: Str, camera_count: Int) -> List<Truck> {
  var crossings = List<Truck>()
  for one in 1..=camera_count {
    for other in 1..one {
      var crossed = copy truck
      exchange(edit crossed, "{prefix}{one}", "{prefix}{other}")
      crossings.push(crossed)
    }
  }

  crossings
}

// Returns the truck with each slip that one channel or one pair of a camera's shuffler can have.
pub fn every_shuffle_slip(truck: Truck, camera: Int) -> List<Truck> {
  shuffles = List.filled_by(shuffler_inputs.size, index => "shuffle E{camera}.out:{index + 1}")
  var slipped = List<Truck>()
  for index, shuffle in shuffles {
    slipped.push(with_choice(truck, [shuffle], "off"))
    for other, input in shuffler_inputs {
      delay = if other == index { 80 } else { 40 }
      slipped.push(with_choice(truck, [shuffle], "from {input} delay {delay}"))
    }
  }

  for pair in [shuffles[0..2], shuffles[2..4]] {
    var swapped = copy truck
    exchange(edit swapped, pair[0], pair[1])
    slipped.push(swapped)
    slipped.push(with_choice(truck, pair, "off"))
  }

  slipped
}

fn with_choice(take truck: Truck, settings: [Text], choice: Str) -> Truck {
  for setting in settings { truck.settings[setting] = choice }
  truck
}

fn exchange(edit truck: Truck, one: Str, other: Str) {
  choice = copy truck.settings[one]
  truck.settings[one] = truck.settings[other]
  truck.settings[other] = choice
}
