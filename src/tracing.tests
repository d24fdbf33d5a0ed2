import ./truck { ChannelNumber, Feed, Pass, Picture, Port, PortId, Sound }

const crowd = Sound { name: "crowd", side: :mono }

// A microphone is cabled to a shuffler, and that to a server.
table Socket   | feed_delay: Int {
  microphone   | 1
  shuffler_in  | 20
  shuffler_out | 300
  server       | 4000
}

fn unwired() -> Wiring {
  Wiring { ports: Socket.all.map(socket => Port { device: socket.name, name: "a" }) }
}

fn at(socket: Socket, number: ChannelNumber) -> Point {
  wiring = unwired()
  Point { port: PortId.at(wiring.ports, Int(socket)), channel: :audio(number) }
}

fn chain() -> Wiring {
  var wiring = unwired()
  for socket in Socket.all {
    wiring.feeds[at(socket, 1).port] = Feed {
      delay: socket.feed_delay,
      supply: match socket {
        :microphone => :source
        :shuffler_in => :cable(at(:microphone, 1).port)
        :shuffler_out => :shuffler
        :server => :cable(at(:shuffler_out, 1).port)
      },
    }
  }

  wiring.sounds[at(:microphone, 2)] = crowd
  wiring
}

fn picking(input: Point, delay: Int) -> Settings {
  Map.of_pairs([(:shuffle(at(:shuffler_out, 1)), :one_channel(input, delay))])
}

test "a path changes channel at a shuffler, and adds up every delay" {
  found = follow(chain(), picking(at(:shuffler_in, 2), 50_000), at(:server, 1))
  expect found.steps.map(step => step.point)
    == [at(:server, 1), at(:shuffler_out, 1), at(:shuffler_in, 2), at(:microphone, 2)]
  expect found.outcome == :ends(:sound(crowd)) and found.delay == 54_321
}

test "the largest delay still adds exactly" {
  found = follow(chain(), picking(at(:shuffler_in, 2), Int.max_value()), at(:server, 1))
  expect found.delay == i128(Int.max_value()) + 4321
}

test "a path says why it ends in silence" {
  var wiring = chain()
  settings = picking(at(:shuffler_in, 3), 0)
  expect follow(wiring, settings, at(:server, 1)).outcome == :ends(:unused_channel)
  expect follow(wiring, settings, at(:server, 2)).outcome == :ends(:switched_off)
  _ = wiring.feeds.swap_remove(at(:shuffler_in, 1).port)
  expect follow(wiring, settings, at(:server, 1)).outcome == :ends(:no_cable)
}

test "a path stops where it first comes back on itself" {
  var wiring = chain()
  wiring.feeds[at(:shuffler_in, 1).port] = Feed { supply: :cable(at(:shuffler_out, 1).port) }
  found = follow(wiring, picking(at(:shuffler_in, 1), 0), at(:server, 1))
  expect found.outcome == :loops_to(at(:shuffler_out, 1)) and found.steps.size == 3

  // Passing the same port again on another channel isn't a loop.
  again = follow(wiring, picking(at(:shuffler_in, 2), 0), at(:server, 1))
  expect again.outcome == :ends(:switched_off)
}

fn picture_at(socket: Socket) -> Point { truck.picture_on(at(socket, 1).port) }

test "a picture needs its source's line and its shuffler's, whose delays don't apply to sound" {
  var wiring = chain()
  settings = picking(at(:shuffler_in, 2), 50_000)
  unpassed = follow(wiring, settings, picture_at(:server))
  expect unpassed.outcome == :ends(:no_picture) and unpassed.steps.size == 2

  wiring.passes[at(:shuffler_out, 1).port] = Pass {
    input: at(:shuffler_in, 1).port,
    delay: 600_000,
  }

  unlit = follow(wiring, settings, picture_at(:server))
  expect unlit.outcome == :ends(:no_picture) and unlit.steps.size == 4

  wiring.pictures[at(:microphone, 1).port] = Picture { name: "wide", delay: 7_000_000 }
  found = follow(wiring, settings, picture_at(:server))
  expect found.outcome == :ends(:picture("wide")) and found.delay == 7_604_321
  expect found.settings(wiring) == [] and follow(wiring, settings, at(:server, 1)).delay == 54_321
}
