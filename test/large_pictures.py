#!/usr/bin/env python3
# Runs the built program, $PROGRAM, on a truck larger than a real one, whose sounds are all timed by
# their pictures. The cameras have no microphones, so only the picture tells them apart.
from harness import Truck

CAMERAS = range(96)  # Each has a shuffler and a synchronizer, and there are 400 routes.
CHANNELS = range(1, 17)


def wiring():
    lines = ["router R", "source DESK"] + [f"sound DESK.out:{c} crowd crowd{c} mono" for c in CHANNELS]
    for n in CAMERAS:
        lines += [f"source C{n}", f"picture C{n}.out cam{n} delay 39", f"cable C{n}.out to R.c{n}"]
        lines += [f"shuffler Y{n}", f"pass Y{n}.out from in delay 40"]
        lines += [f"cable C{n}.out to Y{n}.in", f"cable Y{n}.out to R.y{n}"]
        lines += [f"shuffler H{n} latency 1", f"pass H{n}.out from in", f"cable DESK.out to H{n}.desk"]
        lines += [f"cable R.to-h{n} to H{n}.in", f"cable H{n}.out to R.h{n}"]
        lines += [f"server V{n}", f"cable R.v{n} to V{n}.a"]
    return lines + [f"cable R.tie{n} to R.back{n}" for n in range(400 - 2 * len(CAMERAS))]


def routes(output, choice_of):
    return {f"route R.{output}{n}": choice_of(n) for n in CAMERAS}


def shuffles(choice_of):
    return {f"shuffle H{n}.out:{c}": choice_of(c) for n in CAMERAS for c in CHANNELS}


INTENDED = (
    routes("to-h", lambda n: f"from c{n}")
    | routes("v", lambda n: f"from h{n}")
    | shuffles(lambda c: f"from desk:{c} delay 39")
)
ROWS = [f"V{n},a,{c},crowd{c},,picture" for n in CAMERAS for c in CHANNELS]
ROWS += [f"V{n},a,picture,cam{n},," for n in CAMERAS]
truck = Truck(wiring(), INTENDED, ROWS)

# The servers are crossed in pairs, and then every picture goes through its synchronizer.
crossed = routes("v", lambda n: f"from h{n ^ 1}")
truck.expect_undone(crossed, wrong=1632)
truck.expect_undone(routes("to-h", lambda n: f"from y{n}"), wrong=1536)

# Nothing is routed, so each picture has a shorter way to its server than through a shuffler.
unrouted = routes("to-h", lambda n: "off") | routes("v", lambda n: "off")
assert len(truck.expect_fixed(unrouted, wrong=1632)) == len(unrouted)

# Every picture is wrong, and every sound has the wrong channel and the wrong delay.
jumbled = routes("to-h", lambda n: f"from c{n ^ 1}") | shuffles(lambda c: f"from desk:{17 - c} delay 7")
assert len(truck.expect_fixed(jumbled, wrong=1632)) == len(jumbled)

# One server is lined up by its own changes, and its neighbour is still wrong.
changes = truck.expect_fixed(crossed, wrong=17, server="V1")
assert changes == {"route R.v1": "from h1"}, changes
truck.expect_count(crossed | changes, wrong=17, fixed=17, server="V0")

# The desk is later than any picture can be made, so every sound's search comes to nothing.
late = [line + " latency 200" if line == "source DESK" else line for line in wiring()]
Truck(late, INTENDED, ROWS).expect_count({}, wrong=1536, fixed=0)
