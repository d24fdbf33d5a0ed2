#!/usr/bin/env python3
# Runs the built program, $PROGRAM, on a truck larger than a real one, and on a very long path.
import random
import re

from harness import Truck, suggestions

CAMERAS = 96  # Each has a shuffler and a server input with 16 channels, and there are 400 routes.
SPARES = 400 - 2 * CAMERAS


def wiring():
    lines = ["router R"]
    for n in range(CAMERAS):
        lines += [f"source C{n}", f"shuffler H{n} latency 1", f"server V{n}"]
        lines += [f"sound C{n}.out:{c} camera cam{n}-{c} mono" for c in range(1, 17)]
        lines += [f"cable C{n}.out to R.c{n}", f"cable R.to-h{n} to H{n}.in"]
        lines += [f"cable H{n}.out to R.h{n}", f"cable R.v{n} to V{n}.a"]
    return lines + [f"cable R.tie{n} to R.back{n}" for n in range(SPARES)]


def settings(camera_of, channel_of, delay):
    lines = {}
    for n in range(CAMERAS):
        lines[f"route R.to-h{n}"] = f"from c{camera_of(n)}"
        lines[f"route R.v{n}"] = f"from h{n}"
        for c in range(1, 17):
            lines[f"shuffle H{n}.out:{c}"] = f"from in:{channel_of(c)} delay {delay}"
    return lines


def sheet(camera_of):
    return [f"V{n},a,{c},cam{camera_of(n, c)}-{c},,40" for n in range(CAMERAS) for c in range(1, 17)]


intended = settings(lambda n: n, lambda c: c, 39)
truck = Truck(wiring(), intended, sheet(lambda n, c: n))

# Every channel has the wrong camera, the wrong channel and the wrong delay.
truck.expect_fixed(settings(lambda n: (n + 1) % CAMERAS, lambda c: 17 - c, 7), wrong=1536)

# The servers' routes are crossed in pairs, and then in one ring.
truck.expect_undone({f"route R.v{n}": f"from h{n ^ 1}" for n in range(CAMERAS)}, wrong=1536)
truck.expect_undone({f"route R.v{n}": f"from h{(n + 1) % CAMERAS}" for n in range(CAMERAS)}, wrong=1536)

# Every shuffler is bypassed, and has its first two channels swapped.
truck.expect_undone(
    {f"route R.v{n}": f"from c{n}" for n in range(CAMERAS)}
    | {f"shuffle H{n}.out:{c}": f"from in:{3 - c} delay 39" for n in range(CAMERAS) for c in (1, 2)},
    wrong=1536,
)

# Half of the channels want another camera than their neighbours, so their searches come to nothing.
torn = sheet(lambda n, c: n if c <= 8 else (n + 1) % CAMERAS)
Truck(wiring(), intended, torn).expect_count({}, wrong=768, fixed=0)

CABLES = {words[3]: words[1] for words in map(str.split, wiring()) if words[0] == "cable"}


# A plain model of this truck. Returns the sound and its delay, or None for silence or a loop.
def listen(chosen, point):
    delay, seen = 0, set()
    while point not in seen:
        seen.add(point)
        port, channel = point.split(":")
        device = port.split(".")[0]
        if port in CABLES:
            point = f"{CABLES[port]}:{channel}"
        elif device[0] == "C":
            return f"cam{device[1:]}-{channel}", delay
        else:
            words = chosen.get(f"route {port}" if device == "R" else f"shuffle {point}", "off").split()
            if words == ["off"]:
                return None
            point = f"R.{words[1]}:{channel}" if device == "R" else f"{device}.{words[1]}"
            delay += 0 if device == "R" else 1 + int(words[3] if words[2:] else 0)
    return None


# Two cameras in three have slips, and a few want what can't be had. The trials run out of work.
rng = random.Random(1)
slipped = dict(intended)
for n in range(CAMERAS):
    if n % 3 > 0:
        slipped[f"route R.v{n}"] = rng.choice([f"from c{n}", f"from h{rng.randrange(CAMERAS)}"])
        slipped[f"shuffle H{n}.out:{rng.randint(1, 16)}"] = f"from in:{rng.randint(1, 16)} delay 7"
mixed = sheet(lambda n, c: (n + 1) % CAMERAS if n % 16 == 0 and c == 16 else n)
promised = {f"{v}.a:{c}": (sound, 40) for v, _, c, sound, _, _ in (row.split(",") for row in mixed)}
report = Truck(wiring(), intended, mixed).report(slipped, exit_code=1)
_, listed, unfixed, _ = report.split("\n\n")
changes = suggestions(report)

correct = [point for point in promised if listen(slipped, point) == promised[point]]
assert re.findall(r"(?m)^(\S+)  ok", report) == correct and len(correct) > 400
left_wrong = set(re.findall(r"(?m)^    (V\S+)  ", unfixed))
needs = {point: set() for point in promised if point not in correct}
for entry, name in zip(re.split(r"(?m)^\d+\. ", listed)[1:], changes):
    for point in re.findall(r"(?m)^    (V\S+)  ", entry):
        needs[point].add(name)

for share in [0.2, 0.5, 0.8, 1] * 5:
    made = {name: choice for name, choice in changes.items() if rng.random() < share}
    changed = slipped | made
    assert all(listen(changed, point) == promised[point] for point in correct)
    for point, names in needs.items():
        if names <= made.keys():
            assert (listen(changed, point) != promised[point]) == (point in left_wrong), point

# The delay of 100,000 routers in a row adds up exactly.
chain = ["source S", "server V", "sound S.out:1 crowd crowd mono", "cable S.out to R0.in"]
for n in range(100_000):
    onward = "V.a" if n == 99_999 else f"R{n + 1}.in"
    chain += [f"router R{n} latency 3", f"route R{n}.out from in", f"cable R{n}.out to {onward}"]
Truck(chain, {}, ["V,a,1,crowd,,300000"]).expect_count({}, wrong=0, fixed=0)
