#!/usr/bin/env python3
# Runs the built program, $PROGRAM, on a truck larger than a real one, whose sounds are all timed by
# their pictures. The cameras have no microphones, so only the picture tells them apart.
import os
import subprocess

CAMERAS = range(96)  # Each has a shuffler and a synchronizer, and there are 400 routes.
CHANNELS = range(1, 17)


def wiring():
    lines = ["router R", "source DESK"] + [f"sound DESK.out:{c} crowd crowd{c} mono" for c in CHANNELS]
    for n in CAMERAS:
        lines += [f"source C{n}", f"picture C{n}.out cam{n} delay 39", f"cable C{n}.out to R.c{n}"]
        lines += [f"shuffler Y{n}", f"pass Y{n}.out from in delay 40"]
        lines += [f"cable C{n}.out to Y{n}.in", f"cable Y{n}.out to R.y{n}"]
        lines += [f"shuffler H{n} latency 1", f"pass H{n}.out from in", f"cable DESK.out to H{n}.desk"]
        lines += [f"cable R.to-h{n} to H{n}.in", f"cable H{n}.out to R.h{n}"]
        lines += [f"server V{n}", f"cable R.v{n} to V{n}.a"]
    return lines + [f"cable R.tie{n} to R.back{n}" for n in range(400 - 2 * len(CAMERAS))]


def routes(output, choice_of):
    return {f"route R.{output}{n}": choice_of(n) for n in CAMERAS}


def shuffles(choice_of):
    return {f"shuffle H{n}.out:{c}": choice_of(c) for n in CAMERAS for c in CHANNELS}


INTENDED = (
    routes("to-h", lambda n: f"from c{n}")
    | routes("v", lambda n: f"from h{n}")
    | shuffles(lambda c: f"from desk:{c} delay 39")
)
SHEET = (
    ["server,input,channel,sound,side,delay_ms"]
    + [f"V{n},a,{c},crowd{c},,picture" for n in CAMERAS for c in CHANNELS]
    + [f"V{n},a,picture,cam{n},," for n in CAMERAS]
)


# Returns the report's suggestions.
def run(settings, exit_code, tally, lines=wiring(), server=None):
    with open("dump", "w") as file:
        file.write("\n".join(lines + [f"{name} {choice}" for name, choice in settings.items()]))
    with open("sheet", "w") as file:
        file.write("\n".join(SHEET))
    option, rows = (["--server", server], f"17 channels on {server}") if server else ([], "1,632 channels")
    done = subprocess.run([os.environ["PROGRAM"], *option, "sheet", "dump"], capture_output=True, text=True)
    assert done.returncode == exit_code, (done.returncode, done.stderr)
    report = done.stdout.splitlines()
    assert report[-1] == f"Checked {rows}: {tally}.", report[-1]
    return {" ".join(w[2:4]): " ".join(w[4:]) for w in map(str.split, report) if w[:2] == ["make", "it:"]}


def fixes_for(slips, wrong):
    changes = run(INTENDED | slips, 1, f"{wrong} wrong, of which the suggested changes fix {wrong}")
    run(INTENDED | slips | changes, 0, "all correct")
    assert len(changes) == len(slips), len(changes)
    return changes


def expect_undone(slips, wrong):
    changes = fixes_for(slips, wrong)
    assert changes == {name: INTENDED[name] for name in slips}, changes


# The servers are crossed in pairs, and then every picture goes through its synchronizer.
expect_undone(routes("v", lambda n: f"from h{n ^ 1}"), "1,632")
expect_undone(routes("to-h", lambda n: f"from y{n}"), "1,536")

# Nothing is routed, so each picture has a shorter way to its server than through a shuffler.
fixes_for(routes("to-h", lambda n: "off") | routes("v", lambda n: "off"), "1,632")

# Every picture is wrong, and every sound has the wrong channel and the wrong delay.
fixes_for(
    routes("to-h", lambda n: f"from c{n ^ 1}") | shuffles(lambda c: f"from desk:{17 - c} delay 7"),
    "1,632",
)

# One server is lined up by its own changes, and its neighbour is still wrong.
slipped = INTENDED | routes("v", lambda n: f"from h{n ^ 1}")
changes = run(slipped, 1, "17 wrong, of which the suggested changes fix 17", server="V1")
assert changes == {"route R.v1": "from h1"}, changes
run(slipped | changes, 0, "all correct", server="V1")
run(slipped | changes, 1, "17 wrong, of which the suggested changes fix 17", server="V0")

# The desk is later than any picture can be made, so every sound's search comes to nothing.
late = [line + " latency 200" if line == "source DESK" else line for line in wiring()]
run(INTENDED, 1, "1,536 wrong, of which the suggested changes fix 0", late)
