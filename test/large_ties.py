#!/usr/bin/env python3
# Runs the built program, $PROGRAM, on a truck larger than a real one, with two routers. Each camera
# goes through R to its own shuffler, which adds the crowd, and then over a tie line to R2.
from harness import Truck

CAMERAS = range(96)
SPARE_TIES = range(100)

WIRING = ["router R", "router R2", "server VT", "source DESK"]
WIRING += [f"sound DESK.out:{c} crowd crowd{c} mono" for c in range(3, 17)]
WIRING += [f"cable R.spare{n} to R2.spare{n}" for n in SPARE_TIES]
INTENDED = {}
ROWS = []
for n in CAMERAS:
    WIRING += [f"source C{n}", f"shuffler H{n}", f"cable C{n}.out to R.c{n}"]
    WIRING += [f"sound C{n}.out:1 camera cam{n} left", f"sound C{n}.out:2 camera cam{n} right"]
    WIRING += [f"cable R.to-h{n} to H{n}.cam", f"cable DESK.out to H{n}.desk", f"cable H{n}.out to R.h{n}"]
    WIRING += [f"cable R.tie{n} to R2.tie{n}", f"cable R2.v{n} to VT.in{n}"]
    INTENDED |= {f"route R.to-h{n}": f"from c{n}", f"route R.tie{n}": f"from h{n}"}
    INTENDED |= {f"route R2.v{n}": f"from tie{n}"}
    INTENDED |= {f"shuffle H{n}.out:{c}": f"from {'cam' if c <= 2 else 'desk'}:{c}" for c in range(1, 17)}
    ROWS += [f"VT,in{n},1,cam{n},left,0", f"VT,in{n},2,cam{n},right,0"]
    ROWS += [f"VT,in{n},{c},crowd{c},,0" for c in range(3, 17)]

truck = Truck(WIRING, INTENDED, ROWS)

# The last camera's shuffler and its server input are both given the first camera's.
truck.expect_undone({"route R.to-h95": "from c0", "route R2.v95": "from tie0"}, wrong=2)

# Every shuffle is late, and the one server needs all 1,536 changes.
late = {name: f"{choice} delay 7" for name, choice in INTENDED.items() if name.startswith("shuffle")}
truck.expect_undone(late, wrong=1536, server="VT")
