# What the large tests share. It runs the built program, $PROGRAM, and reads its report.
import os
import subprocess
from dataclasses import dataclass

HEADER = "server,input,channel,sound,side,delay_ms"


# Returns the "make it" lines in order, in the same form as a Truck's settings.
def suggestions(report):
    lines = map(str.split, report.splitlines())
    return {" ".join(words[2:4]): " ".join(words[4:]) for words in lines if words[:2] == ["make", "it:"]}


@dataclass
class Truck:
    wiring: list  # the lines of the dump that aren't settings
    intended: dict  # the settings before any slips, such as {"route R.v1": "from h1"}
    rows: list  # the sheet, without its header

    # Returns the report on the truck with these slips.
    def report(self, slips, exit_code, server=None):
        settings = [f"{name} {choice}" for name, choice in (self.intended | slips).items()]
        for name, lines in [("dump", self.wiring + settings), ("sheet", [HEADER] + self.rows)]:
            with open(name, "w") as file:
                file.write("\n".join(lines))
        option = ["--server", server] if server else []
        done = subprocess.run([os.environ["PROGRAM"], *option, "sheet", "dump"], capture_output=True, text=True)
        assert done.returncode == exit_code, (done.returncode, done.stderr)
        return done.stdout

    # Checks the exit code and the closing count, and returns the suggestions.
    def expect_count(self, slips, wrong, fixed, server=None):
        report = self.report(slips, 1 if wrong else 0, server)
        count = sum(server in (None, row.split(",")[0]) for row in self.rows)
        checked = f"{count:,} channel{'' if count == 1 else 's'}" + (f" on {server}" if server else "")
        tally = f"{wrong:,} wrong, of which the suggested changes fix {fixed:,}" if wrong else "all correct"
        assert report.splitlines()[-1] == f"Checked {checked}: {tally}.", report.splitlines()[-1]
        assert ("NO SAFE FIX FOUND" in report) == (fixed < wrong)
        return suggestions(report)

    # Expects the suggestions to put every row right, and returns them.
    def expect_fixed(self, slips, wrong, server=None):
        changes = self.expect_count(slips, wrong, fixed=wrong, server=server)
        self.expect_count(slips | changes, wrong=0, fixed=0, server=server)
        return changes

    # Expects the suggestions to undo these slips, and to do nothing else.
    def expect_undone(self, slips, wrong, server=None):
        changes = self.expect_fixed(slips, wrong, server)
        assert changes == {name: self.intended[name] for name in slips}, changes
