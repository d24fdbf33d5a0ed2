// Words the report. The paths come first, so that what needs doing is left on the screen.
import ./dump { Dump }
import ./faults { Fault }
import ./sheet { Promise, Request }
import ./tracing { Trace }
import ./truck { Wiring }
import ./wording { point_name, sound_name }

pub data Report { text: Text, faulty_count: Int }

// What one row of the sheet records.
type Finding { request: Request, trace: Trace, fault: Fault? }

pub fn write(dump: Dump, requests: [Request]) -> Report {
  findings = requests.map(request => examine(dump, request))
  var text = "PATHS\n"
  for finding in findings {
    text.add("{verdict(dump.wiring, finding)}\n    {path(dump.wiring, finding.trace)}\n")
  }

  faulty_count = findings.count(finding => finding.fault is not none)
  checked = findings.size.with_noun("channel", "channels")
  text.add("\nChecked {checked}: {faulty_count.with_commas()} wrong.\n")
  Report { text, faulty_count }
}

fn examine(dump: Dump, request: Request) -> Finding {
  trace = tracing.follow(dump.wiring, dump.settings, request.point)
  Finding { request, trace, fault: faults.find(dump, request.promise, trace) }
}

fn verdict(wiring: Wiring, finding: Finding) -> Text {
  channel = point_name(wiring, finding.request.point)
  heard = recorded(finding.trace)
  fault = finding.fault else return "{channel}  ok: {heard}"
  "{channel}  {fault.label.upper_ascii()}: {heard}; promised {promised(finding.request.promise)}"
}

fn recorded(trace: Trace) -> Text {
  match trace.outcome {
    :ends(:sound(sound)) => "{sound_name(sound)} at {trace.delay} ms"
    :ends(_) => "silence"
    :loops_to(_) => "no source"
  }
}

fn promised(promise: Promise) -> Text {
  :sound(sound, timing) = promise else return "silence"
  margin = if timing.tolerance == 0 { "" } else { " +/- {timing.tolerance}" }
  "{sound_name(sound)} at {timing.delay}{margin} ms"
}

fn path(wiring: Wiring, trace: Trace) -> Text {
  steps = trace.steps.map(step => {
    name = point_name(wiring, step.point)
    if step.delay == 0 { name } else { "{name} (+{step.delay} ms)" }
  })

  steps.join(" <- ") + match trace.outcome {
    :ends(:sound(_)) => ""
    :ends(:no_cable) => ", which has no cable"
    :ends(:switched_off) => ", which is switched off"
    :ends(:unused_channel) => ", which carries no sound"
    :ends(:missing_server) => ", which isn't on a server in the dump"
    :loops_to(point) => " <- loops back to {point_name(wiring, point)}"
  }
}
