// Words the report. The paths come first, so that what needs doing is left on the screen.
import ./draft { Row }
import ./dump { Dump }
import ./faults { Fault }
import ./plan { Plan }
import ./sheet { Promise, Request }
import ./tracing { Trace }
import ./truck { Setting, Settings, Wiring, choice_for }
import ./wording { point_name, port_name, setting_line, setting_name, sound_name }

pub data Report { text: Text, faulty_count: Int }

// What one row of the sheet records.
type Finding { request: Request, trace: Trace, fault: Fault? }

// A wrong channel, now and after the changes that it needs.
type Problem { row: Row, now: Finding, planned: Finding, needs: List<Setting> }

pub fn write(dump: Dump, requests: [Request], plan: Plan) -> Report {
  var text = "PATHS\n", problems = List<Problem>()
  for row, request in requests {
    now = examine(dump, dump.settings, request)
    text.add("{verdict(dump.wiring, now)}\n    {path(dump.wiring, now.trace)}\n")
    if now.fault is none { continue }
    planned = examine(dump, plan.settings, request)
    var needs = planned.trace.settings(dump.wiring)
    needs.retain(
      setting => choice_for(plan.settings, setting) != choice_for(dump.settings, setting)
    )
    problems.push(Problem { row, now, planned, needs: Set.of(needs).keys() })
  }

  text.add(changes_section(dump, plan, problems))
  text.add(unfixed_section(dump, requests, plan, problems))
  text.add(summary(requests.size, problems))
  Report { text, faulty_count: problems.size }
}

fn examine(dump: Dump, settings: Settings, request: Request) -> Finding {
  trace = tracing.follow(dump.wiring, settings, request.point)
  Finding { request, trace, fault: faults.find(dump, request.promise, trace) }
}

// Lists each change with the channels that need it, starting with the one that most of them need.
fn changes_section(dump: Dump, plan: Plan, problems: [Problem]) -> Text {
  var groups = Map<Setting, List<Int>>()
  for index, problem in problems {
    for setting in problem.needs { groups.get_or_insert(setting, []).push(index) }
  }

  if groups.is_empty() { return "" }
  var numbers = Map<Setting, Int>()
  for index, setting in groups.keys().sorted_by(setting => -groups[setting].size) {
    numbers[setting] = index + 1
  }

  wiring = dump.wiring
  var text = "\nSUGGESTED CHANGES\n"
  for setting, number in numbers {
    text.add("{number}. {setting_title(dump, setting)}\n")
    text.add("    now:     {setting_line(wiring, setting, choice_for(dump.settings, setting))}\n")
    text.add("    make it: {setting_line(wiring, setting, choice_for(plan.settings, setting))}\n")
    for index in groups[setting] {
      problem = problems[index]
      others = problem.needs.filter(other => other != setting).map(other => numbers[other]).sorted()
      text.add("    {verdict(wiring, problem.now)}\n")
      if not others.is_empty() {
        text.add("        also needs change {others.map(other => "{other}").join(" and ")}\n")
      }

      text.add(what_remains(problem))
    }
  }

  text
}

fn unfixed_section(dump: Dump, requests: [Request], plan: Plan, problems: [Problem]) -> Text {
  var groups = Map<Text, Text>()
  for problem in problems {
    fault = problem.planned.fault else continue
    conflict = plan.conflicts.get(problem.row)
    heading = match conflict {
      some(shared) => "{setting_title(dump, shared.setting)} is shared with other channels"
      none => obstacle(dump, problem.planned, fault)
    }

    edit lines = groups.get_or_insert(heading, "")
    lines.add("    {verdict(dump.wiring, problem.now)}\n{what_remains(problem)}")
    if conflict is some(shared) {
      spoiled = shared.spoiled.map(row => point_name(dump.wiring, requests[row].point))
      lines.add("        fixing it there could spoil {spoiled.join(", ")}\n")
    }
  }

  if groups.is_empty() { return "" }
  "\nNO SAFE FIX FOUND\n" + groups.map((heading, lines) => "{heading}\n{lines}").join("")
}

// Says why a channel is left wrong, when no other channel stands in its way.
fn obstacle(dump: Dump, finding: Finding, fault: Fault) -> Text {
  wiring = dump.wiring
  if fault == :missing_server {
    return "The dump has no server named {wiring.ports[finding.request.point.port].device}"
  }

  if fault == :out_of_step {
    return "No delay setting on the path can make up the difference"
  }

  :sound(sound, _) = finding.request.promise else return "No setting is on the path"
  if not dump.has_sound(sound) { return "No source in the dump has {sound_name(sound)}" }
  if finding.trace.outcome == :ends(:no_cable) and finding.trace.steps.last() is some(last) {
    return "{port_name(wiring, last.point.port)} has no cable"
  }

  "No free routes or shuffles were found to bring {sound_name(sound)} here"
}

fn what_remains(problem: Problem) -> Text {
  fault = problem.planned.fault else return ""
  if problem.needs.is_empty() { return "" }
  "        after the changes, {complaint(fault, problem.planned)}\n"
}

fn summary(channel_count: Int, problems: [Problem]) -> Text {
  checked = "\nChecked {channel_count.with_noun("channel", "channels")}"
  if problems.is_empty() { return "{checked}: all correct.\n" }
  fixed_count = problems.count(problem => problem.planned.fault is none)
  "{checked}: {problems.size.with_commas()} wrong, "
    + "of which the suggested changes fix {fixed_count.with_commas()}.\n"
}

fn setting_title(dump: Dump, setting: Setting) -> Text {
  name = setting_name(dump.wiring, setting)
  line = dump.setting_lines.get(setting) else return "{name} (not in the dump)"
  "{name} (dump line {line})"
}

fn verdict(wiring: Wiring, finding: Finding) -> Text {
  channel = point_name(wiring, finding.request.point)
  fault = finding.fault else return "{channel}  ok: {recorded(finding.trace)}"
  "{channel}  {complaint(fault, finding)}"
}

fn complaint(fault: Fault, finding: Finding) -> Text {
  "{fault.label.upper_ascii()}: {recorded(finding.trace)}; promised {promised(finding.request.promise)}"
}

fn recorded(trace: Trace) -> Text {
  match trace.outcome {
    :ends(:sound(sound)) => "{sound_name(sound)} at {trace.delay} ms"
    :ends(_) => "no sound"
    :loops_to(_) => "no source"
  }
}

fn promised(promise: Promise) -> Text {
  :sound(sound, timing) = promise else return "silence"
  margin = if timing.tolerance == 0 { "" } else { " +/- {timing.tolerance}" }
  "{sound_name(sound)} at {timing.delay}{margin} ms"
}

fn path(wiring: Wiring, trace: Trace) -> Text {
  steps = trace.steps.map(step => {
    name = point_name(wiring, step.point)
    if step.delay == 0 { name } else { "{name} (+{step.delay} ms)" }
  })

  steps.join(" <- ") + match trace.outcome {
    :ends(:sound(_)) => ""
    :ends(:no_cable) => ", which has no cable"
    :ends(:switched_off) => ", which is switched off"
    :ends(:unused_channel) => ", which carries no sound"
    :ends(:missing_server) => ", which isn't on a server in the dump"
    :loops_to(point) => " <- loops back to {point_name(wiring, point)}"
  }
}
