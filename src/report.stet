// Words the report. The paths come first, so that what needs doing is left on the screen.
import ./advice { Advice, Finding, Problem }
import ./dump { Dump }
import ./faults { Fault }
import ./plan { Conflict }
import ./tracing { Trace }
import ./truck { Change, Setting, Wiring, choice_for }
import ./unfixed { Obstacle, Reason, Wanted }
import ./wording { point_name, port_name, setting_line, setting_name, sound_name }

pub fn write(dump: Dump, advice: Advice) -> Text {
  claim result.bytes
    == paths_section(dump.wiring, advice.shown).bytes
      + changes_section(dump, advice).bytes
      + unfixed_section(dump, advice).bytes
      + commentary_section(dump.wiring, advice.commentary_elsewhere).bytes
      + summary(advice).bytes
  claim can_be_typed(dump, advice.changes)

  if not can_be_typed(dump, advice.changes) {
    panic("the search only selects an input of the setting's own device")
  }

  paths_section(dump.wiring, advice.shown)
    + changes_section(dump, advice)
    + unfixed_section(dump, advice)
    + commentary_section(dump.wiring, advice.commentary_elsewhere)
    + summary(advice)
}

// True if each change's line is read back as that very change. A line names an input without its
// device, so one on another device would be taken for a different input.
fn can_be_typed(dump: Dump, changes: [Change]) -> Bool {
  lines = changes.map(change => setting_line(dump.wiring, change.setting, change.choice))
  dump.changes_made_by(lines) == changes.map(change => some(change))
}

fn paths_section(wiring: Wiring, findings: [Finding]) -> Text {
  // Each row is here once, in the sheet's order, with its own path.
  claim result.bytes
    == "PATHS\n".bytes + findings.flat_map(
      finding => "{verdict(wiring, finding)}\n    {path(wiring, finding.recording.trace)}\n".bytes
    )

  var text = "PATHS\n"
  for finding in findings {
    text.add("{verdict(wiring, finding)}\n    {path(wiring, finding.recording.trace)}\n")
  }

  text
}

fn changes_section(dump: Dump, advice: Advice) -> Text {
  // Each change is here once, and there's nothing else.
  spec entries =
    range_list(0, advice.changes.size).flat_map(index => change_entry(dump, advice, index).bytes)
  claim result.bytes
    == if advice.changes.is_empty() { [] } else { "\nSUGGESTED CHANGES\n".bytes + entries }

  if advice.changes.is_empty() { return "" }
  var text = "\nSUGGESTED CHANGES\n"
  for index in 0..advice.changes.size { text.add(change_entry(dump, advice, index)) }
  text
}

fn change_entry(dump: Dump, advice: Advice, index: Size) -> Text {
  // The line to type is the change's own, and just the channels that need it are listed under it.
  spec change = advice.changes[index]
  spec listed = advice.problems.filter(problem => problem.needs.has(change.setting))
  claim result.bytes
    == "{index + 1}. {as_it_stands(dump, change.setting)}".bytes
      + "    make it: {setting_line(dump.wiring, change.setting, change.choice)}\n".bytes
      + listed.flat_map(
        problem => listing(dump.wiring, advice.changes, problem, change.setting).bytes
      )

  Change { setting, choice } = advice.changes[index]
  var text = "{index + 1}. {as_it_stands(dump, setting)}"
  text.add("    make it: {setting_line(dump.wiring, setting, choice)}\n")
  for problem in advice.problems {
    if problem.needs.has(setting) {
      text.add(listing(dump.wiring, advice.changes, problem, setting))
    }
  }

  text
}

fn as_it_stands(dump: Dump, setting: Setting) -> Text {
  line = setting_line(dump.wiring, setting, choice_for(dump.settings, setting))
  "{setting_title(dump, setting)}\n    now:     {line}\n"
}

fn listing(wiring: Wiring, changes: [Change], problem: Problem, under: Setting) -> Text {
  // It names the channel, and ends with whatever will still be wrong with it.
  claim result.starts_with("    {verdict(wiring, problem.now)}\n")
  claim if problem.needs.has(under) and problem.planned.fault is some(fault) {
    result.ends_with("        after the changes, {complaint(fault, problem.planned)}\n")
  }

  "    {verdict(wiring, problem.now)}\n{other_needs(changes, problem, under)}{what_remains(problem)}"
}

fn other_needs(changes: [Change], problem: Problem, under: Setting) -> Text {
  var numbers = List<Text>()
  for index, change in changes {
    if change.setting != under and problem.needs.has(change.setting) { numbers.push("{index + 1}") }
  }

  if numbers.is_empty() { "" } else { "        also needs change {numbers.join(" and ")}\n" }
}

fn unfixed_section(dump: Dump, advice: Advice) -> Text {
  var groups = Map<Text, Text>()
  for problem in advice.problems {
    if problem.planned.fault is none { continue }
    Reason { obstacle, conflict } = unfixed.reason(dump, advice.problems, problem)
    edit lines = groups.get_or_insert(unfixed_heading(dump, obstacle), "")
    lines.add("    {verdict(dump.wiring, problem.now)}\n{what_remains(problem)}")
    if conflict is some(shared) { lines.add(could_spoil(dump, advice, obstacle, shared)) }
  }

  if groups.is_empty() { return "" }
  "\nNO SAFE FIX FOUND\n" + groups.map((heading, lines) => "{heading}\n{lines}").join("")
}

fn unfixed_heading(dump: Dump, obstacle: Obstacle) -> Text {
  match obstacle {
    :shared_setting(setting) => "{setting_title(dump, setting)} is shared with other channels"
    :no_cable(input) => "{port_name(dump.wiring, input)} has no cable"
    :missing_server(input) => "The dump has no server named {dump.wiring.ports[input].device}"
    :missing_input(input) => "The dump has no input named {port_name(dump.wiring, input)}"
    :no_delay_setting => "No delay setting on the path can make up the difference"
    :no_setting => "No setting is on the path"
    :no_source(wanted) => "No source in the dump has {wanted_name(wanted)}"
    :no_free_way(wanted) =>
      "No free routes or shuffles were found to bring {wanted_name(wanted)} here"
  }
}

fn wanted_name(wanted: Wanted) -> Text {
  match wanted {
    :sound(sound) => sound_name(sound)
    :picture(name) => "the picture {name}"
  }
}

// The setting is named here, unless the heading has named it.
fn could_spoil(dump: Dump, advice: Advice, obstacle: Obstacle, conflict: Conflict) -> Text {
  remedy = if obstacle is :shared_setting(_) {
    "fixing it there"
  } else {
    "changing {setting_title(dump, conflict.setting)} instead"
  }

  spoiled = conflict.spoiled.map(row => point_name(dump.wiring, advice.findings[row].request.point))
  "        {remedy} could spoil {spoiled.join(", ")}\n"
}

fn what_remains(problem: Problem) -> Text {
  fault = problem.planned.fault else return ""
  if problem.needs.is_empty() { return "" }
  "        after the changes, {complaint(fault, problem.planned)}\n"
}

fn commentary_section(wiring: Wiring, findings: [Finding]) -> Text {
  // Each row is here once, in order, and with none there's no section.
  spec entries = findings.flat_map(finding => commentary_warning(wiring, finding).bytes)
  claim result.bytes
    == if findings.is_empty() { [] } else { "\nCOMMENTARY ON OTHER SERVERS\n".bytes + entries }

  if findings.is_empty() { return "" }
  var text = "\nCOMMENTARY ON OTHER SERVERS\n"
  for finding in findings { text.add(commentary_warning(wiring, finding)) }
  text
}

fn commentary_warning(wiring: Wiring, finding: Finding) -> Text {
  channel = point_name(wiring, finding.request.point)
  "{channel}  after the changes, {complaint(:unwanted_commentary, finding)}\n"
}

fn summary(advice: Advice) -> Text {
  place = if advice.server is some(name) { " on {name}" } else { "" }
  checked = "\nChecked {advice.shown.size.with_noun("channel", "channels")}{place}"
  problems = advice.problems
  if problems.is_empty() { return "{checked}: all correct.\n" }
  fixed_count = problems.count(problem => problem.planned.fault is none)
  "{checked}: {problems.size.with_commas()} wrong, "
    + "of which the suggested changes fix {fixed_count.with_commas()}.\n"
}

fn setting_title(dump: Dump, setting: Setting) -> Text {
  name = setting_name(dump.wiring, setting)
  line = dump.setting_lines.get(setting) else return "{name} (not in the dump)"
  "{name} (dump line {line})"
}

fn verdict(wiring: Wiring, finding: Finding) -> Text {
  // It starts with the channel's name, and only a correct channel is called ok.
  spec name = point_name(wiring, finding.request.point)
  claim result.starts_with("{name}  ")
  claim result.starts_with("{name}  ok") == (finding.fault is none)

  channel = point_name(wiring, finding.request.point)
  fault = finding.fault else return "{channel}  ok: {recorded(finding)}"
  "{channel}  {complaint(fault, finding)}"
}

fn complaint(fault: Fault, finding: Finding) -> Text {
  "{fault.label.upper_ascii()}: {recorded(finding)}; promised {promised(finding)}"
}

fn recorded(finding: Finding) -> Text {
  match finding.recording.trace.outcome {
    :ends(:sound(sound)) => "{sound_name(sound)} at {finding.recording.trace.delay} ms"
    :ends(:picture(name)) => "{name} at {finding.recording.trace.delay} ms"
    :ends(_) => if finding.request.promise is :picture(_) { "no picture" } else { "no sound" }
    :loops_to(_) => "no source"
  }
}

fn promised(finding: Finding) -> Text {
  promise = finding.request.promise
  match promise {
    :silence => "silence"
    :picture(name) => name
    :sound(sound, timing) => {
      margin = if timing.tolerance == 0 { "" } else { " +/- {timing.tolerance}" }
      name = sound_name(sound)
        + if timing.due is :with_picture(_) { " with the picture" } else { "" }
      due = faults.due_delay(promise, finding.recording) else return name
      "{name} at {due}{margin} ms"
    }
  }
}

fn path(wiring: Wiring, trace: Trace) -> Text {
  steps = trace.steps.map(step => {
    name = point_name(wiring, step.point)
    if step.delay == 0 { name } else { "{name} (+{step.delay} ms)" }
  })

  steps.join(" <- ") + match trace.outcome {
    :ends(:sound(_) | :picture(_)) => ""
    :ends(:no_cable | :missing_input) => ", which has no cable"
    :ends(:switched_off) => ", which is switched off"
    :ends(:unused_channel) => ", which carries no sound"
    :ends(:no_picture) => ", which carries no picture"
    :ends(:missing_server) => ", which isn't on a server in the dump"
    :loops_to(point) => " <- loops back to {point_name(wiring, point)}"
  }
}
