// Works out what the report has to say, before it's put into words.
import ./dump { Dump }
import ./faults { Fault, is_correct, is_no_worse }
import ./plan { Conflict, Plan, usual_work }
import ./recording { Recording, is_recorded, record }
import ./safety { is_always_correct, is_mixture }
import ./sheet { Request, Timing }
import ./tracing { Trace, is_path }
import ./truck { Change, Point, Setting, Settings, choice_for }

part proofs/advice

// What one row of the sheet records.
pub data Finding { request: Request, recording: Recording, fault: Fault? }

fn Finding.has_commentary(self) -> Bool { @fault == :unwanted_commentary }

// A wrong channel, now and after the changes that it needs, which are those that it's listed under.
pub data Problem { now: Finding, planned: Finding, needs: List<Setting>, conflict: Conflict? }

pub type Advice {
  pub readonly server: Text?,  // the one that the report is on, or none for the whole truck
  pub readonly findings: List<Finding>,  // one for each row
  pub readonly shown: List<Finding>,  // those that the report is on
  pub readonly problems: List<Problem>,
  pub readonly changes: List<Change>,  // starting with the one that most channels need

  // What the rows that aren't shown will record, if all the changes newly give them commentary.
  pub readonly commentary_elsewhere: List<Finding>,
}

// True if the finding is what its row records with these settings.
pub spec fn is_true(finding: Finding, dump: Dump, settings: Settings) -> Bool {
  is_recorded(dump.wiring, settings, finding.request, finding.recording)
    and finding.fault == faults.find(dump, finding.request.promise, finding.recording)
    and (finding.fault is none) == is_correct(finding.request.promise, finding.recording)
}

// True if an engineer gets these settings by making some of the changes, or all, or none.
pub spec fn is_reached_by_some(changes: [Change], dump: Dump, settings: Settings) -> Bool {
  every setting: Setting {
    choice_for(settings, setting) == choice_for(dump.settings, setting) or any change in changes {
      change.setting == setting and change.choice == choice_for(settings, setting)
    }
  }
}

pub spec fn is_never_spoiled(request: Request, dump: Dump, changes: [Change]) -> Bool {
  every settings: Settings {
    every recording: Recording {
      if is_reached_by_some(changes, dump, settings)
          and is_recorded(dump.wiring, settings, request, recording) {
        is_correct(request.promise, recording)
      }
    }
  }
}

// True if the picture that a row promises, or is timed by, reaches its input whichever of the
// changes are made, and a sound that's timed by it arrives within its tolerance of it.
pub spec fn keeps_its_picture(request: Request, dump: Dump, changes: [Change]) -> Bool {
  every settings: Settings {
    every own: Trace {
      every picture: Trace {
        if is_reached_by_some(changes, dump, settings)
            and is_path(dump.wiring, settings, request.point, own)
            and is_path(
              dump.wiring,
              settings,
              Point { ..request.point, channel: :picture },
              picture,
            ) {
          are_together(request, own, picture)
        }
      }
    }
  }
}

spec fn are_together(request: Request, own: Trace, picture: Trace) -> Bool {
  match request.promise {
    :picture(name) => own.outcome == :ends(:picture(name))
    :sound(_, Timing { due: :with_picture(name), tolerance }) => picture.outcome
        == :ends(:picture(name))
      and -tolerance <= own.delay - picture.delay <= tolerance
    :sound(_, _) | :silence => true
  }
}

// True if the channel records what was planned once the changes that it's listed under are made,
// whichever of the others are.
pub spec fn ends_up_as_planned(problem: Problem, dump: Dump, changes: [Change]) -> Bool {
  every settings: Settings {
    if is_reached_by_some(changes, dump, settings) and has_its_needs(problem, changes, settings) {
      is_true(problem.planned, dump, settings)
    }
  }
}

pub spec fn has_its_needs(problem: Problem, changes: [Change], settings: Settings) -> Bool {
  every change in changes {
    if problem.needs.has(change.setting) { choice_for(settings, change.setting) == change.choice }
  }
}

// True if the report says so, should these settings newly give the row unwanted commentary.
pub spec fn tells_of_commentary(
  problems: [Problem],
  elsewhere: [Finding],
  now: Finding,
  dump: Dump,
  settings: Settings,
) -> Bool {
  every after: Finding {
    if after.request == now.request
        and is_true(after, dump, settings)
        and after.fault == :unwanted_commentary
        and now.fault != :unwanted_commentary {
      elsewhere.has(after) or any problem in problems {
        problem.now == now and problem.planned == after and not problem.needs.is_empty()
      }
    }
  }
}

// The other servers' rows aren't reported, but they're planned for and protected as ever.
pub fn Advice.new(
  dump: Dump,
  requests: [Request],
  server: Str? = none,
  work_allowed: Int = usual_work,
) -> Advice {
  // Every row has a true finding, which is the same whichever server is asked for.
  claim result.findings.map(finding => finding.request) == requests
  claim every finding in result.findings { is_true(finding, dump, dump.settings) }
  claim result.findings == requests.map(request => examine(dump, dump.settings, request))

  // That server's rows are shown, and each wrong one of those is a problem.
  claim result.server == server
  claim result.shown
    == result.findings.filter(finding => finding.request.is_wanted(dump.wiring, server))
  claim result.problems.map(problem => problem.now)
    == result.shown.filter(finding => finding.fault is not none)

  // A channel that was correct stays correct, whichever of the changes are made.
  claim every finding in result.findings {
    if finding.fault is none { is_never_spoiled(finding.request, dump, result.changes) }
  }

  // No correct picture is taken away, and no correct sound is ever out of step with its picture.
  claim every finding in result.findings {
    if finding.fault is none { keeps_its_picture(finding.request, dump, result.changes) }
  }

  // A wrong channel ends up as planned, and no worse.
  claim every problem in result.problems { problem.planned.request == problem.now.request }
  claim every problem in result.problems { ends_up_as_planned(problem, dump, result.changes) }
  claim every problem in result.problems {
    is_no_worse(problem.now.request.promise, problem.now.recording, problem.planned.recording)
  }

  // One server's changes leave no row worse, not even one that isn't shown.
  claim if server is not none {
    every request in requests {
      is_no_worse(
        request.promise,
        record(dump.wiring, dump.settings, request),
        record(dump.wiring, carried_out(dump, result.changes), request),
      )
    }
  }

  // No row is given unwanted commentary without a word, whether or not it's shown.
  claim every finding in result.findings {
    tells_of_commentary(
      result.problems,
      result.commentary_elsewhere,
      finding,
      dump,
      carried_out(dump, result.changes),
    )
  }

  // No setting is changed twice, or to what it already is, or without a wrong channel under it.
  claim result.changes.all_distinct(change => change.setting)
  claim every change in result.changes {
    change.choice != choice_for(dump.settings, change.setting)
      and any problem in result.problems { problem.needs.has(change.setting) }
  }

  chosen = plan.make(dump, requests, server, work_allowed)
  findings = requests.map(request => examine(dump, dump.settings, request))
  shown = findings.filter(finding => finding.request.is_wanted(dump.wiring, server))
  problems = problems_in(dump, chosen, findings, server)
  changes = changes_for(chosen.settings, problems)
  finished = carried_out(dump, changes)
  if server is not none and not safety.worsens_nothing(dump, requests, finished) {
    panic("a server's plan has no changes but those that its rows are listed under")
  }

  commentary_elsewhere = findings
    .filter(now => not now.request.is_wanted(dump.wiring, server) and not now.has_commentary())
    .map(now => examine(dump, finished, now.request))
    .filter(after => after.has_commentary())

  prove every finding in findings {
    if finding.fault is none { is_never_spoiled(finding.request, dump, changes) }
  } by {
    safety_carries_over(finding.request, dump, chosen.settings, changes)
  }

  prove every finding in findings {
    if finding.fault is none { keeps_its_picture(finding.request, dump, changes) }
  } by {
    picture_is_kept(finding.request, dump, changes)
  }

  // Each problem is about one of the rows, which were all checked. This step saves a long search.
  prove every problem in problems {
    requests.has(problem.now.request)
      and problem.now.recording == record(dump.wiring, dump.settings, problem.now.request)
      and problem.planned.recording == record(dump.wiring, chosen.settings, problem.now.request)
  }

  prove every problem in problems { ends_up_as_planned(problem, dump, changes) } by {
    path_carries_over(problem, dump, chosen.settings, changes)
  }

  prove every finding in findings {
    tells_of_commentary(problems, commentary_elsewhere, finding, dump, finished)
  } by {
    commentary_is_told(problems, commentary_elsewhere, finding, dump, changes, finished)
  }

  Advice { server, findings, shown, problems, changes, commentary_elsewhere }
}

// Returns the settings once all the changes are made.
fn carried_out(dump: Dump, changes: [Change]) -> Settings {
  claim is_reached_by_some(changes, dump, result)
  claim if changes.all_distinct(change => change.setting) {
    every change in changes { choice_for(result, change.setting) == change.choice }
  }

  var settings = copy dump.settings
  for change in changes { settings[change.setting] = change.choice }
  settings
}

fn examine(dump: Dump, settings: Settings, request: Request) -> Finding {
  recording = record(dump.wiring, settings, request)
  Finding { request, recording, fault: faults.find(dump, request.promise, recording) }
}

fn problems_in(dump: Dump, plan: Plan, findings: [Finding], server: Str?) -> List<Problem> {
  claim result.map(problem => problem.now)
    == findings
      .filter(finding => finding.request.is_wanted(dump.wiring, server))
      .filter(finding => finding.fault is not none)
  claim every problem in result {
    findings.has(problem.now)
      and problem.planned.request == problem.now.request
      and problem.planned == examine(dump, plan.settings, problem.now.request)
      and problem.planned.recording == record(dump.wiring, plan.settings, problem.now.request)
      and is_true(problem.planned, dump, plan.settings)
      and are_all_changes_on(problem.planned.recording, problem.needs, dump, plan.settings)
  }

  var problems = List<Problem>()
  for row, now in findings {
    if now.fault is none or not now.request.is_wanted(dump.wiring, server) { continue }
    planned = examine(dump, plan.settings, now.request)
    needs = changed_on(dump, plan.settings, planned.recording)
    problems.push(Problem { now, planned, needs, conflict: plan.conflicts.get(row) })
  }

  problems
}

// Returns the settings that differ from the dump's, on a row's path and then on its picture's, each
// once.
fn changed_on(dump: Dump, settings: Settings, recording: Recording) -> List<Setting> {
  claim are_all_changes_on(recording, result, dump, settings)

  var changed = List<Setting>()
  for step in recording.steps() {
    setting = dump.wiring.setting_at(step.point) else continue
    if choice_for(settings, setting) != choice_for(dump.settings, setting) {
      changed.push_unique(setting)
    }
  }

  changed
}

fn changes_for(settings: Settings, problems: [Problem]) -> List<Change> {
  claim are_taken_from(settings, result) and result.all_distinct(change => change.setting)
  claim every problem in problems { are_listed(problem.needs, result) }
  claim every change in result {
    any problem in problems { problem.needs.has(change.setting) }
  }

  counts = tally(problems.flat_map(problem => problem.needs))
  ordered = counts.keys().sorted_by(setting => -counts[setting])
  prove every problem in problems {
    every setting in problem.needs { ordered.has(setting) }
  }

  prove every setting in ordered {
    any problem in problems { problem.needs.has(setting) }
  }

  ordered.map(setting => Change { setting, choice: choice_for(settings, setting) })
}

fn tally(settings: [Setting]) -> Map<Setting, Int> {
  claim every setting in settings { result.has(setting) }
  claim every setting, _ in result { settings.has(setting) }

  var counts = Map<Setting, Int>()
  for setting in settings { counts.increment(setting) }
  counts
}
