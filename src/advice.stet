// Works out what the report has to say, before it's put into words.
import ./dump { Dump }
import ./faults { Fault }
import ./plan { Conflict, Plan }
import ./sheet { Request }
import ./tracing { Trace }
import ./truck { Choice, Setting, Settings, choice_for }

// What one row of the sheet records.
pub data Finding { request: Request, trace: Trace, fault: Fault? }

// A wrong channel, now and after the changes that it needs, which are those that it's listed under.
pub data Problem { now: Finding, planned: Finding, needs: List<Setting>, conflict: Conflict? }

pub data Change { setting: Setting, choice: Choice }

pub type Advice {
  pub readonly findings: List<Finding>,  // one for each row
  pub readonly problems: List<Problem>,
  pub readonly changes: List<Change>,  // starting with the one that most channels need
}

pub fn Advice.new(dump: Dump, requests: [Request], plan: Plan) -> Advice {
  findings = requests.map(request => examine(dump, dump.settings, request))
  problems = problems_in(dump, plan, findings)
  Advice { findings, problems, changes: changes_for(plan.settings, problems) }
}

fn examine(dump: Dump, settings: Settings, request: Request) -> Finding {
  trace = tracing.follow(dump.wiring, settings, request.point)
  Finding { request, trace, fault: faults.find(dump, request.promise, trace) }
}

fn problems_in(dump: Dump, plan: Plan, findings: [Finding]) -> List<Problem> {
  var problems = List<Problem>()
  for row, now in findings {
    if now.fault is none { continue }
    planned = examine(dump, plan.settings, now.request)
    needs = changed_on(dump, plan.settings, planned.trace)
    problems.push(Problem { now, planned, needs, conflict: plan.conflicts.get(row) })
  }

  problems
}

// Returns the settings on a path that differ from the dump's, each once.
fn changed_on(dump: Dump, settings: Settings, trace: Trace) -> List<Setting> {
  var changed = List<Setting>()
  for step in trace.steps {
    setting = dump.wiring.setting_at(step.point) else continue
    if choice_for(settings, setting) != choice_for(dump.settings, setting) {
      changed.push_unique(setting)
    }
  }

  changed
}

fn changes_for(settings: Settings, problems: [Problem]) -> List<Change> {
  var counts = Map<Setting, Int>()
  for problem in problems {
    for setting in problem.needs { counts.increment(setting) }
  }

  counts.keys()
    .sorted_by(setting => -counts[setting])
    .map(setting => Change { setting, choice: choice_for(settings, setting) })
}
