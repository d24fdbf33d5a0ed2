// The changes are taken from the plan's settings, so making some of them gives a mixture of those
// and the dump's.
part of advice

spec fn are_taken_from(planned: Settings, changes: [Change]) -> Bool {
  every change in changes { change.choice == choice_for(planned, change.setting) }
}

proof fn safety_carries_over(request: Request, dump: Dump, planned: Settings, changes: [Change]) {
  require are_taken_from(planned, changes)
  require is_always_correct(dump.wiring, dump.settings, planned, request)
  claim is_never_spoiled(request, dump, changes)

  // The safety check covered every mixture.
  prove every settings: Settings {
    if is_reached_by_some(changes, dump, settings) { is_mixture(settings, dump.settings, planned) }
  }
}

proof fn picture_is_kept(request: Request, dump: Dump, changes: [Change]) {
  require is_never_spoiled(request, dump, changes)
  claim keeps_its_picture(request, dump, changes)

  // The two paths make up the row's recording.
  prove every settings: Settings {
    every own: Trace {
      every picture: Trace {
        if is_reached_by_some(changes, dump, settings)
            and is_path(dump.wiring, settings, request.point, own)
            and is_path(
              dump.wiring,
              settings,
              Point { ..request.point, channel: :picture },
              picture,
            ) {
          are_together(request, own, picture)
        }
      }
    }
  } by {
    spec recording = Recording {
      trace: own,
      picture: if request.promise.timed_by() is none { none } else { some(picture) },
    }

    prove is_recorded(dump.wiring, settings, request, recording)
  }
}

spec fn are_listed(needs: [Setting], changes: [Change]) -> Bool {
  every setting in needs {
    any change in changes { change.setting == setting }
  }
}

// True if the needs are changes, and the paths meet no other.
spec fn are_all_changes_on(
  recording: Recording,
  needs: [Setting],
  dump: Dump,
  planned: Settings,
) -> Bool {
  (every setting in needs {
    choice_for(planned, setting) != choice_for(dump.settings, setting)
  })
    and meets_no_other(recording.trace, needs, dump, planned)
    and if recording.picture is some(picture) { meets_no_other(picture, needs, dump, planned) }
}

spec fn meets_no_other(trace: Trace, needs: [Setting], dump: Dump, planned: Settings) -> Bool {
  every step in trace.steps {
    if dump.wiring.setting_at(step.point) is some(setting) {
      needs.has(setting) or choice_for(planned, setting) == choice_for(dump.settings, setting)
    }
  }
}

spec fn has_same_hops(dump: Dump, one: Settings, other: Settings, trace: Trace) -> Bool {
  every step in trace.steps {
    dump.wiring.hop(one, step.point) == dump.wiring.hop(other, step.point)
  }
}

// Each setting on the planned paths is either one that the channel needs, or one that no change
// touches.
proof fn path_carries_over(problem: Problem, dump: Dump, planned: Settings, changes: [Change]) {
  require are_taken_from(planned, changes), are_listed(problem.needs, changes)
  require is_true(problem.planned, dump, planned)
  require are_all_changes_on(problem.planned.recording, problem.needs, dump, planned)
  claim ends_up_as_planned(problem, dump, changes)

  prove every settings: Settings {
    if is_reached_by_some(changes, dump, settings) and has_its_needs(problem, changes, settings) {
      is_true(problem.planned, dump, settings)
    }
  } by {
    prove has_same_hops(dump, settings, planned, problem.planned.recording.trace)
    prove if problem.planned.recording.picture is some(picture) {
      has_same_hops(dump, settings, planned, picture)
    }
  }
}

// A row has just one true finding with any settings, since it has just one path.
proof fn finding_is_unique(dump: Dump, settings: Settings, a: Finding, b: Finding) {
  require a.request == b.request, is_true(a, dump, settings), is_true(b, dump, settings)
  claim a == b

  spec point = a.request.point
  tracing.path_is_unique(dump.wiring, settings, point, a.recording.trace, b.recording.trace)
  if a.recording.picture is some(one) and b.recording.picture is some(other) {
    tracing.path_is_unique(dump.wiring, settings, truck.picture_on(point.port), one, other)
  }
}

// A wrong row that's shown ends up as planned, and if it's listed under no change, that's as it is
// now. A correct row stays correct, and any other is examined with the finished settings.
proof fn commentary_is_told(
  problems: [Problem],
  elsewhere: [Finding],
  now: Finding,
  dump: Dump,
  changes: [Change],
  finished: Settings,
) {
  require is_true(now, dump, dump.settings), is_reached_by_some(changes, dump, finished)
  require every change in changes { choice_for(finished, change.setting) == change.choice }
  require every problem in problems {
    problem.planned.request == problem.now.request and ends_up_as_planned(problem, dump, changes)
  }

  require now.fault == :unwanted_commentary
    or (now.fault is none and is_never_spoiled(now.request, dump, changes))
    or (any problem in problems { problem.now == now })
    or any seen: Finding {
      seen.request == now.request
        and is_true(seen, dump, finished)
        and (seen.fault != :unwanted_commentary or elsewhere.has(seen))
    }

  claim tells_of_commentary(problems, elsewhere, now, dump, finished)

  prove every a: Finding {
    every b: Finding {
      if a.request == b.request and is_true(a, dump, finished) and is_true(b, dump, finished) {
        a == b
      }
    }
  } by {
    finding_is_unique(dump, finished, a, b)
  }

  prove every problem in problems { is_true(problem.planned, dump, finished) }
  prove every problem in problems {
    if problem.now == now and problem.needs.is_empty() { problem.planned == now }
  } by {
    finding_is_unique(dump, dump.settings, problem.planned, now)
  }
}
