// What reaches one row of the sheet. A sound that's timed by the picture depends on two paths.
import ./sheet { Request }
import ./tracing { Step, Trace, is_path }
import ./truck { Setting, Settings, Wiring, picture_on }

pub data Recording {
  trace: Trace,
  picture: Trace? = none,  // that of the same input, if the row is timed by it
}

// True if these are the paths that the row has with these settings.
pub spec fn is_recorded(
  wiring: Wiring,
  settings: Settings,
  request: Request,
  recording: Recording,
) -> Bool {
  is_path(wiring, settings, request.point, recording.trace) and match recording.picture {
    some(picture) => request.promise.timed_by() is not none
      and is_path(wiring, settings, picture_on(request.point.port), picture)
    none => request.promise.timed_by() is none
  }
}

pub fn record(wiring: Wiring, settings: Settings, request: Request) -> Recording {
  claim is_recorded(wiring, settings, request, result)

  trace = tracing.follow(wiring, settings, request.point)
  if request.promise.timed_by() is none { return Recording { trace } }
  Recording { trace, picture: tracing.follow(wiring, settings, picture_on(request.point.port)) }
}

// The steps of the row's own path, and then those of its picture's.
pub fn Recording.steps(self) -> List<Step> {
  if @picture is some(picture) { @trace.steps + picture.steps } else { @trace.steps }
}

pub fn Recording.step_count(self) -> Int { @trace.steps.size + (@picture?.steps.size else 0) }

// The settings on either path, starting with those on the row's own.
pub fn Recording.settings(self, wiring: Wiring) -> List<Setting> {
  var settings = @trace.settings(wiring)
  for setting in @picture_settings(wiring) { settings.push_unique(setting) }
  settings
}

pub fn Recording.picture_settings(self, wiring: Wiring) -> List<Setting> {
  if @picture is some(picture) { picture.settings(wiring) } else { [] }
}
