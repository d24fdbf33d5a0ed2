// Decides why a row is left wrong.
import ./advice { Problem }
import ./dump { Dump }
import ./faults
import ./plan { Conflict }
import ./tracing { Trace }
import ./truck { PortId, Setting, Sound, picture_on }

pub type Wanted = sound(Sound) | picture(Text)

pub type Obstacle =
  | shared_setting(Setting)
  | no_cable(PortId)
  | missing_server(PortId)
  | missing_input(PortId)
  | no_delay_setting
  | no_setting
  | no_source(Wanted)
  | no_free_way(Wanted)

// What a row is put down to, and what a fix for it could spoil.
pub data Reason { obstacle: Obstacle, conflict: Conflict? }

pub fn reason(dump: Dump, problems: [Problem], problem: Problem) -> Reason {
  if problem.planned.fault != :not_timed {
    return Reason { obstacle: obstacle_for(dump, problem), conflict: problem.conflict }
  }

  // The sound is only waiting for its picture, whose own row says what a fix could spoil.
  point = picture_on(problem.now.request.point.port)
  picture = problems.first_where(other => other.now.request.point == point)
    else panic("a sound is only left not timed if its picture row is wrong")
  Reason { obstacle: obstacle_for(dump, picture), conflict: none }
}

// Several obstacles may apply to a row, and the first one here wins.
fn obstacle_for(dump: Dump, problem: Problem) -> Obstacle {
  Problem { now, planned, conflict, .. } = problem

  // A cable that's missing now doesn't count if the changes bring the row nearer to its promise.
  is_helped = faults.distance(planned.fault) < faults.distance(now.fault)
  cut_off_at: PortId? = if is_helped { none } else { end_without_cable(now.recording.trace) }
  if conflict is some(Conflict { setting, .. }) {
    return if cut_off_at is some(input) { :no_cable(input) } else { :shared_setting(setting) }
  }

  if planned.fault == :missing_server { return :missing_server(planned.request.point.port) }
  if planned.fault == :missing_input { return :missing_input(planned.request.point.port) }
  if planned.fault == :out_of_step { return :no_delay_setting }
  (wanted, is_in_dump) = match planned.request.promise {
    :silence => return :no_setting
    :sound(sound, _) => (Wanted.sound(sound), dump.has_sound(sound))
    :picture(name) => (Wanted.picture(name), dump.has_picture(name))
  }

  if not is_in_dump { return :no_source(wanted) }
  if (end_without_cable(planned.recording.trace) else cut_off_at) is some(input) {
    return :no_cable(input)
  }

  :no_free_way(wanted)
}

fn end_without_cable(trace: Trace) -> PortId? {
  :ends(:no_cable | :missing_input) = trace.outcome else return none
  trace.steps.last()?.point.port
}
