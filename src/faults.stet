// Compares what a channel records with what the sheet promised.
import ./dump { Dump }
import ./recording { Recording }
import ./sheet { Promise, Timing }
import ./truck { End, Side }

pub table Fault       | label: Str {
  missing_server      | "no such server"
  missing_input       | "no such input"
  feedback            | "loop"
  no_picture          | "no picture"
  wrong_picture       | "wrong picture"
  silence             | "silence"
  unwanted_commentary | "unwanted commentary"
  wrong_sound         | "wrong sound"
  swapped_sides       | "swapped sides"
  not_timed           | "not timed"
  out_of_step         | "out of step"
}

// What it means for a path that ends here, with this delay, to keep the promise. `picture_delay` is
// that of the picture that it's timed by, if that arrives.
pub spec fn keeps(promise: Promise, end: End, delay: Int, picture_delay: i128?) -> Bool {
  match promise {
    :silence => end is :no_cable | :switched_off | :unused_channel
    :sound(promised, Timing { due: :at(due), tolerance }) =>
      end == :sound(promised) and due - tolerance <= delay <= due + tolerance
    :sound(promised, Timing { due: :with_picture(_), tolerance }) => end == :sound(promised)
      and picture_delay is some(due)
      and due - tolerance <= delay <= due + tolerance
    :picture(name) => end == :picture(name)
  }
}

pub spec fn has_its_picture(promise: Promise, recording: Recording) -> Bool {
  promise is :sound(_, Timing { due: :with_picture(name), .. })
    and recording.picture?.outcome == :ends(:picture(name))
}

pub spec fn is_correct(promise: Promise, recording: Recording) -> Bool {
  picture_delay = if has_its_picture(promise, recording) { recording.picture?.delay } else { none }
  recording.trace.outcome is :ends(end)
    and keeps(promise, end, recording.trace.delay, picture_delay)
}

pub spec fn has_its_sound(promise: Promise, recording: Recording) -> Bool {
  promise is :sound(promised, _) and recording.trace.outcome == :ends(:sound(promised))
}

pub spec fn has_the_other_side(promise: Promise, recording: Recording) -> Bool {
  promise is :sound(promised, _)
    and recording.trace.outcome is :ends(:sound(heard))
    and heard.name == promised.name
    and (heard.side, promised.side) is (:left, :right) | (:right, :left)
}

// A correct channel stays correct, one that's only out of step or not timed keeps its sound, and
// one that's only swapped keeps its source.
pub spec fn is_no_worse(promise: Promise, before: Recording, after: Recording) -> Bool {
  if is_correct(promise, before) { return is_correct(promise, after) }
  if has_its_sound(promise, before) { return has_its_sound(promise, after) }
  not has_the_other_side(promise, before)
    or has_the_other_side(promise, after)
    or has_its_sound(promise, after)
}

// Returns none if the channel is correct.
pub fn find(dump: Dump, promise: Promise, recording: Recording) -> Fault? {
  spec outcome = recording.trace.outcome
  claim (result is none) == is_correct(promise, recording)

  // Whatever else is wrong with a channel, stray commentary is never reported as a lesser fault.
  claim if outcome is :ends(:sound(heard)) and dump.is_commentary(heard) {
    result == :unwanted_commentary or (promise is :sound(asked, _) and asked.name == heard.name)
  }

  // Each fault has one meaning. A wrong sound is whatever is left.
  claim (result == :feedback) == (outcome is :loops_to(_))
  claim (result == :missing_server) == (outcome == :ends(:missing_server))
  claim (result == :missing_input) == (promise is :silence and outcome == :ends(:missing_input))
  claim (result == :silence)
    == (promise is :sound(_, _)
      and outcome is :ends(:no_cable | :switched_off | :unused_channel | :missing_input))
  claim (result == :wrong_picture)
    == (outcome is :ends(:picture(shown)) and promise != :picture(shown))
  claim (result == :no_picture)
    == (outcome == :ends(:no_picture)
      or (promise is :picture(_)
        and outcome is :ends(:no_cable | :switched_off | :unused_channel | :missing_input)))
  claim (result == :not_timed)
    == (has_its_sound(promise, recording)
      and promise.timed_by() is not none
      and not has_its_picture(promise, recording))
  claim (result == :out_of_step)
    == (has_its_sound(promise, recording)
      and not is_correct(promise, recording)
      and (promise.timed_by() is none or has_its_picture(promise, recording)))
  claim (result == :swapped_sides) == has_the_other_side(promise, recording)
  claim if result == :unwanted_commentary {
    outcome is :ends(:sound(heard))
      and dump.is_commentary(heard)
      and not (promise is :sound(asked, _) and asked.name == heard.name)
  }

  :ends(end) = recording.trace.outcome else return :feedback
  if is_kept(promise, end, recording.trace.delay, arrival_of_picture(promise, recording)) {
    return none
  }

  match end {
    :missing_server => :missing_server
    :missing_input if promise is :silence => :missing_input
    :no_cable | :switched_off | :unused_channel | :missing_input => if promise is :picture(_) {
      :no_picture
    } else {
      :silence
    }
    :no_picture => :no_picture
    :picture(_) => :wrong_picture
    :sound(sound) => match promise {
      :sound(promised, _) if sound == promised => if due_delay(promise, recording) is none {
        :not_timed
      } else {
        :out_of_step
      }
      :sound(promised, _) if sound.name == promised.name => {
        if are_opposite(sound.side, promised.side) { :swapped_sides } else { :wrong_sound }
      }
      _ => if dump.is_commentary(sound) { :unwanted_commentary } else { :wrong_sound }
    }
  }
}

// Returns the delay that a sound is promised at. It has none while the picture that it's timed by
// is wrong.
pub fn due_delay(promise: Promise, recording: Recording) -> i128? {
  :sound(_, timing) = promise else return none
  delay_for(timing, arrival_of_picture(promise, recording))
}

fn delay_for(timing: Timing, picture_delay: i128?) -> i128? {
  if timing.due is :at(delay) { i128(delay) } else { picture_delay }
}

fn arrival_of_picture(promise: Promise, recording: Recording) -> i128? {
  picture = try recording.picture
  :ends(:picture(shown)) = picture.outcome else return none
  if promise.timed_by() == shown { picture.delay } else { none }
}

pub fn is_kept(promise: Promise, end: End, delay: i128, picture_delay: i128?) -> Bool {
  claim result == keeps(promise, end, delay, picture_delay)

  match (promise, end) {
    (:silence, :no_cable | :switched_off | :unused_channel) => true
    (:sound(promised, timing), :sound(heard)) => heard == promised
      and delay_for(timing, picture_delay) is some(due)
      and (delay - due).abs() <= timing.tolerance
    (:picture(promised), :picture(shown)) => shown == promised
    _ => false
  }
}

// How far a channel is from its promise.
pub table distance(fault: Fault?) -> Int {
  none                            => 0
  some(:out_of_step | :not_timed) => 1
  some(:swapped_sides)            => 2
  some(_)                         => 3
}

table are_opposite(a: Side, b: Side) -> Bool {
  :left  | :right => true
  :right | :left  => true
  _      | _      => false
}
