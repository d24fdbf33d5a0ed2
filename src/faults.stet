// Compares what a channel records with what the sheet promised.
import ./dump { Dump }
import ./sheet { Promise }
import ./tracing { Trace }
import ./truck { End, Side }

pub table Fault       | label: Str {
  missing_server      | "no such server"
  missing_input       | "no such input"
  feedback            | "loop"
  no_picture          | "no picture"
  wrong_picture       | "wrong picture"
  silence             | "silence"
  unwanted_commentary | "unwanted commentary"
  wrong_sound         | "wrong sound"
  swapped_sides       | "swapped sides"
  out_of_step         | "out of step"
}

// What it means for a path that ends here, with this delay, to keep the promise.
pub spec fn keeps(promise: Promise, end: End, delay: Int) -> Bool {
  match promise {
    :silence => end is :no_cable | :switched_off | :unused_channel
    :sound(promised, timing) => end == :sound(promised)
      and timing.delay - timing.tolerance <= delay <= timing.delay + timing.tolerance
    :picture(name) => end == :picture(name)
  }
}

pub spec fn is_correct(promise: Promise, trace: Trace) -> Bool {
  trace.outcome is :ends(end) and keeps(promise, end, trace.delay)
}

pub spec fn has_its_sound(promise: Promise, trace: Trace) -> Bool {
  promise is :sound(promised, _) and trace.outcome == :ends(:sound(promised))
}

pub spec fn has_the_other_side(promise: Promise, trace: Trace) -> Bool {
  promise is :sound(promised, _)
    and trace.outcome is :ends(:sound(heard))
    and heard.name == promised.name
    and (heard.side, promised.side) is (:left, :right) | (:right, :left)
}

// A correct channel stays correct, one that's only out of step keeps its sound, and one that's only
// swapped keeps its source.
pub spec fn is_no_worse(promise: Promise, before: Trace, after: Trace) -> Bool {
  if is_correct(promise, before) { return is_correct(promise, after) }
  if has_its_sound(promise, before) { return has_its_sound(promise, after) }
  not has_the_other_side(promise, before)
    or has_the_other_side(promise, after)
    or has_its_sound(promise, after)
}

// Returns none if the channel is correct.
pub fn find(dump: Dump, promise: Promise, trace: Trace) -> Fault? {
  claim (result is none) == is_correct(promise, trace)

  // Whatever else is wrong with a channel, stray commentary is never reported as a lesser fault.
  claim if trace.outcome is :ends(:sound(heard)) and dump.is_commentary(heard) {
    result == :unwanted_commentary or (promise is :sound(asked, _) and asked.name == heard.name)
  }

  // Each fault has one meaning. A wrong sound is whatever is left.
  claim (result == :feedback) == (trace.outcome is :loops_to(_))
  claim (result == :missing_server) == (trace.outcome == :ends(:missing_server))
  claim (result == :missing_input)
    == (promise is :silence and trace.outcome == :ends(:missing_input))
  claim (result == :silence)
    == (promise is :sound(_, _)
      and trace.outcome is :ends(:no_cable | :switched_off | :unused_channel | :missing_input))
  claim (result == :wrong_picture)
    == (trace.outcome is :ends(:picture(shown)) and promise != :picture(shown))
  claim (result == :no_picture)
    == (trace.outcome == :ends(:no_picture)
      or (promise is :picture(_)
        and trace.outcome is :ends(:no_cable | :switched_off | :unused_channel | :missing_input)))
  claim (result == :out_of_step)
    == (has_its_sound(promise, trace) and not is_correct(promise, trace))
  claim (result == :swapped_sides) == has_the_other_side(promise, trace)
  claim if result == :unwanted_commentary {
    trace.outcome is :ends(:sound(heard))
      and dump.is_commentary(heard)
      and not (promise is :sound(asked, _) and asked.name == heard.name)
  }

  :ends(end) = trace.outcome else return :feedback
  if is_kept(promise, end, trace.delay) { return none }
  match end {
    :missing_server => :missing_server
    :missing_input if promise is :silence => :missing_input
    :no_cable | :switched_off | :unused_channel | :missing_input => if promise is :picture(_) {
      :no_picture
    } else {
      :silence
    }
    :no_picture => :no_picture
    :picture(_) => :wrong_picture
    :sound(sound) => match promise {
      :sound(promised, _) if sound == promised => :out_of_step
      :sound(promised, _) if sound.name == promised.name => {
        if are_opposite(sound.side, promised.side) { :swapped_sides } else { :wrong_sound }
      }
      _ => if dump.is_commentary(sound) { :unwanted_commentary } else { :wrong_sound }
    }
  }
}

pub fn is_kept(promise: Promise, end: End, delay: i128) -> Bool {
  claim result == keeps(promise, end, delay)

  match (promise, end) {
    (:silence, :no_cable | :switched_off | :unused_channel) => true
    (:sound(promised, timing), :sound(heard)) => {
      heard == promised and (delay - timing.delay).abs() <= timing.tolerance
    }
    (:picture(promised), :picture(shown)) => shown == promised
    _ => false
  }
}

// How far a channel is from its promise.
pub table distance(fault: Fault?) -> Int {
  none                 => 0
  some(:out_of_step)   => 1
  some(:swapped_sides) => 2
  some(_)              => 3
}

table are_opposite(a: Side, b: Side) -> Bool {
  :left  | :right => true
  :right | :left  => true
  _      | _      => false
}
