import ./sheet { Timing }
import ./tracing { Trace }
import ./truck { Sound }

fn fault(promise: Promise, end: End, delay: Int = 40, picture: Trace? = none) -> Fault? {
  dump = dump.read(
    "source BOX\nsound BOX.a:1 commentary english mono\nsound BOX.a:2 commentary welsh mono"
  )
  find(dump, promise, Recording { trace: ending(end, delay), picture })
}

fn ending(end: End, delay: Int) -> Trace { Trace { steps: [], outcome: :ends(end), delay } }

fn promised(name: Str, side: Side) -> Promise {
  :sound(Sound { name, side }, Timing { due: :at(40), tolerance: 2 })
}

fn heard(name: Str, side: Side) -> End { :sound(Sound { name, side }) }

test "the tolerance reaches both ways, and includes its ends" {
  expect fault(promised("cam1", :left), heard("cam1", :left), each(38..=42)) is none
  expect fault(promised("cam1", :left), heard("cam1", :left), each(37, 43)) == :out_of_step
}

test "only the other side of the same sound counts as swapped" {
  expect fault(promised("cam1", :left), heard("cam1", :right)) == :swapped_sides
  expect fault(promised("cam1", :right), heard("cam1", :left), 0) == :swapped_sides
  expect fault(promised("cam1", :left), heard("cam1", :mono)) == :wrong_sound
  expect fault(promised("cam1", :left), heard("cam2", :right)) == :wrong_sound
}

test "commentary is unwanted unless it's the one that was promised" {
  other = each(promised("crowd", :left), promised("welsh", :mono), Promise.silence)
  expect fault(other, heard("english", :mono)) == :unwanted_commentary
  expect fault(promised("english", :mono), heard("english", :mono)) is none
}

test "silence is a fault unless it was promised" {
  end = each(End.no_cable, End.switched_off, End.unused_channel)
  expect fault(promised("cam1", :left), end) == :silence and fault(:silence, end) is none
  expect fault(:silence, heard("cam1", :left)) == :wrong_sound
  expect fault(:silence, :missing_server) == :missing_server
}

test "an input that the dump doesn't name is wrong, whatever was promised" {
  expect fault(:silence, :missing_input) == :missing_input
  expect fault(promised("cam1", :left), :missing_input) == :silence
}

test "a picture is correct at any delay, and its faults rank the same" {
  expect fault(:picture("cam1"), :picture("cam1"), each(0, 9999)) is none
  (end, expected) = each(
    (End.picture("cam2"), Fault.wrong_picture),
    (End.no_picture, Fault.no_picture),
    (End.no_cable, Fault.no_picture),
    (End.switched_off, Fault.no_picture),
    (End.missing_input, Fault.no_picture),
    (End.missing_server, Fault.missing_server),
  )
  expect fault(:picture("cam1"), end) == expected and distance(expected) == distance(:feedback)
}

test "a sound is measured against the promised picture, and no other" {
  crowd = Sound { name: "crowd", side: :left }
  promise = Promise.sound(crowd, Timing { due: :with_picture("cam1"), tolerance: 2 })
  right = ending(:picture("cam1"), 80)
  expect fault(promise, :sound(crowd), each(78..=82), right) is none
  expect fault(promise, :sound(crowd), each(77, 83), right) == :out_of_step

  wrong = ending(each(End.picture("cam2"), End.no_picture), 80)
  expect fault(promise, :sound(crowd), 80, wrong) == :not_timed
  expect fault(promise, heard("crowd", :right), 80, wrong) == :swapped_sides
  expect distance(:not_timed) == distance(:out_of_step)
}
