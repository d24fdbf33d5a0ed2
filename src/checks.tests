// Makes the report on a truck of the model, and compares what it says with what the model does.
import ./advice { Advice }
import ./helpers { read_files }
import ./model { Truck, Wish }
import ./plan { usual_work }
import ./reader {
  Suggestion, channel_on, foretold, heading_over, section, suggestions_in, unfixed_entry,
}
import ./report

pub fn report_on(
  truck: Truck,
  wishes: [Wish],
  work_allowed: Int = usual_work,
  server: Str? = none,
) -> Text {
  (dump, requests) = read_files(truck.dump_text(), wishes.map(wish => wish.row()).join("\n"))
  report.write(dump, Advice(dump, requests, server, work_allowed))
}

pub fn carried_out(take truck: Truck, suggestions: [Suggestion]) -> Truck {
  for suggestion in suggestions { truck.settings[suggestion.setting] = suggestion.choice }
  truck
}

// Returns the suggestions whose bits are set.
pub fn picked(suggestions: [Suggestion], bits: Int) -> List<Suggestion> {
  var found = List<Suggestion>()
  for index, suggestion in suggestions {
    if ((bits >> index) & 1) == 1 { found.push(suggestion) }
  }

  found
}

pub fn outcome(truck: Truck, wish: Wish) -> Text {
  heard = truck.listen(wish.input, wish.channel)
  sound = match heard.sound {
    "loop" => "no source"
    "silence" => if wish.channel == model.picture { "no picture" } else { "no sound" }
    _ => "{heard.sound.trim_prefix("picture ").replace(" mono", "")} at {heard.delay} ms"
  }

  "{truck.verdict(wish)}: {sound}"
}

table severity(verdict: Str) -> Int {
  "ok"            => 0
  "OUT OF STEP"   => 1
  "NOT TIMED"     => 1
  "SWAPPED SIDES" => 2
  else            => 3
}

pub fn worsening(before: Truck, after: Truck, wish: Wish) -> Int {
  severity(after.verdict(wish)) - severity(before.verdict(wish))
}

// Returns the settings on a row's own path, and on that of any picture that it's timed by.
fn paths_of(truck: Truck, wish: Wish) -> List<List<Text>> {
  own = truck.settings_on_path(wish)
  if wish.timed_by is none or wish.sound == "silence" { return [own] }
  [own, truck.settings_on_path(wish.its_picture())]
}

pub fn check_paths(truck: Truck, wishes: [Wish], text: Str) {
  lines = section(text, "PATHS").lines().map(line => "{line}")
  expect lines.size == 2 * wishes.size
  for index, wish in wishes {
    expect lines[2 * index].cut(';').0 == "{wish.name()}  {outcome(truck, wish)}"
    expect lines[2 * index + 1] == "    {truck.listen(wish.input, wish.channel).path}"
  }
}

// A sound that's timed by the picture is promised at that picture's delay, if it's the right one.
pub fn check_promises(truck: Truck, wishes: [Wish], text: Str) {
  lines = section(text, "PATHS").lines()
  for index, wish in wishes {
    if wish.timed_by is none or wish.sound == "silence" or truck.verdict(wish) == "ok" { continue }
    margin = if wish.tolerance == 0 { "" } else { " +/- {wish.tolerance}" }
    due = truck.due(wish).map(delay => " at {delay}{margin} ms") else ""
    expect lines[2 * index].ends_with(
      "; promised {wish.sound.replace(" mono", "")} with the picture{due}"
    )
  }
}

// Carries out every subset of the suggestions.
pub fn check_advice(truck: Truck, wishes: [Wish], text: Str) {
  suggestions = suggestions_in(text)
  unfixed = section(text, "NO SAFE FIX FOUND")
  for subset in 0..1 << suggestions.size {
    skipped = picked(suggestions, ~subset)
    changed = carried_out(copy truck, picked(suggestions, subset))
    for wish in wishes {
      if truck.verdict(wish) == "ok" {
        expect changed.verdict(wish) == "ok"
      } else if not skipped.any(suggestion => suggestion.channels.has(wish.name())) {
        expect (changed.verdict(wish) == "ok") != unfixed.contains("    {wish.name()}  ")
        expect outcome(changed, wish) == foretold(text, wish) or changed.verdict(wish) == "ok"
        expect severity(changed.verdict(wish)) <= severity(truck.verdict(wish))
      }
    }
  }
}

// A wrong row is listed under just the changes on its planned path, and on its picture's.
pub fn check_listing(truck: Truck, wishes: [Wish], text: Str) {
  suggestions = suggestions_in(text)
  repaired = carried_out(copy truck, suggestions)
  for wish in wishes {
    path = paths_of(repaired, wish).join([])
    for Suggestion { setting, channels, .. } in suggestions {
      expect channels.has(wish.name()) == (truck.verdict(wish) != "ok" and path.has(setting))
    }

    if repaired.verdict(wish) == "NOT TIMED" {
      expect heading_over(text, wish) == heading_over(text, wish.its_picture())
    }
  }
}

// Checks what the engineer is told of each setting as it stands, and of the other changes to make.
pub fn check_references(truck: Truck, text: Str) {
  suggestions = suggestions_in(text)
  dump_lines = truck.dump_text().lines().map(line => "{line}")
  var expected = List<Text>()
  for index, Suggestion { setting, channels, .. } in suggestions {
    now = "{setting} {truck.settings[setting]}"
    position = dump_lines.find(now) else panic("the model lists every setting")
    expected.push("{index + 1}. {setting} (dump line {position + 1})")
    expected.push("    now:     {now}")
    for channel in channels {
      var others = List<Text>()
      for number, other in suggestions {
        if number != index and other.channels.has(channel) { others.push("{number + 1}") }
      }

      expected.push("    {channel}")
      if not others.is_empty() {
        expected.push("        also needs change {others.join(" and ")}")
      }
    }
  }

  printed = section(text, "SUGGESTED CHANGES")
    .lines()
    .filter(line => not line.contains("make it: ") and not line.contains("after the changes, "))
    .map(line => if channel_on(line) is some(channel) { "    {channel}" } else { "{line}" })
  expect printed == expected
}

pub fn check_count(truck: Truck, wishes: [Wish], text: Str, place: Str = "") {
  repaired = carried_out(copy truck, suggestions_in(text))
  wrong = wishes.filter(wish => truck.verdict(wish) != "ok")
  fixed_count = wrong.count(wish => repaired.verdict(wish) == "ok")
  tally = if wrong.is_empty() {
    "all correct"
  } else {
    "{wrong.size} wrong, of which the suggested changes fix {fixed_count}"
  }

  expect text.ends_with("Checked {wishes.size.with_noun("channel", "channels")}{place}: {tally}.\n")
}

fn cable_heading(truck: Truck, wish: Wish) -> Text? {
  path = copy truck.listen(wish.input, wish.channel).path
  last = try (try path.strip_suffix(", which has no cable")).words().last()
  "{last.cut(':').0} has no cable"
}

// A row that a missing cable cuts off, and that the changes don't help, is put down to that cable.
// Only something else that's missing may be named instead, and never a setting.
pub fn check_missing_cables(truck: Truck, wishes: [Wish], text: Str) {
  finished = carried_out(copy truck, suggestions_in(text))
  for wish in wishes {
    if finished.verdict(wish) == "ok" { continue }
    (heading, entry) = (heading_over(text, wish), unfixed_entry(text, wish))
    if cable_heading(truck, wish) is some(cable) and worsening(truck, finished, wish) == 0 {
      expect heading == cable
        or heading == cable_heading(finished, wish)
        or heading.starts_with("No source in the dump has ")
        or heading.starts_with("The dump has no input named ")
      expect not entry.contains("fixing it there")
    } else {
      expect not entry.contains("instead could spoil")
      if heading.ends_with("has no cable") and finished.verdict(wish) != "NOT TIMED" {
        expect heading == cable_heading(finished, wish)
      }
    }
  }
}

// Returns the suggestions that would undo the slips, unless that could spoil a correct channel.
pub fn undoing(truck: Truck, intended: Truck, wishes: [Wish]) -> List<Suggestion>? {
  undo = intended.settings
    .filter((setting, choice) => truck.settings[setting] != choice)
    .map((setting, choice) => Suggestion { setting, choice })
  correct = wishes.filter(wish => truck.verdict(wish) == "ok")
  for subset in 1..1 << undo.size {
    changed = carried_out(copy truck, picked(undo, subset))
    if correct.any(wish => changed.verdict(wish) != "ok") { return none }
  }

  undo
}

// Returns how many changes led to this truck, and how far from the server they are in all.
pub fn cost(truck: Truck, wishes: [Wish], suggestions: [Suggestion]) -> (Int, Int) {
  paths = wishes.flat_map(wish => paths_of(truck, wish))
  depths = suggestions.filter_map(
    suggestion => paths.filter_map(path => path.find(suggestion.setting)).min()
  )
  (suggestions.size, depths.sum())
}

pub fn check_as_good_as_undoing(truck: Truck, intended: Truck, wishes: [Wish]) {
  undo = undoing(truck, intended, wishes) else return
  wrong = wishes.filter(wish => truck.verdict(wish) != "ok")
  text = report_on(truck, wishes)
  check_advice(truck, wishes, text)
  suggestions = suggestions_in(text)
  repaired = carried_out(truck, suggestions)
  expect wishes.filter(wish => repaired.verdict(wish) != "ok") == []
  expect cost(repaired, wrong, suggestions) <= cost(intended, wrong, undo)
}

// Says which channels the advice leaves wrong, starting with the one that has first call on a
// setting.
fn left_wrong(truck: Truck, wishes: [Wish], text: Str) -> List<Bool> {
  repaired = carried_out(copy truck, suggestions_in(text))
  wishes
    .sorted_by(
      wish => (
        wish.channel != model.picture,
        wish.sound == "silence",
        -severity(truck.verdict(wish)),
      )
    )
    .map(wish => repaired.verdict(wish) != "ok")
}

// Compares the advice with the model, and with the first draft, which is what no work at all gives.
pub fn check_cut_short(truck: Truck, wishes: [Wish], work_allowed: Int) -> Text {
  (first_draft, text) = (report_on(truck, wishes, 0), report_on(truck, wishes, work_allowed))
  check_paths(truck, wishes, text)
  check_advice(truck, wishes, text)
  expect left_wrong(truck, wishes, text) <= left_wrong(truck, wishes, first_draft)
  text
}
