// Reads a printed report back, as an engineer would, for the tests to compare with the model.
import ./model { Wish }

// A suggestion as an engineer reads it: the line to type, and the channels listed under it.
pub data Suggestion { setting: Text, choice: Text, channels: List<Text> = [] }

pub fn section(text: Str, title: Str) -> Text {
  (text.cut_text("{title}\n").1 else "").cut_text("\n\n").0
}

pub fn suggestions_in(text: Str) -> List<Suggestion> {
  var found = List<Suggestion>()
  for line in section(text, "SUGGESTED CHANGES").lines() {
    words = line.words().list()
    if words[0] == "make" {
      found.push(Suggestion { setting: words[2..4].join(" "), choice: words[4..].join(" ") })
    } else if channel_on(line) is some(channel) {
      found[found.size - 1].channels.push(channel)
    }
  }

  found
}

// Returns the outcome that the report gives for a channel that it leaves wrong.
pub fn foretold(text: Str, wish: Wish) -> Text? {
  entry = (try section(text, "NO SAFE FIX FOUND").cut_text("    {wish.name()}  ").1).lines()
  after = (entry.get(1) else "").trim().strip_prefix("after the changes, ")
  (after else entry[0]).cut(';').0
}

// Returns the lines that NO SAFE FIX FOUND has below a row's first.
pub fn unfixed_entry(text: Str, wish: Wish) -> Text {
  (_, some(rest)) = section(text, "NO SAFE FIX FOUND").cut_text("    {wish.name()}  ")
    else panic("the row is left wrong")
  lines = rest.lines()[1..].map(line => "{line}")
  lines[..lines.find_where(line => not line.starts_with("        ")) else lines.size].join("\n")
}

pub fn heading_over(text: Str, wish: Wish) -> Text {
  (above, some(_)) = section(text, "NO SAFE FIX FOUND").cut_text("    {wish.name()}  ")
    else panic("the row is left wrong")
  above.lines().last_where(line => not line.starts_with(" ")) else panic("a heading comes first")
}

// Returns the channel that an indented line starts with. The only other lines that are indented so
// far are "now:" and "make it:", and a channel's name has a `.`, as in V.i1:2.
pub fn channel_on(line: Str) -> Text? {
  word = (try line.strip_prefix("    ")).cut(' ').0
  if word.contains(".") { word } else { none }
}
