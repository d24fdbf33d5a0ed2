// Reads the words that the dump and the sheet have in common.
import printf
import ./truck { Channel, ChannelNumber, Milliseconds, Side }

// What's wrong with a line. The file's reader adds the line's number.
pub data Mistake { message: Text }
pub data BadLine { line: Int, message: Text }

// In the sheet, this stands where a sound's name would.
pub const silence = "silence"

// In the sheet, this stands where a channel's number or a delay would.
pub const picture = "picture"

pub fn quoted(word: Str) -> Text { "'{printf.replace_control_chars(word)}'" }

pub fn expected(what: Str, found: Str) -> Mistake {
  Mistake { message: "expected {what}, but found {quoted(found)}" }
}

// A name is safe to print, and has none of the marks that separate the parts of a dump's line.
pub fn read_name(word: Str) -> Text {
  has_mark = word.chars.any(c => c is '.' | ':' | '#' or c.is_space() or c.is_unsafe_to_print())
  if word.is_empty() or has_mark {
    fail expected("a name without spaces, '.', ':' or '#'", word)
  }

  word
}

pub fn read_picture_name(word: Str) -> Text {
  if word == silence {
    fail Mistake { message: "a picture can't be named {silence}" }
  }

  read_name(word)
}

pub fn read_audio_channel(word: Str) -> Channel {
  if word.to_int() is some(number) and ChannelNumber.of(number) is some(channel) {
    return :audio(channel)
  }

  fail expected("a channel number from 1 up", word)
}

pub fn read_milliseconds(word: Str) -> Milliseconds {
  if word.to_int() is some(number) and Milliseconds.of(number) is some(delay) { return delay }
  fail expected("whole milliseconds from 0 up", word)
}

pub fn read_side(word: Str) -> Side {
  Side.from_name(word) else fail expected("left, right or mono", word)
}

expect read_name("Kamera-Süd") == "Kamera-Süd"
expect read_name(each("", "a.b", "a:b", "a b", "a#", "a\u{1b}[2J")) fails Mistake { .. }
expect read_audio_channel("16") == :audio(16)
expect read_audio_channel(each("0", "-1", "one", "", "picture")) fails Mistake { .. }
expect read_milliseconds("0") == 0
expect read_milliseconds(each("-1", "1.5", "40ms", "9223372036854775808")) fails Mistake { .. }
