// Recognizes the lines of a chord chart, such as "D |x-x-0-2-3-2|", which are drawn like strings.
import ./pitch { Fret }
import ./source
import ./string_line { StringLine }

pub const stops_per_shape = 6

pub fn is_shape(line: Str) -> Bool {
  (name, some(rest)) = line.trim_start().cut(' ') else return false
  is_chord_name(name) and is_fingering(rest.trim_start())
}

// True of a shape with no bar lines, such as "E 0-2-2-1-0-0" or "E 0--2--2--1--0--0".
pub fn is_bare_shape(line: Str) -> Bool {
  (name, some(rest)) = line.trim_start().cut(' ') else return false
  is_shape("{name} |{rest.trim_start().replace("--", "-")}|")
}

// Lines that would make a stave are a chart only if every one of them is a shape.
pub fn is_chart(strings: [StringLine]) -> Bool {
  not strings.is_empty() and strings.all(string => is_shape(string.line.text))
}

// True of "|x-x-0-2-3-2|".
pub fn is_fingering(text: Str) -> Bool {
  if text.has('[') or text.has(']') { return false }

  plain = source.text_of(text.chars.map(string_line.plain))
  ["", inside, ""] = plain.split('|').list() else return false
  inside.split('-').count() == stops_per_shape and inside.split('-').all(stop => is_stop(stop))
}

// Where a string is stopped. A chart gives no notes, so this takes only what could be played.
fn is_stop(text: Str) -> Bool {
  if text is "x" | "X" | "0" { return true }

  not text.starts_with("0") and text.parse_digits(10) is some(fret) and Fret.of(fret) is not none
}

// Looser than `is_stop`, for a shape among words in lower case. It only has to keep the shape's x's
// from being counts, and a slip such as 99 or 07 mustn't make one of them repeat the stave.
pub fn may_be_stop(word: Str) -> Bool {
  word == "x" or (word.size <= 2 and word.parse_digits(10) is not none)
}

// Each comes after any that have it in them.
const qualities: List<Text> = [
  "maj", "min", "dim", "aug", "sus", "add", "alt", "dom", "omit", "no", "ma", "mi", "m",
]

// A root and what may follow it, so that "Fill" and "Bass" aren't chords.
fn is_chord_name(name: Str) -> Bool {
  if name.get(0) is not some('A'..='H') { return false }

  // A slash comes before a bass note, or else a number, as in "C6/9".
  name.lower_ascii()
    .split('/')
    .all(part => is_quality(if part.get(0) is some('a'..='h') { part[1..] } else { part }))
}

fn is_quality(text: Str) -> Bool {
  var rest = Text(text)
  for word in qualities { rest = rest.replace(word, "") }
  rest.chars.all(char => char.is_digit() or "#b♯♭+-°ºøΔ△(),*".char_list().has(char))
}
