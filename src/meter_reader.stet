// Reads the time signature that a line declares.
import ./setup { Declaration, parse_fraction, parse_meter }
import ./split

// `words` are the line's keywords.
pub fn find(line: Str, words: [Text]) -> Declaration? {
  fraction = try words.first_where(word => parse_fraction(word) is not none)
  if words[0] is "time" | "meter" | "metre" {
    return if parse_meter(fraction) is some(meter) {
      :meter(meter)
    } else {
      :unclear("time signature")
    }
  }

  // Fractions also give the size of a bend, written over its note, and of a change in tuning.
  after_in = line.split(',').filter_map(item => last_word_after_in(item))
  for word in words {
    meter = parse_meter(word) else continue
    if meter.beats == 1 { continue }
    is_alone = not line.starts_with("    ")
      and split.into_clauses(line)
        .any(clause => split.into_keywords(clause).filter(other => other != "in") == [word])
    if is_alone or after_in.has(word) or words.has("time") { return :meter(meter) }
  }

  none
}

const decoration = ascii_set(" .!:*#=-()[]\"")

// The "3/4" of "Waltz in 3/4".
fn last_word_after_in(text: Str) -> Text? {
  [.., before, last] = text.trim_chars(decoration).words().list() else return none
  if before.trim_chars(decoration).lower_ascii() == "in" { Text(last) } else { none }
}

// Turns "Time: 3 / 4" into "Time: 3/4".
pub fn with_meters_closed_up(line: Str) -> Text {
  if not line.has('/') { return line }

  var parts = List<Text>(), follows_label = false
  for part in line.split(':') {
    if follows_label
        and part.cut('/') is (beats, some(rest))
        and beats.trim().parse_digits(10) is not none {
      parts.push("{beats.trim_end()}/{rest.trim_start()}")
    } else {
      parts.push(part)
    }

    follows_label = split.into_keywords(part)[..] is [.., "time"] | [.., "time", "signature"]
  }

  parts.join(":")
}

// These may go with a time signature, as in "in 3/4 time".
pub const meter_words: List<Text> = ["in", "time", "meter", "metre", "signature", "sig"]

pub fn starts_with_meter(text: Str) -> Bool {
  split.into_keywords(text).first_where(word => not meter_words.has(word)) is some(word)
    and parse_fraction(word) is not none
}
