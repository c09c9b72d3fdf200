// Recognizes a stave that has a blank line between each string and the next, as pasted tab does.
import ./chord_charts
import ./pitch { OpenPitch }
import ./source { Line }
import ./string_line { StringLine, is_labeled_string }
import ./tuning { Tuning }

// Returns the strings of such a stave, if one starts at the first line.
pub fn read(lines: [Line], declared: Tuning?) -> List<StringLine>? {
  strings = try first_match(lines, declared)

  // The last of them may be the top string of an ordinary stave.
  rest = lines[line_count(strings.size)..]
  touches_string = rest.first() is some(next) and is_labeled_string(next.text)
  if touches_string and first_match(rest, declared) is none { return none }

  strings
}

// True if the last lines could be read as such a stave.
pub fn is_at_end(texts: [Text], declared: Tuning?) -> Bool {
  follows_blank = texts.get(texts.size - 2)?.is_empty() == true
  if not follows_blank or not is_labeled_string(texts[texts.size - 1]) { return false }

  layouts(declared).any(pitches => {
    last = texts.last_items(line_count(pitches.size)).map(text => Line { number: 0, text })
    named_strings(last, pitches) is not none
  })
}

pub fn line_count(string_count: Size) -> Int { 2 * string_count - 1 }

// The strings that the labels have to name, from the top line down. The longest come first, since
// a bass's are also part of a guitar's.
fn layouts(declared: Tuning?) -> List<List<OpenPitch>> {
  var all: List<List<OpenPitch>> = [tuning.guitar.pitches]
  if declared is some(named) { all.push(named.pitches) }
  (all + all.map(pitches => pitches.reversed())).sorted_by(pitches => -pitches.size)
}

fn first_match(lines: [Line], declared: Tuning?) -> List<StringLine>? {
  for pitches in layouts(declared) {
    if named_strings(lines, pitches) is some(strings) { return strings }
  }

  none
}

fn named_strings(lines: [Line], pitches: [OpenPitch]) -> List<StringLine>? {
  var strings = List<StringLine>()
  for at, open in pitches {
    line = try lines.get(2 * at)
    if at > 0 and not lines[2 * at - 1].text.is_empty() { return none }

    string = try string_line.parse(line)
    if not tuning.is_named(open, try string.label) { return none }
    strings.push(string)
  }

  if chord_charts.is_chart(strings) { none } else { strings }
}
