// Reads what stands before a string's tab: its name, its number, or both.
import ./ordinals
import ./pitch { NoteName, Octave }
import ./source
import ./string_line { continued }
import ./tuning

// The digit of "G3|" may be an octave or the string's number, so it's kept as both. Only the whole
// stave can tell which.
pub data Label { name: NoteName? = none, number: Int? = none }

// Also returns the column where the tab starts.
pub fn read(chars: [Char]) -> (Label, Int) {
  if read_numbered(chars) is some(found) { return found }

  indent = skip_spaces(chars, 0)
  var name: NoteName? = none, number: Octave? = none, at = indent
  if pitch.read_name(chars[at..]) is some((found, size)) {
    name = found
    at += size
  }

  // The 3 of "G3|" is part of the label, and that of "G3-" is a fret.
  if chars.get(skip_spaces(chars, at + 1)) is some('|' | ':' | '.') {
    number = chars.get(at)?.to_digit(10)
    if number is not none { at += 1 }
  }

  if at == indent or chars.get(at) is some('a'..='z' | 'A'..='Z') { return (Label {}, indent) }

  at = skip_spaces(chars, at)
  label = Label { name: name.map(found => NoteName { ..found, octave: number }), number }
  (label, if chars.get(at) == ':' { skip_spaces(chars, at + 1) } else { at })
}

const punctuation = ascii_set(" ().")

// Reads a label such as "1)", "2nd", "3-G" or "D (4)", which has to end at a bar line.
fn read_numbered(chars: [Char]) -> (Label, Int)? {
  end = try chars.find('|')
  if not chars[end..].has('-') { return none }

  text = source.text_of(chars[..end])
  (before, digit, after) = try cut_at_digit(text)
  if not (1 <= digit <= tuning.most_strings) { return none }

  rest = ordinals.suffixes.filter_map(suffix => after.strip_prefix(suffix)).first() else after
  first = before.trim_chars(punctuation)
  second = rest.trim_chars(punctuation)
  if first.is_empty() and second.is_empty() { return (Label { number: digit }, end) }

  // "G...2|" is the end of a wrapped bar.
  if not first.is_empty() and text.contains(continued) { return none }

  // A digit that touches the name and the bar line may be an octave.
  if not first.is_empty() and (not second.is_empty() or text.trim() == "{first}{digit}") {
    return none
  }

  typed = "{first}{second.trim_prefix("-")}".char_list()
  (name, size) = try pitch.read_name(typed)
  if size == typed.size { (Label { name, number: digit }, end) } else { none }
}

fn cut_at_digit(text: Str) -> (Str, Int, Str)? {
  at = try text.bytes.find_where(byte => byte.is_digit())
  (text[..at], try text[at].to_digit(10), text[at + 1..])
}

pub fn skip_spaces(chars: [Char], from: Int) -> Int {
  var at = from
  while chars.get(at) == ' ' { at += 1 }
  at
}
