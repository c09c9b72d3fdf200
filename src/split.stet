// The ways that a line of text is cut into words and clauses.
//
// The differences between them are meant. A line only changes the music if it's plain, so the ways
// that find a declaration know just the usual punctuation. The ways that look for something to
// report have to find it among any text, so they cut at almost anything.

// To find a declaration

pub const clause_ends = ascii_set(";()[]\{}|*.")

// A dash or a # may be part of a tuning, as in "D-A-D-F#-A-D", so neither ends one of its words.
pub const spelling_ends = ascii_set(";()[]\{}|*. ,:=")

// Elsewhere they're only punctuation, as in "second-fret" and "capo #2".
pub const keyword_ends = ascii_set(";()[]\{}|*. ,:=-\"!#")

// The words in lower case, to compare with the likes of "capo" and "3/4".
pub fn into_keywords(text: Str) -> List<Text> {
  text.lower_ascii()
    .split_in(keyword_ends)
    .filter_map(word => if word.is_empty() { none } else { Text(word) })
}

// A keyword, and the bytes of its text that it takes.
pub data Keyword {
  text: Text,
  start: Size,
  end: Size,
  is_joined: Bool,  // Nothing but spaces and dashes parts it from the word before.
}

const joints = ascii_set(" -")

// The same words as `into_keywords` gives, for a reader that also looks at what's between them.
pub fn into_placed_keywords(text: Str) -> List<Keyword> {
  var words = List<Keyword>(), start = 0
  for word in text.lower_ascii().split_in(keyword_ends) {
    if not word.is_empty() {
      is_joined = words.last() is some(last) and text.bytes.skip(last.end, joints) == start
      words.push(Keyword { text: word, start, end: start + word.size, is_joined })
    }

    start += word.size + 1
  }

  words
}

// Splits at punctuation, and at the wide gaps of a line such as "Key: G    Capo: 2".
pub fn into_clauses(text: Str) -> List<Text> {
  text
    .replace(" - ", ";")
    .replace("  ", ";")
    .replace(",", ";")
    .split_in(clause_ends)
    .map(part => Text(part))
}

// To find something to report

// Splits at any punctuation, even curly quotes and long dashes, but not inside "C#" or "1/2".
pub fn at_any_punctuation(text: Str) -> List<Text> {
  var plain = ""
  for char in text.replace("1/2", "½").replace("##", " ").chars {
    plain.push_char(if is_in_word(char) or char == '½' { char } else { ' ' })
  }

  plain.words().map(word => Text(word.trim_prefix("#")))
}

// Stands for a bracket, a colon or a dash, which sets words off but doesn't end their clause.
pub const aside_mark = ":"

// Gives the words of each clause. Unlike `into_clauses`, this keeps "6th (E) string: drop to D"
// together, and makes a word of the = in "6=D".
pub fn into_marked_clauses(line: Str) -> List<List<Text>> {
  var plain = ""
  for char in line.replace(" - ", aside_mark).replace("1/2", "half").chars {
    match char {
      '=' => plain.add(" = ")
      '(' | ')' | '[' | ']' | ':' => plain.add(" {aside_mark} ")
      ',' | ';' | '.' | '!' | '?' => plain.push(';')
      else => plain.push_char(if is_in_word(char) { char } else { ' ' })
    }
  }

  plain.split(';').map(clause => clause.words().map(word => Text(word)))
}

fn is_in_word(char: Char) -> Bool { char is 'a'..='z' | 'A'..='Z' | '0'..='9' | '#' | '♯' | '♭' }

// In lower case, these part a word even from a digit, as in "capo2" and "verse1".
pub const non_letters = ascii_set_where(byte => byte is not 'a'..='z')

expect into_keywords("Drop C#/capo: 2nd-fret, 3/4") == ["drop", "c", "/capo", "2nd", "fret", "3/4"]
expect into_clauses("Key: G  Capo 2 (live)") == ["Key: G", "Capo 2 ", "live", ""]
expect at_any_punctuation("“Drop C#”/capo—1/2") == ["Drop", "C#", "capo", "½"]
expect into_marked_clauses("Song (6=D), live") == [["Song", ":", "6", "=", "D", ":"], ["live"]]

expect into_placed_keywords("É - Capo: 2") == [
  Keyword { text: "É", start: 0, end: 2, is_joined: false },
  Keyword { text: "capo", start: 5, end: 9, is_joined: true },
  Keyword { text: "2", start: 11, end: 12, is_joined: false },
]
