// Finds the counts in text, such as "x3" and "3 times", whether to play them or to report them.
import ./chord_charts { may_be_stop, stops_per_shape }
import ./repeats { Times }
import ./source
import ./split { non_letters }

// A count, and the words that it takes.
data Found { times: Times, from: Size, to: Size }

// Takes words in lower case. The words of "1 4x" aren't one count.
fn find(words: [Str], is_wanted: fn(Found) -> Bool) -> Found? {
  for at, word in words {
    next = words.get(at + 1) else ""
    (times, size) = if count_in(word) is some(times) {
      (times, 1)
    } else if (word == "x" or next is "x" | "times") and count_in("{word}{next}") is some(times) {
      (times, 2)
    } else {
      continue
    }

    found = Found { times, from: at, to: at + size }
    if is_wanted(found) { return found }
  }

  none
}

// Chord shapes such as x32010 and x02 aren't counts.
fn count_in(word: Str) -> Times? {
  if word == "twice" { return 2 }

  digits = try (word.strip_prefix("x") else word.strip_suffix("x") else word.strip_suffix("times"))
  if digits.starts_with("0") { return none }
  Times.of(try digits.parse_digits(10))
}

// A count is only played if it's surely one, but it's reported if it may be. So more words are
// taken for a chord's shape in the first case, and "x 3 5 5" is reported without being played.
type Purpose = to_play | to_report

// Takes a run of frets and x's, and says how many of the first are passed over as chords' shapes.
fn shape_size(run: [Str], purpose: Purpose) -> Size {
  if run.size <= 3 { return 0 }

  before = run[..run.size - 2]
  may_end_in_count = run[before.size] == "x"
  match purpose {
    // A last "x 3" may follow "bars 1 2" or whole shapes.
    :to_play => {
      is_name = before.size <= 3 and not before.has("x")
      if may_end_in_count and (is_name or before.size % stops_per_shape == 0) {
        before.size
      } else {
        run.size
      }
    }

    // Only whole shapes are passed over, and not their last words, which may start a count.
    :to_report if run.size == stops_per_shape + 1 => before.size
    :to_report if run.size % stops_per_shape != 0 => 0
    :to_report => if may_end_in_count { before.size } else { run.size - 1 }
  }
}

// Finds the count to play in a remark, and also returns the rest of the remark.
pub fn take_count(remark: Str) -> (Times, Text)? {
  words = remark.words().list()
  marked = without_muted_strings(remark.replace("×", "x").lower_ascii())
  bare = marked.words().map(word => word.trim_chars(brackets))
  count = try find(bare, found => {
    ends_in_x = found.to - found.from == 2 and bare[found.to - 1] == "x"
    not (ends_in_x and goes_with_next(words[found.to - 1..], has_name: start_of(found, bare) > 0))
  })

  (count.times, join_without(words, start_of(count, bare), count.to))
}

pub fn is_count(text: Str) -> Bool { take_count(text) is some((_, "")) }

const brackets = ascii_set("()[]")

// A count takes in a verb just before it, as in "play 3x".
fn start_of(count: Found, words: [Str]) -> Size {
  if words.get(count.from - 1) is some("repeat" | "play") { count.from - 1 } else { count.from }
}

// Takes the words from an x that follows a number. The x of "Riff 1 x 4" goes with the 4, unlike
// those of "(4 x) 2", "4 x (2 bars)" and "4 x 2 bars".
fn goes_with_next(words: [Str], has_name: Bool) -> Bool {
  [x, next, ..] = words else return false
  is_set_off = x.find_in(ascii_set(")]")) is not none
    or (next[0] is '(' | '[' and next.find_in(ascii_set(")]")) is none)
  next.bytes.any(byte => byte.is_digit())
    and not next.bytes.any(byte => byte.is_letter())
    and not is_set_off
    and (has_name or words.size == 2)
}

const stop_ends = ascii_set_where(byte => byte is not 'a'..='z' | '0'..='9' | ' ')

// Puts a _ for each x of a chord's shape, such as "c=x 3 2 0 1 0,". Takes lower case.
//
// A known bug: a word's column counts characters, but is used here as a count of bytes.
fn without_muted_strings(text: Str) -> Text {
  if not text.has('x') { return text }

  var marked = copy text.bytes, start = 0
  for phrase in text.bytes.split_where(byte => stop_ends.has(byte)) {
    words = source.placed_words(phrase.utf8_lossy())
    for run in words.chunks_by(word => may_be_stop(word.text)) {
      for word in run[..shape_size(run.map(word => word.text[..]), :to_play)] {
        if word.text == "x" { marked[start + word.column] = '_' }
      }
    }

    start += phrase.size + 1
  }

  marked.into_text() else panic("only an x was changed")
}

// A square bracket that's left out moves to the next word, so "[x3 Riff 1]" is left as "[Riff 1]".
fn join_without(words: [Str], from: Int, to: Int) -> Text {
  taken = words[from..to].join(" ")
  opened = taken.count("[") - taken.count("]")
  var before = words[..from].join(" "), after = words[to..].join(" ")
  if opened > 0 and not after.is_empty() { after.insert(0, "[") }
  if opened < 0 and not before.is_empty() { before.add("]") }
  "{before} {after}".trim()
}

// True of text with the word "repeat" or a count, whatever punctuation is around it.
pub fn mentions_repeat(line: Str) -> Bool {
  var plain = ""
  for char in line.lower_ascii().replace("×", " x").chars {
    plain.push_char(match char {
      'a'..='z' | '0'..='9' => char
      ' ' | '(' | ')' | '[' | ']' => ' '
      else => ';'
    })
  }

  plain.split_in(non_letters).has("repeat") or plain.split(';').any(phrase => has_count(phrase))
}

const spelled_counts: List<Text> = [
  "two", "three", "four", "five", "six", "seven", "eight", "nine", "ten", "eleven", "twelve",
]

fn has_count(phrase: Str) -> Bool {
  typed = phrase.words().list()
  var words = List<Str>()
  for run in typed.chunks_by(word => may_be_stop(word)) {
    words.extend(if may_be_stop(run[0]) { run[shape_size(run, :to_report)..] } else { run })
  }

  find(words, _ => true) is not none
    or any at in 1..words.size { words[at] == "times" and spelled_counts.has(words[at - 1]) }
}

// In a string, "-x3-" is a muted note and a fret, but "[x3]" is a count.
pub fn tab_mentions_repeat(tab: Str) -> Bool {
  plain = tab.lower_ascii().replace("×", "x")
  ["repeat", "times", "twice"].any(word => plain.contains(word))
    or plain.split_in(ascii_set(" ()[]")).any(word => count_in(word) is not none)
}

test "a count, however it's written" {
  expect take_count(each("x3", "3X", "(×3)", "x 3", "Repeat 3 times", "[play 3x]")) == (3, "")
}

expect take_count("x12 then the chorus") == (12, "then the chorus")
expect take_count(each("x32010", "x02", "x0", "let ring", "")) is none
