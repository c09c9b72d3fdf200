// Reads the words that direct repeats: counts such as "x3", and endings such as "1.".
import ./bar_lines { Grid }
import ./captions { Caption }
import ./chord_charts { stops_per_shape }
import ./ordinals
import ./repeats { Ending, Signs, Times }
import ./source { Line }
import ./split { non_letters }

// Finds a count in a remark, and also returns the rest of the remark.
pub fn take_count(remark: Str) -> (Times, Text)? {
  words = remark.words().list()
  marked = without_muted_strings(remark.replace("×", "x").lower_ascii())
  bare = marked.words().map(word => word.trim_chars(brackets))
  for at, word in bare {
    from = if at > 0 and bare[at - 1] is "repeat" | "play" { at - 1 } else { at }
    next = bare.get(at + 1) else ""
    (times, size) = if count_in(word) is some(times) {
      (times, 1)
    } else if count_in_pair(word, next) is some(times)
        and not (next == "x" and goes_with_next(words[at + 1..], has_name: from > 0)) {
      (times, 2)
    } else {
      continue
    }

    return (times, join_without(words, from, at + size))
  }

  none
}

const brackets = ascii_set("()[]")

// Takes the words from an x that follows a number. The x of "Riff 1 x 4" goes with the 4, unlike
// those of "(4 x) 2", "4 x (2 bars)" and "4 x 2 bars".
fn goes_with_next(words: [Str], has_name: Bool) -> Bool {
  [x, next, ..] = words else return false
  is_set_off = x.find_in(ascii_set(")]")) is not none
    or (next[0] is '(' | '[' and next.find_in(ascii_set(")]")) is none)
  next.bytes.any(byte => byte.is_digit())
    and not next.bytes.any(byte => byte.is_letter())
    and not is_set_off
    and (has_name or words.size == 2)
}

const stop_ends = ascii_set_where(byte => byte is not 'a'..='z' | '0'..='9' | ' ')

// Puts a _ for each x of a chord's shape, such as "c=x 3 2 0 1 0,". Takes lower case.
fn without_muted_strings(text: Str) -> Text {
  if not text.has('x') { return text }

  var marked = copy text.bytes, start = 0
  for phrase in text.bytes.split_where(byte => stop_ends.has(byte)) {
    words = source.placed_words(phrase.utf8_lossy())
    for run in words.chunks_by(word => is_fret(word.text)) {
      for word in run[..shape_size(run.map(word => word.text))] {
        if word.text == "x" { marked[start + word.column] = '_' }
      }
    }

    start += phrase.size + 1
  }

  marked.into_text() else panic("only an x was changed")
}

// How many of these frets and x's may be a chord's. A count may follow "bars 1 2" or a whole shape.
fn shape_size(run: [Text]) -> Size {
  if run.size <= 3 { return 0 }

  before = run[..run.size - 2]
  is_counted = run[before.size] == "x"
    and (before.size % stops_per_shape == 0 or (before.size <= 3 and not before.has("x")))
  if is_counted { before.size } else { run.size }
}

pub fn is_count(text: Str) -> Bool { take_count(text) is some((_, "")) }

// A square bracket that's left out moves to the next word, so "[x3 Riff 1]" is left as "[Riff 1]".
fn join_without(words: [Str], from: Int, to: Int) -> Text {
  taken = words[from..to].join(" ")
  opened = taken.count("[") - taken.count("]")
  var before = words[..from].join(" "), after = words[to..].join(" ")
  if opened > 0 and not after.is_empty() { after.insert(0, "[") }
  if opened < 0 and not before.is_empty() { before.add("]") }
  "{before} {after}".trim()
}

// Chord shapes such as x32010 and x02 aren't counts.
fn count_in(word: Str) -> Times? {
  if word == "twice" { return 2 }

  digits = try (word.strip_prefix("x") else word.strip_suffix("x") else word.strip_suffix("times"))
  if digits.starts_with("0") { return none }
  Times.of(try digits.parse_digits(10))
}

// Reads "x 3", "3 x" or "3 times". The words of "1 4x" aren't one count.
fn count_in_pair(word: Str, next: Str) -> Times? {
  if word == "x" or next is "x" | "times" { count_in("{word}{next}") } else { none }
}

pub type Direction = count(Times) | ending(Ending)

// Reads a line that holds only counts and endings, and gives the column of each.
pub fn parse_row(line: Str) -> List<(Int, Direction)>? {
  if take_count(line) is some((times, "")) {
    return [(line.size - line.trim_start().size, :count(times))]
  }

  chars = line.char_list()
  unruled = line.replace("--", "  ").replace("_", " ").replace("|", " ").replace("[", " ")
  var row = List<(Int, Direction)>(), follows_ordinal = false
  for word in source.placed_words(unruled.lower_ascii()) {
    if word.text == "-" { continue }

    text = word.text.trim_suffix("-")
    if take_count(word.text) is some((times, _)) {
      row.push((word.column, :count(times)))
    } else if not (follows_ordinal and text is "time" | "ending") {
      is_bracketed = chars.get(word.column - 1) == '['
      row.push((word.column, :ending(try parse_ending(text, is_bracketed))))
    }

    follows_ordinal = ordinals.from_digit(text) is not none
  }

  if row.is_empty() { none } else { row }
}

// Reads "1.", "1,2.", "1st", or the digit of "[1".
fn parse_ending(word: Str, is_bracketed: Bool) -> Ending? {
  if ordinals.from_digit(word) is not none or (is_bracketed and word.size == 1) {
    pass = try Times.of(try word[0].to_digit(10))
    return Ending { first: pass, last: pass }
  }

  var passes = List<Times>()
  for number in (try word.strip_suffix(".")).split_in(ascii_set(",-")) {
    passes.push(try Times.of(try number.trim_suffix(".").parse_digits(10)))
  }

  Ending { first: try passes.min(), last: try passes.max() }
}

const ending_signs = ascii_set("[dDtT")

// True of a row with an ending such as "[1" or "1st".
pub fn has_undotted_ending(line: Str) -> Bool {
  line.find_in(ending_signs) is not none
    and parse_row(line) is some(row)
    and row.any(((_, direction)) => direction is :ending(_))
}

data Count { line: Int, bar: Size, times: Times }

// Gathers what a stave's bar lines, captions and remarks say about repeats.
pub type Reader { signs: List<Signs>, counts: List<Count> = [] }

pub fn Reader.new(grids: [Grid]) -> Reader {
  Reader {
    signs: grids.map(grid => Signs {
      opened: grid.repeats_opened,
      times: if grid.closes_repeat { 2 } else { none },
    }),
  }
}

// Returns false if the line isn't a row of endings and counts.
pub fn Reader.add_row(edit self, caption: Caption, grids: [Grid]) -> Bool {
  row = parse_row(caption.line.text) else return false
  placed =
    row.map(((column, direction)) => (bar_lines.locate(grids, column + caption.shift).0, direction))

  // Several numbers over one bar count its beats.
  numbered = placed.filter(((_, direction)) => direction is :ending(_)).map(((bar, _)) => bar)
  if Set.of(numbered).size < numbered.size { return false }

  for (bar, direction) in placed {
    match direction {
      :count(times) => @counts.push(Count { line: caption.line.number, bar, times })
      :ending(ending) => @signs[bar].ending = ending
    }
  }

  true
}

// Returns what's left of the remark without its count.
pub fn Reader.add_remark(edit self, remark: Line) -> Text {
  (times, rest) = take_count(remark.text) else return remark.text
  @counts.push(Count { line: remark.number, bar: @signs.size - 1, times })
  if rest == "[]" { "" } else { rest }
}

// Returns the signs of each bar, and adds the line of any count that a later one overrules to
// `unfollowed`. The same count on another line only says it again.
pub fn Reader.finish(take self, edit unfollowed: Set<Int>) -> List<Signs> {
  Reader { signs: found, counts } = self
  var signs = found, by_closing = Map<Size, List<Count>>()
  for count in counts {
    by_closing.get_or_insert(apply_count(edit signs, count.bar, count.times), []).push(count)
  }

  for closing, rivals in by_closing {
    for at, count in rivals {
      if signs[closing].times != count.times or rivals.get(at + 1)?.line == count.line {
        unfollowed.add(count.line)
      }
    }
  }

  signs
}

// A count belongs to the closing sign that it's just past, or else to the next one. With neither,
// it repeats the whole stave, or from an opening sign that the stave doesn't close. Returns the bar
// that closes its repeat.
fn apply_count(edit signs: List<Signs>, bar: Size, times: Times) -> Size {
  from = if signs[bar].times is none and 0 < bar < signs.size - 1 { bar - 1 } else { bar }
  if signs[from..].find_where(each => each.times is not none) is some(ahead) {
    signs[from + ahead].times = times
    return from + ahead
  }

  var open = 0, unopened = 0
  for each in signs {
    open += each.opened
    if each.times is none { continue }
    if open > 0 { open -= 1 } else { unopened += 1 }
  }

  if open == 0 { signs[0].opened += 1 + unopened }
  signs[signs.size - 1].times = times
  signs.size - 1
}

// True of jumps such as "D.S. al Coda", which aren't followed.
pub fn names_jump(line: Str) -> Bool {
  ["D.C.", "D.S."].any(mark => line.contains(mark))
    or ["da capo", "dal segno", "to coda", "al coda"].any(mark => line.lower_ascii().contains(mark))
}

// True of text with the word "repeat" or a count, whatever punctuation is around it.
pub fn mentions_repeat(line: Str) -> Bool {
  var plain = ""
  for char in line.lower_ascii().replace("×", " x").chars {
    plain.push_char(match char {
      'a'..='z' | '0'..='9' => char
      ' ' | '(' | ')' | '[' | ']' => ' '
      else => ';'
    })
  }

  plain.split_in(non_letters).has("repeat") or plain.split(';').any(phrase => has_count(phrase))
}

const spelled_counts: List<Text> = [
  "two", "three", "four", "five", "six", "seven", "eight", "nine", "ten", "eleven", "twelve",
]

fn has_count(phrase: Str) -> Bool {
  typed = phrase.words().list()
  var words = List<Str>()
  for run in typed.chunks_by(word => is_fret(word)) {
    // "x 3 2 0 1 0" is a chord's shape, though a count may follow it.
    has_one_more = run.size == stops_per_shape + 1
    if is_fret(run[0]) and (run.size % stops_per_shape == 0 or has_one_more) {
      words.extend(run.last_items(if run[run.size - 2] == "x" or has_one_more { 2 } else { 1 }))
    } else {
      words.extend(run)
    }
  }

  for at, word in words {
    next = words.get(at + 1) else ""
    if count_in(word) is not none or count_in_pair(word, next) is not none { return true }
    if next == "times" and spelled_counts.has(word) { return true }
  }

  false
}

fn is_fret(word: Str) -> Bool {
  word == "x" or (word.size <= 2 and word.parse_digits(10) is not none)
}

// In a string, "-x3-" is a muted note and a fret, but "[x3]" is a count.
pub fn tab_mentions_repeat(tab: Str) -> Bool {
  plain = tab.lower_ascii().replace("×", "x")
  ["repeat", "times", "twice"].any(word => plain.contains(word))
    or plain.split_in(ascii_set(" ()[]")).any(word => count_in(word) is not none)
}

test "a count, however it's written" {
  expect take_count(each("x3", "3X", "(×3)", "x 3", "Repeat 3 times", "[play 3x]")) == (3, "")
}

expect take_count("x12 then the chorus") == (12, "then the chorus")
expect take_count(each("x32010", "x02", "x0", "let ring", "")) is none

expect parse_row("  |1,2.----|3.__  x3") == [
  (3, :ending(Ending { first: 1, last: 2 })),
  (12, :ending(Ending { first: 3, last: 3 })),
  (18, :count(3)),
]

expect parse_row(each("1. Slowly", "1 + 2 +", "-----")) is none
