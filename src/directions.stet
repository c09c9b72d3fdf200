// Reads the words that direct repeats: counts such as "x3", and endings such as "1.".
import ./bars { Grid }
import ./captions { Caption }
import ./repeats { Ending, Signs, Times }
import ./source

// Finds a count in a remark, and also returns the rest of the remark.
pub fn take_count(remark: Str) -> (Times, Text)? {
  words = remark.words().list()
  bare = words.map(word => word.trim_chars(ascii_set("()[]")).replace("×", "x").lower_ascii())
  for at, word in bare {
    next = bare.get(at + 1) else ""
    (times, size) = if count_in(word) is some(times) {
      (times, 1)
    } else if count_in("{word}{next}") is some(times) {
      (times, 2)
    } else {
      continue
    }

    from = if at > 0 and bare[at - 1] is "repeat" | "play" { at - 1 } else { at }
    return (times, (words[..from] + words[at + size..]).join(" "))
  }

  none
}

// Chord shapes such as x32010 and x02 aren't counts.
fn count_in(word: Str) -> Times? {
  if word == "twice" { return 2 }

  digits = try (word.strip_prefix("x") else word.strip_suffix("x") else word.strip_suffix("times"))
  if digits.starts_with("0") { return none }
  Times.of(try digits.parse_digits(10))
}

pub type Direction = count(Times) | ending(Ending)

// Reads a line that holds only counts and endings, and gives the column of each.
pub fn parse_row(line: Str) -> List<(Int, Direction)>? {
  if take_count(line) is some((times, "")) {
    return [(line.size - line.trim_start().size, :count(times))]
  }

  unruled = line.replace("--", "  ").replace("_", " ").replace("|", " ").replace("[", " ")
  var row = List<(Int, Direction)>()
  for word in source.words_of(unruled) {
    if word.text == "-" { continue }

    if take_count(word.text) is some((times, _)) {
      row.push((word.column, :count(times)))
    } else {
      row.push((word.column, :ending(try parse_ending(word.text))))
    }
  }

  if row.is_empty() { none } else { row }
}

fn parse_ending(word: Str) -> Ending? {
  var passes = List<Times>()
  for number in (try word.trim_suffix("-").strip_suffix(".")).split_in(ascii_set(",-")) {
    passes.push(try Times.of(try number.trim_suffix(".").parse_digits(10)))
  }

  Ending { first: try passes.min(), last: try passes.max() }
}

// Gathers what a stave's bar lines, captions and remarks say about repeats.
pub type Reader { signs: List<Signs>, counts: List<(Size, Times)> = [] }

pub fn Reader.new(grids: [Grid]) -> Reader {
  Reader {
    signs: grids.map(grid => Signs {
      opened: grid.repeats_opened,
      times: if grid.closes_repeat { 2 } else { none },
    }),
  }
}

// Returns false if the line isn't a row of endings and counts.
pub fn Reader.add_row(edit self, caption: Caption, grids: [Grid]) -> Bool {
  row = parse_row(caption.line.text) else return false
  placed =
    row.map(((column, direction)) => (bars.locate(grids, column + caption.shift).0, direction))

  // Several numbers over one bar count its beats.
  numbered = placed.filter(((_, direction)) => direction is :ending(_)).map(((bar, _)) => bar)
  if Set.of(numbered).size < numbered.size { return false }

  for (bar, direction) in placed {
    match direction {
      :count(times) => @counts.push((bar, times))
      :ending(ending) => @signs[bar].ending = ending
    }
  }

  true
}

// Returns what's left of the remark without its count.
pub fn Reader.add_remark(edit self, remark: Str) -> Text {
  (times, rest) = take_count(remark) else return remark
  @counts.push((@signs.size - 1, times))
  rest
}

// Returns the signs of each bar.
pub fn Reader.finish(take self) -> List<Signs> {
  Reader { signs: found, counts } = self
  var signs = found
  for (bar, times) in counts { apply_count(edit signs, bar, times) }
  signs
}

// A count belongs to the closing sign that it's just past, or else to the next one. With neither,
// it repeats the whole stave, or from an opening sign that the stave doesn't close.
fn apply_count(edit signs: List<Signs>, bar: Size, times: Times) {
  from = if signs[bar].times is none and 0 < bar < signs.size - 1 { bar - 1 } else { bar }
  if edit signs[from..].first_where(each => each.times is not none) is some(closing) {
    closing.times = times
    return
  }

  var open = 0, unopened = 0
  for each in signs {
    open += each.opened
    if each.times is none { continue }
    if open > 0 { open -= 1 } else { unopened += 1 }
  }

  if open == 0 { signs[0].opened += 1 + unopened }
  signs[signs.size - 1].times = times
}

// True of jumps such as "D.S. al Coda", which aren't followed.
pub fn names_jump(line: Str) -> Bool {
  ["D.C.", "D.S."].any(mark => line.contains(mark))
    or ["da capo", "dal segno", "to coda", "al coda"].any(mark => line.lower_ascii().contains(mark))
}

pub fn mentions_repeat(line: Str) -> Bool {
  take_count(line) is not none or line.lower_ascii().contains("repeat")
}

test "a count, however it's written" {
  expect take_count(each("x3", "3X", "(×3)", "x 3", "Repeat 3 times", "[play 3x]")) == (3, "")
}

expect take_count("x12 then the chorus") == (12, "then the chorus")
expect take_count(each("x32010", "x02", "x0", "let ring", "")) is none

expect parse_row("  |1,2.----|3.__  x3") == [
  (3, :ending(Ending { first: 1, last: 2 })),
  (12, :ending(Ending { first: 3, last: 3 })),
  (18, :count(3)),
]

expect parse_row(each("1. Slowly", "1 + 2 +", "-----")) is none
