// Reads the words that direct a stave's repeats, and gives each count and ending to its bar.
import ./bar_lines { Grid }
import ./captions { Caption }
import ./counts { take_count }
import ./ordinals
import ./repeats { Ending, Signs, Times }
import ./source { Line }

pub type Direction = count(Times) | ending(Ending)

// Reads a line that holds only counts and endings, and gives the column of each.
pub fn parse_row(line: Str) -> List<(Int, Direction)>? {
  if take_count(line) is some((times, "")) {
    return [(line.size - line.trim_start().size, :count(times))]
  }

  chars = line.char_list()
  unruled = line.replace("--", "  ").replace("_", " ").replace("|", " ").replace("[", " ")
  var row = List<(Int, Direction)>(), follows_ordinal = false
  for word in source.placed_words(unruled.lower_ascii()) {
    if word.text == "-" { continue }

    text = word.text.trim_suffix("-")
    if take_count(word.text) is some((times, _)) {
      row.push((word.column, :count(times)))
    } else if not (follows_ordinal and text is "time" | "ending") {
      is_bracketed = chars.get(word.column - 1) == '['
      row.push((word.column, :ending(try parse_ending(text, is_bracketed))))
    }

    follows_ordinal = ordinals.from_digit(text) is not none
  }

  if row.is_empty() { none } else { row }
}

// Reads "1.", "1,2.", "1st", or the digit of "[1".
fn parse_ending(word: Str, is_bracketed: Bool) -> Ending? {
  if ordinals.from_digit(word) is not none or (is_bracketed and word.size == 1) {
    pass = try Times.of(try word[0].to_digit(10))
    return Ending { first: pass, last: pass }
  }

  var passes = List<Times>()
  for number in (try word.strip_suffix(".")).split_in(ascii_set(",-")) {
    passes.push(try Times.of(try number.trim_suffix(".").parse_digits(10)))
  }

  Ending { first: try passes.min(), last: try passes.max() }
}

const ending_signs = ascii_set("[dDtT")

// True of a row with an ending such as "[1" or "1st".
pub fn has_undotted_ending(line: Str) -> Bool {
  line.find_in(ending_signs) is not none
    and parse_row(line) is some(row)
    and row.any(((_, direction)) => direction is :ending(_))
}

data Count { line: Int, bar: Size, times: Times }

// Gathers what a stave's bar lines, captions and remarks say about repeats.
pub type Reader { signs: List<Signs>, counts: List<Count> = [] }

pub fn Reader.new(grids: [Grid]) -> Reader {
  Reader {
    signs: grids.map(grid => Signs {
      opened: grid.repeats_opened,
      times: if grid.closes_repeat { 2 } else { none },
    }),
  }
}

// Returns false if the line isn't a row of endings and counts.
pub fn Reader.add_row(edit self, caption: Caption, grids: [Grid]) -> Bool {
  row = parse_row(caption.line.text) else return false
  placed =
    row.map(((column, direction)) => (bar_lines.locate(grids, column + caption.shift).0, direction))

  // Several numbers over one bar count its beats.
  numbered = placed.filter(((_, direction)) => direction is :ending(_)).map(((bar, _)) => bar)
  if Set.of(numbered).size < numbered.size { return false }

  for (bar, direction) in placed {
    match direction {
      :count(times) => @counts.push(Count { line: caption.line.number, bar, times })
      :ending(ending) => @signs[bar].ending = ending
    }
  }

  true
}

// Returns what's left of the remark without its count.
pub fn Reader.add_remark(edit self, remark: Line) -> Text {
  (times, rest) = take_count(remark.text) else return remark.text
  @counts.push(Count { line: remark.number, bar: @signs.size - 1, times })
  if rest == "[]" { "" } else { rest }
}

// Returns the signs of each bar, and adds the line of any count that a later one overrules to
// `unfollowed`. The same count on another line only says it again.
pub fn Reader.finish(take self, edit unfollowed: Set<Int>) -> List<Signs> {
  Reader { signs: found, counts } = self
  var signs = found, by_closing = Map<Size, List<Count>>()
  for count in counts {
    by_closing.get_or_insert(apply_count(edit signs, count.bar, count.times), []).push(count)
  }

  for closing, rivals in by_closing {
    for at, count in rivals {
      if signs[closing].times != count.times or rivals.get(at + 1)?.line == count.line {
        unfollowed.add(count.line)
      }
    }
  }

  signs
}

// A count belongs to the closing sign that it's just past, or else to the next one. With neither,
// it repeats the whole stave, or from an opening sign that the stave doesn't close. Returns the bar
// that closes its repeat.
fn apply_count(edit signs: List<Signs>, bar: Size, times: Times) -> Size {
  from = if signs[bar].times is none and 0 < bar < signs.size - 1 { bar - 1 } else { bar }
  if signs[from..].find_where(each => each.times is not none) is some(ahead) {
    signs[from + ahead].times = times
    return from + ahead
  }

  var open = 0, unopened = 0
  for each in signs {
    open += each.opened
    if each.times is none { continue }
    if open > 0 { open -= 1 } else { unopened += 1 }
  }

  if open == 0 { signs[0].opened += 1 + unopened }
  signs[signs.size - 1].times = times
  signs.size - 1
}

// True of jumps such as "D.S. al Coda", which aren't followed.
pub fn names_jump(line: Str) -> Bool {
  ["D.C.", "D.S."].any(mark => line.contains(mark))
    or ["da capo", "dal segno", "to coda", "al coda"].any(mark => line.lower_ascii().contains(mark))
}

expect parse_row("  |1,2.----|3.__  x3") == [
  (3, :ending(Ending { first: 1, last: 2 })),
  (12, :ending(Ending { first: 3, last: 3 })),
  (18, :count(3)),
]

expect parse_row(each("1. Slowly", "1 + 2 +", "-----")) is none
