// Reads one stave, with its captions and remarks, into bars.
import ./asides
import ./bar { Bar, CaptionWord }
import ./bar_lines { Grid }
import ./captions { Caption, CaptionedStave }
import ./directions
import ./doubts { Doubts }
import ./durations { Mark }
import ./source { Line, Word }
import ./string_line { StringLine }

pub data Contents {
  bars: List<Bar>,       // They have their marks, but are still timed by their spacing.
  remarks: List<Text>,   // One for each string, without any count that's played.
  captions: List<Line>,  // Those that gave the bars their words.
}

// Returns none if the stave has no bars.
pub fn read(captioned: CaptionedStave, edit doubts: Doubts) -> Contents? {
  stave = captioned.stave
  grids = bar_lines.cut(stave, edit doubts.warnings)
  if grids.is_empty() { return none }

  var bars = List<Bar>()
  for grid in grids { bars.push(Bar.estimated(grid, stave, edit doubts.warnings)) }

  var directed = directions.Reader.new(grids), worded = List<Line>()
  for caption in captioned.captions {
    if add_durations(edit bars, grids, caption) or directed.add_row(caption, grids) { continue }

    doubts.check_unread(caption.line, touches_stave: true)
    add_words(edit bars, grids, caption)
    worded.push(caption.line)
  }

  var remarks = List<Text>()
  for at, string in stave.strings {
    check_tab(string, at, grids, edit doubts)
    remarks.push(read_remark(string, edit directed, edit doubts))
  }

  for at, signs in directed.finish(edit doubts.unfollowed) { bars[at].set_signs(signs) }

  Contents { bars, remarks, captions: worded }
}

// Returns false if the line isn't a duration row.
fn add_durations(edit bars: List<Bar>, grids: [Grid], caption: Caption) -> Bool {
  row = durations.parse(caption.line.text) else return false
  var by_bar = Map<Size, List<Mark>>()
  for mark in row.marks {
    (at, column) = bar_lines.locate(grids, mark.column + caption.shift)
    last = grids[at].width() - 1
    by_bar.get_or_insert(at, [])
      .push(Mark { ..mark, column: min(column, last), is_past_bar: column > last })
  }

  if not row.is_certain and not by_bar.any((at, marks) => bars[at].is_timed_by(marks)) {
    return false
  }

  // A second row may carry on from the first, but can't time the same notes again.
  if by_bar.any(
    (at, marks) => bars[at].marks.last() is some(last) and last.column >= marks[0].column
  ) {
    return false
  }

  for at, marks in by_bar { bars[at].add_marks(marks) }
  true
}

fn add_words(edit bars: List<Bar>, grids: [Grid], caption: Caption) {
  for word in source.placed_words(caption.line.text) {
    column = word.column + caption.shift
    (at, _) = bar_lines.locate(grids, column)
    placed = Word { ..word, column: column - grids[at].column }
    bars[at].add_word(CaptionWord {
      line: caption.line.number,
      is_above: caption.is_above,
      word: placed,
    })
  }
}

// Reports what was typed inside a string's tab and can't be followed there. `row` is the string's.
fn check_tab(string: StringLine, row: Size, grids: [Grid], edit doubts: Doubts) {
  number = string.line.number
  if string.hides_repeat { doubts.unfollowed.add(number) }
  if grids.any(grid => asides.has_letter_o(grid.rows[row])) {
    doubts.warn(number, "the letter O isn't read as a fret, so type 0 if that's meant")
  }
}

// Gives the remark's count to `directed`, and returns the rest.
fn read_remark(string: StringLine, edit directed: directions.Reader, edit doubts: Doubts) -> Text {
  number = string.line.number
  rest = Line { number, text: directed.add_remark(Line { number, text: string.remark }) }
  doubts.check_unread(rest, touches_stave: true)
  if string_line.may_be_frets(rest.text) {
    message = "{rest.text} is read as a remark, so it needs a bar line after it if it's tab"
    doubts.warn(number, message)
  }

  rest.text
}
