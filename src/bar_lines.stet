// Cuts a stave into bars, and lines up strings that were typed unevenly.
import ./source { Warning }
import ./staves { TypedStave }
import ./string_line { StringLine }

// One bar as it's drawn, without its bar lines.
pub data Grid {
  rows: List<List<Char>>,  // One for each string, all of the same width.
  lines: List<Int>,        // The line of the file that each row came from.
  column: Int,             // Where the bar starts on its top line.
  repeats_opened: Int = 0,
  closes_repeat: Bool = false,
}

pub fn Grid.width(self) -> Size { @rows[0].size }
pub fn Grid.is_blank_at(self, column: Int) -> Bool { @rows.all(row => row[column] == '-') }

// Finds the bar that a column of the stave is in, and its column in that bar. A bar line counts as
// part of the bar that it opens.
pub fn locate(grids: [Grid], column: Int) -> (Size, Size) {
  require not grids.is_empty()

  at = max(grids.partition_point(grid => grid.column - grid.repeats_opened - 1 <= column) - 1, 0)
  (at, max(column - grids[at].column, 0))
}

// One string's share of a bar. All of the positions are columns of its line.
data Segment {
  cells: List<Char>,
  start: Int,
  opener: Int,  // The bar line before it.
  closer: Int,  // The bar line after it.
  repeats_opened: Int = 0,
  closes_repeat: Bool = false,
}

fn Segment.end(self) -> Int { @start + @cells.size }

pub fn cut(stave: TypedStave, edit warnings: List<Warning>) -> List<Grid> {
  strings = with_plain_repeat_signs(stave.strings)
  var segments = strings.map(segments_of)
  model = copy segments[model_string(segments)]
  for at, string in strings {
    if segments[at].size != model.size {
      segments[at] = cut_like(string, model)
      message = "this string's bar lines differ from the others', so it's cut where they are"
      warnings.push(Warning { line: string.line.number, message })
    }
  }

  lines = strings.map(string => string.line.number)
  var grids = List<Grid>()
  for at in 0..model.size {
    across = segments.map(string => string[at])
    grid = line_up(across, lines)
    is_left_open = at + 1 == model.size and strings.all(string => string.body.last() != '|')
    if is_ragged(across) and not is_left_open {
      message =
        "the strings differ in length in this stave's bar {grids.size + 1}, so check its chords"
      warnings.push(Warning { line: lines[0], message })
    }

    if not is_stub(grid) { grids.push(grid) }
  }

  erase_false_dots(edit grids, strings)
  grids.retain(grid => not is_stub(grid))
  grids
}

// The dots of a repeat sign are also typed as these, but one alone may be a footnote's mark.
// Erasing one may leave a star or a full stop beside a dash, so those come last.
const other_dots: List<Char> = ['o', '•', '*', '.']

fn with_plain_repeat_signs(strings: [StringLine]) -> List<StringLine> {
  var plain = strings.list()
  for mark in other_dots {
    for dot in repeat_dots(strings, mark) { plain[dot.string].body[dot.at] = ':' }
  }

  plain
}

// Some marks only come to touch a bar line once the strings are lined up and the last bar is
// closed. In the tidy copy they'd be read as a repeat sign.
fn erase_false_dots(edit grids: List<Grid>, strings: [StringLine]) {
  for edit grid in grids {
    for edit row in grid.rows {
      if row.first() == ':' { row[0] = '-' }
      if row.last() == ':' { row[row.size - 1] = '-' }
    }
  }

  for mark in other_dots {
    if not strings.any(string => string.body.has(mark)) { continue }

    drawn = List.filled_by(strings.size, at => StringLine {
      ..strings[at],
      body: grids.flat_map(grid => ['|'] + grid.rows[at]) + ['|'],
    })

    for dot in repeat_dots(drawn, mark) {
      edit row = grids[dot.bar].rows[dot.string]
      row[if dot.is_closing { row.size - 1 } else { 0 }] = '-'
    }
  }
}

// For a bar that's redrawn or moved, where such a mark could make a repeat sign with another.
pub fn Grid.erase_lone_dots(edit self) {
  for edit row in @rows {
    if row[..] is [mark, '-', ..] and other_dots.has(mark) { row[0] = '-' }
    if row[..] is [.., '-', mark] and other_dots.has(mark) { row[row.size - 1] = '-' }
  }
}

// A mark that touches a bar line, at a place in its string's body.
data Dot { string: Size, at: Size, bar: Int, is_closing: Bool }

// Finds where the mark is part of a repeat sign.
fn repeat_dots(strings: [StringLine], mark: Char) -> List<Dot> {
  if strings.count(string => string.body.has(mark)) < 2 { return [] }

  var touching = List<Dot>(), bar_counts = Set<Int>()
  for string, line in strings {
    var bar = -1
    for at, char in line.body {
      follows_bar_line = line.body.get(at - 1) == '|'
      if char != '|' and (at == 0 or follows_bar_line) { bar += 1 }

      is_closing = line.body.get(at + 1) == '|'
      if char == mark and (is_closing or follows_bar_line) {
        touching.push(Dot { string, at, bar, is_closing })
      }
    }

    bar_counts.add(bar)
  }

  // As in `cut`, bar lines are matched by their columns if the strings don't have as many.
  var sharing = Map<(Int, Bool), Int>()
  places = touching.map(
    dot => (
      if bar_counts.size == 1 { dot.bar } else { strings[dot.string].start + dot.at },
      dot.is_closing,
    )
  )
  for place in places { sharing.increment(place) }

  var dots = List<Dot>()
  for index, dot in touching {
    inner = strings[dot.string].body.get(if dot.is_closing { dot.at - 1 } else { dot.at + 1 })
    is_sign = match mark {
      '.' => inner == '-'
      '*' => inner is none | some('-' | '|' | ':') or sharing[places[index]] > 1
      else => true
    }

    if is_sign { dots.push(dot) }
  }

  if dots.any(dot => dot.string != dots[0].string) { dots } else { [] }
}

fn segments_of(string: StringLine) -> List<Segment> {
  var segments = List<Segment>(), start = string.start, opener = string.start - 1
  for typed in string.body.split_where(char => char == '|') {
    closer = start + typed.size
    if typed.find_where(char => char != ':') is some(first) {
      last = typed.find_last_where(char => char != ':') else panic("there's a first")
      segments.push(Segment {
        cells: typed[first..last + 1],
        start: start + first,
        opener,
        closer,
        repeats_opened: first,
        closes_repeat: last + 1 < typed.size,
      })

      opener = closer
    }

    start = closer + 1
  }

  segments
}

// Bar lines get left out more often than added, so this trusts the most that two strings agree on.
fn model_string(segments: [List<Segment>]) -> Int {
  counts = segments.map(string => string.size)
  counts.find_max_by(count => (count > 0, counts.count(other => other == count) > 1, count))
    else panic("a stave has strings")
}

// Ignores the string's own bar lines. A note that's typed over a bar line stays in the first bar.
fn cut_like(string: StringLine, model: [Segment]) -> List<Segment> {
  cells = List.filled(string.start, '-')
    + string.body.map(char => if char is '|' | ':' { '-' } else { char })
  var segments = List<Segment>(), at = 0
  for index, like in model {
    while at < like.start and cells.get(at) is none | some('-') { at += 1 }
    start = at
    at = if index + 1 == model.size { max(at, cells.size) } else { max(at, like.end()) }
    while cells.get(at) is some(char) and char != '-' { at += 1 }

    var own = cells[min(start, cells.size)..min(at, cells.size)].list()
    while own.last() == '-' { _ = own.pop() }
    segments.push(Segment {
      cells: own,
      start,
      opener: like.opener,
      closer: max(like.closer, start + own.size),
    })
  }

  segments
}

// Strings that end together were lined up by eye. Any others are lined up by where the bar starts.
fn shifts(across: [Segment]) -> List<Int> {
  ends_together = across.all(segment => segment.closer == across[0].closer)
  across.map(segment => if ends_together { 0 } else { across[0].opener - segment.opener })
}

fn is_ragged(across: [Segment]) -> Bool {
  var ends = Set<Int>()
  for at, shift in shifts(across) {
    if across[at].cells.any(char => char.is_digit()) { ends.add(across[at].closer + shift) }
  }

  ends.size > 1
}

fn line_up(across: [Segment], lines: [Int]) -> Grid {
  var left = Int.max_value(), right = Int.min_value(), inner_left = Int.min_value(), dots = 0
  moves = shifts(across)
  for at, segment in across {
    left = min(left, segment.start + moves[at])
    right = max(right, segment.closer + moves[at])
    if segment.repeats_opened > 0 { inner_left = max(inner_left, segment.start + moves[at]) }
    if segment.closes_repeat { dots = max(dots, segment.closer - segment.end()) }
  }

  var rows = List<List<Char>>()
  for at, segment in across {
    var row = List.filled(segment.start + moves[at] - left, '-') + segment.cells
    row.grow_to(right - left, '-')
    rows.push(row)
  }

  // The column of a repeat sign's dots takes no time, unless a note was typed in it.
  var from = 0, to = right - left
  while left + from < inner_left and from < to - 1 and rows.all(row => row[from] == '-') {
    from += 1
  }

  while left + to > right - dots and from < to - 1 and rows.all(row => row[to - 1] == '-') {
    to -= 1
  }

  Grid {
    rows: rows.map(row => row[from..to].list()),
    lines,
    column: left + from,
    repeats_opened: across.map(segment => segment.repeats_opened).max() else 0,
    closes_repeat: dots > 0,
  }
}

// As in "e-|" or "|-|", where the dashes only decorate a bar line.
fn is_stub(grid: Grid) -> Bool {
  grid.is_short_and_blank() and grid.repeats_opened == 0 and not grid.closes_repeat
}

// Of an empty bar with no repeat sign, in columns.
pub const shortest_blank = 3

pub fn Grid.is_short_and_blank(self) -> Bool {
  @width() < shortest_blank and every column in 0..@width() { @is_blank_at(column) }
}
