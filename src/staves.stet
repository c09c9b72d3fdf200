// Finds the staves among a file's lyrics and comments.
import ./chord_charts
import ./cues
import ./declarations
import ./directions
import ./double_spacing
import ./pitch { NoteName }
import ./setup { Setup }
import ./source { Line, Warning }
import ./string_line { StringLine }
import ./tuning { Labeled, Tuning }

// A stave as the lines of the file, before it's cut into bars.
pub data TypedStave {
  strings: List<StringLine>,  // From the thinnest string.
  tuning: Tuning,
  setup: Setup,
}

pub type Block =
  | text(Line)
  | stray(Line)  // It looks like tab, but belongs to no stave.
  | stave(TypedStave)

pub data Found {
  blocks: List<Block>,
  setups: List<(Int, Setup)>,  // Each setup in turn, with the line that it holds from.
}

// `defaults` holds until the file declares something else.
pub fn find(lines: [Line], defaults: Setup, edit warnings: List<Warning>) -> Found {
  var blocks = List<Block>(), setups = List<(Int, Setup)>(), current = defaults, at = 0
  while at < lines.size {
    if setups.last()?.1 != current { setups.push((lines[at].number, current)) }

    run = leading_strings(lines[at..])
    if run.is_empty() {
      if chord_charts.is_shape(lines[at].text) {
        add_shape(edit blocks, lines[at], edit warnings)
      } else {
        add_text(edit blocks, lines[at], edit current, edit warnings)
      }

      at += 1
      continue
    }

    for group in split_run(run, (current.tuning else tuning.guitar).pitches.size) {
      if group.size == 1
          and double_spacing.read(lines[at..], current.tuning) is some(strings)
          and identify(strings, current.tuning) is not none {
        message = "these {strings.size} strings are read as one double-spaced stave"
        warnings.push(Warning { line: lines[at].number, message })
        add_group(edit blocks, strings, edit current, edit warnings)
        at += double_spacing.line_count(strings.size)
      } else if chord_charts.is_chart(group) {
        for shape in group { add_shape(edit blocks, shape.line, edit warnings) }
        at += group.size
      } else {
        add_group(edit blocks, group, edit current, edit warnings)
        at += group.size
      }
    }
  }

  Found { blocks, setups }
}

// For each stave among the lines, gives the places of its strings, from 0.
pub fn lines_of_staves(texts: [Text], declared: Setup) -> List<List<Int>> {
  var ignored = List<Warning>()
  lines = List.filled_by(texts.size, at => Line { number: at, text: texts[at] })
  find(lines, declared, edit ignored).blocks.filter_map(block => {
    :stave(stave) = block else return none
    stave.strings.map(string => string.line.number)
  })
}

fn leading_strings(lines: [Line]) -> List<StringLine> {
  var run = List<StringLine>()
  for at, line in lines {
    string = string_line.parse(line) else break
    if directions.has_undotted_ending(line.text) or cues.is_bracketed_heading(line.text) {
      next = if lines.get(at + 1) is some(other) { string_line.parse(other) } else { none }
      if not lines_up(string, run.last()) and not lines_up(string, next) { break }
    }

    run.push(string)
  }

  run
}

// "[1-----", "2nd|-----|" and "|-----| 2nd time" read as endings, and "[h5]" as a heading, but
// they're strings beside others that are drawn the same way.
fn lines_up(string: StringLine, neighbor: StringLine?) -> Bool {
  other = neighbor else return false
  are_bracketed = [string, other].all(each => each.line.text.trim_start().starts_with("["))
  is_remarked = not string.has_digit() and other.label is none
  string.start == other.start and (string.number is not none or are_bracketed or is_remarked)
}

fn add_text(
  edit blocks: List<Block>,
  line: Line,
  edit current: Setup,
  edit warnings: List<Warning>,
) {
  declare(edit current, line, edit warnings)
  if string_line.holds_frets(line.text) {
    warnings.push(stray_warning(line.number))
    blocks.push(:stray(line))
  } else {
    blocks.push(:text(line))
  }
}

// Shapes that touch are one chart, and share a warning.
fn add_shape(edit blocks: List<Block>, line: Line, edit warnings: List<Warning>) {
  if not (blocks.last() is some(:text(last)) and chord_charts.is_shape(last.text)) {
    message = "this is read as a chord chart, so it gives no notes"
    warnings.push(Warning { line: line.number, message })
  }

  blocks.push(:text(line))
}

fn stray_warning(line: Int) -> Warning {
  Warning { line, message: "this looks like tab, but isn't a stave that can be read" }
}

fn declare(edit current: Setup, line: Line, edit warnings: List<Warning>) {
  for declaration in declarations.in_line(line.text) {
    current.apply(declaration)
    message = match declaration {
      :unclear(topic) => "this doesn't clearly declare a {topic}, so the {topic} is unchanged"
      :rivaled(named) => "this doesn't clearly declare a tuning, so it's read as {named.text()}"
      else => continue
    }

    warnings.push(Warning { line: line.number, message })
  }
}

// Takes lines that look like the strings of one stave.
fn add_group(
  edit blocks: List<Block>,
  group: [StringLine],
  edit current: Setup,
  edit warnings: List<Warning>,
) {
  line = group[0].line.number
  labeled = identify(group, current.tuning) else {
    is_stray = group.any(string => string.has_digit() and string.is_ruled())
      or (group.size > 1 and group.any(string => string.may_be_tab()))
    if is_stray { warnings.push(stray_warning(line)) }

    for string in group {
      declare(edit current, string.line, edit warnings)
      blocks.push(if is_stray { :stray(string.line) } else { :text(string.line) })
    }

    return
  }

  read_under = current.tuning  // A tuning in a remark only holds from the next stave.
  for string in group {
    declare(edit current, Line { number: string.line.number, text: string.remark }, edit warnings)
  }

  if doubt(group, labeled, current.tuning) is some(reason) {
    warnings.push(Warning { line, message: "{reason}, so this is read as {labeled.tuning.text()}" })
  }

  strings = if labeled.is_upside_down { group.reversed() } else { group.list() }
  blocks.push(:stave(TypedStave {
    strings,
    tuning: labeled.tuning,
    setup: Setup { ..current, tuning: read_under },
  }))
}

// Parts staves from each other, and from any ruled lines or tags that touch them.
fn split_run(run: [StringLine], string_count: Int) -> List<[StringLine]> {
  // A chart and its ruled lines may happen to be as many as a stave's strings.
  is_chart =
    chord_charts.is_chart(run.filter(string => string.label is not none or string.body.has('|')))
  if run.size == string_count and not is_chart { return [run] }

  var groups = List<[StringLine]>()
  for alike in run.chunks_by(
    string => (string.label is none, string.opens_with_bar(), string.is_tag())
  ) {
    for group in alike.chunks(stave_size(alike, string_count)) { groups.push(group) }
  }

  groups
}

fn stave_size(lines: [StringLine], string_count: Int) -> Int {
  labels = lines.filter_map(string => string.label)
  period = tuning.period_of(labels, shortest: 3)
  if period is some(size) and string_count % size != 0 { return size }

  if lines.size % string_count == 0 { string_count } else { period else lines.size }
}

// Of a whole stave. Fewer make a partial one.
pub const fewest_strings = 4

// Returns none if the lines aren't a stave.
fn identify(group: [StringLine], declared: Tuning?) -> Labeled? {
  if not group.any(string => string.is_ruled()) { return none }
  if group.size < fewest_strings and not is_partial_stave(group) { return none }

  numbers = group.filter_map(string => string.number)
  counts_up =
    counts_from(numbers, if group.size >= 3 { numbers.first() else 1 } else { 1 }, group.size)
  is_upside_down = group.size >= fewest_strings and counts_from(numbers.reversed(), 1, group.size)

  labels = group.filter_map(string => string.label)
  if labels.size == group.size {
    // Octaves never count up, but may count down if the thinnest string is on top.
    if group.size > 1 and (counts_up or is_upside_down) {
      named = tuning.for_labels(labels.map(label => NoteName { ..label, octave: none }), declared)
      if counts_up or named?.is_upside_down == true { return named }
    }

    return tuning.for_labels(labels, declared)
  }

  if declared is some(named) and named.pitches.size == group.size {
    return Labeled { tuning: named, is_upside_down }
  }

  Labeled { tuning: try tuning.standard(group.size), is_upside_down }
}

fn counts_from(numbers: [Int], first: Int, count: Size) -> Bool {
  numbers.list() == List.filled_by(count, at => first + at)
}

// A few lines have to look more like tab than a whole stave does, as "A5-----" and "E |  |" are
// chords, and "B|o--o--|" is a drum.
pub fn is_partial_stave(group: [StringLine]) -> Bool {
  if group.all(string => string.is_marked_as_tab()) { return true }

  has_bar = group.any(string => string.is_continued or string.body.has('|'))
  has_fret = group.any(string => string.has_digit())
  if has_fret { return has_bar or group.size > 1 }

  has_bar
    and not group.any(string => string.body.has('o'))
    and group.any(
      string => string.line.text.has('-') or string.body.any(char => char is not '-' | '|')
    )
}

fn doubt(group: [StringLine], labeled: Labeled, declared: Tuning?) -> Str? {
  if labeled.is_in_conflict { return "the labels differ from the declared tuning" }
  if labeled.is_odd { return "the labels aren't those of a usual tuning" }

  label_count = group.count(string => string.label is not none)
  is_usual_size = group.size == (declared else tuning.guitar).pitches.size
  if label_count < group.size and (label_count > 0 or not is_usual_size) {
    return "not every string has a label"
  }

  none
}
