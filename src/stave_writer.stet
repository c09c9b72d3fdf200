// Draws a stave on the page, with its captions and remarks.
//
// The spacing inside a bar is left as it was typed, since it may be the only record of the rhythm.
import ./bar { Bar }
import ./declarations
import ./directions
import ./durations
import ./layout { Piece }
import ./page { Page, meaning_of }
import ./pitch
import ./setup { Setup }
import ./song { StaveOfBars }
import ./source { Word }
import ./string_line { continued }
import ./tuning { Tuning }

// Leaves the octaves out, unless the names alone would be read as other strings.
fn labels_for(strings: Tuning, declared: Tuning?) -> List<Text> {
  var names = strings.pitches.map(open => pitch.class_name(open, strings.uses_flats))
  if strings.first_string == 1 and names[0].starts_with("E") { names[0] = names[0].lower_ascii() }

  read_back =
    tuning.for_labels(names.filter_map(name => pitch.read_name(name.char_list())?.0), declared)
  half = names.size / 2
  may_be_two_staves = half >= 3
    and names[..half] == names[half..]
    and names.size != (declared else tuning.guitar).pitches.size
  if read_back?.tuning != strings or read_back?.is_upside_down == true or may_be_two_staves {
    names = strings.pitches.map(open => pitch.full_name(open, strings.uses_flats))
  }

  widest = names.map(name => name.size).max() else panic("a stave has strings")
  names.map(name => name.pad_end(widest))
}

pub fn write(edit page: Page, stave: StaveOfBars, bars: [Bar]) {
  page.declare(bars[0].setup)
  labels = labels_for(bars[0].tuning, page.declared.tuning)
  room = page.width - labels[0].size
  var opener = "|", systems = layout.lay_out(bars, room - 1)
  if not systems.all(pieces => layout.looks_like_tab(bars, pieces)) {
    opener = string_line.sure_opener
    systems = layout.lay_out(bars, room - opener.size)
  }

  for at, pieces in systems {
    if at > 0 { page.add("") }
    remarks = if at + 1 == systems.size { stave.remarks[..] } else { [] }
    add_system(edit page, bars, pieces, labels, opener, remarks, may_retune: stave.retunes)
  }
}

// All that's written over and under one system, at the columns of the page.
type Captions {
  above: Map<Int, List<Word>> = Map(),  // By the line that they came from.
  below: Map<Int, List<Word>> = Map(),
  endings: List<Word> = [],
  durations: List<Word> = [],
  bar_lines: List<Int> = [],  // The one before each bar.
}

// A row such as "E E E E" may be read as durations once the "Am" after it has been wrapped away.
fn Captions.could_time(self, bars: [Bar], text: Str) -> Bool {
  row = durations.parse(text) else return false
  row.marks
    .group_by(mark => max(@bar_lines.partition_point(column => column <= mark.column) - 1, 0))
    .any((at, marks) => bars[at].could_be_timed_by(marks))
}

// `start` is the column of the page at which the piece's cells begin.
fn Captions.add(edit self, bar: Bar, piece: Piece, start: Int) {
  @bar_lines.push(start - bar.signs.opened - 1)
  shift = start - piece.from
  for mark in bar.marks {
    if piece.from <= mark.column < piece.to {
      @durations.push(Word { column: mark.column + shift, text: mark.text })
    }
  }

  for placed in bar.words {
    if not (piece.from <= placed.word.column.clamp(0, bar.grid.width() - 1) < piece.to) { continue }

    edit rows = if placed.is_above { @above } else { @below }
    rows.get_or_insert(placed.line, [])
      .push(Word { ..placed.word, column: placed.word.column + shift })
  }

  if piece.from == 0 and bar.signs.ending is some(ending) {
    text = if ending.first == ending.last {
      "{ending.first}."
    } else {
      "{ending.first}-{ending.last}."
    }

    @endings.push(Word { column: start, text })
  }
}

// Puts each word in its column, or as soon after the word before as `gap` allows.
fn row_text(lead: Str, words: [Word], gap: Int) -> Text {
  var text = Text(lead), column = lead.size
  for word in words {
    spaces = max(word.column - column, if text.is_empty() { 0 } else { gap })
    text.add(" ".repeat(spaces) + word.text)
    column += spaces + word.text.char_count()
  }

  text
}

fn add_captions(edit page: Page, rows: Map<Int, List<Word>>, could_time: fn(Str) -> Bool) {
  for line in rows.keys().sorted() {
    text = row_text("", rows[line], gap: 1)

    // A row that runs off the page gives up its last gaps, and then continues on another line.
    var chars = text.char_list()
    for at in reverse 1..chars.size {
      if chars.size > page.width and chars[at] == ' ' and chars[at - 1] == ' ' {
        _ = chars.remove(at)
      }
    }

    drawn = source.text_of(chars)
    page.add_wrapped(drawn, if could_time(drawn) { :plain } else { :chord_names })
  }
}

// Beside a string, a count that's still in a remark would be played, a capo or a time signature
// would apply to the stave, and what followed a count that was taken out might be read as tab.
fn can_stay_beside(remark: Str, wanted: Setup, may_retune: Bool) -> Bool {
  directions.take_count(remark) is none
    and string_line.parse(source.Line { number: 0, text: "e|-| {remark}" })?.remark == remark
    and declarations.in_line(remark).all(declaration => match declaration {
      :tuning(_) => may_retune
      :capo(fret) => fret == wanted.capo
      :meter(meter) => meter == wanted.meter
      :unclear(_) | :rivaled(_) => true
    })
}

fn resumer(bar: Bar, piece: Piece) -> Str {
  may_be_lyric = piece.to < bar.grid.width()
    and bar.grid.rows.any(row => string_line.is_lyric(row[piece.from..piece.to]))
  if may_be_lyric { string_line.sure_resumer } else { continued }
}

fn add_system(
  edit page: Page,
  bars: [Bar],
  pieces: [Piece],
  labels: [Text],
  opener: Str,
  remarks: [Text],
  may_retune: Bool,
) {
  proved require layout.keep_chords_whole(bars, pieces)

  // A piece of a bar is marked as tab by its dots.
  is_whole = pieces[0].to == bars[pieces[0].bar].grid.width()
  lead = if pieces[0].from > 0 {
    resumer(bars[pieces[0].bar], pieces[0])
  } else if is_whole {
    opener
  } else {
    "|"
  }

  var strings = List<Text>()
  for at, label in labels {
    strings.push(label + lead + source.text_of(layout.draw(bars, pieces, at)))
  }

  var around = Captions {}, column = labels[0].size + lead.size
  for piece in pieces {
    bar = bars[piece.bar]
    around.add(bar, piece, column + if piece.from == 0 { bar.signs.opened } else { 0 })
    column += layout.size_of(bar)  // Only whole bars share a line.
  }

  last = pieces[pieces.size - 1]
  count = if last.to == bars[last.bar].grid.width() {
    layout.count_text(bars[last.bar])
  } else {
    ""
  }

  strings[0].add(count)

  var displaced = List<Text>()
  for at, remark in remarks {
    if remark.is_empty() { continue }

    // A % that's been written out may have fewer strings than its stave.
    fits = strings.get(at) is some(string)
      and string.char_count() + 1 + remark.char_count() <= page.width

    // A count before a remark can change what it declares.
    is_read_alike = at > 0
      or count.is_empty()
      or declarations.in_line("{count} {remark}".trim()) == declarations.in_line(remark)
    if fits and is_read_alike and can_stay_beside(remark, bars[0].setup, may_retune) {
      strings[at].add(" {remark}")
      page.notice(remark)
    } else {
      displaced.push(remark)
    }
  }

  shown = bars[pieces[0].bar..last.bar + 1]
  add_captions(edit page, around.above, text => around.could_time(shown, text))
  page.declare_capo_and_meter(bars[0].setup)  // A scrap of a caption may have changed them.
  if not around.endings.is_empty() { page.add(row_text("", around.endings, gap: 1)) }
  if not around.durations.is_empty() {
    page.add(row_text(durations.label, around.durations, gap: 0))
  }

  page.add_strings(strings, bars[0].setup)
  add_captions(edit page, around.below, text => around.could_time(shown, text))
  for remark in displaced {
    page.add_wrapped(remark, if may_retune { meaning_of(remark) } else { :plain })
  }
}
