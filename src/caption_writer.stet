// Writes the captions, endings and durations that go over and under one system of a stave.
//
// In each function, `bars` are the whole stave's.
import ./bar { Bar }
import ./durations
import ./layout { Piece }
import ./page { Page }
import ./source { Word }

// The words are at the columns of the page.
pub type Captions {
  first_bar: Size,                      // The system's, among the bars of its stave.
  above: Map<Int, List<Word>> = Map(),  // By the line that they came from.
  below: Map<Int, List<Word>> = Map(),
  endings: List<Word> = [],
  durations: List<Word> = [],
  bar_lines: List<Int> = [],  // The one before each bar.
}

// `indent` is the columns that a string's label and opening bar line take.
pub fn Captions.new(bars: [Bar], pieces: [Piece], indent: Int) -> Captions {
  var around = Captions { first_bar: pieces[0].bar }, column = indent
  for piece in pieces {
    bar = bars[piece.bar]
    around.add(bar, piece, column + if piece.from == 0 { bar.signs.opened } else { 0 })
    column += layout.size_of(bar)  // Only whole bars share a line.
  }

  around
}

// `start` is the column of the page at which the piece's cells begin.
fn Captions.add(edit self, bar: Bar, piece: Piece, start: Int) {
  @bar_lines.push(start - bar.signs.opened - 1)
  shift = start - piece.from
  for mark in bar.marks {
    if piece.from <= mark.column < piece.to {
      @durations.push(Word { column: mark.column + shift, text: mark.text })
    }
  }

  for placed in bar.words {
    if not (piece.from <= placed.word.column.clamp(0, bar.grid.width() - 1) < piece.to) { continue }

    edit rows = if placed.is_above { @above } else { @below }
    rows.get_or_insert(placed.line, [])
      .push(Word { ..placed.word, column: placed.word.column + shift })
  }

  if piece.from == 0 and bar.signs.ending is some(ending) {
    text = if ending.first == ending.last {
      "{ending.first}."
    } else {
      "{ending.first}-{ending.last}."
    }

    @endings.push(Word { column: start, text })
  }
}

pub fn Captions.write_above(self, edit page: Page, bars: [Bar]) {
  @write_rows(edit page, bars, @above)
  page.declare_capo_and_meter(bars[0].setup)  // A scrap of a caption may have changed them.
  if not @endings.is_empty() { page.add(row_text("", @endings, gap: 1)) }
  if not @durations.is_empty() { page.add(row_text(durations.label, @durations, gap: 0)) }
}

pub fn Captions.write_below(self, edit page: Page, bars: [Bar]) {
  @write_rows(edit page, bars, @below)
}

fn Captions.write_rows(self, edit page: Page, bars: [Bar], rows: Map<Int, List<Word>>) {
  for line in rows.keys().sorted() {
    text = row_text("", rows[line], gap: 1)

    // A row that runs off the page gives up its last gaps, and then continues on another line.
    var chars = text.char_list()
    for at in reverse 1..chars.size {
      if chars.size > page.width and chars[at] == ' ' and chars[at - 1] == ' ' {
        _ = chars.remove(at)
      }
    }

    drawn = source.text_of(chars)
    page.add_wrapped(drawn, if @could_time(bars, drawn) { :plain } else { :chord_names })
  }
}

// A row such as "E E E E" may be read as durations once the "Am" after it has been wrapped away.
fn Captions.could_time(self, bars: [Bar], text: Str) -> Bool {
  row = durations.parse(text) else return false
  row.marks
    .group_by(mark => max(@bar_lines.partition_point(column => column <= mark.column) - 1, 0))
    .any((at, marks) => bars[@first_bar + at].could_be_timed_by(marks))
}

// Puts each word in its column, or as soon after the word before as `gap` allows.
fn row_text(lead: Str, words: [Word], gap: Int) -> Text {
  var text = Text(lead), column = lead.size
  for word in words {
    spaces = max(word.column - column, if text.is_empty() { 0 } else { gap })
    text.add(" ".repeat(spaces) + word.text)
    column += spaces + word.text.char_count()
  }

  text
}
