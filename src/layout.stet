// Shares the bars of a stave among the lines of the page, and draws their strings.
import ./song
import ./source
import ./staves
import ./string_line
import ./wrap

// Some of a bar's columns, which are usually all of them.
pub data Piece { bar: Size, from: Size, to: Size }

// Cut off from its neighbors' dashes, a bar such as "|%|" would be taken for text.
pub fn looks_like_tab(bars: [song.Bar], pieces: [Piece]) -> Bool {
  first = bars[pieces[0].bar]
  if pieces[0].to - pieces[0].from < first.grid.width() { return true }

  // Most staves are sure to be read, and trying them all would be slow.
  rows = first.grid.rows
  is_whole = rows.size >= staves.fewest_strings
  if is_whole and first.signs.opened == 0 and rows.all(row => row[0] == '-') { return true }

  var strings = List<string_line.StringLine>()
  for string in 0..rows.size {
    text = "e|" + pieces.map(piece => draw(bars[piece.bar], piece, string)).join("")
    strings.push(string_line.parse(source.Line { number: 0, text }) else return false)
  }

  is_whole or staves.is_excerpt(strings)
}

// One string of a piece, after its opening bar line.
pub fn draw(bar: song.Bar, piece: Piece, string: Size) -> Text {
  row = bar.grid.rows[string]
  var text = if piece.from == 0 { opening(bar) } else { "" }
  text.add(source.text_of(row[piece.from..piece.to]))
  text.add(if piece.to == row.size { closing(bar) } else { string_line.continued })
  text
}

// Fills each line with whole bars. A bar that's too wide for that gets lines of its own.
pub fn lay_out(bars: [song.Bar], room: Int) -> List<List<Piece>> {
  var systems = List<List<Piece>>(), left = 0
  for at, bar in bars {
    whole = Piece { bar: at, from: 0, to: bar.grid.width() }
    size = opening(bar).size + bar.grid.width() + closing(bar).size
    needed = size + overhang(bar)
    if needed > room {
      systems.extend(split(bar, at, room).map(piece => [piece].list()))
      left = 0
      continue
    }

    if needed > left {
      systems.push([])
      left = room
    }

    systems[systems.size - 1].push(whole)
    left = if needed == size { left - size } else { 0 }
  }

  systems
}

fn split(bar: song.Bar, at: Size, room: Int) -> List<Piece> {
  signs = max(opening(bar).size, string_line.continued.size - 1)
    + max(string_line.continued.size, closing(bar).size + overhang(bar))
  is_tidy = List.filled_by(bar.grid.width(), column => bar.grid.is_blank_at(column))
  ends = wrap.split_bar(bar.chords, is_tidy, max(room - signs, 1))
  List.filled_by(ends.size, index => Piece {
    bar: at,
    from: if index == 0 { 0 } else { ends[index - 1] },
    to: ends[index],
  })
}

fn opening(bar: song.Bar) -> Text { ":".repeat(bar.signs.opened) }

fn closing(bar: song.Bar) -> Str {
  if bar.signs.times is none { "|" } else { ":|" }
}

// A count is written after the last bar of a line, so its bar ends the line.
pub fn count_text(bar: song.Bar) -> Text {
  if bar.signs.times is some(times) and times != 2 { " x{times}" } else { "" }
}

// The columns that a bar needs past its bar line. If it needs any, it ends its line.
fn overhang(bar: song.Bar) -> Int {
  last_mark = bar.marks.map(mark => mark.end()).max() else 0
  max(count_text(bar).size, last_mark - bar.grid.width() - closing(bar).size)
}
