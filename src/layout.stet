// Shares the bars of a stave among the lines of the page, and draws their strings.
import ./bar { Bar }
import ./source
import ./staves
import ./string_line { continued }
import ./wrap

// Some of a bar's columns, which are usually all of them.
pub data Piece { bar: Size, from: Size, to: Size }

// No piece starts or ends between the notes of a chord, or inside a fret.
pub spec fn keep_chords_whole(bars: [Bar], pieces: [Piece]) -> Bool {
  every piece in pieces { bars.get(piece.bar) is some(bar) and is_clean(bar, piece) }
}

spec fn width_of(bar: Bar) -> Int { bar.grid.rows.first()?.size else 0 }

spec fn is_clean(bar: Bar, piece: Piece) -> Bool {
  piece.from < piece.to <= width_of(bar) and can_break(bar, piece.from) and can_break(bar, piece.to)
}

spec fn can_break(bar: Bar, cut: Int) -> Bool {
  cut == 0 or cut == width_of(bar) or every chord in bar.chords { wrap.keeps_whole(chord, cut) }
}

// The bar and the column that come after the first `count` pieces.
spec fn place_after(bars: [Bar], pieces: [Piece], count: Int) -> (Int, Int) {
  last = pieces.get(count - 1) else return (0, 0)
  if bars.get(last.bar) is some(bar) and last.to < width_of(bar) {
    (last.bar, last.to)
  } else {
    (last.bar + 1, 0)
  }
}

// The pieces have each column of the first `bar_count` bars just once, and in order.
spec fn cover(bars: [Bar], pieces: [Piece], bar_count: Int) -> Bool {
  (every at, piece in pieces { place_after(bars, pieces, at) == (piece.bar, piece.from) })
    and place_after(bars, pieces, pieces.size) == (bar_count, 0)
}

// Fills each line with whole bars. A bar that's too wide for that gets lines of its own.
pub fn lay_out(bars: [Bar], room: Int) -> List<List<Piece>> {
  claim cover(bars, result.flat_map(pieces => pieces), bars.size)
  claim every pieces in result { keep_chords_whole(bars, pieces) }

  all = cut_up(bars, room)
  var systems = List<List<Piece>>(), line = List<Piece>(), left = room
  for at, piece in all {
    invariant systems.flat_map(pieces => pieces) + line == all[..at]

    bar = bars[piece.bar]
    if not line.is_empty() and not fits(bar, left) {
      systems.push(replace(edit line, []))
      left = room
    }

    line.push(piece)
    is_whole = piece.to - piece.from == bar.grid.width()
    left = if is_whole and overhang(bar) == 0 { left - size_of(bar) } else { 0 }
  }

  if not line.is_empty() { systems.push(line) }
  systems
}

fn cut_up(bars: [Bar], room: Int) -> List<Piece> {
  claim cover(bars, result, bars.size) and keep_chords_whole(bars, result)

  var pieces = List<Piece>()
  for at, bar in bars { pieces.append(split(bar, at, room)) }

  pieces
}

fn fits(bar: Bar, room: Int) -> Bool {
  size_of(bar) <= room and overhang(bar) <= room - size_of(bar)
}

pub fn size_of(bar: Bar) -> Int { bar.signs.opened + bar.grid.width() + closing_size(bar) }

fn split(bar: Bar, at: Size, room: Int) -> List<Piece> {
  require bar.grid.width() > 0
  claim result.first()?.from == 0 and result.last()?.to == bar.grid.width()
  claim every index in 1..result.size { result[index - 1].to == result[index].from }
  claim every piece in result { piece.bar == at and is_clean(bar, piece) }

  if fits(bar, room) { return [Piece { bar: at, from: 0, to: bar.grid.width() }] }

  signs = max(bar.signs.opened, continued.size - 1)
    + max(continued.size, closing_size(bar) + overhang(bar))
  is_tidy = List.filled_by(bar.grid.width(), column => bar.grid.is_blank_at(column))
  ends = wrap.split_bar(bar.chords, is_tidy, max(room - signs, 1))
  List.filled_by(ends.size, index => Piece {
    bar: at,
    from: if index == 0 { 0 } else { ends[index - 1] },
    to: ends[index],
  })
}

fn closing_size(bar: Bar) -> Int {
  if bar.signs.times is none { 1 } else { 2 }
}

// A count is written after the last bar of a line, so its bar ends the line.
pub fn count_text(bar: Bar) -> Text {
  if bar.signs.times is some(times) and times != 2 { " x{times}" } else { "" }
}

// The columns that a bar needs past its bar line. If it needs any, it ends its line.
fn overhang(bar: Bar) -> Int {
  last_mark = bar.marks.map(mark => mark.end()).max() else 0
  max(count_text(bar).size, last_mark - bar.grid.width() - closing_size(bar))
}

// Where a piece's cells begin on its line. It's the same for every string.
spec fn start_of(bars: [Bar], pieces: [Piece], at: Int) -> Int {
  pieces[..at].sum(piece => drawn_size(bars, piece)) + lead_size(bars, pieces[at])
}

spec fn lead_size(bars: [Bar], piece: Piece) -> Int {
  if piece.from == 0 and bars.get(piece.bar) is some(bar) { bar.signs.opened } else { 0 }
}

spec fn drawn_size(bars: [Bar], piece: Piece) -> Int {
  bar = bars.get(piece.bar) else return 0
  end = if piece.to < width_of(bar) { 3 } else if bar.signs.times is none { 1 } else { 2 }
  lead_size(bars, piece) + piece.to - piece.from + end
}

// One string of a line, after its opening bar line.
pub fn draw(bars: [Bar], pieces: [Piece], string: Size) -> List<Char> {
  proved require keep_chords_whole(bars, pieces)

  // So what stands in one column of a bar is drawn in one column of the page.
  claim every at, piece in pieces {
    every column in piece.from..piece.to {
      result.get(start_of(bars, pieces, at) + column - piece.from)
        == bars[piece.bar].grid.rows[string][column]
    }
  }

  var drawn = List<Char>()
  for at, piece in pieces {
    invariant drawn.size == pieces[..at].sum(other => drawn_size(bars, other))

    // Stated outright, since the prover doesn't always find it.
    invariant every done in 0..at {
      string < bars[pieces[done].bar].grid.rows.size
        and pieces[done].to <= bars[pieces[done].bar].grid.rows[string].size
    }

    bar = bars[piece.bar]
    if piece.from == 0 { drawn.grow_by(bar.signs.opened, ':') }
    drawn.extend(bar.grid.rows[string][piece.from..piece.to])
    if piece.to < bar.grid.width() {
      drawn.grow_by(continued.size, '.')
    } else {
      if bar.signs.times is not none { drawn.push(':') }
      drawn.push('|')
    }
  }

  drawn
}

// Cut off from its neighbors' dashes, a bar such as "|%|" would be taken for text.
pub fn looks_like_tab(bars: [Bar], pieces: [Piece]) -> Bool {
  proved require keep_chords_whole(bars, pieces)

  first = bars[pieces[0].bar]
  if pieces[0].to - pieces[0].from < first.grid.width() { return true }

  // Most staves are sure to be read, and trying them all would be slow.
  rows = first.grid.rows
  is_whole = rows.size >= staves.fewest_strings
  if is_whole and first.signs.opened == 0 and rows.all(row => row[0] == '-') { return true }

  var strings = List<string_line.StringLine>()
  for string in 0..rows.size {
    text = "e|{source.text_of(draw(bars, pieces, string))}"
    strings.push(string_line.parse(source.Line { number: 0, text }) else return false)
  }

  is_whole or staves.is_partial_stave(strings)
}
