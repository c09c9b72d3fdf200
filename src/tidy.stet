// Writes a song back out as tablature that fits the page.
//
// The spacing inside a bar is left as it was typed, since it may be the only record of the rhythm.
import ./pitch
import ./setup { Setup }
import ./song { Bar, Song, Staff }
import ./source
import ./tuning { Tuning }
import ./wrap

pub type PageWidth = Int where it >= 20

// `declared` is what someone who has read the copy so far would take the setup to be.
type Page { width: PageWidth, lines: List<Text> = [], declared: Setup = Setup {} }

pub fn write(piece: Song, width: PageWidth) -> Text {
  var page = Page { width }
  for at, section in piece.sections {
    match section {
      :text(text) => page.add_text(text)
      :stray(text) => page.add(text)  // Wrapping it could separate the notes of a chord.
      :staff(staff) => {
        if piece.sections.get(at - 1) is some(:staff(_)) { page.add("") }
        page.add_staff(staff, piece.bars[staff.first_bar..staff.end_bar])
      }
    }
  }

  page.lines.map(line => "{line}\n").join("")
}

fn Page.add(edit self, line: Str) {
  @notice(line)
  @lines.push(line.trim_end())
}

fn Page.notice(edit self, text: Str) {
  for declaration in setup.declarations(text) { @declared.apply(declaration) }
}

fn Page.add_text(edit self, text: Str) {
  for line in wrap.split_text(text, @width) { @add(line) }
}

// The options, or a declaration that was wrapped, may leave the copy saying something else.
fn Page.declare(edit self, wanted: Setup) {
  if wanted.tuning is some(named) and @declared.tuning != named { @add("Tuning: {named.text()}") }
  if @declared.capo != wanted.capo { @add("Capo: {wanted.capo}") }
  if @declared.meter != wanted.meter { @add("Time: {wanted.meter.text()}") }
}

// Leaves the octaves out, unless the names alone would be read as other strings.
fn labels_for(strings: Tuning, declared: Tuning?) -> List<Text> {
  var names = strings.pitches.map(open => pitch.class_name(open, strings.uses_flats))
  if strings.first_string == 1 and names[0].starts_with("E") { names[0] = names[0].lower_ascii() }

  read_back =
    tuning.for_labels(names.filter_map(name => pitch.read_name(name.char_list())?.0), declared)
  if read_back?.tuning != strings or read_back?.is_upside_down == true {
    names = strings.pitches.map(open => pitch.full_name(open, strings.uses_flats))
  }

  widest = names.map(name => name.size).max() else panic("a stave has strings")
  names.map(name => name.pad_end(widest))
}

// Some of a bar's columns, which are usually all of them.
data Piece { bar: Size, from: Size, to: Size }

const continued = "..."

fn Page.add_staff(edit self, staff: Staff, bars: [Bar]) {
  @declare(bars[0].setup)
  labels = labels_for(bars[0].tuning, @declared.tuning)
  systems = lay_out(bars, @width - labels[0].size - 1)
  for at, pieces in systems {
    if at > 0 { @add("") }
    @add_system(bars, pieces, labels, if at + 1 == systems.size { staff.remarks[..] } else { [] })
  }
}

// Fills each line with whole bars. A bar that's too wide for that gets lines of its own.
fn lay_out(bars: [Bar], room: Int) -> List<List<Piece>> {
  var systems = List<List<Piece>>(), left = 0
  for at, bar in bars {
    whole = Piece { bar: at, from: 0, to: bar.grid.width() }
    size = opening(bar).size + bar.grid.width() + closing(bar).size
    needed = size + overhang(bar)
    if needed > room {
      systems.extend(split(bar, at, room).map(piece => [piece].list()))
      left = 0
      continue
    }

    if needed > left {
      systems.push([])
      left = room
    }

    systems[systems.size - 1].push(whole)
    left = if count_text(bar).is_empty() { left - size } else { 0 }
  }

  systems
}

fn split(bar: Bar, at: Size, room: Int) -> List<Piece> {
  signs = opening(bar).size + max(continued.size, closing(bar).size + overhang(bar))
  is_tidy = List.filled_by(bar.grid.width(), column => bar.grid.is_blank_at(column))
  ends = wrap.split_bar(bar.chords, is_tidy, max(room - signs, 1))
  List.filled_by(ends.size, index => Piece {
    bar: at,
    from: if index == 0 { 0 } else { ends[index - 1] },
    to: ends[index],
  })
}

fn opening(bar: Bar) -> Text { ":".repeat(bar.signs.opened) }

fn closing(bar: Bar) -> Str {
  if bar.signs.times is none { "|" } else { ":|" }
}

// A count is written after the last bar of a line, so its bar ends the line.
fn count_text(bar: Bar) -> Text {
  if bar.signs.times is some(times) and times != 2 { " x{times}" } else { "" }
}

// The columns that a bar needs past its bar line, if it's the last of a line.
fn overhang(bar: Bar) -> Int { count_text(bar).size }

fn Page.add_system(edit self, bars: [Bar], pieces: [Piece], labels: [Text], remarks: [Text]) {
  var strings = labels.map(label => if pieces[0].from == 0 { "{label}|" } else { "{label} " })
  for piece in pieces {
    bar = bars[piece.bar]
    for at, row in bar.grid.rows {
      if piece.from == 0 { strings[at].add(opening(bar)) }
      strings[at].add(source.text_of(row[piece.from..piece.to]))
      strings[at].add(if piece.to == row.size { closing(bar) } else { continued })
    }
  }

  last = pieces[pieces.size - 1]
  if last.to == bars[last.bar].grid.width() { strings[0].add(count_text(bars[last.bar])) }

  var displaced = List<Text>()
  for at, remark in remarks {
    if remark.is_empty() { continue }

    if strings[at].char_count() + 1 + remark.char_count() <= @width {
      strings[at].add(" {remark}")
      @notice(remark)
    } else {
      displaced.push(remark)
    }
  }

  @lines.append(strings)
  for remark in displaced { @add_text(remark) }
}
