// Helpers for the tests of several modules.
import random { Rng }
import ./bar_lines { Grid }
import ./excerpt
import ./note_list
import ./page { PageWidth }
import ./setup { Setup }
import ./song { Song }
import ./song_reader
import ./tidy

// Makes a bar from its strings, with spaces between them.
pub fn grid(rows: Str) -> Grid {
  cells = rows.words().map(row => row.char_list())
  Grid { rows: cells, lines: List.filled_by(cells.size, at => at + 1), column: 0 }
}

// Takes choices with semicolons between them.
pub fn pick(edit rng: Rng, choices: Str) -> Text {
  all = choices.split(';').list()
  all[rng.below(all.size)]
}

// Reads a file as the program does with no options.
pub fn song_of(text: Str) -> Song { song_reader.read(text, Setup {}) }

pub fn warnings_for(text: Str) -> List<Text> {
  song_of(text).warnings.map(warning => warning.message)
}

pub fn tidy_copy(text: Str, width: PageWidth = 80) -> Text { tidy.write(song_of(text), width) }

// The tidy copy has to read back as the same notes and rhythm.
pub fn expect_same_music(typed: Str, width: PageWidth) {
  copied = tidy_copy(typed, width)
  expect (typed, copied, listed(copied)) == (typed, copied, listed(typed))
}

// A row of the note list as it's printed, without the column that gives a line of the file.
pub data Row {
  bar: Text,
  pass: Text,
  beat: Text,
  chord: Text,
  string: Text,
  fret: Text,
  pitch: Text,
  midi: Text,
  length: Text,
  timing: Text,
  technique: Text,
}

pub fn Row.note(self) -> Text { "{@string} {@fret} {@pitch} {@midi}" }

pub fn listed(text: Str) -> List<Row> { rows_of(song_of(text)) }

pub fn rows_of(song: Song) -> List<Row> {
  var printed = List<u8>()
  note_list.write(song, bytes => printed.extend(bytes))
  (printed.utf8() else panic("it's text")).lines()
    .filter(line => line.get(0)?.is_digit() == true)
    .map(line => row_of(line))
}

fn row_of(line: Str) -> Row {
  cells = line.words().list()
  [bar, pass, beat, chord, string, fret, pitch, midi, length, timing, _line, ..] =
    cells else panic("a row has every column")
  technique = cells[11..].join(" ")
  Row { bar, pass, beat, chord, string, fret, pitch, midi, length, timing, technique }
}

// The rows of the form, without the lines of the file.
pub fn form_of(text: Str) -> List<Text> {
  rows = song_of(text).form.text()
  rows.lines().map(row => Text((row.cut(':').1 else "").cut_text(", from line").0.trim()))
}

// True if each section's list is a run of the whole song's, and its copy gives the same notes.
pub fn keeps_sections(text: Str, width: PageWidth) -> Bool {
  whole = by_bar(listed(text))
  for line in form_of(text) {
    var song = song_of(text)
    name = line.cut_last(' ').0
    extent = song.form.narrow(name) catch :cut { continue }
    rows = rows_of(song)
    copied = excerpt.write(song, extent, width)

    // The copy numbers its own bars, and may draw a slide that the list doesn't have.
    if not whole.contains(by_bar(rows))
        or by_chord(listed(copied)) != by_chord(rows)
        or copied.starts_with("\n")
        or copied.ends_with("\n\n") {
      Log.line("at width {width}, {name} of {text} was copied as {copied}")
      return false
    }
  }

  true
}

// Each note and its time, with its bar's number or else its chord's.
fn by_bar(rows: [Row]) -> Text { rows.map(row => "({row.bar} {row.timed_note()})").join("") }
fn by_chord(rows: [Row]) -> Text { rows.map(row => "({row.chord} {row.timed_note()})").join("") }

fn Row.timed_note(self) -> Text { "{@beat} {@note()} {@length} {@timing}" }
