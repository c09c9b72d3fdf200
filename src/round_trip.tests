// Generates whole tabs, and checks the note list against the notes that were typed, and the tidy
// copy against the note list.
import ./pitch { Fret }
import ./samples { listed }
import ./setup { Setup }
import ./song
import ./tidy

type Dashes = Int where 1 <= it <= 4
type Extra = Int where 0 <= it <= 30

table Mark | text: Str {
  plain    | ""
  slide    | "/"
  hammer   | "h"
  vibrato  | "~"
}

table Letter | text: Str {
  blank      | ""
  quarter    | "q"
  eighth     | "e"
  dotted     | "e."
}

// The pitches are from the thinnest string, and come from a tuning chart.
table Instrument | heading: Str      | labels: Str   | pitches: Str {
  standard       | ""                | "e B G D A E" | "64 59 55 50 45 40"
  drop_d         | "Tuning: Drop D"  | "e B G D A E" | "64 59 55 50 45 38"
  dadgad         | ""                | "D A G D A D" | "62 57 55 50 45 38"
  bass           | ""                | "G D A E"     | "43 38 33 28"
  top_two        | "Tuning: Eb"      | "Eb Bb"       | "63 58"
  exact          | ""                | "A4 E4 C4 G4" | "69 64 60 67"
  open_g         | "Open G (DGDGBD)" | "D B G D G D" | "62 59 55 50 43 38"
  named_bass     | "Tuning: EADG"    | "G D A E"     | "43 38 33 28"
}

// Its labels are the standard guitar's, or name every string that its heading declares.
fn Instrument.can_be_double_spaced(self) -> Bool {
  self is :standard | :drop_d | :open_g | :named_bass
}

data Strum { frets: [Fret?; 6], is_right_aligned: Bool, mark: Mark, letter: Letter, dashes: Dashes }
data Measure { strums: List<Strum>, is_repeated: Bool, ends_stave: Bool }
data Tab { instrument: Instrument, capo: Fret, measures: List<Measure>, is_pasted: Bool }

fn Tab.string_count(self) -> Int { @instrument.labels.words().count() }

fn Tab.typed(self) -> Text {
  var text = "{@instrument.heading}\nCapo {@capo}\n\n", rows = List<Text>(), letters = ""
  gap = if @is_pasted and @instrument.can_be_double_spaced() { "\n\n" } else { "\n" }
  for at, measure in @measures {
    if rows.is_empty() {
      rows = @instrument.labels.words().map(label => "{label.pad_end(2)}|")
    }

    for edit row in rows {
      row.add(if measure.is_repeated { ":---" } else { "---" })
    }

    for strum in measure.strums {
      if strum.letter != :blank { letters = letters.pad_end(rows[0].size) + strum.letter.text }
      for string in 0..rows.size {
        digits = strum.frets[string].map(fret => "{fret}") else ""
        rows[string].add(
          if strum.is_right_aligned { digits.pad_start(2, '-') } else { digits.pad_end(2, '-') }
        )
        rows[string].add(
          (if digits == "" { "" } else { strum.mark.text }).pad_end(strum.dashes, '-')
        )
      }
    }

    for edit row in rows {
      row.add(if measure.is_repeated { ":|" } else { "|" })
    }

    if measure.ends_stave or at + 1 == @measures.size {
      text.add("{letters}\n{rows.join(gap)}\n    we sing 12 - 3 songs\n\n")
      rows.clear()
      letters = ""
    }
  }

  text
}

// The string, fret and MIDI note of each chord, in the order of play.
fn Tab.expected_chords(self) -> List<List<Text>> {
  open = @instrument.pitches.words().filter_map(word => word.to_int())
  var chords = List<List<Text>>()
  for measure in @measures {
    for strum in measure.strums.repeat(if measure.is_repeated { 2 } else { 1 }) {
      var chord = List<Text>()
      for string in 0..@string_count() {
        if strum.frets[string] is some(fret) {
          chord.push("{string + 1} {fret} {open[string] + fret + @capo}")
        }
      }

      if not chord.is_empty() { chords.push(chord) }
    }
  }

  chords
}

test "the note list has just the notes that were typed" (tab: Tab) {
  set_time_limit(120s)
  chords = listed(tab.typed())
    .filter(cells => cells[3] != "-")
    .chunks_by(cells => cells[3])
    .map(rows => rows.map(cells => "{cells[4]} {cells[5]} {cells[7]}"))
  expect chords == tab.expected_chords()
}

test "the printed lengths of a bar with an estimate add up to one" (tab: Tab) {
  set_time_limit(120s)
  for bar in listed(tab.typed()).chunks_by(cells => (cells[0], cells[1])) {
    if not bar.any(cells => cells[9] == "estimate") { continue }

    var top = 0, bottom = 1
    for rows in bar.chunks_by(cells => cells[2]) {
      parts = rows[0][8].split('/').filter_map(part => part.to_int()) + [1]
      top = top * parts[1] + parts[0] * bottom
      bottom *= parts[1]
      common = top.gcd(bottom)
      top /= common
      bottom /= common
    }

    expect top == bottom
  }
}

test "the tidy copy fits the page, and is the same music" (tab: Tab, extra: Extra) {
  set_time_limit(120s)
  width = 20 + extra
  tidied = tidy.write(song.read(tab.typed(), Setup {}), width)
  expect tidied.lines().all(line => line.size <= width or line.starts_with("Tuning:"))
  expect listed(tidied) == listed(tab.typed())
}

// Each of these keeps two one-string staves apart, but the tidy copy may draw it as one blank line.
table Between | text: Str {
  two_blanks  | "\n\n\n"
  count_under | "\nx2\n\n"
  count_over  | "\n\nx3\n"
  count_only  | "\nx2\n"
}

type Place = Int where 0 <= it < 5

test "one-string staves are still separate in the tidy copy" (
  instrument: Instrument,
  between: Between,
  place: Place,
  is_upside_down: Bool,
  extra: Extra,
) {
  var labels = instrument.labels.words().list(), typed = "{instrument.heading}\n"
  if is_upside_down { labels.reverse() }
  for at, label in labels {
    typed.add("{label}|-{at}-{"-".repeat(if at == 0 { extra } else { 0 })}|")
    typed.add(if at == place % (labels.size - 1) { between.text } else { "\n\n" })
  }

  piece = song.read(typed, Setup {})
  expect piece.bars.size == labels.size
  expect listed(tidy.write(piece, 20)) == listed(typed)
}

test "a tuning beside a string doesn't change that stave in the tidy copy" {
  remark = each("Drop D", "DADGAD", "Eb standard")
  for label in ["e", "B", "G", "D", "A", "E"] {
    typed = "{label}|-3-| {remark}\n\n{label}|-5-|"
    for width in [20, 80] {
      expect listed(tidy.write(song.read(typed, Setup {}), width)) == listed(typed)
    }
  }
}

test "nor does it hide from the tidy copy that one-string staves look double-spaced" {
  var lines = "D B G D G D".words().map(label => "{label}|-3-|")
  lines[each(0..6)].add(" DADGAD")
  typed = "Open G tuning\n{lines.join("\nx2\n")}"
  expect listed(tidy.write(song.read(typed, Setup {}), 80)) == listed(typed)
}

test "an empty string that's no stave doesn't join one in the tidy copy" {
  typed = each("e|-3-|\nx2\nF|---|", "F|---|\nx2\ne|-3-|")
  expect listed(tidy.write(song.read(typed, Setup {}), 80)) == listed(typed)
}

// What headings and remarks are made of.
table Phrase | text: Str {
  drop_d     | "Drop D"
  interval   | "half step down"
  with_notes | "Open G (DGDGBD)"
  announced  | "Standard tuning"
  spelled    | "Tuning: C, G, D, G, C, D"
  capo       | "capo 2"
  other_capo | "capo 5"
  meter      | "6/8"
  title      | "Everlong"
  advice     | "or try it"
  lower      | "down a bit"
  count      | "x3"
  riff       | "Riff 1"
  minutes    | "1:23"
  frets      | "--5--"
}

table Joint | text: Str {
  comma     | ", "
  space     | " "
  gap       | "  "
  new_pair  | "] ["
}

// The words go in place of the @, and each S is a string.
table Spot   | text: Str {
  heading    | "@\n\nS\nS\nS\nS\nS\nS"
  over       | "   @\nS\nS\nS\nS\nS\nS"
  under      | "S\nS\nS\nS\nS\nS\n   @"
  beside_top | "S[@]\nS\nS\nS\nS\nS"
  beside     | "S\nS [@]\nS\nS\nS\nS"
  after      | "S\nS [x3] @\nS\nS\nS\nS"
  counted    | "S [@]\nS [x3]\nS\nS\nS\nS"
  touching   | "@\nS\nS\nS\nS\nS\nS"
  beside_two | "S [capo 7]\nS [@]\nS\nS\nS\nS"
}

test "however a heading or a remark is wrapped, the tidy copy is the same music" (
  spot: Spot,
  phrases: List<(Phrase, Joint)>,
  last: Phrase,
  extra: Extra,
) {
  set_time_limit(120s)
  words = phrases.map(((phrase, joint)) => "{phrase.text}{joint.text}").join("") + last.text
  stave = spot.text.replace("S", "|-1-2-3-4-|-5-6-7-8-|").replace("@", words)
  typed = "{stave}\n\n{"|-0-|\n".repeat(6)}"
  tidied = tidy.write(song.read(typed, Setup {}), 20 + extra)
  expect listed(tidied) == listed(typed)
}
