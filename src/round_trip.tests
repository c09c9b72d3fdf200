// Checks the note list of a generated tab against the notes that were typed, and the tidy copy
// against the note list.
import ./generated { Fraction, HeardBar, Instrument, Letter, Tab, Typed }
import ./samples { expect_same_music, listed, song_of, tidy_copy, warnings_for }

type Extra = Int where 0 <= it <= 30

// A failing test prints the log, and the text is far easier to read than the Tab.
fn type_out(tab: Tab) -> Typed {
  typed = tab.typed()
  Log.line("{typed.text}")
  typed
}

// A chord or a rest, as the note list prints it.
data Printed { beat: Text, notes: List<Text>, length: Text, timing: Text, is_tied: Bool }

data PrintedBar { number: Text, pass: Text, events: List<Printed> }

fn printed_bars(text: Str) -> List<PrintedBar> {
  listed(text).chunks_by(row => (row.bar, row.pass)).map(bar => PrintedBar {
    number: bar[0].bar,
    pass: bar[0].pass,
    events: bar
      .chunks_by(row => (row.beat, row.chord, row.length, row.timing))
      .map(rows => Printed {
        beat: rows[0].beat,
        notes: rows.filter(row => row.chord != "-").map(row => row.note()),
        length: rows[0].length,
        timing: rows[0].timing,
        is_tied: rows.all(row => row.pitch == "held" or row.technique.ends_with("tied")),
      }),
  })
}

// Reads 2, 1/4 or 2+1/4.
fn fraction_of(text: Str) -> Fraction {
  var total = Fraction(0, 1)
  for term in text.split('+') {
    parts = term.split('/').map(part => part.to_int() else panic("{text} isn't a fraction")) + [1]
    total = total.plus(Fraction(parts[0], parts[1]))
  }

  total
}

test "the note list has just the notes that were typed" (tab: Tab) {
  set_time_limit(120s)
  typed = type_out(tab)
  bars = printed_bars(typed.text)
  expect bars.map(bar => bar.number) == typed.played.map(bar => "{bar.number}")
  for at, bar in typed.played {
    expect bars[at].pass == "{1 + typed.played[..at].count(other => other.number == bar.number)}"
    expect bars[at].events.map(event => event.notes).filter(notes => not notes.is_empty())
      == bar.strums.map(strum => strum.notes).filter(notes => not notes.is_empty())
  }
}

test "each note starts as the last ends, and a bar with an estimate is exactly full" (tab: Tab) {
  set_time_limit(120s)
  typed = type_out(tab)
  for at, bar in printed_bars(typed.text) {
    time = typed.played[at].time
    var total = Fraction(0, 1)
    for event in bar.events {
      expect fraction_of(event.beat) == Fraction(total.top * time.unit + total.bottom, total.bottom)
      expect fraction_of(event.length).top > 0
      total = total.plus(fraction_of(event.length))
    }

    if bar.events.any(event => event.timing == "estimate") {
      expect total == Fraction(time.beats, time.unit)
    }
  }
}

fn Printed.is_timed_by(self, typed: Letter?) -> Bool {
  letter = typed else return @timing == "estimate" and not @is_tied
  @timing == "written" and fraction_of(@length) == letter.length() and @is_tied == letter.is_tied
}

fn expect_timing(bar: HeardBar, events: [Printed], warnings: [Text]) {
  letters = bar.strums.filter_map(strum => strum.letter)
  chords = bar.strums.filter(strum => not strum.notes.is_empty())
  var total = Fraction(0, 1)
  for letter in letters { total = total.plus(letter.length()) }
  spare = bar.time.beats * total.bottom - total.top * bar.time.unit
  unlettered = chords.filter(chord => chord.letter is none)
  places_win = not unlettered.is_empty() and unlettered.all(chord => chord.ends_slur)

  if letters.is_empty() {
    expect events.all(event => event.is_timed_by(none)) and warnings.is_empty()
  } else if letters.size == chords.size and not places_win {
    // They pair off in order, even if one letter is over a rest and a chord that's struck has none.
    expect events.size == letters.size
    for at, event in events {
      expect event.is_timed_by(letters[at])
      if chords[at].letter is some(own) and own != letters[at] {
        expect warnings.any(warning => warning.contains("in order"))
      }
    }

    if bar.strums.size == chords.size { expect warnings.is_empty() == (spare == 0) }
  } else {
    is_fully_lettered = letters.size == bar.strums.size
    has_no_time = not is_fully_lettered and spare <= 0
    expect warnings.size == if has_no_time or (is_fully_lettered and spare != 0) { 1 } else { 0 }
    if has_no_time {
      rests = bar.strums.size - chords.size
      if events.any(event => event.timing == "written") {
        expect events.count(event => event.notes.is_empty()) == rests
      }

      for at, event in events.filter(each => not each.notes.is_empty()) {
        expect event.is_timed_by(chords[at].letter) or event.is_timed_by(none)
      }
    } else {
      expect events.map(event => event.notes) == bar.strums.map(strum => strum.notes)
      for at, event in events { expect event.is_timed_by(bar.strums[at].letter) }
    }
  }
}

test "a written length is kept or else reported, and any other is an estimate" (tab: Tab) {
  set_time_limit(120s)
  typed = type_out(tab)
  warnings = warnings_for(typed.text)
  for at, printed in printed_bars(typed.text) {
    bar = typed.played[at]
    own = warnings.filter(warning => warning.starts_with("the durations of bar {bar.source} "))
    expect_timing(bar, printed.events, own)
  }
}

test "the tidy copy fits the page, and is the same music" (tab: Tab, extra: Extra) {
  set_time_limit(120s)
  width = 20 + extra
  typed = type_out(tab).text
  tidied = tidy_copy(typed, width)
  expect tidied.lines().filter(line => line.size > width and not line.starts_with("Tuning:")) == []
  expect listed(tidied) == listed(typed)
}

// The tab on a line of the tidy copy, without its label or its count.
fn tab_on(line: Str) -> Str? {
  if line.get(0) is not some('A'..='G' | 'e') { return none }

  line[try line.find_in(ascii_set("|."))..].cut(' ').0
}

// Reads a page as a player would, without the program's reader. Each chord is the frets that stand
// over one another, from the top string down.
fn chords_on(page: Str) -> List<List<Text>> {
  var chords = List<List<Text>>()
  for lines in page.lines().chunks_by(line => tab_on(line) is none) {
    strings = lines.filter_map(line => tab_on(line))
    var from = 0
    for column in 0..(strings.first()?.size else 0) {
      if strings.any(string => string[column] is '0'..='9' | 'x') { continue }

      frets = strings.map(string => Text(string[from..column].trim_chars("-")))
      if from < column { chords.push(frets.filter(fret => fret != "")) }
      from = column + 1
    }
  }

  chords
}

test "each chord is drawn once, with all its frets over one another" (tab: Tab, extra: Extra) {
  set_time_limit(120s)
  typed = type_out(tab)
  var written = typed.played.sorted_by(bar => bar.source)
  written.dedup_by(bar => bar.source)
  chords = written
    .flat_map(bar => bar.strums.filter(strum => not strum.notes.is_empty()))
    .map(strum => strum.notes.map(note => Text(note.words().list()[1])))
  expect chords_on(tidy_copy(typed.text, 20 + extra)) == chords
}

// Each of these keeps two one-string staves apart, but the tidy copy may draw it as one blank line.
table Between | text: Str {
  two_blanks  | "\n\n\n"
  count_under | "\nx2\n\n"
  count_over  | "\n\nx3\n"
  count_only  | "\nx2\n"
}

type Place = Int where 0 <= it < 5

test "one-string staves are still separate in the tidy copy" (
  instrument: Instrument,
  between: Between,
  place: Place,
  is_upside_down: Bool,
  extra: Extra,
) {
  var labels = instrument.labels.words().list(), typed = "{instrument.heading()}\n"
  if is_upside_down { labels.reverse() }

  // Without its thickest string, a seven-string guitar really is a double-spaced stave.
  parted = if instrument == :seven { max(place, 1) } else { place % max(labels.size - 1, 1) }
  for at, label in labels {
    typed.add("{label}|-{at}-{"-".repeat(if at == 0 { extra } else { 0 })}|")
    typed.add(if at == parted { between.text } else { "\n\n" })
  }

  expect song_of(typed).bars.size == labels.size
  expect_same_music(typed, 20)
}

test "a tuning beside a string doesn't change that stave in the tidy copy" {
  remark = each("Drop D", "DADGAD", "Eb standard")
  for label in ["e", "B", "G", "D", "A", "E"] {
    typed = "{label}|-3-| {remark}\n\n{label}|-5-|"
    for width in [20, 80] { expect_same_music(typed, width) }
  }
}

test "one-string staves stay apart in the tidy copy, even with a tuning beside one" {
  var lines = "D B G D G D".words().map(label => "{label}|-3-|")
  lines[each(0..6)].add(" DADGAD")
  typed = "Open G tuning\n{lines.join("\nx2\n")}"
  expect_same_music(typed, 80)
}

test "an empty string that's no stave doesn't join one in the tidy copy" {
  typed = each("e|-3-|\nx2\nF|---|", "F|---|\nx2\ne|-3-|")
  expect_same_music(typed, 80)
}

// What headings and remarks are made of.
table Phrase | text: Str {
  drop_d     | "Drop D"
  interval   | "half step down"
  with_notes | "Open G (DGDGBD)"
  announced  | "Standard tuning"
  spelled    | "Tuning: C, G, D, G, C, D"
  capo       | "capo 2"
  other_capo | "capo 5"
  meter      | "6/8"
  waltz      | "Waltz in 3/4"
  spaced     | "Time: 12 / 8"
  title      | "Everlong"
  advice     | "or try it"
  lower      | "down a bit"
  count      | "x3"
  riff       | "Riff 1"
  minutes    | "1:23"
  frets      | "--5--"
}

table Joint | text: Str {
  comma     | ", "
  space     | " "
  gap       | "  "
  new_pair  | "] ["
}

// The words go in place of the @, and each S is a string.
table Spot   | text: Str {
  heading    | "@\n\nS\nS\nS\nS\nS\nS"
  over       | "   @\nS\nS\nS\nS\nS\nS"
  under      | "S\nS\nS\nS\nS\nS\n   @"
  beside_top | "S[@]\nS\nS\nS\nS\nS"
  beside     | "S\nS [@]\nS\nS\nS\nS"
  after      | "S\nS [x3] @\nS\nS\nS\nS"
  counted    | "S [@]\nS [x3]\nS\nS\nS\nS"
  touching   | "@\nS\nS\nS\nS\nS\nS"
  beside_two | "S [capo 7]\nS [@]\nS\nS\nS\nS"
}

test "however a heading or a remark is wrapped, the tidy copy is the same music" (
  spot: Spot,
  phrases: List<(Phrase, Joint)>,
  last: Phrase,
  extra: Extra,
) {
  set_time_limit(120s)
  words = phrases.map(((phrase, joint)) => "{phrase.text}{joint.text}").join("") + last.text
  stave = spot.text.replace("S", "|-1-2-3-4-|-5-6-7-8-|").replace("@", words)
  typed = "{stave}\n\n{"|-0-|\n".repeat(6)}"
  expect_same_music(typed, 20 + extra)
}

test "a piece of a wrapped bar that's all letters isn't a lyric" {
  typed = "e|-0--(supercalifragilisticexpialidocious)-5--------------|"
  expect_same_music(typed, 20)
}

test "words anywhere in a string read back the same, and fit the page" {
  stave = each("e|-0-@-5-|", "e|-0-@-5-|\nB|-1-_-3-|", "Bb3|-0-@-5-|")
  for lead in 0..14 {
    for size in [8, 16, 40] {
      words = "{"-".repeat(lead)}({"loco".repeat(size / 4)})"
      typed = stave.replace("@", words).replace("_", "-".repeat(words.size))
      for width in 20..24 {
        copied = tidy_copy(typed, width)
        expect listed(copied) == listed(typed)
        expect copied.lines().all(line => line.size <= width)
      }
    }
  }
}

test "quoting a line that looks like a string doesn't set a time signature" {
  typed = "E| |\n    ]3/4\ne|1"
  expect_same_music(typed, 20)
}

test "quoting a line that looks like a string changes no setting, however it's indented" {
  line = each("|3/4", "|--| 3/4", "|--|  6/8  --------------------", "|--| capo 2", "|--| Drop D")
  for indent in 0..8 {
    for width in [20, 80] {
      typed = "E| |\n{" ".repeat(indent)}{line}\ne|1\n\n{"|-0-|\n".repeat(6)}"
      expect_same_music(typed, width)
    }
  }
}

test "the last fret of a wrapped bar isn't taken for its string's number" {
  typed = "G|0h1h2h3h4h5h6h7h8h9h7h5h3h2| let-ring"
  expect_same_music(typed, 20)
}

test "a wrapped bar reads back the same, however little is left for its last piece" {
  stave = each("G|@|", "G3|@|", "e|@|\nB|@|")
  for ending in ["2", "12", "(2)", "2)", "x", "2-", ")"] {
    for remark in ["", " let-ring", " <-- 2"] {
      for lead in 1..16 {
        typed = stave.replace("@", "5h7p".repeat(8)[..16 + lead] + "h{ending}") + remark
        expect_same_music(typed, 20)
      }
    }
  }
}
