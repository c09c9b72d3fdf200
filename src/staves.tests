import ./samples { listed }

const six = "e|-0-|\nB|-1-|\nG|-0-|\nD|-2-|\nA|-3-|\nE|---|\n"
const standard = "E2 A2 D3 G3 B3 E4"

// Describes each stave, and then each warning.
fn found(text: Str) -> List<Text> {
  var warnings = List<Warning>()
  blocks = find(source.read_lines(text), Setup {}, edit warnings).blocks
  described = blocks.filter_map(block => {
    :stave(stave) = block else return none
    "line {stave.strings[0].line.number}, capo {stave.setup.capo}: {stave.tuning.text()}"
  })

  described + warnings.map(warning => "{warning.line}: {warning.message}")
}

test "a stave is found among lyrics and ruled lines" {
  expect found("My song\n-------\n{six}oh--oh--oh\nla la") == ["line 3, capo 0: {standard}"]
}

test "staves may touch" {
  expect found(six + six) == ["line 1, capo 0: {standard}", "line 7, capo 0: {standard}"]
  expect found("|-1-|\n".repeat(12)).size == 2
  expect found("G|-1-|\nD|---|\nA|---|\nE|---|\n".repeat(2))
    == ["line 1, capo 0: E1 A1 D2 G2", "line 5, capo 0: E1 A1 D2 G2"]
}

test "a declaration holds from its line on" {
  expect found("{six}Capo 2\n{six}\n{six}").map(stave => stave.cut(':').0)
    == ["line 1, capo 0", "line 8, capo 2", "line 15, capo 2"]
}

test "a stave with the thick string on top is turned over" {
  expect found(six.lines().reversed().join("\n")) == ["line 6, capo 0: {standard}"]
}

test "dates, chord shapes and tables aren't staves" {
  line = each("2020-01-01\n", "E  0-2-2-1-0-0\n", "| Am | C | G |\n", "la-la-la\n")
  expect found(line.repeat(6)).is_empty()
}

test "a line or two can be a stave, unless they're a chord's name or a drum" {
  expect found(each("G|-5-|", "G|---|")) == ["line 1, capo 0: G3"]
  expect found("B|o--o--|").is_empty()
  expect found("A5-----") == ["1: this looks like tab, but isn't a stave that can be read"]
}

test "doubts are reported" {
  expect found("|--5--|\n|--7--|") == ["1: this looks like tab, but isn't a stave that can be read"]
  expect found("Drop D\n{six}")[1]
    == "2: the labels differ from the declared tuning, so this is read as D2 A2 D3 G3 B3 E4"
  expect found("|-1-|\n".repeat(5))[1]
    == "1: not every string has a label, so this is read as B0 E1 A1 D2 G2"
  expect found("Intro: e|--5--7--|\nB|--------|")[1]
    == "1: this looks like tab, but isn't a stave that can be read"
  expect found("try capo 5") == ["1: this doesn't clearly declare a capo, so the capo is unchanged"]
}

fn drawn(labels: Str) -> Text { labels.words().map(label => "{label}|-1-|").join("\n\n") }

// Gives the lines of each stave's strings, and then those that are reported as double-spaced.
fn grouped(text: Str) -> Text {
  var warnings = List<Warning>()
  staves = find(source.read_lines(text), Setup {}, edit warnings).blocks.filter_map(block => {
    :stave(stave) = block else return none
    stave.strings.map(string => "{string.line.number}").join("+")
  })

  spaced = warnings.filter(warning => warning.message.contains("double-spaced"))
  (staves + spaced.map(warning => "({warning.line})")).join(" ")
}

test "six strings are one stave only if every gap is one blank line" {
  var text = "e|-1-|", lines: List<Text> = ["1"], is_even = true
  for label in ["B", "G", "D", "A", "E"] {
    gap = each("\n \n", "\n\n\n", "\nla\n")
    is_even = is_even and gap == "\n \n"
    text.add("{gap}{label}|-1-|")
    lines.push("{text.lines().size}")
  }

  expect grouped(text) == if is_even { "{lines.join("+")} (1)" } else { lines.join(" ") }
}

test "double-spaced labels name the standard guitar or the declared tuning, either way up" {
  expect grouped("Drop D\n" + drawn(each("e B G D A E", "e B G D A D"))) == "2+4+6+8+10+12 (2)"
  expect grouped("Tuning: BEADGBE\n" + drawn("e B G D A E B")) == "2+4+6+8+10+12+14 (2)"
  expect grouped("Tuning: EADG\n" + drawn("G D A E")) == "2+4+6+8 (2)"
  expect grouped(each("\n", "Tuning: EADG\n") + drawn("E A D G B e")) == "12+10+8+6+4+2 (2)"
}

test "double-spaced labels of no standard or declared tuning are separate staves" {
  expect grouped(drawn("G D A E")) == "1 3 5 7"
  expect grouped(drawn("e B G D A")) == "1 3 5 7 9"
  expect grouped(drawn(each("e B G D A D", "e G B D A E", "G G G G G G"))) == "1 3 5 7 9 11"
}

test "a double-spaced stave is found next to other staves" {
  spaced = drawn("e B G D A E")
  expect grouped("{spaced}\n\n{spaced}") == "1+3+5+7+9+11 13+15+17+19+21+23 (1) (13)"
  expect grouped("{spaced}\n{spaced}") == "1+3+5+7+9+11 12+14+16+18+20+22 (1) (12)"
  expect grouped(drawn("e e B G D A E G")) == "1 3+5+7+9+11+13 15 (3)"
  expect grouped("-----\n{spaced}\n-----") == "2+4+6+8+10+12 (2)"
}

test "a double-spaced stave takes no string from one that isn't" {
  expect grouped("{drawn("e B G D A")}\n\n{six}") == "1 3 5 7 9 11+12+13+14+15+16"
  expect grouped("{six}\n{drawn("B G D A E")}") == "1+2+3+4+5+6 8 10 12 14 16"
}

test "a double-spaced list of chord shapes isn't a stave" {
  expect found(drawn("E B G D A E").replace("|-1-|", " 0-2-2-1-0-0")).is_empty()
}

test "a lyric that trails off isn't a piece of a wrapped bar" {
  expect found(each("A...oh...", "A...men...", "E... oh no...")).is_empty()
}

// From the thinnest string.
const instruments: List<Text> = [
  "e B G D A E", "e B G D A D", "D B G D A D", "D A G D A D", "D B G D G D", "D A F# D A D",
  "e B G# E B E", "e C# A E A E", "e C G C G C", "D A F C G C", "Eb Bb Gb Db Ab Eb",
  "e B G D A E B", "G D A E", "G D A D", "Gb Db Ab Eb", "G D A E B", "e B G D", "B G D A",
  "e B G D A",
]

// Each string has a fret of its own.
fn strings_named(labels: Str) -> List<Text> {
  names = labels.words().list()
  List.filled_by(names.size, at => "{names[at].pad_end(2)}|-{at}-|")
}

test "any stave is the same music either way up" {
  heading = each("", "Drop D\n", "Half step down\n", "Tuning: EADG\n")
  for labels in instruments {
    lines = strings_named(labels)
    expect listed(heading + lines.reversed().join("\n")) == listed(heading + lines.join("\n"))
  }
}

test "any tuning may be declared from either end" {
  names = instruments[each(0..instruments.size)].words().list()
  stave = "|-0-|\n".repeat(names.size)
  expect listed("Tuning: {names.join(" ")}\n{stave}")
    == listed("Tuning: {names.reversed().join(" ")}\n{stave}")
}

const odd_labels = "the labels aren't those of a usual tuning"

test "a stave that skips a string isn't taken for a bass without a word" {
  expect found(strings_named("e B G D E").join("\n")).last()
    == "1: {odd_labels}, so this is read as E0 D1 G1 B1 E2"
}

test "three bass staves may touch" {
  expect found("G|-1-|\nD|---|\nA|---|\nE|---|\n".repeat(3))
      .map(stave => Text(stave.cut(':').1 else ""))
    == List.filled(3, Text(" E1 A1 D2 G2"))
}

fn is_reported(text: Str) -> Bool { found(text).any(item => not item.starts_with("line")) }
fn midi_numbers(text: Str) -> List<Text> { listed(text).map(row => row.midi) }

test "any of a guitar's strings have their own pitches, or else there's a warning" {
  var text = "", wanted = List<Text>()
  for at, label in ["e", "B", "G", "D", "A", "E"] {
    if each(true, false) {
      text.add("{label}|-0-|\n")
      wanted.push("{tuning.guitar.pitches[at]}")
    }
  }

  is_bass = text == "G|-0-|\nD|-0-|\nA|-0-|\nE|-0-|\n"
  if not is_bass and not is_reported(text) { expect midi_numbers(text) == wanted }
}

test "staves that touch are read as if they were apart, or else there's a warning" {
  count = each(2..=6)
  for labels in instruments + ["e B", "e B G", "D A E"] {
    stave = strings_named(labels).map(line => "{line}\n").join("")
    if labels.words().count() >= fewest_strings or not is_reported(stave.repeat(count)) {
      expect midi_numbers(stave.repeat(count)) == midi_numbers("{stave}\n".repeat(count))
    }
  }
}

test "a string's number isn't a fret or an octave" {
  labels = each("1e 2B 3G 4D 5A 6E", "1) 2) 3) 4) 5) 6)", "e1 B2 G3 D4 A5 E6")
  expect midi_numbers(labels.words().map(label => "{label}|-0-|").join("\n"))
    == ["64", "59", "55", "50", "45", "40"]
}

// The # stands for the string's number, ^ for its ordinal, and @ for its name.
const numberings: List<Text> = [
  "#", "#)", "(#)", "#.", "^", "#@", "# @", "#-@", "#) @", "#. @", "# (@)", "^ @", "@#", "@ #",
  "@(#)", "@ (#)", "@ ^",
]

test "however its strings are numbered, a stave is the same music, either way up" {
  numbering = numberings[each(0..numberings.size)]
  ordinals: List<Text> = ["1st", "2nd", "3rd", "4th", "5th", "6th"]
  for labels in ["e B G D A E", "G D A E", "D A G D A D"] {
    if labels == "D A G D A D" and not numbering.has('@') { continue }

    for opener in ["|", " |", "||", "|:"] {
      var plain = List<Text>(), numbered = List<Text>()
      for at, name in labels.words().list() {
        label = numbering.replace("#", "{at + 1}").replace("^", ordinals[at]).replace("@", name)
        plain.push("{name}{opener}-{at}-|")
        numbered.push("{label}{opener}-{at}-|")
      }

      expect listed(numbered.join("\n")) == listed(plain.join("\n"))
      expect listed(numbered.reversed().join("\n")) == listed(plain.join("\n"))
    }
  }
}

test "a string with a heading in front of it isn't dropped without a word" {
  expect found("Intro e|--5h7--7p5--|\n      B|--0---------|").last()
    == "1: this looks like tab, but isn't a stave that can be read"
}

test "a string with frets is read or reported, whatever stands in front of it" {
  lead = each("", "Intro ", "Riff 1: ", "Fill:", "> ", "Gtr.II ", "* ")
  for frets in ["5", "12", "5h7", "7b9r7", "5/7", "(5)", "<12>", "7~", "1214", "5 7"] {
    for frame in ["G|-_-|", "G|_-|", "G|----_----|", "G|–_–|", "G|-_-", "G---_---_---", "|--_--|"] {
      text = lead + frame.replace("_", frets)
      lost = if found(text).is_empty() { text } else { "" }
      expect lost == ""
    }
  }
}

test "octaves that happen to count down to 1 are still octaves" {
  expect midi_numbers("E4|-0-|\nB3|-0-|\nB2|-0-|\nE1|-0-|") == ["64", "59", "47", "28"]
}

test "a date or a range after a bar in a heading isn't tab" {
  expect found(each("Sam | 2020-01-05", "Verse | bars 1-4", "Week 1-2 | Mon-3-Jan")).is_empty()
}

// Each string has other frets. `frame` has an @ for them.
fn without_bar_lines(labels: Str, frame: Str, frets: Str, gap: Str) -> List<Text> {
  names = labels.split(',').list()
  List.filled_by(
    names.size,
    at => names[at] + frame.replace("@", frets.replace("#", "{at}").replace(" ", gap)),
  )
}

const bare_labels: List<Text> = ["e,B", "G,D,A", "G,D,A,E", "e,B,G,D,A,E", "E,A,D,G,B,e", ",,,,,"]
const bare_frets: List<Text> = ["# 4 5 4", "1# 12", "#h7 7p5 5/9", "x x", "# x 0 2 3 2"]

test "a stave with two dashes in a row is the same music without its bar lines" {
  labels = bare_labels[each(0..bare_labels.size)]
  for frets in bare_frets {
    if not frets.has('#') and labels.count(",") < 3 { continue }  // A few strings need a fret.

    for frame in ["--@--", "-@-", "--@", "@--"] {
      if frame.starts_with("@") and not frets[0].is_digit() and frets[0] != '#' { continue }

      for gap in ["--", "––", "---"] {
        text = without_bar_lines(labels, frame, frets, gap).join("\n")
        barred = without_bar_lines(labels, "|{frame}|", frets, gap).join("\n")
        expect (text, listed(text)) == (text, listed(barred))
        expect not listed(text).is_empty()
      }
    }
  }
}

const looks_like_tab = "1: this looks like tab, but isn't a stave that can be read"

test "touching strings with only single dashes give no notes, and are reported once" {
  labels = bare_labels[each(0..bare_labels.size)]
  for frets in bare_frets.filter(each => each.has('#')) {
    for frame in ["-@-", "-@", " -@-"] {
      text = without_bar_lines(labels, frame, frets, "-").join("\n")
      expect (text, found(text)) == (text, [looks_like_tab])
    }
  }

  expect found("G 2-4-5\nD 2-4-5") == [looks_like_tab]
}

test "one string with two dashes is reported, as it is with three" {
  expect found(each("G--2--4--", "--2--4--")) == [looks_like_tab]
}

test "two dashes make no notes from text or from a chord chart" {
  text = each(
    "1990--1995\n".repeat(6),
    "E5--A5--D5\nA5--D5--G5",
    "E 0--2--2--1--0--0\nA x--0--2--2--2--0\nD x--x--0--2--3--2",
  )
  expect listed(text).is_empty()
}

test "two dashes make no tab of a list, a range or a direction" {
  text = each("-- a tip\n".repeat(4), "A -- a tip\n".repeat(6), "10--12", "--2nd time", "G-2-4-5-")
  expect found(text).is_empty()
  expect listed("  --x3--\ne|-0----|").size == 3
}
