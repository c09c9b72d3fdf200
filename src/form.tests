import ./setup { Setup }
import ./song { Song }

// Takes lines with semicolons between them. One such as "|:0|" is a stave.
fn read(lines: Str) -> Song {
  typed = lines.split(';').map(line => if line.starts_with("|") { "e{line}" } else { Text(line) })
  song.read(typed.join("\n"), Setup {})
}

fn form_of(lines: Str) -> List<Text> { read(lines).form.text().lines().map(line => Text(line)) }

test "each heading with a stave under it is a section" {
  expect form_of("|0|;[Intro];|1|;la la;|2|;[Bridge];Nobody knows;Main  riff:;|3|")
    == ["line 2: Intro x1", "line 8: Main riff x1"]
}

expect form_of("|0|;la la").is_empty()

test "an indented line is a heading unless it touches a stave" {
  expect form_of(each(" [Intro];|0|", " [Intro];   Am;|0|", "|0|; [Intro];;|1|")).is_empty()
  expect form_of(each(" [Intro];;|0|", " [Intro];la la;|0|", " [Intro];|-|;;|0|"))
    == ["line 1: Intro x1"]
}

test "a heading with extra spaces may touch a stave" {
  expect form_of(each("|0|;Riff  A;|1|", "|0|;Riff  A;;|1|", ";Riff  A;   q;|1|"))
    == ["line 2: Riff A x1"]
}

test "a heading that looks like a string isn't one" {
  name = each("Bars 9-12", "Ex 12", "b1")
  for stave in ["|0|", ";|0|", " |-0-|;".repeat(6), "e|-0-|;B|-0-|;G|-0-|;D|-0-|;A|-0-|"] {
    lines = "[{name}];{stave}"
    expect form_of(lines) == ["line 1: {name} x1"] and read(lines).warnings.is_empty()
  }
}

test "but a string in brackets is still a string" {
  piece = read(each("[x];[h5];[0];[0];[0];[x]", "[x-3-]{"; |-0--|".repeat(5)}"))
  expect piece.form.text() == "" and piece.bars[0].grid.rows.size == 6
}

// Gives the first fret of each bar in the order of play, and then each warning's line and key word.
fn played(lines: Str) -> Text {
  piece = read(lines)
  var frets = ""
  piece.form.each_bar(bar => frets.push_char(piece.bars[bar].grid.rows[0][0]))
  warnings = piece.warnings.map(warning => {
    word = ["followed", "guess", "as written"].first_where(key => warning.message.contains(key))
    " {warning.line}:{word else warning.message}"
  })

  frets + warnings.join("")
}

test "a section is played as often as its heading says" {
  expect played("|0|;[A] x3;|1|;;|2|;[B] x1;|3|") == "01212123"
  expect form_of("[A] x3;|1|") == ["line 1: A x3"]
}

test "its own repeats, endings and counts are played afresh each time" {
  expect played("[A] x2;|1| x3") == "111111"
  expect played("[A] x2;     1.  2.;|:0|1 :|2  |") == "01020102"
  expect played("[A] x2;     1.;|:0|1 :|;[B];  2.;|2|") == "0100102"
}

test "a section inside a repeat is played in full on each pass" {
  expect played("|:0|;[A] x2;|1|;[B];|2:|") == "01120112"
  expect played("|:0|;;  1.;|1|;[A] x2;|2|;[B];|3:|;;  2.;|4|") == "0122304"
}

test "a closing sign with no opening one doesn't replay the section before" {
  expect played("[A] x2;|:0:|;[B] x2;|1:|") == "00001111"
}

test "the count is refused if a repeat has just one end in the section" {
  expect played("[A] x3;|:0|;[B] x3;|1:|") == "0101 1:followed 3:followed"
  expect played("[A] x3;|0|;[B] x1;|1:|") == "0101 1:followed 3:followed"
  expect played("|:0|;[A] x2;  1.;|1|;[B];|2:|") == "0120 2:followed"
  expect form_of("[A] x3;|:0|;[B];|1:|")[0] == "line 1: A x1"
}

test "a repeat that's never closed has no end outside its section" {
  expect played("[A] x2;|:0|;[B];|1|").starts_with("001 2:this repeat is never closed")
}

expect played("[A x2 slowly] x3;|0|") == "000 1:followed"
