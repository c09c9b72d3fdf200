import ./samples { song_of }
import ./song { Song }

// Takes lines with semicolons between them. One such as "|:0|" is a stave.
fn read(lines: Str) -> Song {
  typed = lines.split(';').map(line => if line.starts_with("|") { "e{line}" } else { Text(line) })
  song_of(typed.join("\n"))
}

fn form_of(lines: Str) -> List<Text> { read(lines).form.text().lines().map(line => Text(line)) }

test "each heading with a stave under it is a section" {
  expect form_of("|0|;[Intro];|1|;la la;|2|;[Bridge];Nobody knows;Main  riff:;|3|")
    == ["line 2: Intro x1", "line 8: Main riff x1"]
}

expect form_of("|0|;la la").is_empty()

test "an indented line is a heading unless it touches a stave" {
  expect form_of(each(" [Intro];|0|", " [Intro];   Am;|0|", "|0|; [Intro];;|1|")).is_empty()
  expect form_of(each(" [Intro];;|0|", " [Intro];la la;|0|", " [Intro];|-|;;|0|"))
    == ["line 1: Intro x1"]
}

test "a heading with extra spaces may touch a stave" {
  expect form_of(each("|0|;Riff  A;|1|", "|0|;Riff  A;;|1|", ";Riff  A;   q;|1|"))
    == ["line 2: Riff A x1"]
}

test "a heading that looks like a string isn't one" {
  name = each("Bars 9-12", "Ex 12", "b1")
  for stave in ["|0|", ";|0|", " |-0-|;".repeat(6), "e|-0-|;B|-0-|;G|-0-|;D|-0-|;A|-0-|"] {
    lines = "[{name}];{stave}"
    expect form_of(lines) == ["line 1: {name} x1"] and read(lines).warnings.is_empty()
  }
}

test "a string in brackets isn't a heading" {
  song = read(each("[x];[h5];[0];[0];[0];[x]", "[x-3-]{"; |-0--|".repeat(5)}"))
  expect song.form.text() == "" and song.bars[0].grid.rows.size == 6
}

// Gives the first fret of each bar in the order of play, and then each warning's line and key word.
fn played(lines: Str) -> Text {
  song = read(lines)
  var frets = ""
  song.form.each_bar(bar => frets.push_char(song.bars[bar].grid.rows[0][0]))
  warnings = song.warnings.map(warning => {
    word = ["followed", "guess", "as written"].first_where(key => warning.message.contains(key))
    " {warning.line}:{word else warning.message}"
  })

  frets + warnings.join("")
}

test "a section is played as often as its heading says" {
  expect played("|0|;[A] x3;|1|;;|2|;[B] x1;|3|") == "01212123"
  expect form_of("[A] x3;|1|") == ["line 1: A x3"]
}

test "a section's own repeats, endings and counts are played afresh each time" {
  expect played("[A] x2;|1| x3") == "111111"
  expect played("[A] x2;     1.  2.;|:0|1 :|2  |") == "01020102"
  expect played("[A] x2;     1.;|:0|1 :|;[B];  2.;|2|") == "0100102"
}

test "a section inside a repeat is played in full on each pass" {
  expect played("|:0|;[A] x2;|1|;[B];|2:|") == "01120112"
  expect played("|:0|;;  1.;|1|;[A] x2;|2|;[B];|3:|;;  2.;|4|") == "0122304"
}

test "a closing sign with no opening one doesn't replay the section before" {
  expect played("[A] x2;|:0:|;[B] x2;|1:|") == "00001111"
}

test "a heading's count is refused if a repeat has just one end in the section" {
  expect played("[A] x3;|:0|;[B] x3;|1:|") == "0101 1:followed 3:followed"
  expect played("[A] x3;|0|;[B] x1;|1:|") == "0101 1:followed 3:followed"
  expect played("|:0|;[A] x2;  1.;|1|;[B];|2:|") == "0120 2:followed"
  expect form_of("[A] x3;|:0|;[B];|1:|")[0] == "line 1: A x1"
}

test "a repeat that's never closed has no end outside its section" {
  expect played("[A] x2;|:0|;[B];|1|").starts_with("001 2:this repeat is never closed")
}

expect played("[A x2 slowly] x3;|0|") == "000 1:followed"

test "a call plays each section once, or by its own count and not the heading's" {
  expect played("[A] x2;|0|;Main riff:;|1|;play a, the MAIN  RIFF x3;|2|") == "00101112"
  expect form_of("[A] x2;|0|;Main riff:;|1|;play a, the MAIN  RIFF x3;[B];|2|") == [
    "line 1: A x2",
    "line 3: Main riff x1",
    "line 5: A x1, from line 1",
    "line 5: Main riff x3, from line 3",
    "line 6: B x1",
  ]
}

expect played("[The End];|0|;[End];|1|;[Été];|2|;Verse1;|3|;Play the end, ÉTÉ, the [End], verse 1")
  == "01230213"

test "a section ends at a call after one of its staves, but not at one before" {
  expect played("[A];|0|;[B];Play A;|1|;Play A;|2|;Play B") == "0010201"
  expect played("[A];|0|;[B] x2;|1|;Play A") == "0110"
}

test "a name means the latest section that has ended" {
  expect played("[A];|0|;[A];|1|;Play A") == "011"
  expect played("[A];|0|;[A];Play A;|1|;Play A") == "00101"
  expect played("[A];|0|;[B];Play A;[A];|1|;Play B") == "0010"
  expect played("[A];|0|;[B];Play A;Play B") == "00 5:followed"
}

test "a call is played on each pass of a repeat that it's inside" {
  expect played("[A];|0|;[B];|:1|;Play A;|2:|") == "0102102"
  expect played("[A];|0|;Play A;|:1:|;Play A") == "00110"
  expect played("[A];|:0:|;[B];Play A;|1:|;Play B") == "00001001001001"
  expect played("[A];|0|;[B];|:1|;;  1.;|2|;Play A;|3:|;Play A;  2.;|4|") == "01203104"
}

test "a call with an unknown name is refused whole, and ends no section" {
  expect played("[A];|0|;Play A, B;|1|;Play A") == "0101 3:followed"
  expect played("[A];|0|;Play slowly;|1|;Play A") == "0101"
}

test "a call of a section that has just one end of a repeat is refused whole" {
  expect played("[A];|0|;[B];|:1|;[C];|2:|;Play A, B;Play C") == "01212 7:followed 8:followed"
  expect played("[A];|:0|;Play A;|1:|;Play A") == "01010101 3:followed"
  expect played("[A];|:0:|;Play A;[B];|1:|;Play B") == "00001001 6:followed"
  expect played("|:0|;[A];|1|;[B];|2:|;Play A") == "0120121"
}

test "a refused call is reported if it has a count, a usual name or a section's" {
  call = each("Play it x2", "Play Outro", "Play the solo slowly", "Play B", "Play A!", "Repeat it")
  expect played("[A];|0|;{call};[B];|1|") == "01 3:followed"
}

test "a call may end in one full stop" {
  call = each("Play A.", "repeat the a .", "(Play A.)", "[Play A].", "Play [A].", "Play A (x1).")
  expect played("[A];|0|;{call};|1|") == "001"
  expect played("[A];|0|;[B];|1|;Play B, A x2.") == "01100"
}

test "a call may not end in two full stops, or in any other mark" {
  call = each("Repeat A..", "(Repeat A.).", "Repeat A., A", "Repeat A:", "[Repeat A] x2")
  expect played("[A];|0|;{call}") == "0 3:followed"
}

test "a full stop is part of the name if a section has it" {
  expect played("[A.];|0|;[A];|1|;Play A.;(Play A.);Play A;Play [A].;(Play A).") == "0100111"
}

test "a call is one with extra spaces, but not if it's indented and touches a stave" {
  expect played("[A];|0|;Play  A;|1|") == "001"
  expect played("[A];|0|;  Play A x2") == "0 3:followed"
  expect played("[A];|0|;;  Play A x2") == "000"
}

test "a slide carries into a section that's called" {
  expect samples.listed("[A]\ne|-7-|\n[B]\ne|-5/|\nPlay A")[2].technique == "slide from 5"
}

test "a heading with nothing under it calls its name, which is a guess without a count" {
  expect played("[A] x2;|0|;[B];|1|;[A];la la;[B] x2;Play slowly") == "001011 5:guess"
  expect form_of("Main riff:;|0|;[MAIN RIFF] x2")
    == ["line 1: Main riff x1", "line 3: Main riff x2, from line 1"]
}

test "a heading with nothing under it is no section, and is text if there's none to call" {
  expect played("[A];|0|;[A] x2;Play B;[C];Play A") == "0000"
  expect played("[A];|0|;[B];la la;[C] x2;[D];|1|;Play B") == "01 5:followed"
}

test "a heading with nothing under it is refused as a call is" {
  expect played("[A];|:0|;[B];|1:|;[A]") == "0101 5:followed"
}

test "an unknown verse or chorus is the latest one, as a guess" {
  song = "[Verse 1];|0|;Chorus;|1|;[Verse A];|2|;[Pre-chorus];|3|;"
  expect played(song + each("Play verse", "Repeat the Verse 2", "[Verse 3]", "Verse 3 x1"))
    == "01232 9:guess"
  expect played(song + "Play chorus 2 x2") == "012311 9:guess"
  expect played(song + "Play verse 1") == "01230"
  expect played(song + each("Play verse B", "Play Pre-chorus 2", "Play verse, solo"))
    == "0123 9:followed"
  expect form_of(song + "Play verse").last() == "line 9: Verse A x1, from line 5"
}

test "a section that can't be played has no stand-in" {
  expect played("Verse 1;|:0|;Solo;|1:|;Verse 2;|2|;Play Verse 1") == "01012 7:followed"
}

test "a call is reported if another tuning or capo has been declared since" {
  change = each("Capo 2", "Drop D", "e|2| Drop D", "e|2| capo 3")
  expect played("[A];|0|;[B];|1|;;{change};{each("Play A", "[A] x1")};;No capo;Standard tuning")
    .ends_with("0 7:as written")
}

test "a call isn't reported if the tuning and capo are the same, or only the time has changed" {
  for same in ["Standard tuning", "Time: 3/4", "No capo", "Capo 2;No capo", "Play slowly"] {
    expect (same, played("[A];|0|;{same};Play A;Capo 5")) == (same, "00")
  }

  expect played("Drop C#;[A];Eb|0|;Drop Db;Play A") == "00"
  expect played("[A];D|0|;A|0|;G|0|;D|0|;A|0|;D|0|;DADGAD;Play A") == "00"
}

test "every bar that a call plays is compared with the tuning and capo at the call" {
  expect played("[A];|0|;Capo 2;|1|;Play A") == "0101 5:as written"
  expect played("[A];|0|;[B];Play A;[C];Capo 2;|1|;Play B") == "0010 8:as written"
  expect played("[A];D|0|;A|0|;G|0|;D|0|;A|0|;D|0|;Standard tuning;Play A") == "00 9:as written"
}

type Few = Int where 1 <= it <= 3

// Whatever stands on a bar, and whether a heading comes before it.
data Marked { opens: Bool, times: Few?, ending: Few?, has_heading: Bool }

fn order_of(lines: Str) -> Text { played(lines).cut(' ').0 }

test "whatever the signs, no bar is left out, and a section is played the same each time" (
  bars: [Marked; 6],
) {
  var lines = "", firsts = List<Int>()
  for at, bar in bars {
    if bar.has_heading {
      firsts.push(at)
      lines.add("[S{at}];")
    }

    if bar.ending is some(pass) { lines.add("  {pass}.;") }
    closing = bar.times.map(times => ":| x{times}") else "|"
    lines.add("|{":".repeat(Int(bar.opens))}{at}--{closing};;")
  }

  written = order_of(lines)
  expect Set.of(written.char_list()).size == bars.size
  for index, first in firsts {
    name = "S{first}"
    called = order_of("{lines}Play {name}").trim_prefix(written)
    if called.is_empty() {
      expect played("{lines}Play {name}").ends_with(":followed")
      continue
    }

    // It has each bar of the section, as they were played where they're written.
    end = firsts.get(index + 1) else bars.size
    expect Set.of(called.char_list()) == Set.of("012345"[first..end].char_list())
    expect written.contains(called)
    expect order_of("{lines}Play {name} x2, {name}") == written + called.repeat(3)
  }
}

// Gives the first fret of each bar that's played for one section, and then its lines of the form.
fn alone(lines: Str, name: Str) -> Text {
  var song = read(lines), frets = ""
  _ = song.form.narrow(name)
  song.form.each_bar(bar => frets.push_char(song.bars[bar].grid.rows[0][0]))
  "{frets} {song.form.text().lines().join(";")}"
}

test "a section is chosen by its name, in any case and with any spaces" {
  name = each("Été 1", " ÉTÉ   1 ", "été\t1", "Été\u{a0}1")
  expect alone("|0|;[Été  1];|1|;[B];|2|", name) == "1 line 2: Été 1 x1"
}

test "a chosen section is never guessed, and is never a heading with nothing under it" {
  name = each("Verse", "Verse 2", "the verse 1", "Verse 1.", "Verse 1 x2", "Chorus", "")
  expect alone("Verse 1;|0|;Chorus;la la", name) fails Refusal.unknown
}

test "the chosen section is the first with the name, without its later playings" {
  expect alone("[A];la la;[A] x2;|0|;Play A;[A];|1|;[A] x3", "A") == "00 line 3: A x2"
}

test "the chosen section has its own repeats and calls, but not those around it" {
  expect alone("|:0|;[A] x2;|:1:|;[B];|2:|", "A") == "1111 line 2: A x2"
  expect alone("[A];|0|;[B] x2;Play A x2, A;|1|;Play A", "B")
    == "00010001 line 3: B x2;line 4: A x2, from line 1;line 4: A x1, from line 1"
}

test "the chosen section is refused if it holds just one end of a repeat" {
  expect alone("[A];|:0|;[B];|1:|;[A];|2|", each("A", "B")) fails Refusal.cut
  expect alone("[A];|0|;[B];|1:|", each("A", "B")) fails Refusal.cut
  expect alone("[A];|:0|;[B];|1|", "A") == "0 line 1: A x1"
}
