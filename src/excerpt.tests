import ./samples { keeps_sections, listed, song_of }

// Takes and gives lines with semicolons between them.
fn section_copy(lines: Str, name: Str = "B", width: PageWidth = 80) -> Text {
  var song = song_of(lines.replace(";", "\n"))
  extent = song.form.narrow(name)
  write(song, extent, width).lines().join(";")
}

test "the copy runs from the heading to the next one, or to the call that ends the section" {
  end = each("[C];e|-3-|", "[C];no tab here", "[A]", "Play A;la la;e|-3-|", "")
  expect section_copy("Title;[A];e|-0-|;oh;[B] x2;slowly;e|-1-|;;la;e|-2-|;Play on;;;{end}")
    == "[B] x2;slowly;e|-1-|;;la;e|-2-|;Play on"
}

test "a section's copy has no blank line at its end, even before a line that's left out" {
  expect section_copy("[B];e|-1-|;;Time:  slow and even 3/4 at  most", width: 20) == "[B];e|-1-|"
}

test "a section's copy declares what the section was written with" {
  expect section_copy("Waltz in 3/4;Drop D, capo 2;[A];e|-0-|;[B];e|-1-|")
    == "[B];Tuning: D2 A2 D3 G3 B3 E4;Capo: 2;Time: 3/4;e|-1-|"
  expect section_copy("Capo 2;[A];e|-0-|;[B];Capo 3;e|-1-|") == "[B];Capo 3;e|-1-|"
}

test "a call is written out under its name, without the other section's text" {
  expect section_copy(
    "Riff A;    Am;e|-0-| let ring;oh;;e|-1-|;[C];e|-2-|;[B];Play riff a, C;la;e|-3-|"
  ) == "[B];(Riff A);    Am;e|-0-| let ring;;e|-1-|;;(C);e|-2-|;;la;e|-3-|"
}

test "the calls of a section that's called are written out" {
  expect section_copy("[A];e|-0-|;[C];Play A x2;e|-1-|;[B];Play C")
    == "[B];(C);e|-0-|;;e|-0-|;;e|-1-|"
}

test "a call's count becomes repeat signs, unless its staves end in one" {
  expect section_copy("[A] x2;e|-0-|-1-|;[B] x3;Play A x4") == "[B] x3;(A);e|:-0-|-1-:| x4"
  expect section_copy("[A];e|-0-|:-1-:|;[B];Play A x2") == "[B];(A);e|-0-|:-1-:|;;e|-0-|:-1-:|"
}

test "text after a call doesn't come to touch its stave" {
  expect section_copy("[A];e|-0-|;[B];Play A;x3;;e|-1-|") == "[B];(A);e|-0-|;;x3;;e|-1-|"
}

test "signs that would be read another way are written out" {
  expect section_copy("[A];e|:-0-:|;[B];Play A;e|-1-:|;la")
    == "[B];(A);e|-0-|;;e|-0-|;;e|-1-|;(A);e|-0-|;;e|-0-|;;e|-1-|;la"
  expect section_copy("[B];       1.   2.;e|:-0-|-1-:|-2-:| softly;[C];  3.;e|-3-|")
    == "[B];e|-0-|-1-|;;e|-0-|;;e|-2-| softly;;e|-0-|"
}

test "a refused call is quoted if the copy would follow it" {
  expect section_copy(
    "Verse 1;e|:-0-|;Solo;e|-1-:|;Verse 2;e|-2-|;Play Verse 1;Play Solo",
    "Verse 2",
  ) == "Verse 2;e|-2-|;\"Play Verse 1\";Play Solo"
}

test "a % is written out if its bar no longer comes before it" {
  expect section_copy("[A];r: h h;e|-0-1-|;[B];   Am;e|:-%-|-%-:|;;e|-%-|")
    == "[B];   Am;r:  h h;e|:-0-1-|-%-:|;;e|-%-|"
  expect section_copy("[A];e|-0-|;[C];e|-1-|;[B];Play A;e|-%-|") == "[B];(A);e|-0-|;;e|-1-|"
}

test "a % that's written out keeps the strings that it was written for" {
  expect section_copy("[A];e|-0-|;[B];e|-%-|-1-|;B|---|---|;;e|-2-|")
    == "[B];e|-0-|;;e|-1-|;B|---|;;e|-2-|"
  expect section_copy("[A];e|-0-|;[B];e|-%-|;B|---| softly") == "[B];e|-0-|;softly"
}

test "a % with no bar to repeat stays a rest" {
  expect section_copy("[A];e|-0-|;[C];Capo 2;e|-1-|;[B];No capo;Play A;e|-|%|")
    == "[B];No capo;(A);e|-0-|;;e|---|"
}

test "a short empty bar is still a bar once its sign is gone" {
  expect section_copy("[A];e|:-:|;[B];Play A;e|-1-:|")
    == "[B];(A);e|---|;;e|---|;;e|-1-|;(A);e|---|;;e|---|;;e|-1-|"
}

test "a stave that's called goes back to the tuning that it was written in" {
  drop_c = "Tuning: C2 G2 C3 F3 A3 D4"
  standard = "Tuning: E2 A2 D3 G3 B3 E4"
  expect section_copy("[A];B|-0-|;[B];Drop C;Play A;A|-1-|")
    == "[B];Drop C;(A);{standard};B|-0-|;;{drop_c};A|-1-|"
  expect section_copy("[A];B|-0-|;[C];Drop C;A|-1-|;[B];Play C, A")
    == "[B];(C);{drop_c};A|-1-|;;(A);{standard};B|-0-|"
  expect section_copy("[A];G|-0-|;D|-0-|;A|-0-|;E|-0-|;[B];Drop C;Play A")
    == "[B];Drop C;(A);Tuning: E1 A1 D2 G2;G|-0-|;D|-0-|;A|-0-|;E|-0-|"
}

// Gives each row's pitch, length and timing label.
fn timed(lines: Str) -> List<Text> {
  listed(lines.replace(";", "\n")).map(row => "{row.pitch} {row.length} {row.timing}")
}

test "a slide from the section before is drawn if the letters depend on it" {
  song = "[A];e|-5/|;[B];r:   q   q;e|-7-9-----|"
  expect section_copy(song) == "[B];r:   q   q;e|/7-9-----|"
  expect timed(section_copy(song)) == timed(song)[1..]

  tight = "[A];e|-9\\|;[B];r:  q   q;e|7-9-----|"
  expect section_copy(tight) == "[B];r:   q   q;e|\\7-9-----|"
  expect timed(section_copy(tight)) == timed(tight)[1..]

  expect section_copy("[A];e|-5/|;[B];e|-7-9-|") == "[B];e|-7-9-|"
}

test "letters that pair off still do when a call's slide leads into them" {
  song = "[A];e|-5/|;[C];e|-0-|;[B];Play A;r:   h   h;e|-7-9-----|"
  expect section_copy(song) == "[B];(A);e|-5/|;;r: h h;e|-7-9-----|"
  expect timed(section_copy(song)) == timed(song)[2..]
}

test "a caption goes with the section that it's written in, whichever stave it touches" {
  song = "[A];e|-0-|;   la;[B]  x2;   Am;e|-1-|;   oh;[C]  x2;   hey;;e|-2-|"
  expect section_copy(song, "A") == "[A];e|-0-|;   la"
  expect section_copy(song, "B") == "[B]  x2;   Am;e|-1-|;   oh"
  expect section_copy(song, "C") == "[C]  x2;   hey;;e|-2-|"
  expect section_copy("     My Song;[B]  x2;e|-1-|;Riff  C;   la") == "[B]  x2;e|-1-|"
}

const declaring_lines: List<Text> = [
  "Capo 5",
  "No capo",
  "Drop D",
  "Tuning: DADGAD",
  "Time: 3/4",
  "Waltz in 3/4",
  "  6/8, capo 2",
  "[Solo, capo 2]",
  "Open E tuning (or Drop D)",
]

test "a declaration after the last stave or call is left out, and other text stays" {
  music = each("e|-1-|", "Capo 2;e|-1-|;Capo 3;e|:-2-:|", "Play A", "Play A;e|-1-:|")
  end = each("[C];e|-3-|", "[C]", "")
  for declaration in declaring_lines {
    for text in [
      "@",
      "la;;@",
      "@la",
      "la;@oh;@",
      "oh;@   la",
      "try capo 4;@Capo 4 also works;Open G",
    ] {
      typed = "[A];e|:-0-:|;[B];{music};{text};{end}"
      with_it = typed.replace("@", "{declaration};")
      expect (with_it, section_copy(with_it)) == (with_it, section_copy(typed.replace("@", "")))
    }
  }
}

test "an indented lyric after a declaration that's left out needs no blank line" {
  expect section_copy("[B];e|-1-|;Capo 5;   la") == "[B];e|-1-|;   la"
}

test "a declaration is left out before the call that ends its section, but not one inside it" {
  expect section_copy("[A];e|-0-|;[B];e|-1-|;Capo 5;Play A") == "[B];e|-1-|"
  expect section_copy("[A];e|-0-|;[B];Time: 4/4;Play A;Capo 5") == "[B];Time: 4/4;(A);e|-0-|"
}

test "what came after a declaration that's left out isn't read with the stave" {
  after =
    each("x3", "r: h q", "  2.", "   la;  x3", "Capo 6;x3", "|-5-|", "G-2-4-;D-2-4-", "  Solo")
  for stave in ["e|-1-2-|", "|-1-2-|;".repeat(6) + "   oh"] {
    typed = "[B];{stave};Capo 5;{after}".replace(";", "\n")
    expect keeps_sections(typed, 80)
  }
}

test "a % is written out if the copy has to declare another tuning before it" {
  typed = "[A];G|:-0-:|;D|:-0-:|;A|:-0-:|;E|:-0-:|;[B];Play A;e|-%-|;;e|-%-|;Drop C;e|-1-:|"
  expect keeps_sections(typed.replace(";", "\n"), 80)
}
