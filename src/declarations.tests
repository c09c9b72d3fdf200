fn declared(line: Str) -> Text {
  found = in_line(line).map(declaration => match declaration {
    :tuning(named) => named.text()
    :capo(fret) => "capo {fret}"
    :meter(meter) => meter.text()
    :unclear(topic) => "unclear {topic}"
    :rivaled(_) => "another tuning"
  })

  found.join("; ")
}

test "a capo, however it's declared" {
  line = each(
    "Capo 2",
    "CAPO: 2nd fret",
    "capo II",
    "Put a capo on the second fret.",
    "2nd fret capo",
    "Wonderwall (capo 2)",
    "Wonderwall - Capo 2",
    "Key: G    Capo:  2",
    "*** Capo on fret 2 ***",
  )
  expect declared(line) == "capo 2"
}

test "a capo can be taken off" {
  expect declared(each("No capo", "Capo: none", "capo off", "Play without a capo")) == "capo 0"
}

test "talk of a capo isn't a declaration" {
  line = each("you could try capo 5", "Capo 99", "Partial capo 2", "Capo I think", "Capo: ?")
  expect declared(line) == "unclear capo"
  expect declared("Da capo al fine") == ""
}

test "a tuning, however it's declared" {
  line = each(
    "Tuning: Drop D",
    "Drop D",
    "Dropped-D tuning",
    "Tuning: D, A, D, G, B, E",
    "Tuning - DADGBe",
    "Tuning: Drop D (DADGBE)",
    "An easy song, in drop D tuning",
    "Tune to DADGBE",
  )
  expect declared(line) == "D2 A2 D3 G3 B3 E4"
  expect declared(each("Standard tuning (half step down)", "Tune down 1/2 step", "Half step down"))
    == "Eb2 Ab2 Db3 Gb3 Bb3 Eb4"
}

fn expect_as_announced(heading: Str) {
  expect declared(heading) != ""
  expect declared(heading) == declared("Tuning: {heading}")
}

test "a drop or standard tuning on any note reads as it does after Tuning:" {
  form = each("Drop _", "Dropped _", "Double drop _", "Double-dropped _", "_ standard")
  for letter in "ABCDEFG".chars {
    for accidental in ["", "b", "#", "♭", " flat", " sharp"] {
      name = form.replace("_", "{letter}{accidental}")
      for typed in [name, name.lower_ascii(), name.upper_ascii()] {
        for frame in ["_", "   _", "[_]", "(_)", "** _ **", "_:"] {
          expect_as_announced(frame.replace("_", typed))
        }
      }
    }
  }
}

test "DADGAD alone reads as it does after Tuning:" {
  expect_as_announced(each("DADGAD", "dadgad", "DADGAd", "  (DADGAD)"))
}

test "any name with any notes reads as it does after Tuning:, whether or not they agree" {
  name = each(
    "Open G",
    "Open Dm",
    "open D minor",
    "Drop D",
    "Dropped A",
    "Standard",
    "B standard",
    "DADGAD",
    "Half step down",
  )
  for notes in ["D G D G B D", "D A D G B e", "E A D G B E", "Eb Ab Db Gb Bb Eb", "D A D G"] {
    for gap in ["", " ", "-", ", "] { expect_as_announced("{name} ({notes.replace(" ", gap)})") }
  }
}

test "a name isn't taken for one of the strings in its parentheses" {
  expect declared("{each("", "Tuning: ")}Eb (Eb Ab Db Gb Bb Eb)") == "Eb2 Ab2 Db3 Gb3 Bb3 Eb4"
  expect declared("Tuning: D (D G C F A D)") == "D2 G2 C3 F3 A3 D4"
}

test "any open tuning's name may be a chord, so it's unclear" {
  for root in ["A", "Bb", "C#", "D", "E flat", "F", "g"] {
    for kind in ["", "m", " minor", " major", "6", "maj7", "sus4"] {
      expect declared("Open {root}{kind}") == "unclear tuning"
    }
  }
}

test "an unknown name with six notes run together is an unclear tuning" {
  expect declared(each("Orkney (CGDGCD)", "Form (AABABA)")) == "unclear tuning"
}

test "chords and words that are spelled like tunings declare nothing" {
  line = each(
    "D A D G A D",
    "D-A-D-G-A-D",
    "FACADE",
    "(FACADE)",
    "Eb",
    "Standard",
    "Verse (D A D G A D)",
    "Waterloo (ABBA)",
    "it's all a (facade)",
    "Open G (320003)",
    "Open a door",
    "Open arms",
    "dropped a dime",
    "is a standard",
  )
  expect declared(line) == ""
}

test "a tuning that's in doubt isn't guessed" {
  line = each("Tuning: weird", "Standard tuning (down 2 steps)", "Tuning: Drop D (DADGAD)")
  expect declared(line) == "unclear tuning"
}

test "a time signature" {
  expect declared(each("Time: 3/4", "3/4", "A waltz in 3/4 time", "Tempo 90, 3/4")) == "3/4"
  expect declared(each("Time: 4/5", "Time signature: 0/4")) == "unclear time signature"
}

test "one line may declare everything" {
  expect declared("Open G tuning, capo 3, 6/8") == "D2 G2 D3 G3 B3 D4; capo 3; 6/8"
  expect declared("Standard tuning no capo") == "E2 A2 D3 G3 B3 E4; capo 0"
  expect declared(each("Dropped D, capo 2", "Drop D (DADGBE), capo 2"))
    == "D2 A2 D3 G3 B3 E4; capo 2"
}

test "lyrics, dates and bends declare nothing" {
  line =
    each("", "a bad tune", "drop down low", "One down", "Tabbed 3/4/99", "      3/4", "Time: 3:45")
  expect declared(line) == ""
}

test "other text beside a name with its notes keeps a line from being a list" {
  expect declared("Slow, 3/4, Tuning: Drop D (DADGBE), 6/8") == "D2 A2 D3 G3 B3 E4; 3/4"
  expect declared("Capo 2, Drop D or this tuning (DADGAD)")
    == "D2 A2 D3 G3 A3 D4; another tuning; capo 2"
}

test "another number beside a capo's keeps a line from being a list" {
  expect declared("Capo 3 (1:23), Drop D") == "unclear tuning; capo 3"
}

test "a capo that touches its fret or other punctuation is reported" {
  expect declared(each("Capo2", "Capoed at 2nd fret", "Key of G/Capo 2", "Capo no. 3"))
    == "unclear capo"
}

test "talk of retuning that isn't a declaration is reported" {
  line = each("Tuned half a step down", "Tuned: DGDGBD", "Tuning: Standard (half step flat)")
  expect declared(line) == "unclear tuning"
}

test "an interval that only describes the tuning beside it leaves that declared" {
  expect declared(
    each("Tuning: Eb Ab Db Gb Bb Eb (half step lower)", "Eb tuning, half a step flat")
  ) == "Eb2 Ab2 Db3 Gb3 Bb3 Eb4"
}

test "a tuning and a capo with a dash between them are reported, unless it has spaces" {
  expect declared("Drop D-capo 2") == "unclear tuning; unclear capo"
  expect declared("Drop D - capo 2") == "D2 A2 D3 G3 B3 E4; capo 2"
}
