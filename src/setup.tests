fn declared(line: Str) -> Text {
  found = declarations(line).map(declaration => match declaration {
    :tuning(named) => named.text()
    :capo(fret) => "capo {fret}"
    :meter(meter) => meter.text()
    :unclear(topic) => "unclear {topic}"
  })

  found.join("; ")
}

test "a capo, however it's declared" {
  line = each(
    "Capo 2",
    "CAPO: 2nd fret",
    "capo II",
    "Put a capo on the second fret.",
    "2nd fret capo",
    "Wonderwall (capo 2)",
    "Wonderwall - Capo 2",
    "Key: G    Capo:  2",
    "*** Capo on fret 2 ***",
  )
  expect declared(line) == "capo 2"
}

test "a capo can be taken off" {
  expect declared(each("No capo", "Capo: none", "capo off", "Play without a capo")) == "capo 0"
}

test "talk of a capo isn't a declaration" {
  line = each("you could try capo 5", "Capo 99", "Partial capo 2", "Capo I think", "Capo: ?")
  expect declared(line) == "unclear capo"
  expect declared("Da capo al fine") == ""
}

test "a tuning, however it's declared" {
  line = each(
    "Tuning: Drop D",
    "Drop D",
    "Dropped-D tuning",
    "Tuning: D, A, D, G, B, E",
    "Tuning - DADGBe",
    "Tuning: Drop D (DADGBE)",
    "An easy song, in drop D tuning",
    "Tune to DADGBE",
  )
  expect declared(line) == "D2 A2 D3 G3 B3 E4"
  expect declared(each("Standard tuning (half step down)", "Tune down 1/2 step", "Half step down"))
    == "Eb2 Ab2 Db3 Gb3 Bb3 Eb4"
}

test "a tuning that's in doubt isn't guessed" {
  line = each("Tuning: weird", "Standard tuning (down 2 steps)", "Tuning: Drop D (DADGAD)")
  expect declared(line) == "unclear tuning"
}

test "a time signature" {
  expect declared(each("Time: 3/4", "3/4", "A waltz in 3/4 time", "Tempo 90, 3/4")) == "3/4"
  expect declared(each("Time: 4/5", "Time signature: 0/4")) == "unclear time signature"
}

test "one line may declare everything" {
  expect declared("Open G tuning, capo 3, 6/8") == "D2 G2 D3 G3 B3 D4; capo 3; 6/8"
  expect declared("Standard tuning no capo") == "E2 A2 D3 G3 B3 E4; capo 0"
}

test "lyrics, dates and bends declare nothing" {
  line = each(
    "",
    "a bad tune",
    "drop down low",
    "One down",
    "Open G",
    "Tabbed 3/4/99",
    "      3/4",
    "Time: 3:45",
  )
  expect declared(line) == ""
}
