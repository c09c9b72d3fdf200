fn parsed(text: Str) -> Text { parse(text)?.text() else "none" }

fn labeled(labels: Str, declared: Str = "") -> Labeled? {
  for_labels(read_names(labels) else panic("they're names"), parse(declared))
}

fn strings(labels: Str, declared: Str = "") -> Text {
  labeled(labels, declared)?.tuning.text() else "none"
}

test "standard tuning, however it's written" {
  text = each("standard", "EADGBE", "EADGBe", "eadgbe", "E-A-D-G-H-E", "e B G D A E", "E,A,D,G,B,E")
  expect parsed(text) == "E2 A2 D3 G3 B3 E4"
}

test "half a step down, however it's written" {
  text = each("Half step down", "down a 1/2-step", "one half step down", "EbAbDbGbBbEb", "Eb")
  expect parsed(text) == "Eb2 Ab2 Db3 Gb3 Bb3 Eb4"
}

test "other tunings get the octaves that a guitar can reach" {
  expect parsed("Dropped D") == "D2 A2 D3 G3 B3 E4"
  expect parsed("DADGAD") == "D2 A2 D3 G3 A3 D4"
  expect parsed("open E") == "E2 B2 E3 G#3 B3 E4"
  expect parsed("Drop D, down 1 step") == "C2 G2 C3 F3 A3 D4"
  expect parsed("B E A D F# B") == "B1 E2 A2 D3 F#3 B3"
  expect parsed("BEADGBE") == "B1 E2 A2 D3 G3 B3 E4"
  expect parsed("EADG") == "E1 A1 D2 G2"
  expect parsed("G4 C4 E4 A4") == "G4 C4 E4 A4"
}

test "what isn't a tuning is refused" {
  text = each(
    "",
    "banana",
    "a bad",
    "E A",
    "down 1 1/2 steps",
    "down 1 1/2 step",
    "down two steps",
    "half step up",
  )
  expect parsed(text) == "none"
}

test "labels give the tuning when none is declared" {
  expect strings("e B G D A D") == "D2 A2 D3 G3 B3 E4"
  expect strings("G D A E") == "E1 A1 D2 G2"
  expect strings("C F") == "none"
  expect labeled("E A D G B e") == Labeled { tuning: guitar, is_upside_down: true }
}

test "a stave may show only some strings" {
  expect labeled("D A E")?.tuning == Tuning { pitches: [50, 45, 40], first_string: 4 }
  expect strings("e") == "E4"
  expect strings("E") == "E2"
}

test "a declared tuning beats standard labels, but not other labels" {
  expect strings("e B G D A E", "drop D") == "D2 A2 D3 G3 B3 E4"
  expect strings("D A G D A D", "drop D") == "D2 A2 D3 G3 A3 D4"
  expect labeled(each("e B G D A E", "D A G D A D"), "drop D")?.is_in_conflict == true
  expect labeled("e B G D A D", "drop D")?.is_in_conflict == false
}

test "strings that are given from the wrong end keep their pitches" {
  expect parsed("E B G D A D") == "D2 A2 D3 G3 B3 E4"
  expect strings("D A D G B e") == "D2 A2 D3 G3 B3 E4"
  expect strings("E A D G") == "E1 A1 D2 G2"
}

test "a bass that's tuned down in fourths isn't turned into fifths" {
  expect parsed("BEAD") == "B0 E1 A1 D2"
  expect strings("C G D A") == "A0 D1 G1 C2"
}
