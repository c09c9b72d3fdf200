// Checks which chord or rest each letter goes to, in the file and in its tidy copy.
import random { Rng }
import ./durations
import ./samples { expect_same_music, listed, pick, tidy_copy, warnings_for }

// The beat of each row of the list that's a rest, in one bar.
fn rests_in(typed: Str, bar: Str) -> List<Text> {
  listed(typed).filter(row => row.bar == bar and row.pitch == "rest").map(row => row.beat)
}

// Each is two strings. In the last, the slur's end is a column away from another note's letter.
const slurs: List<Text> = [
  "5h7 -", "12p10 -", "5/7 -", "7\\5 -", "5s7 -", "5^7 -", "5/-7 -", "5-/7 -", "5h--7 -",
  "5h7p5 -", "5h7 5h7", "3- h7",
]

// Each beat has a q over it, and holds a rest, a note, or notes that are slurred.
test "under a lined-up row, each rest is listed on its beat" {
  slur = slurs[each(0..slurs.size)]
  var row = "   ", top = "e|-", bottom = "B|-", rests = List<Text>()
  for beat in 1..=4 {
    (upper, lower) = each("- -", "3 -", slur).cut(' ')
    row.add("q".pad_end(8))
    top.add(upper.pad_end(8, '-'))
    bottom.add((lower else "").pad_end(8, '-'))
    if upper == "-" { rests.push("{beat}") }
  }

  typed = "{row}\n{top}|\n{bottom}|"
  expect (typed, rests_in(typed, "1")) == (typed, rests)
  expect warnings_for(typed).all(message => message.contains("unmarked"))
  expect_same_music(typed, 20)
}

test "a rest is listed on its beat when a slide comes from the bar before" {
  typed = each(
    "Time: 3/4\nr: h.      q   q\ne|-5/|-7-------3-|",
    "Time: 3/4\ne|-5/|\n\nr:     q   q\ne|-7-------3-|",
  )
  expect rests_in(typed, "2") == ["2"] and warnings_for(typed).is_empty()
  expect_same_music(typed, 20)
}

test "a rest is listed on its beat when the letters might have been techniques" {
  expect rests_in("   H       H\ne|-5h7-------|", "1") == ["3"]
}

test "a bar is paired off if a note that's struck has no letter, or if every note has one" {
  for typed in [
    "r: q q q q\ne|-0-------5h7-3-|",
    "r: q   q   q q\ne|-0-------5h7-3-|",
    "r: q   q   q q\ne|-0-------5-7-3-|",
    "r: q   q    q  q\ne|-0-------5h7-3-|",
    "r: q       q q q\ne|-0-------5h7-3-|",
  ] {
    expect (typed, listed(typed).map(row => row.length + row.timing))
      == (typed, List.filled(4, Text("1/4written")))
  }
}

// Gives a row and a string with as many letters as notes, most of them slurred and close together.
fn crowded_bar(edit rng: Rng) -> (Text, Text) {
  var row = "", string = pick(edit rng, "|;|-;|--")
  for at in 0..2 + rng.below(5) {
    row.add(pick(edit rng, "q;q;e;e.;s3;+q;q..;+e..") + " ".repeat(rng.below(4)))
    if at > 0 { string.add(pick(edit rng, "h;p;/;/;-;---;-h")) }
    string.add(pick(edit rng, "5;7;12"))
  }

  (row, string + pick(edit rng, "|;-|;-----|"))
}

test "a row that starts well before its bar is paired off, even in the tidy copy" (seed: u64) {
  var rng = random.new(seed)
  (row, string) = crowded_bar(edit rng)
  second = durations.parse("r:{row}")?.marks[1].column else panic("it's a row")
  typed = "r:{row}\n{" ".repeat(second + rng.below(4) - 2)}e{string}"
  expect (typed, rests_in(typed, "1")) == (typed, [])
  expect listed(typed).all(each => each.timing == "written" and each.chord != "-")
  expect_same_music(typed, 20 + rng.below(20))
}

test "wherever a row starts and ends, the tidy copy gives each letter the same note" (seed: u64) {
  var rng = random.new(seed)
  (row, string) = crowded_bar(edit rng)
  bar = if rng.below(2) == 0 { string } else { "|/{string.trim_chars("|")}|" }
  typed = "r:{" ".repeat(rng.below(8))}{row}\n{" ".repeat(rng.below(8))}e{bar}"
  expect_same_music(typed, 20 + rng.below(20))
}

// What's typed after a 7, and under it a ^ for each column in which the string is still ringing.
const after_fret: List<(Text, Text)> = [
  ("b9r7--", "^^^^  "),
  ("B12R7--", "^^^^^  "),
  ("b--r--", "^  ^  "),
  ("-pb9--", " ^^^  "),
  ("b(9)r(7)--", "^^^^^^^^  "),
  ("b1/2--", "^^^^  "),
  ("b(1/4)--", "^^^^^^  "),
  ("b\{1.5}--", "^^^^^^  "),
  ("b½--", "^^  "),
  ("bfull--", "^^^^^  "),
  ("b(full)--", "^^^^^^^  "),
  ("b9---\\--", "^^      "),
  ("~~~--~-", "^^^  ^ "),
  ("b9~~--", "^^^^  "),
  ("vvv--v-", "^^^  ^ "),
  ("b9v~--", "^^^^  "),
  ("--(very slow)--", "               "),
  ("--(let ring)--", "              "),
  ("--(barre~)--", "            "),
]

test "a letter over a bend, a release or a vibrato reads as it does with a +, on any string" {
  stave = each("e|-7@|", "e|-7_|\nB|-7@|", "e|-7@|\nB|--_|")
  for (marks, ringing) in after_fret {
    strings = stave.replace("@", marks).replace("_", "-".repeat(marks.char_count()))
    for at, char in ringing.char_list() {
      row = "r: h{" ".repeat(at)}"
      typed = "{row}h\n{strings}"
      expect (typed, sounds_in(typed).cut_last(' ').1)
        == (typed, if char == '^' { "held" } else { "rest" })
      if char == '^' { expect listed(typed) == listed("{row}+h\n{strings}") }
      expect_same_music(typed, 20)
    }
  }
}

fn sounds_in(typed: Str) -> Text { listed(typed).map(row => row.pitch).join(" ") }

test "a vibrato may ring on into the next bar" {
  expect sounds_in("r: w    h   h\ne|-7~~|~~~----|".replace("~", each("~", "v"))) == "B4 held rest"
}

test "a letter that goes to a note isn't tied by a mark on another string" {
  expect listed("r: h  h\ne|-7~~~~-|\nB|----5--|").all(row => not row.technique.ends_with("tied"))
}

test "a letter is held when it shares its time with a slur's end" {
  letter = each("  h", "  +h")
  expect sounds_in("r: h{letter}\ne|-7b9r7-p5-|") == "B4 held A4"
}

test "a letter past the last bar line isn't over the vibrato that touches it" {
  typed = "r: h   {" ".repeat(each(0..3))}h\ne|-7{each("~~~", "vvv")}|"
  expect sounds_in(typed) == "B4 rest"
  expect_same_music(typed, 20)
}

test "a letter with a + past the last bar line is held, so its bar isn't widened" {
  expect tidy_copy("r: h    +h\ne|-7~~~|").ends_with("\ne|-7~~~|\n")
}
