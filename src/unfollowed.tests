// Checks that every repeat is either played or reported, however it's worded and wherever it is.
import ./samples { song_of, tidy_copy }

// The bars in the order of play, from 1.
fn played(text: Str) -> List<Int> {
  var order = List<Int>()
  song_of(text).form.each_bar(bar => order.push(bar + 1))
  order
}

fn reported(text: Str) -> List<Int> {
  song_of(text).warnings
    .filter(warning => warning.message == "this direction isn't followed")
    .map(warning => warning.line)
}

// The direction goes in place of the @.
const in_text: List<Text> = [
  "@\n\ne|-1-|",
  "@\ne|-1-|",
  "   @\ne|-1-|",
  "e|-1-|\n@",
  "e|-1-|\n   @",
  "e|-1-|\n\n@",
  "e|-1-|\nla la\n@",
  "e|-1-|\n\n   @\n\ne|-2-|",
  "e|-1-|\nB|---| @",
  "e|-1-|\n\n----- @ -----",
  "e|-1-|\n\nIntro: e|--5--7--| @",
  "e|-1-|\n\ne|-| @",
  "e|-1-|\n\n   @\ne|-|",
]

const in_strings: List<Text> = ["e|-1-|\nB|---| [@]", "e|-1-|\nB|---| @ |", "e|-1---(@)---|"]

const plain_wordings: List<Text> = [
  "x3", "3X", "(×3)", "3 times", "Repeat Chorus", "REPEAT", "Play Riff A x3", "(repeat 3 times)",
  "[Intro] (x3)",
]

// Inside a string, some of these are frets and muted notes.
const loose_wordings: List<Text> = [
  "x 3", "Intro(x3)", "Chorus x3:", "*x3*", "Riff-3x", "Chorus×3", "then x3, slowly",
  "Play it twice.", "three times", "“Repeat…”", "C x32010 x3", "3 2 0 0 0 0 x 3",
]

const headings: List<Text> = ["[Intro] (x3)", "Intro(x3)", "Chorus x3:", "Chorus×3"]

fn expect_played_or_reported(place: Str, wording: Str) {
  text = place.replace("@", wording)
  if headings.has(wording) and place.ends_with("@\n\ne|-2-|") {
    expect played(text) == [1, 2, 2, 2] and reported(text).is_empty()
    return
  }

  bars = List.filled_by(song_of(text).bars.size, at => at + 1)
  if played(text) == bars.repeat(3) and reported(text).is_empty() { return }

  lines: List<Int> = [place.cut('@').0.count("\n") + 1]
  expect (text, reported(text)) == (text, lines)
}

test "a repeat is played, or else reported once at its line" {
  place = in_text[each(0..in_text.size)]
  for wording in plain_wordings + loose_wordings { expect_played_or_reported(place, wording) }
}

test "a repeat that's typed inside a string is played, or else reported once" {
  place = in_strings[each(0..in_strings.size)]
  for wording in plain_wordings { expect_played_or_reported(place, wording) }
}

test "a repeat that's apart from the stave isn't played, unless it's in a heading" {
  for wording in plain_wordings + loose_wordings {
    times = if headings.has(wording) { 6 } else { 1 }  // The second heading calls the first.
    expect played("{wording}\n\ne|-1-|\n\n{wording}") == List.filled(times, 1)
  }
}

test "a count that another overrules is reported" {
  text = each(
    "e|-1-| x2\nB|---| x3",
    "e|-1-| x2 or x4\nB|---| x3",
    "x2\ne|-1-|\nx3",
    "  x2  x3\ne|-1-|-2-|",
    "  x2  x2\ne|-1-|-2-|",
  )
  expect reported(text) == [1]
}

test "a count that's played isn't reported" {
  text = each("e|-1-| repeat x3", "e|-1-| x2\nB|---| x2", "   x2    x3\ne|:-1-:|:-2-:|")
  expect reported(text).is_empty()
}

test "a count that isn't played isn't played in the tidy copy either" {
  text = each("e|-1-| x2 then x3", "e|-1-|\nB|---| x3 x4")
  expect played(tidy_copy(text)) == played(text)
}

test "chord shapes and muted notes aren't counts" {
  shape = each("x32010", "C (x32010)", "xx0232", "x02", "32000x", "x-5-7-7", "C: x 3 2 0 1 0")
  expect reported("{shape}\n\n{shape}\ne|-x3-2x-|\nB| x 3   |").is_empty()
}

test "a longer word for a repeat is only reported next to a stave" {
  expect reported("History repeats\n\nThis repeats\ne|-1-|") == [3]
}
