// Checks that a letter O in a string is reported once, and is read as no fret.
import ./samples { listed, song_of, tidy_copy }

fn reported(text: Str) -> List<Int> {
  song_of(text).warnings
    .filter(warning => warning.message.contains("letter O"))
    .map(warning => warning.line)
}

// Gives each note's bar, string and fret.
fn frets(text: Str) -> List<(Text, Text, Text)> {
  listed(text).filter(row => row.fret != "-").map(row => (row.bar, row.string, row.fret))
}

// The slip goes in place of the @, on the second line.
const places: List<Text> = [
  "e|-3-------|\nB|-@-|\nG|---------|",
  "e|-3-|-5-|\nB|-@-|-@-| let ring",
  "e|3|\nB|@|\nG|4|",
  "e|-3-|--5--\nB|---|--@--",
  "e|-3-|-5-\nB|-1-|-@-",
  "e|-3-----------|\nB|-(let ring)-@-|",
  "e--3--5--\nB--@--5--",
  "|-3-|\n|@-@-@|\n|---|\n|---|\n|---|\n|---|",
  "E|-3-|\nA|-@-|\nD|---|\nG|---|\nB|---|\ne|---|",
]

test "wherever a letter O is typed, it's reported once and the other notes are kept" {
  place = places[each(0..places.size)]
  for slip in ["O", "1O", "O-O", "Oh2", "2pO", "(O)", "O~"] {
    text = place.replace("@", slip)
    expect (text, reported(text)) == (text, [2])

    others = frets(place.replace("@", slip.replace("O", "-")))
    expect (text, frets(text).sorted()) == (text, others.sorted())

    copied = tidy_copy(text)
    expect (text, listed(copied), copied.count("O")) == (text, listed(text), text.count("O"))
  }
}

test "each string with a letter O is reported, even with no fret in the stave" {
  expect reported(each("|-O-|\n", "--O--O--\n").repeat(4)) == [1, 2, 3, 4]
}

test "a letter O isn't reported in a comment, a remark or a lyric, nor is a small o" {
  text = each(
    "e|-2-(Open up)-3-|",
    "e|-2-(Oh)-3-|",
    "e|-2-(LET GO)-3-|",
    "e|-2-| O come all",
    "e|-2-|Oh",
    "e|-2-|O-ring",
    "e|-2-| [Outro]",
    "e|-2-|\n  O--O--O",
    "O sole mio\ne|-2-|",
    "e|o-2-o|\nB|o---o|",
  )
  expect reported(text).is_empty()
}
