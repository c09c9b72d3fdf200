import ./samples { song_of }

// Gives the frets in the order of play, with any slide's first fret, and then the warnings.
fn played(text: Str) -> Text {
  song = song_of(text)
  var frets = List<Text>()
  each_step(
    song,
    step => for sound in step.sounds {
      from = if sound.note.techniques.first() is some(:slide_from(fret)) { "{fret}/" } else { "" }
      frets.push("{from}{sound.note.fret else panic("no string is muted")}")
    },
  )

  (frets + song.warnings.map(warning => "({warning.message})")).join(" ")
}

expect played("e|-1-|:-2-|-3-:|-4-|") == "1 2 3 2 3 4"
expect played("e|:-1-|\n\nla la\n\ne|-2-:|") == "1 2 1 2"
expect played("e|-1-|-%-|-%-|") == "1 1 1"
expect played("e|-1-|\nCapo 2\ne|-%-|").starts_with("1 (there's no earlier bar")
expect played("e|:-1-|") == "1 (this repeat is never closed, so it's played once)"

test "a count may be beside, over or under its repeat" {
  text = each(
    "e|-1-|:-2-:| x3",
    "         x3\ne|-1-|:-2-:|",
    "e|-1-|:-2-:|\n(3 times)",
    "e|-1-|:-2-| x3",
  )
  expect played(text) == "1 2 2 2"
}

test "a count with no sign repeats its stave" {
  expect played("e|-1-|\n\ne|-2-|-3-| x2\nB|---|---| x2") == "1 2 3 2 3"
  expect played("e|:-1-:|-2-| x2") == "1 1 2 1 1 2"
  expect played("e|-1-|\nx2\ne|-2-|") == "1 1 2"
}

test "endings are taken in turn" {
  expect played(each("      1.    2.", "     |1.----|2.--") + "\ne|:-1-|-2-:|-3-|") == "1 2 1 3"
}

test "a slide follows the order of play" {
  expect played("e|:-/5-7-3-:|") == "5 7 3 3/5 7 3"
  expect played("e|-5/|\n\ne|-7-|") == "5 5/7"
}

test "directions that aren't followed are reported" {
  text = each("e|-1-|\n\nD.C. al fine", "Slow part x2\ne|-1-|", "e|-1-| repeat to fade")
  expect played(text) == "1 (this direction isn't followed)"
}

expect played("Intro x2\ne|-1-|") == "1 1"
