// Gives each bar's lengths, with ~ before an estimate and r before a rest, and then the warnings.
fn timing(text: Str) -> List<Text> {
  song = read(text, Setup {})
  lengths = song.bars.map(bar => {
    events = bar.rhythm.events.map(event => {
      kind = if event.is_tied { "+" } else if event.chord is none { "r" } else { "" }
      "{if event.is_estimate { "~" } else { "" }}{kind}{bar.rhythm.length_text(event.ticks)}"
    })

    events.join(" ")
  })

  lengths + song.warnings.map(warning => warning.message)
}

test "a duration row beats the spacing, above the stave or below it" {
  text = each("   h e e q\ne|-0-2-3-5-|", "e|-0-2-3-5-|\n   H E E Q", "h e e q\ne|-0-2-3-5-|")
  expect timing(text) == ["1/2 1/8 1/8 1/4"]
}

test "a letter over nothing is a rest or a tie, and one that's a column off still counts" {
  expect timing("    q  q  q   +q\ne|-0------12-----|") == ["1/4 r1/4 1/4 +1/4"]
}

test "only what has no letter is estimated" {
  expect timing("   q.\ne|-0-2-3-5-7-8-|-0-2-|") == ["3/8 ~1/8 ~1/8 ~1/8 ~1/8 ~1/8", "~1/2 ~1/2"]
}

test "written durations are kept even if they don't add up" {
  expect timing("   q q\ne|-0-2-|")
    == ["1/4 1/4", "the durations of bar 1 add up to 1/2, in 4/4 time"]
}

test "a note that's left no time shares with the one before, with a warning" {
  expect timing("   h   q q\ne|-0---2-3/5-|")[0] == "1/2 1/4 ~1/8 ~1/8"
  expect timing("   w\ne|-0-2-|")
    == ["~1/2 ~1/2", "the durations of bar 1 leave no time for its unmarked notes"]
}

test "chord names and hammer-on marks aren't durations" {
  expect timing(each("   E   E", "     H   H") + "\ne|-0-2-3-5-|") == ["~1/4 ~1/4 ~1/4 ~1/4"]
  expect timing("Time: 2/4\n   E E E E\ne|-0-2-3-5-|") == ["1/8 1/8 1/8 1/8"]
}

test "a row that can't be used is reported" {
  expect timing(
    each("   q q z q\n", "   q q q q\n\n", "   q q q q\n   e e e e\n") + "e|-0-2-3-5-|"
  )[1] == "these durations aren't used: a stave takes one row that touches it, of w h q e s t"
}

test "a letter that's taken from the note under it is reported" {
  expect timing("   q h q\ne|-0---5-7-|") == [
    "1/4 1/2 1/4",
    "the durations of bar 1 go to its notes in order, and not by where they stand",
  ]
  expect timing("     q q q q\ne|-0-2-3-5-|") == ["1/4 1/4 1/4 1/4"]
}

test "prose that's made of duration letters times nothing, and is reported" {
  prose = each("the q", "We see the Q.", "   set q")
  expect timing(each("{prose}\ne|-0-2-3-5-|", "e|-0-2-3-5-|\n{prose}")) == [
    "~1/4 ~1/4 ~1/4 ~1/4",
    "these durations aren't used: a stave takes one row that touches it, of w h q e s t",
  ]
}

test "letters may touch, and may even spell a word if they're labeled or fill a bar" {
  expect timing("   q sse\ne|-0-357-|")[0] == "1/4 1/16 1/16 1/8"
  expect timing("r: q see\ne|-0-357-|")[0] == "1/4 1/16 1/8 1/8"
  expect timing("   q see q..\ne|-0-357-9-|") == ["1/4 1/16 1/8 1/8 7/16"]
}

test "chord names aren't rests, even if an estimate could fill the bar around them" {
  expect timing("   E   E\ne|--------0-|") == timing("e|--------0-|")
}

test "an estimate goes by the notes' columns, and not by their letters'" {
  expect timing("r:{" ".repeat(each(5, 6))}h\ne|-0-2-3---|") == ["~1/4 ~1/4 1/2"]
  expect timing("r:{" ".repeat(each(3, 4))}h\ne|-035---|") == ["~1/4 ~1/4 1/2"]

  row = "e|-0{"-".repeat(each(1..=4))}2{"-".repeat(each(2..=4))}"
  over = "r:".pad_end(row.size)
  off = "r:".pad_end(row.size + each(-1, 1))
  expect timing("{off}q\n{row}3---|") == timing("{over}q\n{row}3---|")
}

test "a rest isn't paired off with the end of a slide" {
  no_time = "the durations of bar 1 leave no time for its unmarked notes"
  expect timing("   q h q\ne|-0---5/7-|") == ["1/4 r1/2 ~1/8 ~1/8", no_time]
  expect timing("   q   q   q   q\ne|-0-------2---5/7-|") == ["1/4 r1/4 1/4 ~1/8 ~1/8", no_time]
}

test "a row that starts early is reported if no tidy copy could pair it off" {
  expect timing("r: q.. q.. q.. q.. q..\n       e|/1/2/3/4/5|")
    .has("the durations of bar 1 can't be lined up with its notes, so check them")
}

test "a row that was never lined up is paired off with no warning" {
  row = each("   q q q q", "   q     q q   q", "       q   q   q   q", "q q q q")
  expect timing("{row}\ne|-0---2---3---5-----|") == ["1/4 1/4 1/4 1/4"]
}
