import ./chords
import ./samples
import ./source { Warning }

// Reads one string, and follows its slides.
fn played(row: Str) -> Text {
  var warnings = List<Warning>()
  grid = samples.grid(row)
  var notes = chords.read(grid, edit warnings).flat_map(chord => chord.notes)
  for at in 1..notes.size { notes[at].follow_slide(copy notes[at - 1], true) }
  described = notes.map(note => {
    fret = note.fret.map(number => "{number}") else "x"
    ([fret] + note.techniques.map(technique => technique.text())).join(" ")
  })

  described.join(", ")
}

expect played("-5h7p5-t12-x-") == "5, 7 hammer-on, 5 pull-off, 12 tap, x"
expect played("-(5)-<12>-7~~~-") == "5 ghost, 12 harmonic, 7 vibrato"
expect played("-7b9r7-7b(9)-7b1/2-5-") == "7 bend to 9 release, 7 bend to 9, 7 bend, 5"
expect played("-r7-") == "7"

test "a slide joins two notes, wherever its sign is typed" {
  expect played(each("5/12", "5-/-12", "5/--12")) == "5 slide up, 12 slide from 5"
  expect played("5--/12") == "5, 12 slide from 5"
  expect played("9\\7s9") == "9 slide down, 7 slide from 9 slide, 9 slide from 7"
  expect played("7/5") == "7 slide up, 5 slide from 7"
}

test "a slide that can't lead to its neighbor has only one note" {
  expect played("0--/7") == "0, 7 slide in from below"  // No finger holds an open string.
  expect played("9--/7") == "9, 7 slide in from below"
  expect played("7\\--9") == "7 slide down, 9"
  expect played("7\\--/9") == "7 slide down, 9 slide in from below"
  expect played("x/5") == "x slide up, 5 slide in from below"
}

test "neither the size of a bend nor a comment is a note" {
  expect played(each("-7b(1/2)-5-", "-7B1/2-5-", "-7b1.5-5-")) == "7 bend, 5"
  expect played("-7-(hold-2-beats)-5-") == "7, 5"
}

test "a bend is one note and leaves the next alone, however its size is written" {
  bend = each("b", "B", "pb", "PB")
  for size in ["1/2", "1/4", "3/4", "1.5", "0.5", ".5", "1.25", "½", "1", "2"] {
    for frame in ["_", "(_)", "\{_}"] {
      row = "-7{bend}{frame.replace("_", size)}"
      expect (row, played("{row}--5-")) == (row, "7 bend, 5")
      expect (row, played("{row}r7--5-")) == (row, "7 bend release, 5")
    }
  }
}

test "a comment in parentheses changes no note" {
  comment = each("let-ring", "hold-2-beats", "2nd-time", "mix", "P.M.", "bar-12", "repeat-3-times")
  for row in ["-7@5-", "-7-@-5-", "@-7-5-", "-7h9-@-(5)-", "-(7)-@-5-@"] {
    expect played(row.replace("@", "({comment})"))
      == played(row.replace("@", "-".repeat(comment.size + 2)))
  }
}

test "a slide after a bend, and notes in parentheses, are read as notes" {
  expect played("-7b9/12-") == "7 bend to 9, 12 slide from 7"
  expect played("-(5h7)-") == "5, 7 hammer-on"
  expect played("-(5--7--PM)-").starts_with("5, 7")
}
