// Checks that a line which sends one string to a note is reported, unless its own tuning has that.
import ./samples { song_of }
import ./tuning { Tuning }

// The tuning that's declared after a line, and how many warnings speak of it.
fn tuning_after(line: Str) -> (Tuning?, Int) {
  song = song_of("{line}\n\ne|-0-|")
  warnings = song.warnings.filter(each => each.line == 1 and each.message.contains("tuning"))
  (song.bars[0].setup.tuning, warnings.size)
}

fn expect_tuning(line: Str, declared: Str, warnings: Int) {
  expect (line, tuning_after(line)) == (line, (tuning.parse(declared), warnings))
}

const thick_strings: List<Text> = [
  "low E", "Low E string", "bottom E", "6th string", "SIXTH STRING", "string 6", "the E string",
  "6th (E) string",
]

const thin_strings: List<Text> = ["high e", "High E string", "top string", "1st string"]
const other_strings: List<Text> = ["5th string", "A string", "the G string", "second string"]

const links: List<Text> = [
  " to ", " = ", "=", " dropped to ", " is lowered to ", " goes from E to ", " TO ", ": drop to ",
]

test "a string that's sent to a note is reported once, and changes nothing" {
  link = links[each(0..links.size)]
  for string in thick_strings + thin_strings + other_strings {
    for note in ["D", "d", "C#", "Eb", "D2", "F sharp", "D for this song"] {
      for frame in ["_", "Song (_), capo 2", "Remember: _."] {
        expect_tuning(frame.replace("_", string + link + note), "", warnings: 1)
      }
    }
  }
}

test "a string that's sent to a note is reported, however far it's said to go" {
  link = each("down to", "down a whole step to", "should be tuned down two frets to", "up to")
  expect_tuning("Low E {link} D", "", warnings: 1)
}

test "a tuning on the line is still followed, with a warning unless it has that note" {
  frame = each("@ tuning, _", "Tuning: @ (_)", "_; @ tuning")
  for (name, thick, thin) in [
    ("Standard", "E", "E"),
    ("Drop D", "D", "E"),
    ("Double drop D", "D", "D"),
    ("Eb", "D#", "Eb"),
  ] {
    for note in ["D", "E", "Eb", "D#"] {
      for link in [" to ", " = ", " dropped to "] {
        for (strings, has) in [(thick_strings[..6].list(), thick), (thin_strings, thin)] {
          is_had = note.replace("D#", "Eb") == has.replace("D#", "Eb")
          for string in strings {
            line = frame.replace("@", name).replace("_", string + link + note)
            expect_tuning(line, name, warnings: Int(not is_had))
          }
        }
      }
    }
  }
}

test "each string that's sent has to have its note" {
  expect_tuning(
    "Open G tuning (6th string to D, A string to G, high e to D)",
    "open g",
    warnings: 0,
  )
  expect_tuning("Drop D tuning (E string to D2)", "drop d", warnings: 0)
  expect_tuning("Tuning: DADG (low E to D)", "DADG", warnings: 0)
  other = each("high e to D", "1st and 6th strings to D", "7th string to D", "low E to D3", "5 = G")
  expect_tuning("Drop D tuning, 6th string to D, {other}", "drop d", warnings: 1)
}

test "a bare number names a string at the start of a line, or beside a tuning" {
  line = each("6 = D", "6=D", "  (6 = D)", "6th = D", "1 = Eb", "6 = D, 5 = G", "6=D 5=G", "6 to D")
  expect_tuning(line, "", warnings: 1)
  expect_tuning("Standard tuning, 6 = D", "standard", warnings: 1)
  expect_tuning("Drop D tuning (6 = D)", "drop d", warnings: 0)
}

test "other talk of strings and notes isn't reported" {
  line = each(
    "Capo 2 = A",
    "bar 6 = D",
    "Chords: 1 = G, 4 = C",
    "4 = C chord",
    "12 = E",
    "2nd time to A",
    "From the 6th string to the 1st",
    "From the low E to A string",
    "Move the low E to a higher fret",
    "Keep the low E ringing as you change to G",
    "Pick the 6th string, to D",
    "6th string to Am",
    "Tie a string to a bell",
  )
  expect_tuning(line, "", warnings: 0)
}
