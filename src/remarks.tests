// Checks that a remark in square brackets is a remark, and that bar lines are still bar lines.
import ./samples { Row, listed, song_of, tidy_copy }

// The remark goes in place of the @.
const places: List<Text> = [
  "e|-0-|@\nB|-1-|",
  "e|-0-|\nB|-1-| @",
  "e|-0-|-2-||   @\nB|-1-|-3-||",
  "e|:-0-:|@\nB|:-1-:|",
  "e│-0-│\nB│-1-│@",
  "e|-0-|\nB|   | @",
  "e|-0-| see @\nB|-1-|",
  "e|-0-| @ softly\nB|-1-| @",
  "e|-0-|-2- @\nB|-1-|-3-",
  "|-0-|\n|---| @\n|---|\n|-3-|",
]

const plain_remarks: List<Text> = ["Riff 1", "Am7", "1:23", "12", "x", "x32010", "let ring", ""]

const directing_remarks: List<Text> = [
  "x3", "3X", "×3", "repeat 3 times", "Riff 1 x3", "x3 Riff 1", "x2 then x3", "repeat", "D.S.",
  "Drop D", "capo 2", "Capo 2, DADGAD", "6/8", "try Drop D",
]

// In parentheses, some of these are tab.
const dashed_remarks: List<Text> = ["Riff-1", "1-4", "0:45-1:10", "-- solo 2 --", "x-3-2-0-1-0"]

// The note list and the warnings, with a second stave to show what the remark declared.
fn reading_of(stave: Str) -> (List<Row>, List<Text>) {
  text = "{stave}\n\n{"|-5-|\n".repeat(6)}"
  warnings = song_of(text).warnings
  (listed(text), warnings.map(warning => "{warning.line}: {warning.message}"))
}

test "a remark in square brackets is read as it is in parentheses" {
  place = places[each(0..places.size)]
  for remark in plain_remarks + directing_remarks {
    stave = place.replace("@", "[{remark}]")
    expect (stave, reading_of(stave)) == (stave, reading_of(place.replace("@", "({remark})")))
  }
}

test "a remark that directs nothing adds no note, bar or warning, and stays in the tidy copy" {
  place = places[each(0..places.size)]
  for remark in plain_remarks + dashed_remarks {
    stave = place.replace("@", "[{remark}]")
    expect (stave, reading_of(stave)) == (stave, reading_of(place.replace("@", "")))
    expect tidy_copy(stave).contains("[{remark}]")
  }
}

table Scrap | text: Str {
  digit     | "7"
  muted     | "x"
  dash      | "-"
  rule      | "---"
  gap       | " "
  colon     | ":"
  word      | "Riff"
  slide     | "/"
  open      | "["
  close     | "]"
}

test "a remark in square brackets adds no note, whatever is in it" (scraps: List<Scrap>) {
  stave = "e|-0-|\nB|-1-| [{scraps.map(scrap => Text(scrap.text)).join("")}]"
  song = song_of(stave)
  expect song.bars.map(bar => bar.grid) == song_of("e|-0-|\nB|-1-|").bars.map(bar => bar.grid)
}

const bracketed: List<Text> = [
  "e[-0-][-2-]",
  "e|-0-]",
  "e|-0-][-2-]",
  "e[-0-] [-2-]",
  "e[-0-[-2-[",
  "e[- 0 -][ 2 ]",
  "e[0][12][x5h7]",
  "e[ 0 ] [ 5h7 ]",
  "e[-0-][:-2-:]",
  "e[-0-][-2-let ring-]",
  "e|[-0-][-2-]",
  "e| [-0-] [-2-]",
  "e|-0-|[-2-]",
  "e|-0-[-2-]",
  "e|--[12]--5--",
  "e|--[PM]--5--",
  "e|-[5]-7-|",
  "e|-0-|[2]--5--",
]

test "square brackets that are drawn as bar lines are read as bar lines" {
  for stave in bracketed {
    expect (stave, reading_of(stave))
      == (stave, reading_of(stave.replace("[", "|").replace("]", "|")))
  }
}

test "a stave with square brackets for bar lines, or with none, can have a remark" {
  remark = each("Riff 1", "Am7", "1:23", "x3")
  for stave in ["e[-0-][-2-]", "e|-0-]", "e--0--2--\nB--1--3--"] {
    expect reading_of("{stave} [{remark}]") == reading_of("{stave} ({remark})")
  }
}

test "square brackets on a line of their own add no string to a stave" {
  stave = each("e|-0-|\nB|-1-|\n", "|-0-|\n|---|\n|---|\n|---|\n|---|\n|-3-|\n")
  place = each("@\n{stave}", "{stave}   @")
  expect reading_of(place.replace("@", "[x3]")) == reading_of(place.replace("@", "(x3)"))
  for tag in ["[1]", "[1:23]", "[x32010]"] {
    expect (tag, listed(place.replace("@", tag))) == (tag, listed(stave))
  }
}

test "a remark with a dash in it may touch the last bar line" {
  expect reading_of("e|-0-|{each("(0:45-1:10)", "<--2nd time", "let-ring")}")
    == reading_of("e|-0-|")
}

test "no remark adds a note or a bar, whatever dashes and arrows it has" {
  stave = each("e|-0-|@", "e|-0-| @", "e|-0-||@\nB|-1-||", "|-0-|\n|---|@\n|---|\n|-3-|")
  for words in ["let ring", "2nd time", "bars 1 4", "2 bar fill", "Pre chorus 2", "0:45 1:10"] {
    for dash in [" ", "-", "–"] {
      for frame in ["_", "(_)", "<-_", "<--_", "<--- _", "->_", "--> _", "_->"] {
        remark = frame.replace("_", words.replace(" ", dash))
        expect (remark, listed(stave.replace("@", remark)))
          == (remark, listed(stave.replace("@", "")))
      }
    }
  }
}

test "a last bar that's left open is still tab, even with words in it" {
  bar = each(
    "-2-",
    "2-3",
    "(5)--7",
    "(5)-(7)",
    "<12>-5",
    "5h7-",
    "-2-let",
    "--5--7--(hold)",
    "x-3",
    "--5--7-->",
  )
  expect listed("e|-0-|{bar}") == listed("e|-0-|{bar}|")
}

test "an open last bar with no dash isn't lost" {
  expect listed("e|-0-|5h7") == listed("e|-0-|5h7|")
}

test "frets at the end of a string are played, or else reported" {
  before = each("e|-0-|", "e|-0-| ", "e|-0-||", "e|-0-5 ", "e|-0-5-- ", "B|-1-|\nG|-0-|")
  for first in ["5", "12", "<12>", "t12", "-5"] {
    for rest in [
      "", "~", "h7", "p3", "/9", "\\2", "b14r12", " 7 8", "-7-8", "-7- let ring", " --",
    ] {
      text = before + first + rest
      is_played =
        listed(text).count(row => row.fret != "-") > listed(before).count(row => row.fret != "-")
      lost = if is_played or not song_of(text).warnings.is_empty() { "" } else { text }

      expect lost == ""
    }
  }
}

test "a count, a time signature or a chord's shape after a string isn't taken for frets" {
  remark = each("x3", "3x", "3/4", "6/8", "x32010", "(2)", "2 bars", "1st", "1:23")
  expect song_of("e|-0-|{each("", " ")}{remark}").warnings.is_empty()
}
