// Checks that each way to write an ending is read as "1." is, and that nothing else is.
import ./page { PageWidth }
import ./samples { Row, expect_same_music, listed, warnings_for }

// The # stands for the number, and ^ for its ordinal.
const forms: List<Text> = ["[#", "^", "^ time", "^ ending", "^ Time", "[^ time", "|^ ending"]

const ordinals: List<Text> = ["1st", "2nd", "3rd", "4th", "5th", "6th", "7th", "8th", "9th"]

fn written(form: Str, pass: Int) -> Text {
  form.replace("#", "{pass}").replace("^", ordinals[pass - 1])
}

// A row with these endings, over bars that are 14 columns wide.
fn row_of(form: Str, first: Int, last: Int, indent: Int, rule: Str) -> Text {
  var row = " ".repeat(indent)
  for pass in first..=last { row.add((written(form, pass) + rule).pad_end(14)) }
  row.trim_end()
}

fn notes_and_warnings(text: Str) -> (List<Row>, List<Text>) { (listed(text), warnings_for(text)) }

const widths: List<PageWidth> = [20, 21, 33, 80]

test "each form of ending, up to the ninth, reads as a number and a dot, over or under the stave" {
  form = forms[each(0..forms.size)]
  bars = "|:-0----------|{"-2----------:|".repeat(8)}-3-----------|"
  for rule in ["", "-", "--", "---", "__"] {
    for place in ["@\ne{bars}", "e{bars}\n@", "@\n    w\ne{bars}", "@\n{" {bars}\n".repeat(6)}"] {
      wanted = notes_and_warnings(place.replace("@", row_of("#.", 1, 9, 16, rule)))
      expect wanted.0.last()?.bar == "10" and wanted.1.is_empty()

      row = row_of(form, 1, 9, 16, rule)
      for typed in [place.replace("@", row), place.replace("@", row.upper_ascii())] {
        expect (typed, notes_and_warnings(typed)) == (typed, wanted)
      }

      for width in widths { expect_same_music(place.replace("@", row), width) }
    }
  }
}

test "an ending that's alone on its row is read, even if it's ruled like a string" {
  form = forms[each(0..forms.size)]
  for rule in ["", "------", "-------|", " x2"] {
    for indent in 1..4 {
      for label in ["e", " "] {
        strings = if label == "e" { 1 } else { 6 }
        place = "{"{label}|:-0-|\n".repeat(strings)}\n@\n{"{label}|-2--------:|\n".repeat(strings)}"
        typed = place.replace("@", row_of(form, 1, 1, indent, rule))
        wanted = notes_and_warnings(place.replace("@", row_of("#.", 1, 1, indent, rule)))
        expect (typed, notes_and_warnings(typed)) == (typed, wanted)
        for width in widths { expect_same_music(typed, width) }
      }
    }
  }
}

test "a line that's only nearly an ending stays text, however the tidy copy wraps it" {
  words = each("1st time I saw you", "the 1st time", "1st fret", "1th", "10th", "[10", "[0", "1")
  stave = "e|:-0----------|-2----------:|-3---|"
  for indent in 0..30 {
    typed = "{" ".repeat(indent)}{words}\n{stave}"
    expect (typed, listed(typed)) == (typed, listed(stave))
    for width in widths { expect_same_music(typed, width) }
  }
}

test "an empty string with an ordinal for its label is still a string" {
  lead = each("", "  ")
  for opener in ["|", " |", "||"] {
    for played in 0..6 {
      var plain = "", numbered = ""
      for at, ordinal in ordinals[..6] {
        tab = if at == played { "-3----|\n" } else { "------|\n" }
        plain.add("|{tab}")
        numbered.add("{lead}{ordinal}{opener}{tab}")
      }

      expect notes_and_warnings(numbered) == notes_and_warnings(plain)
    }
  }
}

test "a string that opens with a square bracket and a fret isn't an ending" {
  closer = each("]", "|", "")
  for played in 0..6 {
    var lines = List.filled(6, "  [-------{closer}")
    lines[played] = "  [1------{closer}"
    typed = lines.join("\n")
    expect notes_and_warnings(typed) == notes_and_warnings(typed.replace("[", "|"))
  }
}
