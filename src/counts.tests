// Checks that a count is played as it's written, whatever stands beside it, or else is reported.
import ./samples { listed, tidy_copy, warnings_for }

fn string_with(remark: Str) -> Text { "e|-0-| {remark}" }

// How often a string with this remark is played, and whether a direction is reported.
fn times_played(remark: Str) -> (Int, Bool) {
  text = string_with(remark)
  (listed(text).size, warnings_for(text).any(message => message.contains("isn't followed")))
}

// The # stands for the number of times.
const wordings: List<Text> = [
  "x#", "#x", "x #", "# x", "×#", "× #", "#X", "# times", "(#x)", "(x #)", "(# x)", "[# times]",
  "play # times",
]

const names: List<Text> = ["Riff 1", "[Riff 1]", "(Riff 1)", "bar 12", "bars 1-2", "take 100", "C7"]

const shapes: List<Text> = [
  "x 3 2 0 1 0", "x x 0 2 3 2", "1 3 3 2 1 x", "3 x 4 4 x 3", "X 10 12 x x x",
]

test "a count after a name or a chord's shape is played, and the copy keeps the rest" {
  count = wordings[each(0..wordings.size)]
  for before in names + shapes.map(shape => "(C = {shape})") {
    for times in [3, 14] {
      remark = "{before} {count.replace("#", "{times}")}"
      is_in_doubt = before.ends_with("x 3)")  // That may be a second count.
      expect (remark, times_played(remark)) == (remark, (times, is_in_doubt))
      expect (remark, tidy_copy(string_with(remark))) == (remark, "e|:-0-:| x{times} {before}\n")
    }
  }
}

test "a count before a name or a chord's shape is played, and the copy keeps the rest" {
  count = wordings[each(0..wordings.size)]
  for after in names + ["2 bars", "12th fret", "(1 bar)", "(x 3 2 0 1 0)"] {
    remark = "{count.replace("#", "4")} {after}"
    expect (remark, times_played(remark)) == (remark, (4, false))
    expect (remark, tidy_copy(string_with(remark))) == (remark, "e|:-0-:| x4 {after}\n")
  }
}

test "among any numbers and punctuation, a count is played or else reported" {
  count = wordings[each(0..wordings.size)]
  for before in ["", "Riff 1 ", "bars 1 2 3 ", "bars 1 2 3 5 6 ", "C x 3 2 0 1 0 "] {
    for after in ["", ".", ", slowly", " slowly", " (2 bars)", " x 3 2 0 1 0"] {
      remark = before + count.replace("#", "4") + after
      (times, is_reported) = times_played(remark)
      missed = if times == 4 or (times == 1 and is_reported) { "" } else { remark }
      expect missed == ""
      expect listed(tidy_copy(string_with(remark))).size == times
    }
  }
}

test "a chord's shape is no count, and stays as it was typed" {
  frame =
    each("C = @", "C=@", "C: @.", "(@)", "[C @]", "C7  @", "C = @, G = @", "@   @", "Riff 1 @")
  for shape in shapes {
    remark = frame.replace("@", shape)
    expect (remark, times_played(remark).0, tidy_copy(string_with(remark)))
      == (remark, 1, "e|-0-| {remark}\n")
  }
}

test "part of a chord's shape isn't played as a count, but is reported" {
  expect times_played(each("C5 = x 3 5 5", "G5 = 3 5 5 x", "D5 = x 5 x 7")) == (1, true)
}

test "a number doesn't join a count that's over the stave" {
  expect listed("  1 4x\ne|-0----|").size == 1
}

test "a slip in a chord's shape doesn't make a count of its x" {
  expect times_played(each("C = x 3 2 0 1 99", "C = x 3 2 07 1 0")) == (1, false)
}
