// Runs the program on files that declare a tuning, a capo or a time signature, or talk of one.
import server/scenarios
import ./main { columns, expect_notes, outer_strings }

const unclear_tuning =
  "tabnotes: line 1: this doesn't clearly declare a tuning, so the tuning is unchanged\n"

test "a heading declares a dropped tuning" with scenarios {
  notes = """
    Tuning D2 A2 D3 G3 B3 E4, capo 0, time 4/4
    {columns}
    1    1    1       1     1      0    E4    64   1      estimate 3
    1    1    1       1     6      0    D2    38   1      estimate 8
    """
  expect_notes("Dropped D\n\n{outer_strings}", notes)
}

test "a heading declares a lowered standard tuning" with scenarios {
  notes = """
    Tuning Eb2 Ab2 Db3 Gb3 Bb3 Eb4, capo 0, time 4/4
    {columns}
    1    1    1       1     1      0    Eb4   63   1      estimate 3
    1    1    1       1     6      0    Eb2   39   1      estimate 8
    """
  expect_notes("Eb standard\n\n{outer_strings}", notes)
}

test "a heading declares DADGAD, and a capo raises it" with scenarios {
  notes = """
    Tuning D2 A2 D3 G3 A3 D4, capo 2, time 4/4
    {columns}
    1    1    1       1     1      0    E4    64   1      estimate 3
    1    1    1       1     6      0    E2    40   1      estimate 8
    """
  expect_notes("DADGAD\nCapo 2\n{outer_strings}", notes)
}

test "a heading that may be a chord or an open tuning is reported" with scenarios {
  notes = """
    Tuning E2 A2 D3 G3 B3 E4, capo 0, time 4/4
    {columns}
    1    1    1       1     1      0    E4    64   1      estimate 3
    1    1    1       1     6      0    E2    40   1      estimate 8
    """
  expect_notes("Open G\n\n{outer_strings}", notes, unclear_tuning)
}

test "a tuning is declared after a capo" with scenarios {
  notes = """
    Tuning D2 A2 D3 G3 B3 E4, capo 2, time 4/4
    {columns}
    1    1    1       1     1      0    F#4   66   1      estimate 3
    1    1    1       1     6      0    E2    40   1      estimate 8
    """
  expect_notes("Capo 2, Drop D\n\n{outer_strings}", notes)
}

test "a tuning is declared before a time signature" with scenarios {
  notes = """
    Tuning Eb2 Ab2 Db3 Gb3 Bb3 Eb4, capo 0, time 6/8
    {columns}
    1    1    1       1     1      0    Eb4   63   3/4    estimate 3
    1    1    1       1     6      0    Eb2   39   3/4    estimate 8
    """
  expect_notes("Eb standard, 6/8\n\n{outer_strings}", notes)
}

test "a tuning is declared after a time signature and a capo" with scenarios {
  notes = """
    Tuning D2 A2 D3 G3 A3 D4, capo 3, time 3/4
    {columns}
    1    1    1       1     1      0    F4    65   3/4    estimate 3
    1    1    1       1     6      0    F2    41   3/4    estimate 8
    """
  expect_notes("Time: 3/4, capo 3, DADGAD\n\n{outer_strings}", notes)
}

test "a tuning in a title is reported" with scenarios {
  notes = """
    Tuning E2 A2 D3 G3 B3 E4, capo 0, time 4/4
    {columns}
    1    1    1       1     1      0    E4    64   1      estimate 3
    1    1    1       1     6      0    E2    40   1      estimate 8
    """
  title = each("Everlong (Drop D)", "Sweet Child (half step down)", "Guitar in Drop D")
  expect_notes("{title}\n\n{outer_strings}", notes, unclear_tuning)
}

test "an open tuning's name after a capo is reported, and the capo is set" with scenarios {
  notes = """
    Tuning E2 A2 D3 G3 B3 E4, capo 2, time 4/4
    {columns}
    1    1    1       1     1      0    F#4   66   1      estimate 3
    1    1    1       1     6      0    F#2   42   1      estimate 8
    """
  expect_notes("Capo 2, Open G\n\n{outer_strings}", notes, unclear_tuning)
}

const retuned_string =
  "tabnotes: line 1: this doesn't clearly declare a tuning, so it's read as E2 A2 D3 G3 B3 E4\n"

test "a string that's retuned beside a declared tuning is reported" with scenarios {
  input = """
    Standard tuning, low E dropped to D
    |-0-|
    |---|
    |---|
    |---|
    |---|
    |-0-|
    """
  notes = """
    Tuning E2 A2 D3 G3 B3 E4, capo 0, time 4/4
    {columns}
    1    1    1       1     1      0    E4    64   1      estimate 2
    1    1    1       1     6      0    E2    40   1      estimate 7
    """
  expect_notes(input, notes, retuned_string)
}

fn unclear_capos(lines: [Int]) -> Text {
  message = "this doesn't clearly declare a capo, so the capo is unchanged"
  lines.map(line => "tabnotes: line {line}: {message}\n").join("")
}

test "a comment about the capo is reported, and changes no pitch" with scenarios {
  input = """
    Capo 3
    Put your capo on first.
    Without the capo this would be in G
    Capo 5 also works if the key is too low
    Use the capo the second time
    e|-0-|
    """
  notes = """
    Tuning E4, capo 3, time 4/4
    {columns}
    1    1    1       1     1      0    G4    67   1      estimate 6
    """
  expect_notes(input, notes, unclear_capos([2, 3, 4, 5]))
}

test "a capo may still be declared in a sentence" with scenarios {
  input = """
    Capo 2 for the original key
    e|-0-|

    Put a capo on the fourth fret.
    You could play it with no capo if you like
    e|-0-|

    No capo needed
    e|-0-|
    """
  notes = """
    Tuning E4, capo 2, time 4/4
    {columns}
    1    1    1       1     1      0    F#4   66   1      estimate 2

    Tuning E4, capo 4, time 4/4
    {columns}
    2    1    1       2     1      0    G#4   68   1      estimate 6

    Tuning E4, capo 0, time 4/4
    {columns}
    3    1    1       3     1      0    E4    64   1      estimate 9
    """
  expect_notes(input, notes, unclear_capos([5]))
}

test "a title sets the time, and endings may be written in words" with scenarios {
  notes = """
    Tuning E4, capo 0, time 3/4
    {columns}
    1    1    1       1     1      0    E4    64   3/4    estimate 4
    2    1    1       2     1      2    F#4   66   3/4    estimate 4
    1    2    1       3     1      0    E4    64   3/4    estimate 4
    3    1    1       4     1      3    G4    67   3/4    estimate 4
    """
  input = """
    Waltz in 3/4

             1st time   2nd time
    e|:-0---|-2-------:|-3--------|
    """
  expect_notes(input, notes)
}

test "a time signature's slash may have spaces around it" with scenarios {
  notes = """
    Tuning E4, capo 0, time 6/8
    {columns}
    1    1    1       1     1      0    E4    64   1/4    estimate 4
    1    1    3       2     1      2    F#4   66   1/4    estimate 4
    1    1    5       3     1      3    G4    67   1/4    estimate 4
    """
  input = """
    Time: 6 / 8
    Lesson 3/4

    e|-0-2-3-|
    """
  expect_notes(input, notes)
}
