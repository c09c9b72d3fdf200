// Runs the program on repeat signs, counts and endings.
import server/scenarios { CommandResult, run_command }
import ./main { columns, expect_notes, with_tool }

test "nested repeats are played, and a jump is reported" with scenarios {
  input = """
    e|:-0-|:-1-:|-3-:|

    D.C. al Fine
    """
  notes = """
    Tuning E4, capo 0, time 4/4
    {columns}
    1    1    1       1     1      0    E4    64   1      estimate 1
    2    1    1       2     1      1    F4    65   1      estimate 1
    2    2    1       3     1      1    F4    65   1      estimate 1
    3    1    1       4     1      3    G4    67   1      estimate 1
    1    2    1       5     1      0    E4    64   1      estimate 1
    2    3    1       6     1      1    F4    65   1      estimate 1
    2    4    1       7     1      1    F4    65   1      estimate 1
    3    2    1       8     1      3    G4    67   1      estimate 1
    """
  warning = "tabnotes: line 3: this direction isn't followed\n"
  expect_notes(input, notes, warning)
}

test "endings may be written in brackets" with scenarios {
  notes = """
    Tuning E4, capo 0, time 4/4
    {columns}
    1    1    1       1     1      0    E4    64   1      estimate 2
    2    1    1       2     1      2    F#4   66   1      estimate 2
    1    2    1       3     1      0    E4    64   1      estimate 2
    3    1    1       4     1      3    G4    67   1      estimate 2
    """
  expect_notes("         [1      [2\ne|:-0---|-2---:|-3---|\n", notes)
}

test "a count in square brackets is played" with scenarios {
  notes = """
    Tuning B3 E4, capo 0, time 4/4
    {columns}
    1    1    1       1     1      0    E4    64   1      estimate 1
    1    1    1       1     2      1    C4    60   1      estimate 2
    1    2    1       2     1      0    E4    64   1      estimate 1
    1    2    1       2     2      1    C4    60   1      estimate 2
    1    3    1       3     1      0    E4    64   1      estimate 1
    1    3    1       3     2      1    C4    60   1      estimate 2
    """
  expect_notes("e|-0-|\nB|-1-| [x3]\n", notes)
}

test "a number beside a count doesn't change it" with scenarios {
  input = """
    e|-0-| Riff 1 4x

    e|-2-| bar 12 (2x)

    e|-3-| C = x 3 2 0 1 0
    """
  printed = """
    e|:-0-:| x4 Riff 1

    e|:-2-:| bar 12

    e|-3-| C = x 3 2 0 1 0

    Tuning E4, capo 0, time 4/4
    {columns}
    1    1    1       1     1      0    E4    64   1      estimate 1
    1    2    1       2     1      0    E4    64   1      estimate 1
    1    3    1       3     1      0    E4    64   1      estimate 1
    1    4    1       4     1      0    E4    64   1      estimate 1
    2    1    1       5     1      2    F#4   66   1      estimate 3
    2    2    1       6     1      2    F#4   66   1      estimate 3
    3    1    1       7     1      3    G4    67   1      estimate 5
    """
  with_tool(() => {
    expect run_command("", input: input) == CommandResult { stdout: "{printed}\n" }
  })
}

test "a repeat in words is reported when it's apart from the stave" with scenarios {
  notes = """
    Tuning B3 E4, capo 0, time 4/4
    {columns}
    1    1    1       1     1      0    E4    64   1      estimate 1
    1    1    1       1     2      1    C4    60   1      estimate 2
    """
  warning = "tabnotes: line 4: this direction isn't followed\n"
  expect_notes("e|-0-|\nB|-1-|\n\nRepeat Chorus\n", notes, warning)
}

test "dots for and so on aren't a repeat sign" with scenarios {
  input = """
    e|-0-|-1-|
    B|---|---|

    e|-5-----7-...|
    B|-6-----8-...|
    """
  printed = """
    e|-0-|-1-|
    B|---|---|

    e|-5-----7-...|
    B|-6-----8-...|

    Tuning B3 E4, capo 0, time 4/4
    {columns}
    1    1    1       1     1      0    E4    64   1      estimate 1
    2    1    1       2     1      1    F4    65   1      estimate 1
    3    1    1       3     1      5    A4    69   1/2    estimate 4
    3    1    1       3     2      6    F4    65   1/2    estimate 5
    3    1    3       4     1      7    B4    71   1/2    estimate 4
    3    1    3       4     2      8    G4    67   1/2    estimate 5
    """
  with_tool(() => {
    expect run_command("", input: input) == CommandResult { stdout: "{printed}\n" }
  })
}
