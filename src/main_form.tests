// Runs the program on songs with headings and calls.
import server/scenarios { CommandResult, run_command }
import ./main { columns, expect_notes, with_tool }

test "the form lists the sections, and is empty without any" with scenarios {
  with_tool(() => {
    expect run_command("--only form", input: "[Intro]\ne|-0-|\n\nMain riff:\ne|-2-|\n")
      == CommandResult { stdout: "line 1: Intro x1\nline 4: Main riff x1\n" }
    expect run_command("--only form riff.txt") == CommandResult {}
  })
}

test "the form lists each section and each name that's called" with scenarios {
  input = """
    Riff A
    e|-0-|

    [Verse]
    Play Riff A x2

    e|-2-|

    Bridge: x2
    e|-3-|

    Repeat verse, bridge

    riff a x3
    """
  printed = """
    line 1: Riff A x1
    line 4: Verse x1
    line 5: Riff A x2, from line 1
    line 9: Bridge x2
    line 12: Verse x1, from line 4
    line 12: Bridge x1, from line 9
    line 14: Riff A x3, from line 1
    """
  with_tool(() => {
    expect run_command("--only form", input: input) == CommandResult { stdout: "{printed}\n" }
  })
}

test "a count in a heading is played" with scenarios {
  notes = """
    Tuning B3 E4, capo 0, time 4/4
    {columns}
    1    1    1       1     1      3    G4    67   1      estimate 3
    1    2    1       2     1      3    G4    67   1      estimate 3
    """
  expect_notes("[Intro] (x2)\n\ne|-3-|\nB|---|\n", notes)
}

test "calls play their sections again, and stay in the tidy copy as text" with scenarios {
  input = """
    Main riff:
    e|-0---3---|
    B|-1-------|

    Chorus
    e|-5-|
    B|---|

    Play main riff x2
    Repeat the chorus
    """
  printed = """
    Main riff:
    e|-0---3---|
    B|-1-------|

    Chorus
    e|-5-|
    B|---|

    Play main riff x2
    Repeat the chorus

    Tuning B3 E4, capo 0, time 4/4
    {columns}
    1    1    1       1     1      0    E4    64   1/2    estimate 2
    1    1    1       1     2      1    C4    60   1/2    estimate 3
    1    1    3       2     1      3    G4    67   1/2    estimate 2
    2    1    1       3     1      5    A4    69   1      estimate 6
    1    2    1       4     1      0    E4    64   1/2    estimate 2
    1    2    1       4     2      1    C4    60   1/2    estimate 3
    1    2    3       5     1      3    G4    67   1/2    estimate 2
    1    3    1       6     1      0    E4    64   1/2    estimate 2
    1    3    1       6     2      1    C4    60   1/2    estimate 3
    1    3    3       7     1      3    G4    67   1/2    estimate 2
    2    2    1       8     1      5    A4    69   1      estimate 6
    """
  with_tool(() => {
    expect run_command("", input: input) == CommandResult { stdout: "{printed}\n" }
  })
}

test "a section's endings are played afresh each time" with scenarios {
  input = """
    [Intro] (x2)

             1.      2.
    e|:-0---|-2---:|-3---|

    [Solo]
    e|-7-|

    (Repeat Intro)
    """
  notes = """
    Tuning E4, capo 0, time 4/4
    {columns}
    1    1    1       1     1      0    E4    64   1      estimate 4
    2    1    1       2     1      2    F#4   66   1      estimate 4
    1    2    1       3     1      0    E4    64   1      estimate 4
    3    1    1       4     1      3    G4    67   1      estimate 4
    1    3    1       5     1      0    E4    64   1      estimate 4
    2    2    1       6     1      2    F#4   66   1      estimate 4
    1    4    1       7     1      0    E4    64   1      estimate 4
    3    2    1       8     1      3    G4    67   1      estimate 4
    4    1    1       9     1      7    B4    71   1      estimate 7
    1    5    1       10    1      0    E4    64   1      estimate 4
    2    3    1       11    1      2    F#4   66   1      estimate 4
    1    6    1       12    1      0    E4    64   1      estimate 4
    3    3    1       13    1      3    G4    67   1      estimate 4
    """
  expect_notes(input, notes)
}

test "an empty heading is a call, and a guess" with scenarios {
  input = """
    [Verse 1]
    e|-0-|

    Play slowly

    e|-2-|

    [Chorus]
    e|-3-|

    [Verse 2]
    Down by the water

    [Bridge]
    Nobody knows

    [Chorus]
    Carry me home
    """
  notes = """
    Tuning E4, capo 0, time 4/4
    {columns}
    1    1    1       1     1      0    E4    64   1      estimate 2
    2    1    1       2     1      2    F#4   66   1      estimate 6
    3    1    1       3     1      3    G4    67   1      estimate 9
    1    2    1       4     1      0    E4    64   1      estimate 2
    2    2    1       5     1      2    F#4   66   1      estimate 6
    3    2    1       6     1      3    G4    67   1      estimate 9
    """
  warnings = """
    tabnotes: line 11: it's a guess that this plays Verse 1, from line 1
    tabnotes: line 17: it's a guess that this plays Chorus, from line 8
    """
  expect_notes(input, notes, "{warnings}\n")
}

test "a section may start with a call" with scenarios {
  input = """
    Riff A
    e|-0-|

    [Verse]
    Play Riff A x2

    e|-2-|

    Bridge: x2
    e|-3-|

    Repeat verse, bridge

    riff a x3
    """
  notes = """
    Tuning E4, capo 0, time 4/4
    {columns}
    1    1    1       1     1      0    E4    64   1      estimate 2
    1    2    1       2     1      0    E4    64   1      estimate 2
    1    3    1       3     1      0    E4    64   1      estimate 2
    2    1    1       4     1      2    F#4   66   1      estimate 7
    3    1    1       5     1      3    G4    67   1      estimate 10
    3    2    1       6     1      3    G4    67   1      estimate 10
    1    4    1       7     1      0    E4    64   1      estimate 2
    1    5    1       8     1      0    E4    64   1      estimate 2
    2    2    1       9     1      2    F#4   66   1      estimate 7
    3    3    1       10    1      3    G4    67   1      estimate 10
    1    6    1       11    1      0    E4    64   1      estimate 2
    1    7    1       12    1      0    E4    64   1      estimate 2
    1    8    1       13    1      0    E4    64   1      estimate 2
    """
  expect_notes(input, notes)
}

test "a call may end in a full stop" with scenarios {
  input = "Chorus\ne|-2-|\n\nRepeat Chorus.\n\nPlay the chorus x2.\n"
  printed = """
    line 1: Chorus x1
    line 4: Chorus x1, from line 1
    line 6: Chorus x2, from line 1
    """
  with_tool(() => {
    expect run_command("--only form", input: input) == CommandResult { stdout: "{printed}\n" }
  })
}

test "a section keeps its capo and time" with scenarios {
  input = """
    Time: 3/4
    [Chorus]
    e|-0-|

    Capo 2
    Time: 4/4
    [Solo]
    e|-0-|

    Repeat Chorus
    """
  notes = """
    Tuning E4, capo 0, time 3/4
    {columns}
    1    1    1       1     1      0    E4    64   3/4    estimate 3

    Tuning E4, capo 2, time 4/4
    {columns}
    2    1    1       2     1      0    F#4   66   1      estimate 8

    Tuning E4, capo 0, time 3/4
    {columns}
    1    2    1       3     1      0    E4    64   3/4    estimate 3
    """
  warnings = """
    tabnotes: line 10: Chorus is played as written, though the tuning or capo has changed
    """
  expect_notes(input, notes, "{warnings}\n")
}

test "a call is played whole or not at all" with scenarios {
  input = """
    [Intro]
    e|-0-|

    [Verse]
    e|:-2-|

    [Chorus]
    e|-3-:|

    Play Intro, Outro
    Repeat Chorus

    [Outro]
    e|-5-|
    """
  notes = """
    Tuning E4, capo 0, time 4/4
    {columns}
    1    1    1       1     1      0    E4    64   1      estimate 2
    2    1    1       2     1      2    F#4   66   1      estimate 5
    3    1    1       3     1      3    G4    67   1      estimate 8
    2    2    1       4     1      2    F#4   66   1      estimate 5
    3    2    1       5     1      3    G4    67   1      estimate 8
    4    1    1       6     1      5    A4    69   1      estimate 14
    """
  warnings = """
    tabnotes: line 10: this direction isn't followed
    tabnotes: line 11: this direction isn't followed
    """
  expect_notes(input, notes, "{warnings}\n")
}

test "a call inside a repeat plays the latest section on each pass" with scenarios {
  input = """
    [Fill]
    e|-0-|

    [Fill]
    e|-1-|

    [Verse]
    e|:-2-|

    Play Fill

    e|-3-:|
    """
  notes = """
    Tuning E4, capo 0, time 4/4
    {columns}
    1    1    1       1     1      0    E4    64   1      estimate 2
    2    1    1       2     1      1    F4    65   1      estimate 5
    3    1    1       3     1      2    F#4   66   1      estimate 8
    2    2    1       4     1      1    F4    65   1      estimate 5
    4    1    1       5     1      3    G4    67   1      estimate 12
    3    2    1       6     1      2    F#4   66   1      estimate 8
    2    3    1       7     1      1    F4    65   1      estimate 5
    4    2    1       8     1      3    G4    67   1      estimate 12
    """
  expect_notes(input, notes)
}
