// Runs the program on staves that are drawn in different ways, and on what only looks like one.
import server/scenarios { CommandResult, run_command }
import ./main { columns, expect_notes, with_tool }

test "a double-spaced stave is one stave" with scenarios {
  notes = """
    Tuning E2 A2 D3 G3 B3 E4, capo 0, time 4/4
    {columns}
    1    1    1       1     1      0    E4    64   1      estimate 1
    1    1    1       1     2      1    C4    60   1      estimate 3
    1    1    1       1     3      0    G3    55   1      estimate 5
    1    1    1       1     4      2    E3    52   1      estimate 7
    1    1    1       1     5      3    C3    48   1      estimate 9
    """
  warning = "tabnotes: line 1: these 6 strings are read as one double-spaced stave\n"
  expect_notes("e|-0-|\n\nB|-1-|\n\nG|-0-|\n\nD|-2-|\n\nA|-3-|\n\nE|---|\n", notes, warning)
}

test "two one-string staves stay separate" with scenarios {
  notes = """
    Tuning E4, capo 0, time 4/4
    {columns}
    1    1    1       1     1      0    E4    64   1      estimate 1

    Tuning B3, capo 0, time 4/4
    {columns}
    2    1    1       2     2      1    C4    60   1      estimate 3
    """
  expect_notes("e|-0-|\n\nB|-1-|\n", notes)
}

test "a bass stave with its thick string on top is turned over" with scenarios {
  input = """
    E|-0-|
    A|---|
    D|-2-|
    G|---|
    """
  printed = """
    G|---|
    D|-2-|
    A|---|
    E|-0-|

    Tuning E1 A1 D2 G2, capo 0, time 4/4
    {columns}
    1    1    1       1     2      2    E2    40   1      estimate 3
    1    1    1       1     4      0    E1    28   1      estimate 1
    """
  with_tool(() => {
    expect run_command("", input: input) == CommandResult { stdout: "{printed}\n" }
  })
}

test "two dashes in a row make a stave with no bar lines" with scenarios {
  input = """
    e|-5-|

    G--2--4--5--4--
    D--2--4--5--4--
    A--0--2--3--2--
    """
  printed = """
    e|-5-|

    G|--2--4--5--4--|
    D|--2--4--5--4--|
    A|--0--2--3--2--|

    Tuning E4, capo 0, time 4/4
    {columns}
    1    1    1       1     1      5    A4    69   1      estimate 1

    Tuning A2 D3 G3, capo 0, time 4/4
    {columns}
    2    1    1       2     3      2    A3    57   1/4    estimate 3
    2    1    1       2     4      2    E3    52   1/4    estimate 4
    2    1    1       2     5      0    A2    45   1/4    estimate 5
    2    1    2       3     3      4    B3    59   1/4    estimate 3
    2    1    2       3     4      4    F#3   54   1/4    estimate 4
    2    1    2       3     5      2    B2    47   1/4    estimate 5
    2    1    3       4     3      5    C4    60   1/4    estimate 3
    2    1    3       4     4      5    G3    55   1/4    estimate 4
    2    1    3       4     5      3    C3    48   1/4    estimate 5
    2    1    4       5     3      4    B3    59   1/4    estimate 3
    2    1    4       5     4      4    F#3   54   1/4    estimate 4
    2    1    4       5     5      2    B2    47   1/4    estimate 5
    """
  with_tool(() => {
    expect run_command("", input: input) == CommandResult { stdout: "{printed}\n" }
  })
}

test "square brackets can still be bar lines" with scenarios {
  notes = """
    Tuning B3 E4, capo 0, time 4/4
    {columns}
    1    1    1       1     1      0    E4    64   1      estimate 1
    1    1    1       1     2      1    C4    60   1      estimate 2
    2    1    1       2     1      2    F#4   66   1      estimate 1
    2    1    1       2     2      3    D4    62   1      estimate 2
    """
  expect_notes("e[-0-][-2-]\nB[-1-][-3-]\n", notes)
}

test "a remark in square brackets adds no note, and stays in the tidy copy" with scenarios {
  input = "e|-0-| [Riff 1]\nB|-1-|[1:23]\n"
  notes = """
    Tuning B3 E4, capo 0, time 4/4
    {columns}
    1    1    1       1     1      0    E4    64   1      estimate 1
    1    1    1       1     2      1    C4    60   1      estimate 2
    """
  with_tool(() => {
    expect run_command("", input: input)
      == CommandResult { stdout: "e|-0-| [Riff 1]\nB|-1-| [1:23]\n\n{notes}\n" }
  })
}

test "a chord chart gives no notes" with scenarios {
  notes = """
    Tuning B3 E4, capo 0, time 4/4
    {columns}
    1    1    1       1     1      2    F#4   66   1      estimate 5
    1    1    1       1     2      3    D4    62   1      estimate 6
    """
  input = """
    D |x-x-0-2-3-2|
    A |x-0-2-2-2-0|
    E |0-2-2-1-0-0|

    e|-2-|
    B|-3-|
    """
  warning = "tabnotes: line 1: this is read as a chord chart, so it gives no notes\n"
  expect_notes(input, notes, warning)
}

test "a chord's shape among strings is a string" with scenarios {
  notes = """
    Tuning B3 E4, capo 0, time 6/8
    {columns}
    1    1    1       1     2      0    B3    59   1/8    estimate 8
    1    1    2       2     2      1    C4    60   1/8    estimate 8
    1    1    3       3     2      3    D4    62   1/8    estimate 8
    1    1    4       4     2      0    B3    59   1/8    estimate 8
    1    1    5       5     2      1    C4    60   1/8    estimate 8
    1    1    6       6     2      3    D4    62   1/8    estimate 8
    """
  input = """
    C  |x-3-2-0-1-0|
    G  |3-2-0-0-0-3|
    Am |x-0-2-2-1-0|
    D  |x-x-0-2-3-2|

    Time: 6/8
    e |-----------|
    B |0-1-3-0-1-3|
    """
  warning = "tabnotes: line 1: this is read as a chord chart, so it gives no notes\n"
  expect_notes(input, notes, warning)
}

const letter_o = "tabnotes: line 1: the letter O isn't read as a fret, so type 0 if that's meant\n"

test "a letter O in a string is reported, and isn't a fret" with scenarios {
  input = """
    e|-2-O-|
    """
  notes = """
    Tuning E4, capo 0, time 4/4
    {columns}
    1    1    1       1     1      2    F#4   66   1      estimate 1
    """
  expect_notes(input, notes, letter_o)
}

test "a title, a chord's shape and a lyric are no tablature" with scenarios {
  input = """
    Evening Study
    C x32010
    Down by the river
    """
  message = "tabnotes: no tablature was found\n"
  with_tool(() => {
    expect run_command("", input: input) == CommandResult { exit_code: 1, stderr: message }
  })
}
