// Runs the program with --section.
import server/scenarios { CommandResult, run_command }
import ./main { columns, with_tool }

const river_road = """
  River Road

  [Verse 1]
  e|-0---2---|
  B|---------|
  Down by the river

  [Chorus]
  Sing this one out
  e|-3---5---|
  B|-0-------|
  Oh river road

  Outro:
  e|-7-|
  B|---|
  """

test "a section is printed alone" with scenarios {
  printed = """
    [Chorus]
    Sing this one out
    e|-3---5---|
    B|-0-------|
    Oh river road

    Tuning B3 E4, capo 0, time 4/4
    {columns}
    2    1    1       1     1      3    G4    67   1/2    estimate 10
    2    1    1       1     2      0    B3    59   1/2    estimate 11
    2    1    3       2     1      5    A4    69   1/2    estimate 10
    """
  with_tool(() => {
    expect run_command("--section chorus", input: river_road)
      == CommandResult { stdout: "{printed}\n" }
  })
}

test "one section is listed as often as its heading says, and not for a call" with scenarios {
  input = """
    Intro
    e|-0-|
    B|---|

    [Riff A] (x2)
    r: h.  q
    e|-5---7-|
    B|-------|

    Play Intro, Riff A x3
    """
  printed = """
    Tuning B3 E4, capo 0, time 4/4
    {columns}
    2    1    1       1     1      5    A4    69   3/4    written  7
    2    1    4       2     1      7    B4    71   1/4    written  7
    2    2    1       3     1      5    A4    69   3/4    written  7
    2    2    4       4     1      7    B4    71   1/4    written  7
    """
  with_tool(() => {
    expect run_command("--section 'riff  a' --only notes", input: input)
      == CommandResult { stdout: "{printed}\n" }
  })
}

test "one section's bars keep their numbers, and its passes start from 1" with scenarios {
  input = """
    Intro
    e|-0-|
    B|---|

    Bridge
    e|:-1-|-3-:|
    B|:---|---:|
    """
  printed = """
    Tuning B3 E4, capo 0, time 4/4
    {columns}
    2    1    1       1     1      1    F4    65   1      estimate 6
    3    1    1       2     1      3    G4    67   1      estimate 6
    2    2    1       3     1      1    F4    65   1      estimate 6
    3    2    1       4     1      3    G4    67   1      estimate 6
    """
  with_tool(() => {
    expect run_command("--section bridge --only notes", input: input)
      == CommandResult { stdout: "{printed}\n" }
  })
}

test "a section's copy is wrapped, and stops at the call that ends it" with scenarios {
  input = """
    Intro
    e|-0-|
    B|---|

    Solo
    e|-10--12--|-14--15--|
    B|-10------|---------|
    Keep the first finger down all through

    Repeat Intro
    The end
    """
  printed = """
    Solo
    e|-10--12--|
    B|-10------|

    e|-14--15--|
    B|---------|
    Keep the first
    finger down all
    through
    """
  with_tool(() => {
    expect run_command("--only tidy --width 20 --section SOLO", input: input)
      == CommandResult { stdout: "{printed}\n" }
  })
}

test "a section's copy declares its capo, and writes out its call and its %" with scenarios {
  input = """
    Capo 2
    Riff A
    e|-0-2-|

    [Verse]
    Play Riff A x3
    e|-%-|-3-|
    """
  printed = """
    [Verse]
    (Riff A)
    Capo: 2
    e|:-0-2-:| x3

    e|-0-2-|-3-|
    """
  with_tool(() => {
    expect run_command("--section verse --only tidy", input: input)
      == CommandResult { stdout: "{printed}\n" }
  })
}

test "a section's copy doesn't end with the next section's capo" with scenarios {
  input = """
    [A]
    e|-2-|
    Down by the river

    Capo 5
    [B]
    e|-2-|
    """
  printed = """
    [A]
    e|-2-|
    Down by the river
    """
  with_tool(() => {
    expect run_command("--section A --only tidy", input: input)
      == CommandResult { stdout: "{printed}\n" }
  })
}

test "one section's form is that of the first section with the name" with scenarios {
  input = """
    Intro
    e|-0-|

    [Chorus] x2
    e|-2-|

    Repeat Chorus

    Chorus:
    e|-3-|
    """
  printed = """
    line 4: Chorus x2
    """
  with_tool(() => {
    expect run_command("--section Chorus --only form", input: input)
      == CommandResult { stdout: "{printed}\n" }
  })
}

test "a section that's unknown, or holds just one end of a repeat, is refused" with scenarios {
  unknown = "tabnotes: can't print Verse: no section has that name\n"
  cut = "tabnotes: can't print Verse: the section holds just one end of a repeat\n"
  with_tool(() => {
    command = "--section Verse {each("", "--only tidy", "--only notes", "--only form")}"
    expect run_command(command, input: each(river_road, "Verse\nonly lyrics"))
      == CommandResult { exit_code: 2, stderr: unknown }
    expect run_command(command, input: "Verse\ne|:-0-|\n\nChorus\ne|-2-:|\n")
      == CommandResult { exit_code: 2, stderr: cut }
  })
}

test "a section gets the whole song's warnings, and the other options" with scenarios {
  input = "Intro\ne|-1214-|\n\nSolo\ne|-0-|\n\nRepeat Outro\n"
  with_tool(() => {
    warnings = run_command("", input: input).stderr
    expect warnings.lines().size == 2
    expect run_command("--section Bridge", input: input).stderr.starts_with(warnings)

    result = run_command("--section solo --capo 2 --time 3/4", input: input)
    expect result.stderr == warnings
    expect result.stdout.starts_with("Solo\nCapo: 2\nTime: 3/4\ne|-0-|\n")
    expect result.stdout.contains("Tuning E4, capo 2, time 3/4\n")
  })
}
