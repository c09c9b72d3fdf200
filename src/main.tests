// These tests run the real main on a simulated machine, for its options, output and exit codes. The
// other main_*.tests use its helpers to run whole files, by topic.
import server/scenarios { CommandResult, run_command, start_command }

const riff = """
  Capo 2
  e|-0-------|---------|
  B|-1-----5/|7--------|
  G|-----x---|---------|
  D|---12----|---------|
  A|---------|---------|
  E|---------|---------|
  la la la
  """

pub fn with_tool(scene: fn()) {
  scenarios.run(main, autostart: false, files: [("riff.txt", riff)], scene)
}

pub const columns = "bar  pass beat    chord string fret pitch midi length timing   line  technique"
pub const outer_strings = "|-0-|\n|---|\n|---|\n|---|\n|---|\n|-0-|\n"

pub fn expect_notes(input: Str, notes: Str, stderr: Str = "") {
  with_tool(() => {
    expect run_command("--only notes", input: input)
      == CommandResult { stdout: "{notes}\n", stderr }
  })
}

test "the tidy copy and the note list" with scenarios {
  expected = """
    Tuning E2 A2 D3 G3 B3 E4, capo 2, time 4/4
    bar  pass beat    chord string fret pitch midi length timing   line  technique
    1    1    1       1     1      0    F#4   66   1/4    estimate 2
    1    1    1       1     2      1    D4    62   1/4    estimate 3
    1    1    2       2     4      12   E4    64   1/4    estimate 5
    1    1    3       3     3      x    muted -    1/4    estimate 4
    1    1    4       4     2      5    F#4   66   1/4    estimate 3     slide up
    2    1    1       5     2      7    G#4   68   1      estimate 3     slide from 5

    """
  with_tool(() => {
    expect run_command("riff.txt --only notes") == CommandResult { stdout: expected }
    expect run_command("riff.txt --only tidy") == CommandResult { stdout: "{riff}\n" }
    expect run_command(each("", "-"), input: riff)
      == CommandResult { stdout: "{riff}\n\n{expected}" }
  })
}

test "options stand in for what the file doesn't declare" with scenarios {
  with_tool(() => {
    heading = run_command(
      "--only notes --tuning DADGAD --capo 5 --time 3/4",
      input: "|-0-|\n".repeat(6),
    ).stdout
    expect heading.starts_with("Tuning D2 A2 D3 G3 A3 D4, capo 5, time 3/4\n")
    expect run_command("--capo 5 riff.txt").stdout.contains("capo 2,")
  })
}

test "warnings go to standard error" with scenarios {
  with_tool(() => {
    result = run_command("", input: "\ne|-1214-|")
    expect result.exit_code == 0
    expect result.stderr == "tabnotes: line 2: 1214 is read as 12 14\n"
  })
}

test "each way to fail has its exit code" with scenarios {
  with_tool(() => {
    expect run_command("", input: each("", "only lyrics\n"))
      == CommandResult { exit_code: 1, stderr: "tabnotes: no tablature was found\n" }
    expect run_command("x")
      == CommandResult { exit_code: 2, stderr: "tabnotes: \"x\": no such file or folder\n" }
    for option in ["--capo 25", "--tuning banana", "--time 4/5", "--width 19"] {
      result = run_command("riff.txt {option}")
      expect result.exit_code == 2 and result.stderr.contains(option.cut(' ').0)
    }
  })
}

test "a reader that goes away ends the tool with 141" with scenarios {
  with_tool(() => {
    process = start_command("riff.txt")
    process.close_output()
    expect process.wait_for_exit(1m) == 141
  })
}

test "the options' tuning, capo and time are written into the tidy copy" with scenarios {
  printed = """
    Tuning: D2 A2 D3 G3 B3 E4
    Capo: 2
    Time: 3/4
    e|-0-|
    B|---|
    G|---|
    D|---|
    A|---|
    D|-0-|

    Tuning D2 A2 D3 G3 B3 E4, capo 2, time 3/4
    {columns}
    1    1    1       1     1      0    F#4   66   3/4    estimate 1
    1    1    1       1     6      0    E2    40   3/4    estimate 6
    """
  with_tool(() => {
    scenarios.write_file("song.txt", outer_strings)
    expect run_command("song.txt --tuning 'drop d' --capo 2 --time 3/4")
      == CommandResult { stdout: "{printed}\n" }
  })
}

test "a wide bar is broken, and a lyric's wrapped count is quoted" with scenarios {
  input = """
    e|-10--12--14--15--17--15--14--12--|
    B|-12--13--15--17--19--17--15--13--|

    Carry me home again x2
    """
  printed = """
    e|-10--12--14-...
    B|-12--13--15-...

    e...-15--17--15-...
    B...-17--19--17-...

    e...-14--12--|
    B...-15--13--|

    Carry me home again
    "x2"
    """
  warning = "tabnotes: line 4: this direction isn't followed\n"
  with_tool(() => {
    expect run_command("--only tidy --width 20", input: input)
      == CommandResult { stdout: "{printed}\n", stderr: warning }
  })
}
