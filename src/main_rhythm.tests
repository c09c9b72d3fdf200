// Runs the program on bars with written durations.
import server/scenarios
import ./main { columns, expect_notes }

test "touching frets are split, and take their written durations" with scenarios {
  input = """
    r: h   q q
    e|-10--1214--|
    B|--9--------|
    """
  notes = """
    Tuning B3 E4, capo 0, time 4/4
    {columns}
    1    1    1       1     1      10   D5    74   1/2    written  2
    1    1    1       1     2      9    G#4   68   1/2    written  3
    1    1    3       2     1      12   E5    76   1/4    written  2
    1    1    4       3     1      14   F#5   78   1/4    written  2
    """
  warning = "tabnotes: line 2: 1214 is read as 12 14\n"
  expect_notes(input, notes, warning)
}

test "dots, triplets, ties and techniques are listed" with scenarios {
  input = """
    r:  h.   q    e3 e3 e3  q   +h
    e|-<12>--5/-|-7-p5--x--(3)--3---|
    """
  notes = """
    Tuning E4, capo 0, time 4/4
    {columns}
    1    1    1       1     1      12   E5    76   3/4    written  2     harmonic
    1    1    4       2     1      5    A4    69   1/4    written  2     slide up
    2    1    1       3     1      7    B4    71   1/12   written  2     slide from 5
    2    1    1+1/3   4     1      5    A4    69   1/12   written  2     pull-off
    2    1    1+2/3   5     1      x    muted -    1/12   written  2
    2    1    2       6     1      3    G4    67   1/4    written  2     ghost
    2    1    3       7     1      3    G4    67   1/2    written  2     tied
    """
  expect_notes(input, notes)
}

test "a written rest isn't lost to a slur" with scenarios {
  notes = """
    Tuning E4, capo 0, time 4/4
    {columns}
    1    1    1       1     1      0    E4    64   1/4    written  2
    1    1    2       -     -      -    rest  -    1/4    written  2
    1    1    3       2     1      5    A4    69   1/8    estimate 2
    1    1    3+1/2   3     1      7    B4    71   1/8    estimate 2     hammer-on
    1    1    4       4     1      3    G4    67   1/4    written  2
    """
  warning = "tabnotes: line 2: the durations of bar 1 leave no time for its unmarked notes\n"
  expect_notes("r: q   q   q   q\ne|-0-------5h7-3---|\n", notes, warning)
}

test "a row that isn't lined up is paired off, even if its bar has a slur" with scenarios {
  notes = """
    Tuning E4, capo 0, time 4/4
    {columns}
    1    1    1       1     1      0    E4    64   1/4    written  2
    1    1    2       2     1      2    F#4   66   1/4    written  2
    1    1    3       3     1      3    G4    67   1/4    written  2
    1    1    4       4     1      5    A4    69   1/4    written  2     hammer-on
    """
  expect_notes("r: q q q q\ne|-0----2----3h5---|\n", notes)
}

test "a letter over a bend or a vibrato is held" with scenarios {
  notes = """
    Tuning E4, capo 0, time 4/4
    {columns}
    1    1    1       1     1      7    B4    71   1/4    written  2     bend to 9, release
    1    1    2       -     -      -    held  -    1/4    written  2
    1    1    3       -     -      -    held  -    1/4    written  2
    1    1    4       2     1      5    A4    69   1/4    written  2
    2    1    1       3     1      7    B4    71   1/4    written  2     vibrato
    2    1    2       -     -      -    held  -    1/4    written  2
    2    1    3       -     -      -    rest  -    1/2    written  2
    """
  expect_notes("r: q q q q   q q   h\ne|-7b9r7-5-|-7~~~------|\n", notes)
}
