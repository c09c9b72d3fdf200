// Reads a whole file into bars of music, and the text around them.
import ./bars { Grid }
import ./captions { Passage }
import ./chords { Chord }
import ./durations { Mark }
import ./rhythm { Rhythm }
import ./setup { Setup }
import ./source { Line, Warning }
import ./staves
import ./tuning { Tuning }

pub data Bar {
  grid: Grid,
  tuning: Tuning,
  setup: Setup,
  chords: List<Chord>,
  rhythm: Rhythm,
  marks: List<Mark> = [],  // From the duration row, at the bar's own columns.
}

pub data Song { bars: List<Bar> = [], warnings: List<Warning> = [] }

pub fn read(bytes: [u8], defaults: Setup) -> Song {
  var song = Song {}
  for part in captions.attach(staves.find(source.read_lines(bytes), defaults, edit song.warnings)) {
    match part {
      :text(line) | :stray(line) => song.check_unread(line)
      :passage(passage) => song.add_passage(passage)
    }
  }

  song.warnings.sort_by_int(warning => warning.line)
  song
}

fn Song.warn(edit self, line: Int, take message: Text) { @warnings.push(Warning { line, message }) }

fn Song.check_unread(edit self, line: Line) {
  if durations.resembles_row(line.text) {
    @warn(line.number, "this isn't a duration row that can be read, or it doesn't touch a stave")
  }
}

fn Song.add_passage(edit self, passage: Passage) {
  stave = passage.stave
  grids = bars.cut(stave, edit @warnings)
  if grids.is_empty() { return }

  var added = List<Bar>()
  for grid in grids {
    found = chords.read(grid, edit @warnings)
    timed = rhythm.estimate(found, grid.width(), stave.setup.meter)
    added.push(Bar { grid, tuning: stave.tuning, setup: stave.setup, chords: found, rhythm: timed })
  }

  for caption in passage.captions {
    if not add_durations(edit added, grids, caption.line.text) { @check_unread(caption.line) }
  }

  for bar in take added { @add_bar(bar) }
}

// Returns false if the line isn't a duration row.
fn add_durations(edit added: List<Bar>, grids: [Grid], line: Str) -> Bool {
  row = durations.parse(line) else return false
  var by_bar = Map<Size, List<Mark>>()
  for mark in row.marks {
    (at, column) = bars.locate(grids, mark.column)
    by_bar.get_or_insert(at, []).push(Mark { ..mark, column })
  }

  if not row.is_certain and not by_bar.any((at, marks) => added[at].is_timed_by(marks)) {
    return false
  }

  for at, marks in by_bar { added[at].marks.extend(marks) }
  true
}

fn Bar.rhythm_from(self, marks: [Mark]) -> Rhythm? {
  rhythm.from_marks(@chords, marks, @grid.width(), @setup.meter)
}

fn Bar.is_timed_by(self, marks: [Mark]) -> Bool {
  marks.size >= @chords.size and @rhythm_from(marks)?.is_full() == true
}

// Puts the bar's written durations in place of its estimates.
fn Song.add_bar(edit self, take bar: Bar) {
  line = bar.grid.lines[0]
  name = "bar {@bars.size + 1}"
  if not bar.marks.is_empty() {
    bar.marks.sort_by_int(mark => mark.column)
    if bar.rhythm_from(bar.marks) is some(written) {
      bar.rhythm = written
    } else {
      @warn(
        line,
        "the durations of {name} leave no time for its unmarked notes, so all are estimated",
      )
    }
  }

  if not bar.rhythm.is_full() {
    total = bar.rhythm.length_text(bar.rhythm.total())
    @warn(line, "the durations of {name} add up to {total}, in {bar.setup.meter.text()} time")
  }

  @bars.push(bar)
}
