// One bar of a song: how it's drawn, its chords, and how they're timed.
part redrawing

import ./asides
import ./bar_lines { Grid }
import ./chords { Chord }
import ./durations { Mark }
import ./pairing
import ./repeats { Signs }
import ./rhythm { Rhythm }
import ./setup { Setup }
import ./source { Warning, Word }
import ./staves { TypedStave }
import ./tuning { Tuning }

// A word of a caption, such as a chord's name or a lyric. The column is the bar's own.
pub data CaptionWord { line: Int, is_above: Bool, word: Word }

pub type Bar {
  pub readonly grid: Grid,
  pub readonly tuning: Tuning,
  pub readonly setup: Setup,
  pub readonly chords: List<Chord>,
  pub readonly rhythm: Rhythm,
  pub readonly marks: List<Mark> = [],  // From the duration row, at the bar's own columns.
  pub readonly words: List<CaptionWord> = [],
  pub readonly signs: Signs = Signs {},
  pub readonly same_as: Size? = none,  // The earlier bar that a % sign stands for.
}
  // The rhythm is of this bar's own chords, in its own time signature.
  claim @rhythm.plays_each_once(@chords) and @rhythm.meter == @setup.meter

  // Nothing in a bar without letters is passed off as written.
  claim if @marks.is_empty() {
    every event in @rhythm.events { event.is_estimate }
  }

// The bar starts out timed by its spacing alone.
pub fn Bar.estimated(grid: Grid, stave: TypedStave, edit warnings: List<Warning>) -> Bar {
  found = chords.read(grid, edit warnings)
  timed = rhythm.estimate(found, grid.width(), stave.setup.meter)
  Bar { grid, tuning: stave.tuning, setup: stave.setup, chords: found, rhythm: timed }
}

pub fn Bar.add_word(edit self, take word: CaptionWord) { @words.push(word) }

pub fn Bar.drop_words_of(edit self, lines: Set<Int>) {
  @words.retain(word => not lines.has(word.line))
}

// They don't change the rhythm until `apply_durations` is called.
pub fn Bar.add_marks(edit self, marks: [Mark]) { @marks.extend(marks) }

pub fn Bar.set_signs(edit self, signs: Signs) {
  @signs = signs

  // With no sign, a short empty bar would be read as part of a bar line.
  if signs.opened == 0 and signs.times is none and @grid.is_short_and_blank() {
    @widen(0, bar_lines.shortest_blank - @grid.width())
  }
}

// True if the marks would time the whole bar, were they in the right columns.
pub fn Bar.could_be_timed_by(self, marks: [Mark]) -> Bool {
  marks.size >= @chords.size
    and marks.sum(mark => mark.ticks) * @setup.meter.unit
      == @setup.meter.beats * durations.ticks_per_whole
}

pub fn Bar.is_timed_by(self, marks: [Mark]) -> Bool {
  @could_be_timed_by(marks)
    and @rhythm_from(marks, is_in_order: marks.size == @chords.size) is not none
}

fn Bar.rhythm_from(self, marks: [Mark], is_in_order: Bool) -> Rhythm? {
  rhythm.from_marks(@chords, marks, is_in_order, @grid.width(), @setup.meter)
}

// Puts the written durations in place of the estimates. `earlier` are the song's bars so far.
pub fn Bar.apply_durations(edit self, earlier: [Bar], edit warnings: List<Warning>) {
  // No duration is given up without a warning.
  claim (old @marks).is_empty() or @rhythm.keeps(old @marks) or warnings.size > (old warnings).size
  claim warnings.size >= (old warnings).size

  if @marks.is_empty() { return }

  number = earlier.size + 1
  starts_early = pairing.starts_early(@chords, @marks)
  overrules_mark = pairing.overrules_mark(@chords, @marks)
  is_slurred = @slur_ends(earlier)
  pairing.spread(@chords, is_slurred, edit @marks)
  is_in_order = pairing.is_in_order(@chords, is_slurred, @marks)
  if not is_in_order { @find_held_marks() }
  @make_room_for_marks()
  if is_in_order and overrules_mark {
    warnings.push(@doubt(number, "go to its notes in order, and not by where they stand"))
  } else if starts_early and not is_in_order {
    warnings.push(@doubt(number, "can't be lined up with its notes, so check them"))
  }

  if @rhythm_from(@marks, is_in_order) is some(written) {
    @rhythm = written
  } else {
    warnings.push(@doubt(number, "leave no time for its unmarked notes"))
    shared = rhythm.from_shared_marks(@chords, @marks, is_in_order, @grid.width(), @setup.meter)
    if shared is some(timed) { @rhythm = timed }
  }

  if not @rhythm.is_full() {
    total = @rhythm.length_text(@rhythm.total())
    warnings.push(@doubt(number, "add up to {total}, in {@setup.meter.text()} time"))
  }
}

fn Bar.doubt(self, number: Int, problem: Str) -> Warning {
  Warning { line: @grid.lines[0], message: "the durations of bar {number} {problem}" }
}

// Finds the bar that a % stands for, if this one has that sign.
pub fn Bar.follow_percent_sign(edit self, earlier: [Bar], edit warnings: List<Warning>) {
  claim warnings.size >= (old warnings).size

  if not @has_percent_sign() { return }

  if earlier.last() is some(last) and last.setup == @setup {
    @same_as = last.same_as else earlier.size - 1
  } else {
    message = "there's no earlier bar in this tuning, capo and time for the % to repeat"
    warnings.push(Warning { line: @grid.lines[0], message })
  }
}

fn Bar.has_percent_sign(self) -> Bool { @chords.is_empty() and @grid.rows.any(row => row.has('%')) }

// Says of each chord whether it ends a slide or a slur. A slide may start in the bar before.
fn Bar.slur_ends(self, earlier: [Bar]) -> List<Bool> {
  before = if earlier.last() is some(last) and last.tuning.first_string == @tuning.first_string {
    last.chords.last()
  } else {
    none
  }

  List.filled_by(
    @chords.size,
    at => @chords[at].is_slurred((@chords.get(at - 1) else before)?.notes else []),
  )
}

// Notes which marks stand over a bend, a release or a vibrato.
fn Bar.find_held_marks(edit self) {
  claim durations.are_as_long(@marks, old @marks)

  is_ringing = asides.ringing_columns(@grid)

  // A rest that was typed past the bar has to stay clear of a vibrato in its last column.
  if @marks.find_where(mark => mark.is_past_bar) is some(at)
      and not @marks[at].is_tied
      and is_ringing.get(@marks[at].column) == true
      and rhythm.owners_of(@marks, @chords, is_in_order: false)[at] is none {
    @marks[at].column = @grid.width()
    durations.spread_right(edit @marks)
  }

  for edit mark in @marks { mark.is_over_ringing = is_ringing.get(mark.column) == true }
}

// The tidy copy has to draw every mark over its own bar. So a bar that's too narrow for that gets
// more dashes before it's timed, and the copy is then timed the same way.
fn Bar.make_room_for_marks(edit self) {
  claim durations.are_as_long(@marks, old @marks)

  before = max(-@marks[0].column, 0)
  after = max(@marks[@marks.size - 1].column + 1 - @grid.width(), 0)
  if before > 0 or after > 0 { @widen(before, after) }
}

// Adds dashes at each end, which leaves the bar to be timed again.
fn Bar.widen(edit self, before: Size, after: Size) {
  claim durations.are_as_long(@marks, old @marks)

  for edit row in @grid.rows {
    fill: Char = if row == ['.'] { '.' } else { '-' }  // A dash could make a repeat sign of a dot.
    row = List.filled(before, fill) + row + List.filled(after, fill)
  }

  for edit mark in @marks { mark.column += before }
  for edit placed in @words { placed.word.column += before }

  var repeated_warnings = List<Warning>()
  @chords = chords.read(@grid, edit repeated_warnings)
  @rhythm = rhythm.estimate(@chords, @grid.width(), @setup.meter)
}
