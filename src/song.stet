// Reads a whole file into bars of music, and the text around them.
import ./asides
import ./bars { Grid }
import ./captions { Caption, CaptionedStave }
import ./chords { Chord }
import ./cues
import ./declarations
import ./directions
import ./durations { Mark }
import ./fittings
import ./form { Form, Placed }
import ./pairing
import ./repeats { Signs }
import ./rhythm { Rhythm }
import ./setup { Setup }
import ./source { Line, Warning, Word }
import ./staves
import ./string_line
import ./tuning { Tuning }

// A word of a caption, such as a chord's name or a lyric. The column is the bar's own.
pub data CaptionWord { line: Int, is_above: Bool, word: Word }

pub type Bar {
  pub readonly grid: Grid,
  pub readonly tuning: Tuning,
  pub readonly setup: Setup,
  pub readonly chords: List<Chord>,
  pub readonly rhythm: Rhythm,
  pub readonly marks: List<Mark> = [],  // From the duration row, at the bar's own columns.
  pub readonly words: List<CaptionWord> = [],
  pub readonly signs: Signs = Signs {},
  pub readonly same_as: Size? = none,  // The earlier bar that a % sign stands for.
}
  // The rhythm is of this bar's own chords, in its own time signature.
  claim @rhythm.plays_each_once(@chords) and @rhythm.meter == @setup.meter

  // Nothing in a bar without letters is passed off as written.
  claim if @marks.is_empty() {
    every event in @rhythm.events { event.is_estimate }
  }

// A stave once it's been read: its bars in the song, and the remark beside each of its strings.
pub data StaveOfBars {
  first_bar: Size,
  end_bar: Size,
  remarks: List<Text>,
  captions: List<Line>,  // Those that gave its bars their words.
  retunes: Bool,  // A remark declared a tuning as it was typed, before any count was taken out.
}

pub type Item =
  | text(Line)
  | stray(Line)  // It looks like tab, but couldn't be read.
  | scrap(Text)  // It's out of its place in the file, and mustn't be read as music.
  | stave(StaveOfBars)

pub data Song {
  items: List<Item> = [],
  bars: List<Bar> = [],
  cues: List<Placed> = [],
  kept_twice: Set<Int> = Set(),  // The lines that are both a caption and text.
  form: Form = Form.new(),
  warnings: List<Warning> = [],
  unfollowed: Set<Int> = Set(),  // The lines that have a direction which isn't followed.
}

pub fn read(bytes: [u8], defaults: Setup) -> Song {
  var song = Song {}
  found = staves.find(source.read_lines(bytes), defaults, edit song.warnings)
  parts = captions.attach(take found.blocks)
  for at, part in parts {
    touches_stave = [at - 1, at + 1].any(other => parts.get(other) is some(:stave(_)))
    match part {
      :text(line) => {
        song.check_unread(line, touches_stave)
        song.note_cue(line)
        song.items.push(:text(line))
      }
      :stray(line) => song.add_stray(line)
      :stave(captioned) => song.add_stave(captioned)
    }
  }

  plan = repeats.plan(song.bars.map(bar => bar.signs))
  fitted = song.bars.map(bar => fittings.of_bar(bar.setup, bar.tuning))
  song.form = form.arrange(song.cues, plan, fitted, found.setups)
  song.warnings.extend(song.form.warnings)
  song.sort_out_captions()
  song.unfollowed =
    song.unfollowed.difference(song.form.obeyed_lines).union(song.form.refused_lines)
  for line in song.unfollowed.keys() { song.warn(line, "this direction isn't followed") }
  for (bar, problem) in plan.problems { song.warn(song.bars[bar].grid.lines[0], problem) }
  song.warnings.sort_by_int(warning => warning.line)
  song
}

pub fn Song.line_of(self, item: Item) -> Int {
  match item {
    :text(line) | :stray(line) => line.number
    :scrap(_) => panic("a song that was read has no scraps")
    :stave(stave) => @bars[stave.first_bar].grid.lines[0]
  }
}

fn Song.warn(edit self, line: Int, take message: Text) { @warnings.push(Warning { line, message }) }

fn Song.note_cue(edit self, line: Line) {
  cue = cues.parse(line.text) else return
  @cues.push(Placed { cue, line: line.number, bars_before: @bars.size })
}

// Extra spaces make a caption of a line at the margin, but it may still be a heading or a call. So
// it's kept as text too, until the form shows which it is.
fn Song.note_caption(edit self, line: Line) {
  if line.text.starts_with(" ") or cues.parse(line.text) is none { return }

  @note_cue(line)
  @items.push(:text(line))
  @kept_twice.add(line.number)
}

fn Song.sort_out_captions(edit self) {
  for edit bar in @bars {
    bar.words.retain(placed => not @form.shaping_lines.has(placed.line))
  }

  captioned = @kept_twice.difference(@form.shaping_lines)
  @items.retain(item => not (item is :text(line) and captioned.has(line.number)))
}

fn Song.add_stray(edit self, line: Line) {
  @note_cue(line)
  if directions.mentions_repeat(line.text) { @unfollowed.add(line.number) }
  @items.push(:stray(line))
}

// Warns of text that should perhaps have changed the music.
fn Song.check_unread(edit self, line: Line, touches_stave: Bool) {
  // Next to a stave, even "repeats" and "repeated" are likely to be directions.
  if directions.names_jump(line.text)
      or directions.mentions_repeat(line.text)
      or (touches_stave and line.text.lower_ascii().contains("repeat")) {
    @unfollowed.add(line.number)
  }

  if durations.resembles_row(line.text) {
    @warn(
      line.number,
      "these durations aren't used: a stave takes one row that touches it, of w h q e s t",
    )
  }
}

fn Song.add_stave(edit self, captioned: CaptionedStave) {
  stave = captioned.stave
  grids = bars.cut(stave, edit @warnings)
  if grids.is_empty() {
    lines =
      stave.strings.map(string => string.line) + captioned.captions.map(caption => caption.line)
    for line in lines.sorted_by(each => each.number) { @add_stray(line) }
    return
  }

  var added = List<Bar>()
  for grid in grids {
    found = chords.read(grid, edit @warnings)
    timed = rhythm.estimate(found, grid.width(), stave.setup.meter)
    added.push(Bar { grid, tuning: stave.tuning, setup: stave.setup, chords: found, rhythm: timed })
  }

  var reader = directions.Reader.new(grids), worded = List<Line>()
  for caption in captioned.captions {
    if add_durations(edit added, grids, caption) or reader.add_row(caption, grids) { continue }

    @check_unread(caption.line, touches_stave: true)
    add_words(edit added, grids, caption)
    worded.push(caption.line)
  }

  var remarks = List<Text>()
  for at, string in stave.strings {
    number = string.line.number
    if string.hides_repeat { @unfollowed.add(number) }
    if grids.any(grid => asides.has_letter_o(grid.rows[at])) {
      @warn(number, "the letter O isn't read as a fret, so type 0 if that's meant")
    }

    remark = Line { number, text: reader.add_remark(Line { number, text: string.remark }) }
    @check_unread(remark, touches_stave: true)
    if string_line.may_be_frets(remark.text) {
      @warn(
        number,
        "{remark.text} is read as a remark, so it needs a bar line after it if it's tab",
      )
    }

    remarks.push(remark.text)
  }

  for at, signs in reader.finish(edit @unfollowed) { added[at].signs = signs }

  around = captioned.captions.map(caption => caption.line)
  top = grids[0].lines[0]
  for line in around.filter(each => each.number < top) { @note_caption(line) }

  @items.push(:stave(StaveOfBars {
    first_bar: @bars.size,
    end_bar: @bars.size + added.size,
    remarks,
    captions: worded,
    retunes: stave.strings.any(string => declarations.has_tuning(string.remark)),
  }))

  for bar in take added { @add_bar(bar) }
  for line in around.filter(each => each.number > top) { @note_caption(line) }
}

fn add_words(edit added: List<Bar>, grids: [Grid], caption: Caption) {
  for word in source.placed_words(caption.line.text) {
    column = word.column + caption.shift
    (at, _) = bars.locate(grids, column)
    placed = Word { ..word, column: column - grids[at].column }
    added[at].words.push(CaptionWord {
      line: caption.line.number,
      is_above: caption.is_above,
      word: placed,
    })
  }
}

// Returns false if the line isn't a duration row.
fn add_durations(edit added: List<Bar>, grids: [Grid], caption: Caption) -> Bool {
  row = durations.parse(caption.line.text) else return false
  var by_bar = Map<Size, List<Mark>>()
  for mark in row.marks {
    (at, column) = bars.locate(grids, mark.column + caption.shift)
    last = grids[at].width() - 1
    by_bar.get_or_insert(at, [])
      .push(Mark { ..mark, column: min(column, last), is_past_bar: column > last })
  }

  if not row.is_certain and not by_bar.any((at, marks) => added[at].is_timed_by(marks)) {
    return false
  }

  // A second row may carry on from the first, but can't time the same notes again.
  if by_bar.any(
    (at, marks) => added[at].marks.last() is some(last) and last.column >= marks[0].column
  ) {
    return false
  }

  for at, marks in by_bar { added[at].marks.extend(marks) }
  true
}

fn Bar.rhythm_from(self, marks: [Mark], is_in_order: Bool) -> Rhythm? {
  rhythm.from_marks(@chords, marks, is_in_order, @grid.width(), @setup.meter)
}

// True if the marks would time the whole bar, were they in the right columns.
pub fn Bar.could_be_timed_by(self, marks: [Mark]) -> Bool {
  marks.size >= @chords.size
    and marks.sum(mark => mark.ticks) * @setup.meter.unit
      == @setup.meter.beats * durations.ticks_per_whole
}

fn Bar.is_timed_by(self, marks: [Mark]) -> Bool {
  @could_be_timed_by(marks)
    and @rhythm_from(marks, is_in_order: marks.size == @chords.size) is not none
}

// Says of each chord whether it ends a slide or a slur. A slide may start in the bar before.
fn Bar.slur_ends(self, earlier: [Bar]) -> List<Bool> {
  before = if earlier.last() is some(last) and last.tuning.first_string == @tuning.first_string {
    last.chords.last()
  } else {
    none
  }

  List.filled_by(
    @chords.size,
    at => @chords[at].is_slurred((@chords.get(at - 1) else before)?.notes else []),
  )
}

pub fn Bar.keep_words(edit self, is_kept: fn(CaptionWord) -> Bool) { @words.retain(is_kept) }

pub fn Bar.set_signs(edit self, signs: Signs) {
  @signs = signs

  // With no sign, a short empty bar would be read as part of a bar line.
  if signs.opened == 0 and signs.times is none and @grid.is_short_and_blank() {
    @widen(0, bars.shortest_blank - @grid.width())
  }
}

// Declares the tuning that the bar was read in, if the file hadn't declared any.
pub fn Bar.name_tuning(edit self) {
  if @setup.tuning is not none { return }

  is_other = not @tuning.is_of_guitar() and @tuning.pitches.size >= staves.fewest_strings
  @setup.tuning = if is_other { @tuning } else { tuning.guitar }
}

fn Bar.has_percent_sign(self) -> Bool { @chords.is_empty() and @grid.rows.any(row => row.has('%')) }

// The same music with no % sign, so that it may follow any bar. `all` are the song's bars.
pub fn Bar.spelled_out(self, all: [Bar]) -> Bar {
  var bar = if @same_as is some(at) { all[at] } else { self }
  bar.words = @words
  if bar.has_percent_sign() {
    // There was no bar for it to repeat, so it's a rest.
    for edit row in bar.grid.rows {
      row = row.map(char => if char == '%' { '-' } else { char })
    }
  }

  if @has_percent_sign() { bar.grid.erase_lone_dots() }
  bar
}

// A slide from the bar before may decide whether the letters pair off. So this redraws a bar that
// came after `was_after`, for them to be read the same way after `earlier`.
pub fn Bar.keep_pairing(edit self, was_after: [Bar], earlier: [Bar]) {
  is_slurred = @slur_ends(earlier)
  was_in_order = pairing.is_in_order(@chords, @slur_ends(was_after), @marks)
  if was_in_order == pairing.is_in_order(@chords, is_slurred, @marks) { return }

  if was_in_order {
    pairing.line_up(@chords, is_slurred, @marks, edit @marks)
    @make_room_for_marks()
  } else {
    @draw_slide(from: was_after.last()?.chords.last() else panic("a slide led here"))
  }
}

// Puts a sign before the note of the first chord that's slid to.
fn Bar.draw_slide(edit self, from: Chord) {
  for last in from.notes {
    note = @chords[0].notes.first_where(other => other.string == last.string) else continue
    if not note.is_slid_to(last, is_consecutive: true) { continue }

    has_room = @grid.rows[note.string].get(note.column - 1) == '-'
    if not has_room { @widen(1, 0) }
    is_down = (last.fret, note.fret) is (some(start), some(end)) and end < start
    @grid.rows[note.string][if has_room { note.column - 1 } else { 0 }] = if is_down {
      '\\'
    } else {
      '/'
    }

    return
  }
}

// Notes which marks stand over a bend, a release or a vibrato.
fn Bar.find_held_marks(edit self) {
  claim durations.are_as_long(@marks, old @marks)

  is_ringing = asides.ringing_columns(@grid)

  // A rest that was typed past the bar has to stay clear of a vibrato in its last column.
  if @marks.find_where(mark => mark.is_past_bar) is some(at)
      and not @marks[at].is_tied
      and is_ringing.get(@marks[at].column) == true
      and rhythm.owners_of(@marks, @chords, is_in_order: false)[at] is none {
    @marks[at].column = @grid.width()
    durations.spread_right(edit @marks)
  }

  for edit mark in @marks { mark.is_over_ringing = is_ringing.get(mark.column) == true }
}

// The tidy copy has to draw every mark over its own bar. So a bar that's too narrow for that gets
// more dashes before it's timed, and the copy is then timed the same way.
fn Bar.make_room_for_marks(edit self) {
  claim durations.are_as_long(@marks, old @marks)

  before = max(-@marks[0].column, 0)
  after = max(@marks[@marks.size - 1].column + 1 - @grid.width(), 0)
  if before > 0 or after > 0 { @widen(before, after) }
}

// Adds dashes at each end, which leaves the bar to be timed again.
fn Bar.widen(edit self, before: Size, after: Size) {
  claim durations.are_as_long(@marks, old @marks)

  for edit row in @grid.rows {
    fill: Char = if row == ['.'] { '.' } else { '-' }  // A dash could make a repeat sign of a dot.
    row = List.filled(before, fill) + row + List.filled(after, fill)
  }

  for edit mark in @marks { mark.column += before }
  for edit placed in @words { placed.word.column += before }

  var repeated_warnings = List<Warning>()
  @chords = chords.read(@grid, edit repeated_warnings)
  @rhythm = rhythm.estimate(@chords, @grid.width(), @setup.meter)
}

// Puts the bar's written durations in place of its estimates.
fn Song.add_bar(edit self, take bar: Bar) {
  claim @bars.size == (old @bars).size + 1

  // No duration is given up without a warning.
  claim @bars.last() is some(added)
    and ((old bar).marks.is_empty()
      or added.rhythm.keeps((old bar).marks)
      or @warnings.size > (old @warnings).size)

  line = bar.grid.lines[0]
  name = "bar {@bars.size + 1}"
  if not bar.marks.is_empty() {
    starts_early = pairing.starts_early(bar.chords, bar.marks)
    overrules_mark = pairing.overrules_mark(bar.chords, bar.marks)
    is_slurred = bar.slur_ends(@bars)
    pairing.spread(bar.chords, is_slurred, edit bar.marks)
    is_in_order = pairing.is_in_order(bar.chords, is_slurred, bar.marks)
    if not is_in_order { bar.find_held_marks() }
    bar.make_room_for_marks()
    if is_in_order and overrules_mark {
      @warn(line, "the durations of {name} go to its notes in order, and not by where they stand")
    } else if starts_early and not is_in_order {
      @warn(line, "the durations of {name} can't be lined up with its notes, so check them")
    }

    if bar.rhythm_from(bar.marks, is_in_order) is some(written) {
      bar.rhythm = written
    } else {
      @warn(line, "the durations of {name} leave no time for its unmarked notes")
      if rhythm.from_shared_marks(
        bar.chords,
        bar.marks,
        is_in_order,
        bar.grid.width(),
        bar.setup.meter,
      ) is some(shared) {
        bar.rhythm = shared
      }
    }
  }

  if not bar.rhythm.is_full() {
    total = bar.rhythm.length_text(bar.rhythm.total())
    @warn(line, "the durations of {name} add up to {total}, in {bar.setup.meter.text()} time")
  }

  if bar.has_percent_sign() {
    if @bars.last() is some(last) and last.setup == bar.setup {
      bar.same_as = last.same_as else @bars.size - 1
    } else {
      @warn(line, "there's no earlier bar in this tuning, capo and time for the % to repeat")
    }
  }

  @bars.push(bar)
}
