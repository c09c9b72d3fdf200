// Reads a whole file into bars of music, and the text around them.
import ./asides
import ./bar { Bar, CaptionWord }
import ./bar_lines { Grid }
import ./captions { Caption, CaptionedStave }
import ./cues
import ./declarations
import ./directions
import ./durations { Mark }
import ./fittings
import ./form { Form, Placed }
import ./repeats
import ./setup { Setup }
import ./source { Line, Warning, Word }
import ./staves
import ./string_line

// A stave once it's been read: its bars in the song, and the remark beside each of its strings.
pub data StaveOfBars {
  first_bar: Size,
  end_bar: Size,
  remarks: List<Text>,
  captions: List<Line>,  // Those that gave its bars their words.
  retunes: Bool,  // A remark declared a tuning as it was typed, before any count was taken out.
}

pub type Item =
  | text(Line)
  | stray(Line)  // It looks like tab, but couldn't be read.
  | scrap(Text)  // It's out of its place in the file, and mustn't be read as music.
  | stave(StaveOfBars)

pub data Song {
  items: List<Item> = [],
  bars: List<Bar> = [],
  cues: List<Placed> = [],
  kept_twice: Set<Int> = Set(),  // The lines that are both a caption and text.
  form: Form = Form.new(),
  warnings: List<Warning> = [],
  unfollowed: Set<Int> = Set(),  // The lines that have a direction which isn't followed.
}

pub fn read(bytes: [u8], defaults: Setup) -> Song {
  var song = Song {}
  found = staves.find(source.read_lines(bytes), defaults, edit song.warnings)
  parts = captions.attach(take found.blocks)
  for at, part in parts {
    touches_stave = [at - 1, at + 1].any(other => parts.get(other) is some(:stave(_)))
    match part {
      :text(line) => {
        song.check_unread(line, touches_stave)
        song.note_cue(line)
        song.items.push(:text(line))
      }
      :stray(line) => song.add_stray(line)
      :stave(captioned) => song.add_stave(captioned)
    }
  }

  plan = repeats.plan(song.bars.map(bar => bar.signs))
  fitted = song.bars.map(bar => fittings.of_bar(bar.setup, bar.tuning))
  song.form = form.arrange(song.cues, plan, fitted, found.setups)
  song.warnings.extend(song.form.warnings)
  song.sort_out_captions()
  song.unfollowed =
    song.unfollowed.difference(song.form.obeyed_lines).union(song.form.refused_lines)
  for line in song.unfollowed.keys() { song.warn(line, "this direction isn't followed") }
  for (bar, problem) in plan.problems { song.warn(song.bars[bar].grid.lines[0], problem) }
  song.warnings.sort_by_int(warning => warning.line)
  song
}

pub fn Song.line_of(self, item: Item) -> Int {
  match item {
    :text(line) | :stray(line) => line.number
    :scrap(_) => panic("a song that was read has no scraps")
    :stave(stave) => @bars[stave.first_bar].grid.lines[0]
  }
}

fn Song.warn(edit self, line: Int, take message: Text) { @warnings.push(Warning { line, message }) }

fn Song.note_cue(edit self, line: Line) {
  cue = cues.parse(line.text) else return
  @cues.push(Placed { cue, line: line.number, bars_before: @bars.size })
}

// Extra spaces make a caption of a line at the margin, but it may still be a heading or a call. So
// it's kept as text too, until the form shows which it is.
fn Song.note_caption(edit self, line: Line) {
  if line.text.starts_with(" ") or cues.parse(line.text) is none { return }

  @note_cue(line)
  @items.push(:text(line))
  @kept_twice.add(line.number)
}

fn Song.sort_out_captions(edit self) {
  for edit bar in @bars { bar.drop_words_of(@form.shaping_lines) }

  captioned = @kept_twice.difference(@form.shaping_lines)
  @items.retain(item => not (item is :text(line) and captioned.has(line.number)))
}

fn Song.add_stray(edit self, line: Line) {
  @note_cue(line)
  if directions.mentions_repeat(line.text) { @unfollowed.add(line.number) }
  @items.push(:stray(line))
}

// Warns of text that should perhaps have changed the music.
fn Song.check_unread(edit self, line: Line, touches_stave: Bool) {
  // Next to a stave, even "repeats" and "repeated" are likely to be directions.
  if directions.names_jump(line.text)
      or directions.mentions_repeat(line.text)
      or (touches_stave and line.text.lower_ascii().contains("repeat")) {
    @unfollowed.add(line.number)
  }

  if durations.resembles_row(line.text) {
    @warn(
      line.number,
      "these durations aren't used: a stave takes one row that touches it, of w h q e s t",
    )
  }
}

fn Song.add_stave(edit self, captioned: CaptionedStave) {
  stave = captioned.stave
  grids = bar_lines.cut(stave, edit @warnings)
  if grids.is_empty() {
    lines =
      stave.strings.map(string => string.line) + captioned.captions.map(caption => caption.line)
    for line in lines.sorted_by(each => each.number) { @add_stray(line) }
    return
  }

  var added = List<Bar>()
  for grid in grids { added.push(Bar.estimated(grid, stave, edit @warnings)) }

  var reader = directions.Reader.new(grids), worded = List<Line>()
  for caption in captioned.captions {
    if add_durations(edit added, grids, caption) or reader.add_row(caption, grids) { continue }

    @check_unread(caption.line, touches_stave: true)
    add_words(edit added, grids, caption)
    worded.push(caption.line)
  }

  var remarks = List<Text>()
  for at, string in stave.strings {
    number = string.line.number
    if string.hides_repeat { @unfollowed.add(number) }
    if grids.any(grid => asides.has_letter_o(grid.rows[at])) {
      @warn(number, "the letter O isn't read as a fret, so type 0 if that's meant")
    }

    remark = Line { number, text: reader.add_remark(Line { number, text: string.remark }) }
    @check_unread(remark, touches_stave: true)
    if string_line.may_be_frets(remark.text) {
      @warn(
        number,
        "{remark.text} is read as a remark, so it needs a bar line after it if it's tab",
      )
    }

    remarks.push(remark.text)
  }

  for at, signs in reader.finish(edit @unfollowed) { added[at].set_signs(signs) }

  around = captioned.captions.map(caption => caption.line)
  top = grids[0].lines[0]
  for line in around.filter(each => each.number < top) { @note_caption(line) }

  @items.push(:stave(StaveOfBars {
    first_bar: @bars.size,
    end_bar: @bars.size + added.size,
    remarks,
    captions: worded,
    retunes: stave.strings.any(string => declarations.has_tuning(string.remark)),
  }))

  for bar in take added { @add_bar(bar) }
  for line in around.filter(each => each.number > top) { @note_caption(line) }
}

fn add_words(edit added: List<Bar>, grids: [Grid], caption: Caption) {
  for word in source.placed_words(caption.line.text) {
    column = word.column + caption.shift
    (at, _) = bar_lines.locate(grids, column)
    placed = Word { ..word, column: column - grids[at].column }
    added[at].add_word(CaptionWord {
      line: caption.line.number,
      is_above: caption.is_above,
      word: placed,
    })
  }
}

// Returns false if the line isn't a duration row.
fn add_durations(edit added: List<Bar>, grids: [Grid], caption: Caption) -> Bool {
  row = durations.parse(caption.line.text) else return false
  var by_bar = Map<Size, List<Mark>>()
  for mark in row.marks {
    (at, column) = bar_lines.locate(grids, mark.column + caption.shift)
    last = grids[at].width() - 1
    by_bar.get_or_insert(at, [])
      .push(Mark { ..mark, column: min(column, last), is_past_bar: column > last })
  }

  if not row.is_certain and not by_bar.any((at, marks) => added[at].is_timed_by(marks)) {
    return false
  }

  // A second row may carry on from the first, but can't time the same notes again.
  if by_bar.any(
    (at, marks) => added[at].marks.last() is some(last) and last.column >= marks[0].column
  ) {
    return false
  }

  for at, marks in by_bar { added[at].add_marks(marks) }
  true
}

// A bar's timing and its % depend on the bars before it, so they're settled as it joins them.
fn Song.add_bar(edit self, take bar: Bar) {
  claim @bars.size == (old @bars).size + 1

  // No duration is given up without a warning.
  claim @bars.last() is some(added)
    and ((old bar).marks.is_empty()
      or added.rhythm.keeps((old bar).marks)
      or @warnings.size > (old @warnings).size)

  bar.apply_durations(@bars, edit @warnings)
  bar.follow_percent_sign(@bars, edit @warnings)
  @bars.push(bar)
}
