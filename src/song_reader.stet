// Reads a whole file into a song.
import ./bar { Bar }
import ./captions { CaptionedStave }
import ./counts
import ./cues
import ./declarations
import ./doubts { Doubts }
import ./fittings
import ./form { Placed }
import ./repeats
import ./setup { Setup }
import ./song { Item, Song, StaveOfBars }
import ./source { Line }
import ./stave_reader
import ./staves

// The song so far, and what's only needed until its form is known.
type Reading {
  items: List<Item> = [],
  bars: List<Bar> = [],
  cues: List<Placed> = [],
  kept_twice: Set<Int> = Set(),  // The lines that are both a caption and text.
  doubts: Doubts = Doubts {},
}

// `defaults` holds until the file declares something else.
pub fn read(bytes: [u8], defaults: Setup) -> Song {
  var reading = Reading {}
  found = staves.find(source.read_lines(bytes), defaults, edit reading.doubts.warnings)
  parts = captions.attach(take found.blocks)
  for at, part in parts {
    touches_stave = [at - 1, at + 1].any(other => parts.get(other) is some(:stave(_)))
    match part {
      :text(line) => reading.add_text(line, touches_stave)
      :stray(line) => reading.add_stray(line)
      :stave(captioned) => reading.add_stave(captioned)
    }
  }

  reading.finish(found.setups)
}

fn Reading.add_text(edit self, line: Line, touches_stave: Bool) {
  @doubts.check_unread(line, touches_stave)
  @note_cue(line)
  @items.push(:text(line))
}

fn Reading.add_stray(edit self, line: Line) {
  @note_cue(line)
  if counts.mentions_repeat(line.text) { @doubts.unfollowed.add(line.number) }
  @items.push(:stray(line))
}

fn Reading.add_stave(edit self, captioned: CaptionedStave) {
  strings = captioned.stave.strings
  around = captioned.captions.map(caption => caption.line)
  contents = stave_reader.read(captioned, edit @doubts) else {
    lines = strings.map(string => string.line) + around
    for line in lines.sorted_by(each => each.number) { @add_stray(line) }
    return
  }

  stave_reader.Contents { bars, remarks, captions: worded } = take contents
  top = strings[0].line.number
  for line in around.filter(each => each.number < top) { @note_caption(line) }

  @items.push(:stave(StaveOfBars {
    first_bar: @bars.size,
    end_bar: @bars.size + bars.size,
    remarks,
    captions: worded,
    declares_tuning: strings.any(string => declarations.has_tuning(string.remark)),
  }))

  for bar in take bars { @add_bar(bar) }
  for line in around.filter(each => each.number > top) { @note_caption(line) }
}

// A bar's timing and its % depend on the bars before it, so they're settled as it joins them.
fn Reading.add_bar(edit self, take bar: Bar) {
  claim @bars.size == (old @bars).size + 1

  // No duration is given up without a warning.
  claim @bars.last() is some(added)
    and ((old bar).marks.is_empty()
      or added.rhythm.keeps((old bar).marks)
      or @doubts.warnings.size > (old @doubts.warnings).size)

  bar.apply_durations(@bars, edit @doubts.warnings)
  bar.follow_percent_sign(@bars, edit @doubts.warnings)
  @bars.push(bar)
}

fn Reading.note_cue(edit self, line: Line) {
  cue = cues.parse(line.text) else return
  @cues.push(Placed { cue, line: line.number, bars_before: @bars.size })
}

// Extra spaces make a caption of a line at the margin, but it may still be a heading or a call. So
// it's kept as text too, until the form shows which it is.
fn Reading.note_caption(edit self, line: Line) {
  if line.text.starts_with(" ") or cues.parse(line.text) is none { return }

  @note_cue(line)
  @items.push(:text(line))
  @kept_twice.add(line.number)
}

// Works out the form, and settles what was waiting for it.
fn Reading.finish(take self, setups: [(Int, Setup)]) -> Song {
  plan = repeats.plan(@bars.map(bar => bar.signs))
  fitted = @bars.map(bar => fittings.of_bar(bar.setup, bar.tuning))
  arranged = form.arrange(@cues, plan, fitted, setups)
  @sort_out_captions(arranged.shaping_lines)

  @doubts.warnings.extend(arranged.warnings)
  unfollowed = @doubts.unfollowed.difference(arranged.obeyed_lines).union(arranged.refused_lines)
  for line in unfollowed { @doubts.warn(line, "this direction isn't followed") }
  for (bar, problem) in plan.problems { @doubts.warn(@bars[bar].grid.lines[0], problem) }
  @doubts.warnings.sort_by_int(warning => warning.line)

  Song { items: @items, bars: @bars, form: arranged, warnings: @doubts.warnings }
}

// A line that was kept twice stays as text if it shapes the form, and as a caption otherwise.
fn Reading.sort_out_captions(edit self, shaping_lines: Set<Int>) {
  for edit bar in @bars { bar.drop_words_of(shaping_lines) }

  captioned = @kept_twice.difference(shaping_lines)
  @items.retain(item => not (item is :text(line) and captioned.has(line.number)))
}
