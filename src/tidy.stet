// Writes a song back out as tablature that fits the page.
//
// The spacing inside a bar is left as it was typed, since it may be the only record of the rhythm.
import ./bar { Bar }
import ./captions { is_caption }
import ./chord_charts
import ./cues
import ./declarations
import ./directions
import ./double_spacing
import ./durations
import ./form { Form }
import ./layout { Piece }
import ./pitch
import ./setup { Setup }
import ./song { Item, Song, StaveOfBars }
import ./source { Word }
import ./staves
import ./string_line { continued }
import ./tuning { Tuning }
import ./wrap

pub type PageWidth = Int where it >= 20

// `declared` is what someone who has read the copy so far would take the setup to be.
type Page {
  width: PageWidth,
  form: read Form,
  lines: List<Text> = [],
  declared: Setup = Setup {},
  past_tunings: List<Tuning?> = [],
  run: Run = Run {},
  doubtful: List<Size> = [],  // Indented scraps, which are cues unless they touch a stave.
}

// The last lines of the page, as far back as they all look like strings. A reader parts such lines
// into staves by how many there are, so those that aren't a stave's can change what's read.
type Run { setup: Setup = Setup {}, is_in_stave: List<Bool> = [] }

// One thing to write. Besides a song's items, a section's copy has scraps.
pub type Entry =
  | cue(Text)  // A heading or a call that's followed.
  | text(Text)
  | stray(Text)  // It looks like tab, but couldn't be read.
  | scrap(Text)  // It's out of its place in the file, and mustn't be read as music.
  | stave(StaveOfBars)

pub fn entry_of(item: Item, form: Form) -> Entry {
  match item {
    :text(line) if form.shaping_lines.has(line.number) => :cue(line.text)
    :text(line) => :text(line.text)
    :stray(line) => :stray(line.text)
    :stave(stave) => :stave(stave)
  }
}

pub fn write(song: Song, width: PageWidth) -> Text {
  write_entries(song.items.map(item => entry_of(item, song.form)), song.bars, song.form, width)
}

// `bars` are those that the entries' staves refer to.
pub fn write_entries(entries: [Entry], bars: [Bar], form: Form, width: PageWidth) -> Text {
  var page = Page { width, form }
  for at, entry in entries {
    // Tab that touches other tab could be read as one stave with it.
    if entries.get(at - 1) is some(before) {
      if (before is :stave(_) and is_tab(entry)) or (entry is :stave(_) and is_tab(before)) {
        page.add("")
      }
    }

    match entry {
      :cue(text) => page.add_cue(text)
      :text(text) => page.add_text(text)
      :stray(text) => page.add(text)  // Wrapping it could separate the notes of a chord.
      :scrap(text) => page.add_wrapped(text, may_retune: false)
      :stave(stave) => page.add_stave(stave, bars[stave.first_bar..stave.end_bar])
    }
  }

  page.end_run()
  page.quote_false_cues()
  page.lines.map(line => "{line}\n").join("")
}

fn is_tab(entry: Entry) -> Bool {
  match entry {
    :cue(text) | :text(text) | :scrap(text) => string_line.is_labeled_string(text)
    :stray(_) | :stave(_) => true
  }
}

fn Page.add(edit self, line: Str) {
  if string_line.parse(source.Line { number: 0, text: line.trim_end() }) is none {
    @end_run()
  } else {
    @run.extend(1, is_in_stave: false, declared: @declared)
  }

  @lines.push(line.trim_end())
  @keep_last_line_apart()
  @notice(line)
}

fn Run.extend(edit self, count: Size, is_in_stave: Bool, declared: Setup) {
  if @is_in_stave.is_empty() { @setup = declared }
  @is_in_stave.grow_by(count, is_in_stave)
}

// Quotes the run's other lines if they would make a stave, join one or break one up.
fn Page.end_run(edit self) {
  is_in_stave = replace(edit @run.is_in_stave, [])
  if not is_in_stave.has(false) { return }

  from = @lines.size - is_in_stave.size
  drawn = List.filled_by(is_in_stave.size, at => at).filter(at => is_in_stave[at])
  found = staves.lines_of_staves(@lines[from..], @run.setup)
  if found.size <= 1 and found.flat_map(lines => lines) == drawn { return }

  for at, is_kept in is_in_stave {
    edit line = @lines[from + at]
    if not is_kept and not cues.is_bracketed_heading(line) { line = quote_alike(line, @width) }
  }
}

// Wrapping can part a caption from its stave, so this asks the reader which scraps still touch one.
fn Page.quote_false_cues(edit self) {
  if @doubtful.is_empty() { return }

  var ignored = List<source.Warning>()
  lines = List.filled_by(@lines.size, at => source.Line { number: at, text: @lines[at] })
  doubtful = Set.of(@doubtful)
  for part in captions.attach(staves.find(lines, Setup {}, edit ignored).blocks) {
    if part is :text(line) | :stray(line) and doubtful.has(line.number) {
      @lines[line.number] = quote_alike(line.text, @width)
    }
  }
}

// The words stay in their columns if there's room.
fn quote(line: Str, width: PageWidth) -> Text {
  words = line.trim()
  indent = min(line.size - line.trim_start().size - 1, width - words.char_count() - 2)
  "{" ".repeat(max(indent, 0))}\"{words}\""
}

// Keeps all of the indent if that's what stops a fraction from being a time signature.
fn quote_alike(line: Str, width: PageWidth) -> Text {
  quoted = quote(line, width)
  if declarations.in_line(quoted) == declarations.in_line(line) { return quoted }

  "{line.trim_suffix(line.trim_start())}\"{line.trim()}\""
}

// A second blank line stops one-string staves from being read as one that's double-spaced.
fn Page.keep_last_line_apart(edit self) {
  // It's the tuning at the first string that counts, and each string's remark may have changed it.
  tunings = @past_tunings.last_items(tuning.most_strings) + [@declared.tuning]
  if tunings.any(declared => double_spacing.is_at_end(@lines, declared)) {
    @lines.insert(@lines.size - 1, "")
  }
}

fn Page.notice(edit self, text: Str) {
  for declaration in declarations.in_line(text) {
    if declaration is :tuning(_) { @past_tunings.push(@declared.tuning) }
    @declared.apply(declaration)
  }
}

// A heading or a call has to stay on one line, even if that's wider than the page.
fn Page.add_cue(edit self, text: Str) {
  closed_up = text.words().list().join(" ")
  should_close_up = text.char_count() > @width and cues.parse(closed_up) == cues.parse(text)
  @add(if should_close_up { closed_up } else { text })
}

fn Page.add_text(edit self, text: Str) {
  if text.char_count() <= @width { return @add(text) }
  if wrap.shorten_rules(text, @width) is some(shorter) and not @form.might_follow(shorter) {
    return @add(shorter)
  }

  from = @lines.size
  @add_wrapped(text, may_retune: declarations.has_tuning(text))

  // The line may be all that kept a count or a row of durations away from a stave.
  if @lines[from..].all(line => is_caption(line)) and not is_caption(text) { @add("") }
}

fn Page.add_wrapped(edit self, text: Str, may_retune: Bool, may_be_chords: Bool = false) {
  lines = wrap.split_text(text, @width)
  for line in lines {
    @add_fragment(line, may_retune, may_be_chords: may_be_chords and lines.size == 1)
  }
}

// Cut off from the rest of its line, the "x2" of a lyric would be read as music, so it's quoted.
// A row such as "E  E" is left alone if it may be chords.
fn Page.add_fragment(edit self, line: Str, may_retune: Bool, may_be_chords: Bool) {
  string = string_line.parse(source.Line { number: 0, text: line })
  is_cue = @form.might_follow(line)
  can_quote_later = line.starts_with(" ") and quote(line, @width).char_count() <= @width
  is_misleading = (durations.parse(line) is some(row) and (row.is_certain or not may_be_chords))
    or directions.parse_row(line) is not none
    or (not may_retune and declarations.has_tuning(line))
    or (string is some(found) and (found.has_digit() or not line.starts_with(" ")))
    or (string is some(found) and found.label is not none and found.opens_with_bar())
    or (is_cue and not can_quote_later)
  if not is_misleading {
    @add(line)
    if is_cue { @doubtful.push(@lines.size - 1) }
    return
  }

  quoted = quote(line, @width)
  if chord_charts.is_fingering(line) { return @add(quoted) }  // It's never broken, even to fit.
  if quoted.char_count() <= @width and (may_retune or not declarations.has_tuning(quoted)) {
    return @add(quoted)
  }

  // Quotes take room, and don't hide a clause in the middle, as in "Easy, Drop D tuning, but".
  words = line.trim()
  for part in wrap.split_text(words, words.char_count() * 3 / 4) {
    @add_fragment(part, may_retune, may_be_chords: false)
  }
}

// The options, or a declaration that was wrapped, may leave the copy saying something else.
fn Page.declare(edit self, wanted: Setup) {
  if wanted.tuning is some(named) and @declared.tuning != named { @add("Tuning: {named.text()}") }
  @declare_capo_and_meter(wanted)
}

fn Page.declare_capo_and_meter(edit self, wanted: Setup) {
  if @declared.capo != wanted.capo { @add("Capo: {wanted.capo}") }
  if @declared.meter != wanted.meter { @add("Time: {wanted.meter.text()}") }
}

// Leaves the octaves out, unless the names alone would be read as other strings.
fn labels_for(strings: Tuning, declared: Tuning?) -> List<Text> {
  var names = strings.pitches.map(open => pitch.class_name(open, strings.uses_flats))
  if strings.first_string == 1 and names[0].starts_with("E") { names[0] = names[0].lower_ascii() }

  read_back =
    tuning.for_labels(names.filter_map(name => pitch.read_name(name.char_list())?.0), declared)
  half = names.size / 2
  may_be_two_staves = half >= 3
    and names[..half] == names[half..]
    and names.size != (declared else tuning.guitar).pitches.size
  if read_back?.tuning != strings or read_back?.is_upside_down == true or may_be_two_staves {
    names = strings.pitches.map(open => pitch.full_name(open, strings.uses_flats))
  }

  widest = names.map(name => name.size).max() else panic("a stave has strings")
  names.map(name => name.pad_end(widest))
}

fn Page.add_stave(edit self, stave: StaveOfBars, bars: [Bar]) {
  @declare(bars[0].setup)
  labels = labels_for(bars[0].tuning, @declared.tuning)
  room = @width - labels[0].size
  var opener = "|", systems = layout.lay_out(bars, room - 1)
  if not systems.all(pieces => layout.looks_like_tab(bars, pieces)) {
    opener = string_line.sure_opener
    systems = layout.lay_out(bars, room - opener.size)
  }

  for at, pieces in systems {
    if at > 0 { @add("") }
    remarks = if at + 1 == systems.size { stave.remarks[..] } else { [] }
    @add_system(bars, pieces, labels, opener, remarks, may_retune: stave.retunes)
  }
}

// All that's written over and under one system, at the columns of the page.
type Captions {
  above: Map<Int, List<Word>> = Map(),  // By the line that they came from.
  below: Map<Int, List<Word>> = Map(),
  endings: List<Word> = [],
  durations: List<Word> = [],
  bar_lines: List<Int> = [],  // The one before each bar.
}

// A row such as "E E E E" may be read as durations once the "Am" after it has been wrapped away.
fn Captions.could_time(self, bars: [Bar], text: Str) -> Bool {
  row = durations.parse(text) else return false
  row.marks
    .group_by(mark => max(@bar_lines.partition_point(column => column <= mark.column) - 1, 0))
    .any((at, marks) => bars[at].could_be_timed_by(marks))
}

// `start` is the column of the page at which the piece's cells begin.
fn Captions.add(edit self, bar: Bar, piece: Piece, start: Int) {
  @bar_lines.push(start - bar.signs.opened - 1)
  shift = start - piece.from
  for mark in bar.marks {
    if piece.from <= mark.column < piece.to {
      @durations.push(Word { column: mark.column + shift, text: mark.text })
    }
  }

  for placed in bar.words {
    if not (piece.from <= placed.word.column.clamp(0, bar.grid.width() - 1) < piece.to) { continue }

    edit rows = if placed.is_above { @above } else { @below }
    rows.get_or_insert(placed.line, [])
      .push(Word { ..placed.word, column: placed.word.column + shift })
  }

  if piece.from == 0 and bar.signs.ending is some(ending) {
    text = if ending.first == ending.last {
      "{ending.first}."
    } else {
      "{ending.first}-{ending.last}."
    }

    @endings.push(Word { column: start, text })
  }
}

// Puts each word in its column, or as soon after the word before as `gap` allows.
fn row_text(lead: Str, words: [Word], gap: Int) -> Text {
  var text = Text(lead), column = lead.size
  for word in words {
    spaces = max(word.column - column, if text.is_empty() { 0 } else { gap })
    text.add(" ".repeat(spaces) + word.text)
    column += spaces + word.text.char_count()
  }

  text
}

fn Page.add_captions(edit self, rows: Map<Int, List<Word>>, could_time: fn(Str) -> Bool) {
  for line in rows.keys().sorted() {
    text = row_text("", rows[line], gap: 1)

    // A row that runs off the page gives up its last gaps, and then continues on another line.
    var chars = text.char_list()
    for at in reverse 1..chars.size {
      if chars.size > @width and chars[at] == ' ' and chars[at - 1] == ' ' { _ = chars.remove(at) }
    }

    drawn = source.text_of(chars)
    @add_wrapped(drawn, may_retune: false, may_be_chords: not could_time(drawn))
  }
}

// Beside a string, a count that's still in a remark would be played, a capo or a time signature
// would apply to the stave, and what followed a count that was taken out might be read as tab.
fn can_stay_beside(remark: Str, wanted: Setup, may_retune: Bool) -> Bool {
  directions.take_count(remark) is none
    and string_line.parse(source.Line { number: 0, text: "e|-| {remark}" })?.remark == remark
    and declarations.in_line(remark).all(declaration => match declaration {
      :tuning(_) => may_retune
      :capo(fret) => fret == wanted.capo
      :meter(meter) => meter == wanted.meter
      :unclear(_) | :rivaled(_) => true
    })
}

fn resumer(bar: Bar, piece: Piece) -> Str {
  may_be_lyric = piece.to < bar.grid.width()
    and bar.grid.rows.any(row => string_line.is_lyric(row[piece.from..piece.to]))
  if may_be_lyric { string_line.sure_resumer } else { continued }
}

fn Page.add_system(
  edit self,
  bars: [Bar],
  pieces: [Piece],
  labels: [Text],
  opener: Str,
  remarks: [Text],
  may_retune: Bool,
) {
  proved require layout.keep_chords_whole(bars, pieces)

  // A piece of a bar is marked as tab by its dots.
  is_whole = pieces[0].to == bars[pieces[0].bar].grid.width()
  lead = if pieces[0].from > 0 {
    resumer(bars[pieces[0].bar], pieces[0])
  } else if is_whole {
    opener
  } else {
    "|"
  }

  var strings = List<Text>()
  for at, label in labels {
    strings.push(label + lead + source.text_of(layout.draw(bars, pieces, at)))
  }

  var around = Captions {}, column = labels[0].size + lead.size
  for piece in pieces {
    bar = bars[piece.bar]
    around.add(bar, piece, column + if piece.from == 0 { bar.signs.opened } else { 0 })
    column += layout.size_of(bar)  // Only whole bars share a line.
  }

  last = pieces[pieces.size - 1]
  count = if last.to == bars[last.bar].grid.width() {
    layout.count_text(bars[last.bar])
  } else {
    ""
  }

  strings[0].add(count)

  var displaced = List<Text>()
  for at, remark in remarks {
    if remark.is_empty() { continue }

    // A % that's been written out may have fewer strings than its stave.
    fits =
      strings.get(at) is some(string) and string.char_count() + 1 + remark.char_count() <= @width

    // A count before a remark can change what it declares.
    is_read_alike = at > 0
      or count.is_empty()
      or declarations.in_line("{count} {remark}".trim()) == declarations.in_line(remark)
    if fits and is_read_alike and can_stay_beside(remark, bars[0].setup, may_retune) {
      strings[at].add(" {remark}")
      @notice(remark)
    } else {
      displaced.push(remark)
    }
  }

  shown = bars[pieces[0].bar..last.bar + 1]
  @add_captions(around.above, text => around.could_time(shown, text))
  @declare_capo_and_meter(bars[0].setup)  // A scrap of a caption may have changed them.
  if not around.endings.is_empty() { @add(row_text("", around.endings, gap: 1)) }
  if not around.durations.is_empty() { @add(row_text(durations.label, around.durations, gap: 0)) }

  @run.extend(strings.size, is_in_stave: true, declared: bars[0].setup)
  @lines.append(strings)
  if labels.size == 1 { @keep_last_line_apart() }
  @add_captions(around.below, text => around.could_time(shown, text))
  for remark in displaced {
    @add_wrapped(remark, may_retune and declarations.has_tuning(remark))
  }
}
