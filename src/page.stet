// Puts lines on the page of a tidy copy, and keeps each from being misread there. A line that's
// been wrapped or moved could be taken for a string, a count, a heading or a declaration.
import ./captions { is_caption }
import ./chord_charts
import ./cues
import ./declarations
import ./directions
import ./double_spacing
import ./durations
import ./form { Form }
import ./setup { Setup }
import ./source
import ./staves
import ./string_line
import ./tuning { Tuning }
import ./wrap

pub type PageWidth = Int where it >= 20

// `declared` is what someone who has read the copy so far would take the setup to be.
pub type Page {
  pub readonly width: PageWidth,
  form: read Form,
  lines: List<Text> = [],
  pub readonly declared: Setup = Setup {},
  past_tunings: List<Tuning?> = [],
  run: Run = Run {},
  doubtful: List<Size> = [],  // Indented scraps, which are cues unless they touch a stave.
}

// The last lines of the page, as far back as they all look like strings. A reader parts such lines
// into staves by how many there are, so those that aren't a stave's can change what's read.
type Run { setup: Setup = Setup {}, is_in_stave: List<Bool> = [] }

pub fn Page.new(width: PageWidth, form: Form) -> Page { Page { width, form } }

pub fn Page.finish(take self) -> Text {
  @end_run()
  @quote_false_cues()
  @lines.map(line => "{line}\n").join("")
}

// Adds the line as it is.
pub fn Page.add(edit self, line: Str) {
  if string_line.parse(source.Line { number: 0, text: line.trim_end() }) is none {
    @end_run()
  } else {
    @run.extend(1, is_in_stave: false, declared: @declared)
  }

  @lines.push(line.trim_end())
  @keep_last_line_apart()
  @notice(line)
}

// Adds the strings of one stave, whose bars are in this setup.
pub fn Page.add_strings(edit self, take strings: List<Text>, setup: Setup) {
  count = strings.size
  @run.extend(count, is_in_stave: true, declared: setup)
  @lines.append(strings)
  if count == 1 { @keep_last_line_apart() }
}

// A heading or a call has to stay on one line, even if that's wider than the page.
pub fn Page.add_cue(edit self, text: Str) {
  closed_up = text.words().list().join(" ")
  should_close_up = text.char_count() > @width and cues.parse(closed_up) == cues.parse(text)
  @add(if should_close_up { closed_up } else { text })
}

pub fn Page.add_text(edit self, text: Str) {
  if text.char_count() <= @width { return @add(text) }
  if wrap.shorten_rules(text, @width) is some(shorter) and not @form.might_follow(shorter) {
    return @add(shorter)
  }

  from = @lines.size
  @add_wrapped(text, meaning_of(text))

  // The line may be all that kept a count or a row of durations away from a stave.
  if @lines[from..].all(line => is_caption(line)) and not is_caption(text) { @add("") }
}

// What a text was read as in the file. A fragment of it may be read as that again, but is quoted if
// it would be taken for any other kind of music.
pub type Meaning =
  | plain
  | tuning       // It declared a tuning, which its fragments have to be free to do.
  | chord_names  // It's a caption that can't time its bars, even if it's like "E  E".

pub fn meaning_of(text: Str) -> Meaning {
  if declarations.has_tuning(text) { :tuning } else { :plain }
}

pub fn Page.add_wrapped(edit self, text: Str, meaning: Meaning) {
  lines = wrap.split_text(text, @width)

  // Part of a caption may time a bar, though the whole can't.
  kept: Meaning = if meaning == :chord_names and lines.size > 1 { :plain } else { meaning }
  for line in lines { @add_fragment(line, kept) }
}

// Cut off from the rest of its line, the "x2" of a lyric would be read as music, so it's quoted.
fn Page.add_fragment(edit self, line: Str, meaning: Meaning) {
  is_cue = @form.might_follow(line)
  can_quote_later = line.starts_with(" ") and quote(line, @width).char_count() <= @width
  if not looks_like_music(line, meaning) and (not is_cue or can_quote_later) {
    @add(line)
    if is_cue { @doubtful.push(@lines.size - 1) }
    return
  }

  quoted = quote(line, @width)
  if chord_charts.is_fingering(line) { return @add(quoted) }  // It's never broken, even to fit.
  if quoted.char_count() <= @width and not gains_tuning(quoted, meaning) { return @add(quoted) }

  // Quotes take room, and don't hide a clause in the middle, as in "Easy, Drop D tuning, but".
  words = line.trim()
  for part in wrap.split_text(words, words.char_count() * 3 / 4) {
    @add_fragment(part, if meaning == :chord_names { :plain } else { meaning })
  }
}

fn looks_like_music(line: Str, meaning: Meaning) -> Bool {
  string = string_line.parse(source.Line { number: 0, text: line })
  (durations.parse(line) is some(row) and (row.is_certain or meaning != :chord_names))
    or directions.parse_row(line) is not none
    or gains_tuning(line, meaning)
    or (string is some(found) and (found.has_digit() or not line.starts_with(" ")))
    or (string is some(found) and found.label is not none and found.opens_with_bar())
}

fn gains_tuning(line: Str, meaning: Meaning) -> Bool {
  meaning != :tuning and declarations.has_tuning(line)
}

// The options, or a declaration that was wrapped, may leave the copy saying something else.
pub fn Page.declare(edit self, wanted: Setup) {
  if wanted.tuning is some(named) and @declared.tuning != named { @add("Tuning: {named.text()}") }
  @declare_capo_and_meter(wanted)
}

pub fn Page.declare_capo_and_meter(edit self, wanted: Setup) {
  if @declared.capo != wanted.capo { @add("Capo: {wanted.capo}") }
  if @declared.meter != wanted.meter { @add("Time: {wanted.meter.text()}") }
}

// Takes note of what a line, or a remark beside a string, declares.
pub fn Page.notice(edit self, text: Str) {
  for declaration in declarations.in_line(text) {
    if declaration is :tuning(_) { @past_tunings.push(@declared.tuning) }
    @declared.apply(declaration)
  }
}

// A second blank line stops one-string staves from being read as one that's double-spaced.
fn Page.keep_last_line_apart(edit self) {
  // It's the tuning at the first string that counts, and each string's remark may have changed it.
  tunings = @past_tunings.last_items(tuning.most_strings) + [@declared.tuning]
  if tunings.any(declared => double_spacing.is_at_end(@lines, declared)) {
    @lines.insert(@lines.size - 1, "")
  }
}

fn Run.extend(edit self, count: Size, is_in_stave: Bool, declared: Setup) {
  if @is_in_stave.is_empty() { @setup = declared }
  @is_in_stave.grow_by(count, is_in_stave)
}

// Quotes the run's other lines if they would make a stave, join one or break one up.
fn Page.end_run(edit self) {
  is_in_stave = replace(edit @run.is_in_stave, [])
  if not is_in_stave.has(false) { return }

  from = @lines.size - is_in_stave.size
  drawn = List.filled_by(is_in_stave.size, at => at).filter(at => is_in_stave[at])
  found = staves.lines_of_staves(@lines[from..], @run.setup)
  if found.size <= 1 and found.flat_map(lines => lines) == drawn { return }

  for at, is_kept in is_in_stave {
    edit line = @lines[from + at]
    if not is_kept and not cues.is_bracketed_heading(line) { line = quote_alike(line, @width) }
  }
}

// Wrapping can part a caption from its stave, so this asks the reader which scraps still touch one.
fn Page.quote_false_cues(edit self) {
  if @doubtful.is_empty() { return }

  var ignored = List<source.Warning>()
  lines = List.filled_by(@lines.size, at => source.Line { number: at, text: @lines[at] })
  doubtful = Set.of(@doubtful)
  for part in captions.attach(staves.find(lines, Setup {}, edit ignored).blocks) {
    if part is :text(line) | :stray(line) and doubtful.has(line.number) {
      @lines[line.number] = quote_alike(line.text, @width)
    }
  }
}

// The words stay in their columns if there's room.
fn quote(line: Str, width: PageWidth) -> Text {
  words = line.trim()
  indent = min(line.size - line.trim_start().size - 1, width - words.char_count() - 2)
  "{" ".repeat(max(indent, 0))}\"{words}\""
}

// Keeps all of the indent if that's what stops a fraction from being a time signature.
fn quote_alike(line: Str, width: PageWidth) -> Text {
  quoted = quote(line, width)
  if declarations.in_line(quoted) == declarations.in_line(line) { return quoted }

  "{line.trim_suffix(line.trim_start())}\"{line.trim()}\""
}
