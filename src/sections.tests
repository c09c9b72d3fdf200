// Compares songs that have headings and calls with a model that pieces them together as one would
// by hand: by copying what's been played so far. It shares no code with the reader.
import random { Rng }
import ./excerpt
import ./form { Refusal }
import ./samples { form_of, listed, rows_of, song_of }
import ./tidy

table Name  | text: Str                   | kind: Str | is_usual: Bool {
  verse     | "Verse"                     | "verse"   | true
  verse_two | "Verse 2"                   | "verse"   | true
  chorus    | "Chorus"                    | "chorus"  | true
  riff      | "Riff A"                    | ""        | true
  long      | "The long-and-winding part" | ""        | false
}

data Counted { name: Name, count: Int? }

// A stave is one bar, whose fret is its line's place in the song.
type Line =
  | heading(Counted)
  | call(List<Counted>)
  | stave(opens: Bool, closes: Bool)
  | capo(Int)
  | lyric

fn some_counted(edit rng: Rng) -> Counted {
  name = Name.all[rng.below(Name.all.size)]
  Counted { name, count: if rng.below(3) == 0 { 1 + rng.below(2) } else { none } }
}

fn some_line(edit rng: Rng) -> Line {
  match rng.below(15) {
    0..=3 => :heading(some_counted(edit rng))
    4..=7 => :call(List.filled_by(1 + rng.below(3) / 2, _ => some_counted(edit rng)))
    8..=12 => :stave(rng.below(5) == 0, rng.below(5) == 0)
    13 => :capo(rng.below(2))
    else => :lyric
  }
}

fn Counted.suffix(self) -> Text { @count.map(count => " x{count}") else "" }

// Each line of the song is followed by a blank one.
fn type_out(lines: [Line], edit rng: Rng) -> Text {
  var typed = ""
  for at, line in lines {
    text: Text = match line {
      :heading(heading) => {
        style = ["[@]", "@:", "@"][rng.below(if heading.name.is_usual { 3 } else { 2 })]
        style.replace("@", heading.name.text) + heading.suffix()
      }
      :call(names) => {
        style = ["Play @", "(play the @)", "[PLAY   @]"][rng.below(3)]
        style.replace(
          "@",
          names.map(each => each.name.text.lower_ascii() + each.suffix()).join(", "),
        )
      }
      :stave(opens, closes) => "e|{":".repeat(Int(opens))}-{at}-{":".repeat(Int(closes))}|"
      :capo(fret) => "Capo {fret}"
      :lyric => "And then we want to play the verse"
    }

    typed.add("{text}\n\n")
  }

  typed
}

fn number_of(at: Int) -> Int { 2 * at + 1 }

data Note { fret: Int, capo: Int }

// `opening` and `closing` are places among the lines. With no sign, `opening` is just after the
// last repeat.
data Repeat { opening: Int, closing: Int }

fn repeats_in(lines: [Line]) -> List<Repeat> {
  var found = List<Repeat>(), open = List<Int>()
  for at, line in lines {
    :stave(opens, closes) = line else continue
    if opens { open.push(at) }
    if not closes { continue }

    opening = open.pop() else (found.last()?.closing else -1) + 1
    found.push(Repeat { opening, closing: at })
  }

  found
}

data Part { heading: Counted, at: Int, lines: List<Int> = [], notes: List<Note> = [] }

type Model {
  lines: [Line],
  notes: List<Note> = [],
  starts: Map<Int, Size> = Map(),  // Of each stave or call that's played, among the notes.
  capo: Int = 0,
  capos: List<Int> = [],  // At each line.
  open: Part? = none,
  ended: List<Part> = [],
  rows: List<(Int, Text)> = [],
  warnings: Set<(Int, Text)> = Set(),
  refused: List<(Int, List<Counted>)> = [],
}

fn Model.first_line(self, repeat: Repeat) -> Int? {
  @starts.keys().filter(at => at >= repeat.opening).min()
}

fn Model.is_cut(self, part: Part) -> Bool {
  repeats_in(@lines).any(repeat => {
    (@first_line(repeat) is some(first) and part.lines.has(first)) != part.lines.has(repeat.closing)
  })
}

// The open section as it would be if it ended here.
fn Model.so_far(self) -> Part? {
  part = try @open
  Part { ..part, notes: @notes[@starts[try part.lines.first()]..] }
}

fn Model.begin(edit self, at: Int) {
  @starts[at] = @notes.size
  if edit @open is some(part) { part.lines.push(at) }
}

fn Model.end_section(edit self) {
  ending = @so_far()
  open = @open.take() else return
  part = ending else return @call([open.heading], open.at, is_heading: true)
  is_cut = @is_cut(part)
  if is_cut and part.heading.count is not none { @warnings.add((part.at, "followed")) }

  times = if is_cut { 1 } else { part.heading.count else 1 }
  @notes.append(part.notes.repeat(times - 1))
  @rows.push((part.at, "{part.heading.name.text} x{times}"))
  @ended.push(part)
}

fn Model.call(edit self, names: [Counted], at: Int, is_heading: Bool) {
  ends_section = @open is some(open) and open.lines.any(line => @lines[line] is :stave(_, _))
  var known = copy @ended, parts = List<Part>()
  if ends_section and @so_far() is some(part) { known.push(part) }
  for each in names {
    part = known.last_where(other => other.heading.name == each.name) else known.last_where(
      other => each.name.kind != "" and other.heading.name.kind == each.name.kind
    )
    if part is none and is_heading and each.count is none { return }
    if part is some(found) and not @is_cut(found) { parts.push(found) }
  }

  if parts.size < names.size { return @refused.push((at, names.list())) }

  if ends_section { @end_section() }
  @begin(at)
  for index, part in parts {
    count = names[index].count
    @notes.append(part.notes.repeat(count else 1))
    @rows.push((at, "{part.heading.name.text} x{count else 1}, from line {number_of(part.at)}"))
    if part.heading.name != names[index].name or (is_heading and count is none) {
      @warnings.add((at, "guess"))
    }

    if part.notes.any(note => note.capo != @capos[at]) { @warnings.add((at, "as written")) }
  }
}

fn model_of(lines: [Line]) -> Model {
  var model = Model { lines }
  for at, line in lines {
    model.capos.push(model.capo)
    match line {
      :heading(heading) => {
        model.end_section()
        model.open = Part { heading, at }
      }
      :call(names) => model.call(names, at, is_heading: false)
      :stave(_, _) => {
        model.begin(at)
        model.notes.push(Note { fret: at, capo: model.capo })
        if repeats_in(lines).first_where(repeat => repeat.closing == at) is some(repeat) {
          first = model.first_line(repeat) else panic("it has this stave")
          model.notes.append(model.notes[model.starts[first]..].list())
        }
      }
      :capo(fret) => model.capo = fret
      :lyric => {}
    }
  }

  model.end_section()
  for (at, names) in copy model.refused {
    is_reported = names.any(
      each => each.count is not none
        or each.name.is_usual
        or model.ended.any(part => part.heading.name == each.name)
    )
    if is_reported { model.warnings.add((at, "followed")) }
  }

  model
}

const most_lines = 20

test "a song is played, listed and reported as it would be by hand" (seed: u64) {
  set_time_limit(120s)
  var rng = random.new(seed)
  lines = List.filled_by(rng.below(most_lines + 1), _ => some_line(edit rng))
  typed = type_out(lines, edit rng)
  Log.line("{typed}")
  model = model_of(lines)
  song = song_of(typed)
  expect listed(typed).map(row => (row.fret, row.midi))
    == model.notes.map(note => ("{note.fret}", "{64 + note.fret + note.capo}"))

  rows = model.rows.sorted_by(row => row.0).map(((at, text)) => "line {number_of(at)}: {text}\n")
  expect song.form.text() == rows.join("")

  reported = song.warnings.filter_map(warning => {
    word = ["followed", "guess", "as written"].first_where(key => warning.message.contains(key))
    (warning.line / 2, Text(try word))
  })

  expect Set.of(reported) == model.warnings

  copied = tidy.write(song, 20 + rng.below(20))
  expect listed(copied) == listed(typed) and form_of(copied) == form_of(typed)
  expect song_of(copied).bars.size == song.bars.size
}

test "one section is what would be cut out by hand" (seed: u64) {
  set_time_limit(120s)
  var rng = random.new(seed)
  lines = List.filled_by(rng.below(most_lines + 1), _ => some_line(edit rng))
  typed = type_out(lines, edit rng)
  Log.line("{typed}")
  model = model_of(lines)
  for name in Name.all {
    var song = song_of(typed)
    part = model.ended.first_where(other => other.heading.name == name) else {
      expect song.form.narrow(name.text) fails Refusal.unknown
      continue
    }

    if model.is_cut(part) {
      expect song.form.narrow(name.text) fails Refusal.cut
      continue
    }

    extent = song.form.narrow(name.text.upper_ascii())
    notes = part.notes.repeat(part.heading.count else 1)
      .map(note => ("{note.fret}", "{64 + note.fret + note.capo}"))
    rows = rows_of(song)
    expect rows.map(row => (row.fret, row.midi)) == notes

    // Each bar is one note, so it's also one chord.
    for at, row in rows {
      expect row.pass == "{rows[..at + 1].count(other => other.bar == row.bar)}"
      expect row.chord == "{at + 1}"
      fret = row.fret.to_int() else panic("no string is muted")
      expect row.bar == "{lines[..fret + 1].count(line => line is :stave(_, _))}"
    }

    expect song.form.text()
      == model.rows
        .filter(row => row.0 == part.at or part.lines.has(row.0))
        .sorted_by(row => row.0)
        .map(((at, text)) => "line {number_of(at)}: {text}\n")
        .join("")

    copied = excerpt.write(song, extent, 80)
    expect listed(copied).map(row => (row.fret, row.midi)) == notes
    expect copied.lines()[0] == typed.lines()[number_of(part.at) - 1]
  }
}
