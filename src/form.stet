// Works out a song's sections from its headings and calls, and plays them in order.
import ./counts
import ./cues { Cue, Named }
import ./fittings { Fitting }
import ./repeats { Cursor, Place, Plan, Span, Times }
import ./setup { Setup }
import ./source { Warning }

// A heading or a call, and where it stands.
pub data Placed { cue: Cue, line: Int, bars_before: Size }

data Section {
  name: Text,
  line: Int,
  end_line: Int? = none,  // Of the heading or call that ends it.
  times: Times = 1,
  from: Size,  // Its first entry.
  to: Size,
  fitting: Fitting,      // Of every bar that it plays.
  is_cut: Bool = false,  // A repeat has just one end in it, so it can't be played by itself.
}

data Playing { line: Int, section: Size, times: Times }

// The song as it's written, which the plan's repeats go back and forth over.
type Entry = bar(Size) | playing(Playing)

pub type Form {
  entries: List<Entry> = [],
  plan: Plan = repeats.plan([]),
  sections: List<Section> = [],
  called: List<Playing> = [],
  chosen: Size? = none,              // The one section that's played, in place of the whole song.
  by_name: Map<Text, Size> = Map(),  // The latest section with each key.
  by_kind: Map<Text, Size> = Map(),  // The latest verse, and the latest chorus.
  pub readonly warnings: List<Warning> = [],
  pub readonly shaping_lines: Set<Int> = Set(),  // Without any of these, the form would change.
  pub readonly obeyed_lines: Set<Int> = Set(),   // All that these ask for is played.
  pub readonly refused_lines: Set<Int> = Set(),  // Calls that should be reported.
}

pub fn Form.new() -> Form { Form {} }

pub table Refusal | reason: LogLine {
  unknown         | "no section has that name"
  cut             | "the section holds just one end of a repeat"
}

// The lines of a section's heading, and of any heading or call that ends it.
pub data Extent { heading: Int, end: Int? }

pub fn Extent.ends_by(self, line: Int) -> Bool { @end is some(end) and end <= line }
pub fn Extent.has(self, line: Int) -> Bool { @heading <= line and not @ends_by(line) }

// Keeps just the first section with this name, as it's played where it's written.
pub fn Form.narrow(edit self, name: Str) -> Extent {
  key = cues.key_of(source.in_columns(name).words().list().join(" "))
  index =
    @sections.find_where(section => cues.key_of(section.name) == key) else fail Refusal.unknown
  section = @sections[index]
  if section.is_cut { fail Refusal.cut }

  @chosen = index
  @by_name.clear()
  @by_kind.clear()
  @name_section(index)
  @called = @entries[section.from..section.to].filter_map(entry => {
    :playing(playing) = entry else return none
    playing
  })

  Extent { heading: section.line, end: section.end_line }
}

// The entries that are played, which are the chosen section's or else all of them.
fn Form.bounds(self) -> (Size, Size) {
  section = @sections[@chosen else return (0, @entries.size)]
  (section.from, section.to)
}

// How often they're played.
pub fn Form.times(self) -> Times { @sections[@chosen else return 1].times }

pub fn Form.each_bar<E>(self, visit: fn(Size) fails E) {
  (from, to) = @bounds()
  @walk(@plan, Cursor(from, to, @times()), visit)
}

fn Form.walk<E>(self, plan: Plan, take start: Cursor, visit: fn(Size) fails E) {
  var cursors: List<Cursor> = [start]
  while edit cursors.last() is some(cursor) {
    match plan.next(edit cursor).map(at => @entries[at]) {
      some(:bar(bar)) => visit(bar)
      some(:playing(playing)) => {
        section = @sections[playing.section]
        cursors.push(Cursor(section.from, section.to, playing.times))
      }
      none => _ = cursors.pop()
    }
  }
}

pub data Call { line: Int, name: Text, times: Times }

// The bars between two calls, or else those of one playing of a call.
pub data Stretch { call: Call? = none, bars: List<Size> = [] }

pub fn Stretch.times(self) -> Times { @call?.times else 1 }

// Whether repeat signs are passed over or followed.
pub type Order = as_written | as_played

// Goes once through the entries that are played.
pub fn Form.stretches(self, order: Order) -> List<Stretch> {
  plan = if order == :as_played { @plan } else { repeats.plan([]) }
  (from, to) = @bounds()
  var found = List<Stretch>(), cursor = Cursor(from, to, times: 1)
  while plan.next(edit cursor) is some(at) {
    match @entries[at] {
      :bar(bar) => {
        if found.is_empty() or found[found.size - 1].call is not none { found.push(Stretch {}) }
        found[found.size - 1].bars.push(bar)
      }
      :playing(Playing { line, section: index, times }) => {
        section = @sections[index]
        var called = Stretch { call: Call { line, name: section.name, times } }
        @walk(plan, Cursor(section.from, section.to, times: 1), bar => called.bars.push(bar))
        found.push(called)
      }
    }
  }

  found
}

// What `--only form` prints.
pub fn Form.text(self) -> Text {
  shown = if @chosen is some(index) { @sections[index..index + 1] } else { @sections[..] }
  written = shown.map(section => (section.line, "{section.name} x{section.times}"))
  called = @called.map(playing => {
    section = @sections[playing.section]
    (playing.line, "{section.name} x{playing.times}, from line {section.line}")
  })

  (written + called).sorted_by(row => row.0).map(((line, text)) => "line {line}: {text}\n").join("")
}

data Found { section: Size, is_guess: Bool = false }

fn Form.find(self, name: Str) -> Found? {
  if @by_name.get(cues.key_of(name)) is some(section) { return Found { section } }

  Found { section: try @by_kind.get(try cues.stand_in_for(name)), is_guess: true }
}

// "The" may be part of a section's name.
fn Form.find_called(self, name: Str) -> Found? {
  @find(name) else @find(cues.without_article(name))
}

// So may a full stop.
fn Form.find_named(self, named: Named) -> Found? {
  if named.has_stop and @find_called("{named.name}.") is some(found) { return found }

  @find_called(named.name)
}

fn Form.warn(edit self, line: Int, take message: Text) { @warnings.push(Warning { line, message }) }

fn Form.name_section(edit self, index: Size) {
  name = @sections[index].name
  @by_name[cues.key_of(name)] = index
  if cues.kind_of(name) is some(kind) { @by_kind[kind] = index }
}

// False if the line would be just text wherever it stood in the song.
pub fn Form.might_follow(self, line: Str) -> Bool {
  match cues.parse(line) {
    some(:heading(_)) => true
    some(:call(names)) => names.all(named => @find_named(named) is not none)
    none => false
  }
}

// Unlike "slowly", this is likely to be meant as a section.
fn Form.sounds_like_section(self, named: Named) -> Bool {
  named.count is not none
    or cues.mentions_usual(named.name)
    or @find_called(named.name.trim_chars(ascii_set(" .:!"))) is not none
}

// The heading whose section hasn't ended yet.
data Open {
  heading: Named,
  line: Int,
  from: Size,
  section: Size? = none,  // None until there's something under the heading.
  has_stave: Bool = false,
  bars_needed: Size = 0,    // Of the song, to close every repeat that starts under the heading.
  goes_back: Bool = false,  // A repeat that ends under it starts before it.
}

fn Open.reach(edit self, span: Span) { @bars_needed = max(@bars_needed, span.last + 1) }

type Arranger {
  fittings: [Fitting],
  setups: [(Int, Setup)],
  form: Form = Form {},
  starting: Map<Size, List<Span>>,  // By their first bars.
  closing: Map<Size, List<Span>>,   // By their last bars.
  places: List<Place> = [],         // Of the bars so far.
  lead: Size? = none,               // The first call since the last bar.
  open: Open? = none,
  refused: List<(Int, List<Named>)> = [],
}

// `plan` and `fitted` are of the bars. Each of `setups` has the line that it holds from.
pub fn arrange(placed: [Placed], plan: Plan, fitted: [Fitting], setups: [(Int, Setup)]) -> Form {
  spans = plan.spans()
  var arranger = Arranger {
    fittings: fitted,
    setups,
    starting: spans.group_by(span => span.first),
    closing: spans.group_by(span => span.last),
  }

  for each in placed {
    while arranger.places.size < each.bars_before { arranger.add_bar() }
    match each.cue {
      :heading(heading) => arranger.add_heading(heading, each.line)
      :call(names) => arranger.add_call(names, each.line)
    }
  }

  while arranger.places.size < plan.size { arranger.add_bar() }
  arranger.end_section(none)
  for (line, names) in arranger.refused {
    if names.any(named => arranger.form.sounds_like_section(named)) {
      arranger.form.refused_lines.add(line)
    }
  }

  arranger.form.plan = plan.spread_over(arranger.places, arranger.form.entries.size)
  arranger.form
}

fn Arranger.add_heading(edit self, heading: Named, line: Int) {
  // Even with nothing under it, the heading is all that ends a section of calls.
  if @open is some(open) and open.section is not none and not open.has_stave {
    @form.shaping_lines.add(line)
  }

  @end_section(line)
  @open = Open { heading, line, from: @form.entries.size }
}

fn Arranger.add_bar(edit self) {
  bar = @places.size
  at = @form.entries.size
  place = Place { at, lead: @lead.take() else at }
  @places.push(place)
  if edit @open is some(open) {
    for span in @starting.get(bar) else [] {
      if place.start(span.is_opened) == at { open.reach(span) }
    }

    for span in @closing.get(bar) else [] {
      if @places[span.first].start(span.is_opened) < open.from { open.goes_back = true }
    }
  }

  @add(:bar(bar), @fittings[bar])
  if edit @open is some(open) and not open.has_stave {
    open.has_stave = true

    // From here on, any call that names the section also ends it.
    @form.name_section(@form.sections.size - 1)
  }
}

fn Arranger.add_call(edit self, names: [Named], line: Int) {
  playable = names.filter_map(named => {
    found = try @form.find_named(named)
    if @form.sections[found.section].is_cut { none } else { (found, named.count) }
  })

  if playable.size < names.size { return @refused.push((line, names.list())) }

  if @open?.has_stave == true { @end_section(line) }
  for (found, count) in playable { @play(found, count else 1, line) }
  @form.obeyed_lines.add(line)
}

// A heading with nothing under it calls its name.
fn Arranger.add_empty_heading(edit self, heading: Named, line: Int) {
  found = @form.find(heading.name) else return
  if @form.sections[found.section].is_cut { return @refused.push((line, [heading])) }

  @play(
    Found { ..found, is_guess: found.is_guess or heading.count is none },
    heading.count else 1,
    line,
  )
  @obey(heading, line)
}

// A count or a "repeat" inside the name still isn't followed.
fn Arranger.obey(edit self, heading: Named, line: Int) {
  if not counts.mentions_repeat(heading.name) { @form.obeyed_lines.add(line) }
}

fn Arranger.play(edit self, found: Found, times: Times, line: Int) {
  section = @form.sections[found.section]
  if found.is_guess {
    @form.warn(line, "it's a guess that this plays {section.name}, from line {section.line}")
  }

  (_, declared) = @setups[@setups.partition_point(((from, _)) => from <= line) - 1]
  if section.fitting.differs_from(declared) {
    @form.warn(line, "{section.name} is played as written, though the tuning or capo has changed")
  }

  if @lead is none {
    @lead = @form.entries.size
    for span in @starting.get(@places.size) else [] {
      if not span.is_opened and edit @open is some(open) { open.reach(span) }
    }
  }

  playing = Playing { line, section: found.section, times }
  @form.called.push(playing)
  @form.shaping_lines.add(line)
  @add(:playing(playing), section.fitting)
}

// Makes the entry part of the open section, if there is one.
fn Arranger.add(edit self, entry: Entry, fitting: Fitting) {
  @form.entries.push(entry)
  edit open = @open else return
  if open.section is none {
    open.section = @form.sections.size
    @form.sections.push(Section {
      name: open.heading.name,
      line: open.line,
      from: open.from,
      to: open.from,
      fitting,
    })

    @form.shaping_lines.add(open.line)
  }

  edit section = @form.sections[@form.sections.size - 1]
  section.to = @form.entries.size
  section.fitting.include(fitting)
  section.is_cut = open.goes_back or open.bars_needed > @places.size
}

fn Arranger.end_section(edit self, line: Int?) {
  open = @open.take() else return
  index = open.section else return @add_empty_heading(open.heading, open.line)
  @form.name_section(index)
  @form.sections[index].end_line = line
  count = open.heading.count else return
  if @form.sections[index].is_cut { return }

  // The heading's count is played as further playings, just after the section.
  @form.sections[index].times = count
  if count > 1 {
    @form.entries.push(:playing(Playing { line: open.line, section: index, times: count - 1 }))
  }

  @obey(open.heading, open.line)
}
