// Works out a song's sections from its headings and calls, and plays them in order.
import ./cues { Cue, Named }
import ./directions
import ./repeats { Cursor, Place, Plan, Span, Times }

// A heading or a call, and where it stands.
pub data Placed { cue: Cue, line: Int, bars_before: Size }

data Section {
  name: Text,
  line: Int,
  times: Times = 1,
  from: Size,  // Its first entry.
  to: Size,
  is_cut: Bool = false,  // A repeat has just one end in it, so it can't be played by itself.
}

data Playing { line: Int, section: Size, times: Times }

// The song as it's written, which the plan's repeats go back and forth over.
type Entry = bar(Size) | playing(Playing)

pub type Form {
  entries: List<Entry> = [],
  plan: Plan = repeats.plan([]),
  sections: List<Section> = [],
  called: List<Playing> = [],
  by_name: Map<Text, Size> = Map(),              // The latest section with each key.
  pub readonly shaping_lines: Set<Int> = Set(),  // Without any of these, the form would change.
  pub readonly obeyed_lines: Set<Int> = Set(),   // All that these ask for is played.
  pub readonly refused_lines: Set<Int> = Set(),  // Calls that should be reported.
}

pub fn Form.new() -> Form { Form {} }

pub fn Form.each_bar<E>(self, visit: fn(Size) fails E) {
  var cursors: List<Cursor> = [Cursor(0, @entries.size, times: 1)]
  while edit cursors.last() is some(cursor) {
    match @plan.next(edit cursor).map(at => @entries[at]) {
      some(:bar(bar)) => visit(bar)
      some(:playing(playing)) => {
        section = @sections[playing.section]
        cursors.push(Cursor(section.from, section.to, playing.times))
      }
      none => _ = cursors.pop()
    }
  }
}

// What `--only form` prints.
pub fn Form.text(self) -> Text {
  written = @sections.map(section => (section.line, "{section.name} x{section.times}"))
  called = @called.map(playing => {
    section = @sections[playing.section]
    (playing.line, "{section.name} x{playing.times}, from line {section.line}")
  })

  (written + called).sorted_by(row => row.0).map(((line, text)) => "line {line}: {text}\n").join("")
}

fn Form.find(self, name: Str) -> Size? {
  @by_name.get(cues.key_of(name)) else @by_name.get(cues.key_of(cues.without_article(name)))
}

// False if the line would be just text wherever it stood in the song.
pub fn Form.might_follow(self, line: Str) -> Bool {
  match cues.parse(line) {
    some(:heading(_)) => true
    some(:call(names)) => names.all(named => @find(named.name) is not none)
    none => false
  }
}

// Unlike "slowly", this is likely to be meant as a section.
fn Form.sounds_like_section(self, named: Named) -> Bool {
  named.count is not none
    or cues.mentions_usual(named.name)
    or @find(named.name.trim_chars(ascii_set(" .:!"))) is not none
}

// The heading whose section hasn't ended yet.
data Open {
  heading: Named,
  key: Text,
  line: Int,
  from: Size,
  section: Size? = none,  // None until there's something under the heading.
  has_stave: Bool = false,
  bars_needed: Size = 0,    // Of the song, to close every repeat that starts under the heading.
  goes_back: Bool = false,  // A repeat that ends under it starts before it.
}

fn Open.reach(edit self, span: Span) { @bars_needed = max(@bars_needed, span.last + 1) }

type Arranger {
  form: Form = Form {},
  starting: Map<Size, List<Span>>,  // By their first bars.
  closing: Map<Size, List<Span>>,   // By their last bars.
  places: List<Place> = [],         // Of the bars so far.
  lead: Size? = none,               // The first call since the last bar.
  open: Open? = none,
  refused: List<(Int, List<Named>)> = [],
}

// `plan` is of the bars alone.
pub fn arrange(placed: [Placed], plan: Plan) -> Form {
  spans = plan.spans()
  var arranger = Arranger {
    starting: spans.group_by(span => span.first),
    closing: spans.group_by(span => span.last),
  }

  for each in placed {
    while arranger.places.size < each.bars_before { arranger.add_bar() }
    match each.cue {
      :heading(heading) => arranger.add_heading(heading, each.line)
      :call(names) => arranger.add_call(names, each.line)
    }
  }

  while arranger.places.size < plan.size { arranger.add_bar() }
  arranger.end_section()
  for (line, names) in arranger.refused {
    if names.any(named => arranger.form.sounds_like_section(named)) {
      arranger.form.refused_lines.add(line)
    }
  }

  arranger.form.plan = plan.spread_over(arranger.places, arranger.form.entries.size)
  arranger.form
}

fn Arranger.add_heading(edit self, heading: Named, line: Int) {
  @end_section()
  @open = Open { heading, key: cues.key_of(heading.name), line, from: @form.entries.size }
}

fn Arranger.add_bar(edit self) {
  bar = @places.size
  at = @form.entries.size
  place = Place { at, lead: @lead.take() else at }
  @places.push(place)
  if edit @open is some(open) {
    open.has_stave = true
    for span in @starting.get(bar) else [] {
      if place.start(span.is_opened) == at { open.reach(span) }
    }

    for span in @closing.get(bar) else [] {
      if @places[span.first].start(span.is_opened) < open.from { open.goes_back = true }
    }
  }

  @add(:bar(bar))
}

fn Arranger.add_call(edit self, names: [Named], line: Int) {
  playings = names.filter_map(named => {
    section = try @form.find(named.name)
    if @form.sections[section].is_cut { return none }
    Playing { line, section, times: named.count else 1 }
  })

  if playings.size < names.size { return @refused.push((line, names.list())) }

  if @open?.has_stave == true { @end_section() }
  for playing in playings { @add_playing(playing) }
  @form.shaping_lines.add(line)
  @form.obeyed_lines.add(line)
}

fn Arranger.add_playing(edit self, playing: Playing) {
  if @lead is none {
    @lead = @form.entries.size
    for span in @starting.get(@places.size) else [] {
      if not span.is_opened and edit @open is some(open) { open.reach(span) }
    }
  }

  @form.called.push(playing)
  @add(:playing(playing))
}

// Makes the entry part of the open section, if there is one.
fn Arranger.add(edit self, entry: Entry) {
  @form.entries.push(entry)
  edit open = @open else return
  if open.section is none {
    open.section = @form.sections.size
    @form.sections.push(Section {
      name: open.heading.name,
      line: open.line,
      from: open.from,
      to: open.from,
    })

    @form.shaping_lines.add(open.line)
  }

  index = @form.sections.size - 1
  edit section = @form.sections[index]
  section.to = @form.entries.size
  section.is_cut = open.goes_back or open.bars_needed > @places.size

  // From here on, any call that names the section also ends it.
  if open.has_stave { @form.by_name[open.key] = index }
}

fn Arranger.end_section(edit self) {
  open = @open.take() else return
  index = open.section else return
  @form.by_name[open.key] = index
  count = open.heading.count else return
  if @form.sections[index].is_cut { return }

  // The heading's count is played as further playings, just after the section.
  @form.sections[index].times = count
  if count > 1 {
    @form.entries.push(:playing(Playing { line: open.line, section: index, times: count - 1 }))
  }

  if not directions.mentions_repeat(open.heading.name) { @form.obeyed_lines.add(open.line) }
}
