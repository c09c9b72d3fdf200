// Works out a song's sections from its headings, and plays them in order.
import ./cues { Cue, Named }
import ./directions
import ./repeats { Cursor, Place, Plan, Span, Times }

// A heading, and where it stands.
pub data Placed { cue: Cue, line: Int, bars_before: Size }

data Section {
  name: Text,
  line: Int,
  times: Times = 1,
  from: Size,  // Its first entry.
  to: Size,
  is_cut: Bool = false,  // A repeat has just one end in it, so it can't be played by itself.
}

data Playing { section: Size, times: Times }

// The song as it's written, which the plan's repeats go back and forth over.
type Entry = bar(Size) | playing(Playing)

pub type Form {
  entries: List<Entry> = [],
  plan: Plan = repeats.plan([]),
  sections: List<Section> = [],
  pub readonly shaping_lines: Set<Int> = Set(),  // Without any of these, the form would change.
  pub readonly obeyed_lines: Set<Int> = Set(),   // All that these ask for is played.
}

pub fn Form.new() -> Form { Form {} }

pub fn Form.each_bar<E>(self, visit: fn(Size) fails E) {
  var cursors: List<Cursor> = [Cursor(0, @entries.size, times: 1)]
  while edit cursors.last() is some(cursor) {
    match @plan.next(edit cursor).map(at => @entries[at]) {
      some(:bar(bar)) => visit(bar)
      some(:playing(playing)) => {
        section = @sections[playing.section]
        cursors.push(Cursor(section.from, section.to, playing.times))
      }
      none => _ = cursors.pop()
    }
  }
}

// What `--only form` prints.
pub fn Form.text(self) -> Text {
  @sections.map(section => "line {section.line}: {section.name} x{section.times}\n").join("")
}

// The heading whose section hasn't ended yet.
data Open {
  heading: Named,
  line: Int,
  section: Size? = none,    // None until there's something under the heading.
  last_closing: Size = 0,   // The last bar of any repeat that starts under it.
  goes_back: Bool = false,  // A repeat that ends under it starts before it.
}

type Arranger {
  form: Form = Form {},
  starting: Map<Size, List<Span>>,  // By their first bars.
  closing: Map<Size, List<Span>>,   // By their last bars.
  places: List<Place> = [],         // Of the bars so far.
  open: Open? = none,
}

// `plan` is of the bars alone.
pub fn arrange(placed: [Placed], plan: Plan) -> Form {
  spans = plan.spans()
  var arranger = Arranger {
    starting: spans.group_by(span => span.first),
    closing: spans.group_by(span => span.last),
  }

  for each in placed {
    while arranger.places.size < each.bars_before { arranger.add_bar() }
    :heading(heading) = each.cue
    arranger.end_section()
    arranger.open = Open { heading, line: each.line }
  }

  while arranger.places.size < plan.size { arranger.add_bar() }
  arranger.end_section()
  arranger.form.plan = plan.spread_over(arranger.places, arranger.form.entries.size)
  arranger.form
}

fn Arranger.add_bar(edit self) {
  bar = @places.size
  at = @form.entries.size
  @places.push(Place { at })
  @form.entries.push(:bar(bar))
  edit open = @open else return
  index = open.section else @form.sections.size
  if open.section is none {
    open.section = index
    @form.sections.push(Section { name: open.heading.name, line: open.line, from: at, to: at })
    @form.shaping_lines.add(open.line)
  }

  edit section = @form.sections[index]
  for span in @starting.get(bar) else [] { open.last_closing = max(open.last_closing, span.last) }
  for span in @closing.get(bar) else [] {
    if @places[span.first].at < section.from { open.goes_back = true }
  }

  section.to = at + 1
  section.is_cut = open.goes_back or open.last_closing > bar
}

// A heading's count is played as further playings, just after the section.
fn Arranger.end_section(edit self) {
  open = @open.take() else return
  index = open.section else return
  count = open.heading.count else return
  if @form.sections[index].is_cut { return }

  @form.sections[index].times = count
  if count > 1 {
    @form.entries.push(:playing(Playing { section: index, times: count - 1 }))
  }

  if not directions.mentions_repeat(open.heading.name) { @form.obeyed_lines.add(open.line) }
}
