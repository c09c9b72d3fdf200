// Gives each chord and rest of a bar its length.
import ./chords { Chord }
import ./setup { Meter }
import ./spacing { Positive }

// Enough for a thirty-second note with two dots, or in a triplet.
pub const ticks_per_whole = 384

pub data Event {
  chord: Size?,  // Its place among the bar's chords. None for a rest.
  ticks: Positive,
  is_estimate: Bool,
}

// A crowded bar needs finer ticks, so a whole note has `scale * ticks_per_whole` of them.
pub type Rhythm {
  pub readonly meter: Meter,
  pub readonly scale: Positive,
  pub readonly events: List<Event>,
}
  // A bar with any estimate in it is exactly as long as its time signature says.
  claim if @events.any(event => event.is_estimate) {
    @events.sum(event => event.ticks) * @meter.unit == @meter.beats * @scale * ticks_per_whole
  }

// A chord or a rest, and the columns from it to the next.
data Slot { chord: Size?, gap: Positive }

pub fn estimate(chords: [Chord], width: Positive, meter: Meter) -> Rhythm {
  claim result.meter == meter and not result.events.is_empty()
  claim every event in result.events { event.is_estimate }

  slots = spaced_slots(chords, width)
  division = spacing.divide(slots.map(slot => slot.gap), meter.beats)
  var events = List<Event>()
  beat = ticks_per_whole / meter.unit
  for at, slot in slots {
    invariant events.sum(event => event.ticks) == division.lengths[..at].sum() * beat

    ticks = division.lengths[at] * beat
    events.push(Event { chord: slot.chord, ticks, is_estimate: true })
  }

  Rhythm { meter, scale: division.steps_per_beat, events }
}

fn spaced_slots(chords: [Chord], width: Positive) -> List<Slot> {
  first = chords.first() else return [Slot { chord: none, gap: width }]
  gaps = gaps_after(chords, width)
  var slots = List.filled_by(chords.size, at => Slot { chord: at, gap: gaps[at] })
  if opening_rest(first.start, gaps) is some(gap) { slots.insert(0, Slot { chord: none, gap }) }
  slots
}

// Some people keep to a grid, and others type the same number of dashes after a fret, however wide
// it is. This measures both ways, and takes the more regular.
fn gaps_after(chords: [Chord], width: Int) -> List<Positive> {
  var on_grid = List<Positive>(), by_dashes = List<Positive>()
  for at, chord in chords {
    next = chords.get(at + 1)?.start else width
    on_grid.push(next - chord.start)
    if Positive.of(next - chord.end + 1) is some(gap) { by_dashes.push(gap) }
  }

  inner = chords.size - 1
  is_by_dashes = by_dashes.size == chords.size
    and Set.of(by_dashes[..inner]).size < Set.of(on_grid[..inner]).size
  if is_by_dashes { by_dashes } else { on_grid }
}

const widest_padding = 2

// The dashes before the first chord only pad the bar line, unless they're as wide as a note's gap.
fn opening_rest(lead: Int, gaps: [Positive]) -> Positive? {
  shortest = try gaps[..max(gaps.size - 1, 1)].min()
  if lead <= widest_padding or lead < shortest { return none }

  padding = if shortest > 1 and lead % shortest <= widest_padding { lead % shortest } else { 1 }
  lead - padding
}

// As a fraction of a whole note, such as 3/8.
pub fn Rhythm.length_text(self, ticks: Positive) -> Text {
  fraction(ticks, @scale * ticks_per_whole)
}

// The beat that falls this many ticks into the bar, such as 1 or 2+1/2.
pub fn Rhythm.beat_text(self, ticks: Int) -> Text {
  beat = @scale * ticks_per_whole / @meter.unit
  if ticks % beat == 0 {
    "{ticks / beat + 1}"
  } else {
    "{ticks / beat + 1}+{fraction(ticks % beat, beat)}"
  }
}

fn fraction(top: Int, bottom: Int) -> Text {
  common = top.gcd(bottom)
  if common == bottom { "{top / common}" } else { "{top / common}/{bottom / common}" }
}
