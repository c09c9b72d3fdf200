// Gives each chord and rest of a bar its length.
import ./chords { Chord }
import ./durations { Mark, ticks_per_whole }
import ./setup { Meter }
import ./spacing { Positive }

pub data Event {
  chord: Size?,  // Its place among the bar's chords. None for a rest.
  ticks: Positive,
  is_estimate: Bool,
  is_tied: Bool,  // It carries on the sound before it.
}

// A crowded bar needs finer ticks, so a whole note has `scale * ticks_per_whole` of them.
pub type Rhythm {
  pub readonly meter: Meter,
  pub readonly scale: Positive,
  pub readonly events: List<Event>,
}
  // A bar with any estimate in it is exactly as long as its time signature says.
  claim if @events.any(event => event.is_estimate) {
    @events.sum(event => event.ticks) * @meter.unit == @meter.beats * @scale * ticks_per_whole
  }

// Each of a bar's chords has exactly one event, and they come from left to right.
pub spec fn Rhythm.plays_each_once(self, chords: [Chord]) -> Bool {
  @events.filter_map(event => event.chord) == range_list(0, chords.size)
}

// Each written length is played, and labeled as written, as often as it was written.
pub spec fn Rhythm.keeps(self, marks: [Mark]) -> Bool {
  every ticks: Positive {
    @events.count(event => not event.is_estimate and event.ticks == ticks * @scale)
      == marks.count(mark => mark.ticks == ticks)
  }
}

spec fn count_written(slots: [Slot], ticks: Int) -> Int {
  slots.count(slot => slot.written is some(written) and written == ticks)
}

spec fn holds_each_once(slots: [Slot], chord_count: Int) -> Bool {
  slots.filter_map(slot => slot.chord) == range_list(0, chord_count)
}

// A chord or a rest, its column, the columns from it to the next, and its letter in the duration
// row.
data Slot {
  chord: Size?,
  column: Int = 0,
  gap: Positive = 1,
  written: Positive? = none,
  is_tied: Bool = false,
}

pub fn estimate(chords: [Chord], width: Positive, meter: Meter) -> Rhythm {
  claim result.meter == meter and result.plays_each_once(chords)
  claim every event in result.events { event.is_estimate }

  fill(spaced_slots(chords, width), meter)
    else panic("nothing is written, so the whole bar is free")
}

// Returns none if some chords have no mark, and the marks leave no time for them.
pub fn from_marks(
  chords: [Chord],
  marks: [Mark],
  is_in_order: Bool,
  width: Positive,
  meter: Meter,
) -> Rhythm? {
  claim if result is some(rhythm) { rhythm.meter == meter and rhythm.plays_each_once(chords) }
  claim if result is some(rhythm) { rhythm.keeps(marks) }

  fill(marked_slots(chords, marks, is_in_order, width), meter)
}

// People give one letter to both notes of a slide. So this frees the time of each mark that's
// followed by an unmarked chord. Returns none if that still leaves no time.
pub fn from_shared_marks(
  chords: [Chord],
  marks: [Mark],
  is_in_order: Bool,
  width: Positive,
  meter: Meter,
) -> Rhythm? {
  claim if result is some(rhythm) { rhythm.meter == meter and rhythm.plays_each_once(chords) }

  var slots = marked_slots(chords, marks, is_in_order, width)
  for at in 1..slots.size {
    if slots[at].written is none { slots[at - 1].written = none }
  }

  fill(slots, meter)
}

// Keeps what's written, and shares the rest of the bar among the other slots.
fn fill(slots: [Slot], meter: Meter) -> Rhythm? {
  claim (result is none)
    == (slots.any(slot => slot.written is none)
      and slots.sum(slot => slot.written else 0) * meter.unit >= meter.beats * ticks_per_whole)
  claim if result is some(rhythm) {
    rhythm.meter == meter
      and rhythm.events.size == slots.size
      and every at, event in rhythm.events { is_kept_or_labeled(slots[at], event, rhythm.scale) }
  }

  claim if result is some(rhythm) {
    rhythm.events.filter_map(event => event.chord) == slots.filter_map(slot => slot.chord)
  }

  claim if result is some(rhythm) {
    every ticks: Positive {
      rhythm.events.count(event => not event.is_estimate and event.ticks == ticks * rhythm.scale)
        == count_written(slots, ticks)
    }
  }

  beat = ticks_per_whole / meter.unit
  free = meter.beats * beat - slots.sum(slot => slot.written else 0)
  gaps = slots.filter(slot => slot.written is none).map(slot => slot.gap)
  var division = spacing.Division { steps_per_beat: 1, lengths: [] }, pulse = beat
  if not gaps.is_empty() {
    if free <= 0 { return none }

    // What's free may be less than a whole number of beats.
    pulse = free.gcd(beat)
    division = spacing.divide(gaps, free / pulse)
  }

  scale = division.steps_per_beat
  var events = List<Event>(), estimated = 0
  for at, slot in slots {
    invariant estimated == slots[..at].count(other => other.written is none)
    invariant events.sum(event => event.ticks)
      == slots[..at].sum(other => other.written else 0) * scale
        + division.lengths[..estimated].sum() * pulse

    if slot.written is some(ticks) {
      events.push(Event {
        chord: slot.chord,
        ticks: ticks * scale,
        is_estimate: false,
        is_tied: slot.is_tied,
      })
    } else {
      ticks = division.lengths[estimated] * pulse
      is_held = slot.is_tied and slot.chord is none
      events.push(Event { chord: slot.chord, ticks, is_estimate: true, is_tied: is_held })
      estimated += 1
    }
  }

  Rhythm { meter, scale, events }
}

spec fn is_kept_or_labeled(slot: Slot, event: Event, scale: Int) -> Bool {
  event.chord == slot.chord and match slot.written {
    some(ticks) => not event.is_estimate and event.ticks == ticks * scale
    none => event.is_estimate
  }
}

// A mark that belongs to no chord is a rest.
fn marked_slots(chords: [Chord], marks: [Mark], is_in_order: Bool, width: Int) -> List<Slot> {
  claim holds_each_once(result, chords.size)
  claim every ticks: Positive {
    count_written(result, ticks) == marks.count(mark => mark.ticks == ticks)
  }

  owners = owners_of(marks, chords, is_in_order)
  var struck = List.filled_by(chords.size, at => Slot { chord: at, column: chords[at].start })
  var rests = List<Slot>()
  for at, mark in marks {
    invariant every later in at..marks.size {
      if owners[later] is some(chord) { struck[chord].written is none }
    }

    invariant every ticks: Positive {
      count_written(struck, ticks) + count_written(rests, ticks)
        == marks[..at].count(other => other.ticks == ticks)
    }

    slot = Slot {
      chord: owners[at],
      column: mark.column,
      written: mark.ticks,
      is_tied: mark.is_tied or (owners[at] is none and mark.is_over_ringing),
    }

    if owners[at] is some(chord) {
      struck[chord] = Slot { ..slot, column: chords[chord].start }
    } else {
      rests.push(slot)
    }
  }

  with_gaps(merge(struck, rests), width)
}

// Puts each rest before the first chord that's to its right.
fn merge(struck: [Slot], rests: [Slot]) -> List<Slot> {
  proved require every chord, slot in struck { slot.chord == chord }
  proved require every rest in rests { rest.chord is none }
  claim holds_each_once(result, struck.size)
  claim every ticks: Positive {
    count_written(result, ticks) == count_written(struck, ticks) + count_written(rests, ticks)
  }

  var slots = List<Slot>(), chord: Size = 0, rest: Size = 0
  while chord < struck.size or rest < rests.size {
    invariant chord <= struck.size and rest <= rests.size and holds_each_once(slots, chord)
    invariant every ticks: Positive {
      count_written(slots, ticks)
        == count_written(struck[..chord], ticks) + count_written(rests[..rest], ticks)
    }

    if chord == struck.size or (rest < rests.size and rests[rest].column < struck[chord].column) {
      slots.push(rests[rest])
      rest += 1
    } else {
      slots.push(struck[chord])
      chord += 1
    }
  }

  slots
}

fn with_gaps(slots: [Slot], width: Int) -> List<Slot> {
  claim result.filter_map(slot => slot.chord) == slots.filter_map(slot => slot.chord)
  claim every ticks: Positive { count_written(result, ticks) == count_written(slots, ticks) }

  var measured = List<Slot>()
  for at, slot in slots {
    next = slots.get(at + 1)?.column else width
    measured.push(Slot { ..slot, gap: max(next - slot.column, 1) })
  }

  measured
}

// Unless they pair off in order, a mark goes with the chord under it, or failing that with one
// that's a column away.
pub fn owners_of(marks: [Mark], chords: [Chord], is_in_order: Bool) -> List<Size?> {
  require not is_in_order or marks.size == chords.size
  claim result.size == marks.size
  claim every owner in result {
    if owner is some(chord) { chord < chords.size }
  }

  // No chord has two marks, so none is written over.
  claim every at, owner in result {
    every other in 0..at { owner is none or result[other] != owner }
  }

  if is_in_order { return List.filled_by(marks.size, at => some(at)) }

  var owners: List<Size?> = List.filled(marks.size, none)
  var is_taken = List.filled(chords.size, false)
  for reach in 0..=1 {
    invariant are_taken_once(owners, is_taken)

    for at, mark in marks {
      if owners[at] is not none { continue }

      for chord in chords.partition_point(each => each.end + reach <= mark.column)..chords.size {
        if chords[chord].start - reach > mark.column { break }
        if is_taken[chord] { continue }

        owners[at] = chord
        is_taken[chord] = true
        break
      }
    }
  }

  owners
}

spec fn are_taken_once(owners: [Size?], is_taken: [Bool]) -> Bool {
  every at, owner in owners {
    if owner is some(chord) {
      is_taken.get(chord) == true and every other in 0..at { owners[other] != owner }
    }
  }
}

fn spaced_slots(chords: [Chord], width: Positive) -> List<Slot> {
  claim holds_each_once(result, chords.size)
  claim every slot in result { slot.written is none }

  first = chords.first() else return [Slot { chord: none, gap: width }]
  gaps = gaps_after(chords, width)
  var slots = List.filled_by(chords.size, at => Slot { chord: at, gap: gaps[at] })
  if opening_rest(first.start, gaps) is some(gap) { slots.insert(0, Slot { chord: none, gap }) }
  slots
}

// Some people keep to a grid, and others type the same number of dashes after a fret, however wide
// it is. This measures both ways, and takes the more regular.
fn gaps_after(chords: [Chord], width: Int) -> List<Positive> {
  var on_grid = List<Positive>(), by_dashes = List<Positive>()
  for at, chord in chords {
    next = chords.get(at + 1)?.start else width
    on_grid.push(next - chord.start)
    if Positive.of(next - chord.end + 1) is some(gap) { by_dashes.push(gap) }
  }

  inner = chords.size - 1
  is_by_dashes = by_dashes.size == chords.size
    and Set.of(by_dashes[..inner]).size < Set.of(on_grid[..inner]).size
  if is_by_dashes { by_dashes } else { on_grid }
}

const widest_padding = 2

// The dashes before the first chord only pad the bar line, unless they're as wide as a note's gap.
fn opening_rest(lead: Int, gaps: [Positive]) -> Positive? {
  shortest = try gaps[..max(gaps.size - 1, 1)].min()
  if lead <= widest_padding or lead < shortest { return none }

  padding = if shortest > 1 and lead % shortest <= widest_padding { lead % shortest } else { 1 }
  lead - padding
}

// As a fraction of a whole note, such as 3/8.
pub fn Rhythm.length_text(self, ticks: Positive) -> Text {
  fraction(ticks, @scale * ticks_per_whole)
}

// The beat that falls this many ticks into the bar, such as 1 or 2+1/2.
pub fn Rhythm.beat_text(self, ticks: Int) -> Text {
  beat = @scale * ticks_per_whole / @meter.unit
  if ticks % beat == 0 {
    "{ticks / beat + 1}"
  } else {
    "{ticks / beat + 1}+{fraction(ticks % beat, beat)}"
  }
}

fn fraction(top: Int, bottom: Int) -> Text {
  common = top.gcd(bottom)
  if common == bottom { "{top / common}" } else { "{top / common}/{bottom / common}" }
}

pub fn Rhythm.total(self) -> Int { @events.sum(event => event.ticks) }

pub fn Rhythm.is_full(self) -> Bool {
  @total() * @meter.unit == @meter.beats * @scale * ticks_per_whole
}
