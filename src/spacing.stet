// Estimates how long notes last from the gaps between them.

pub type Positive = Int where it >= 1

// Each beat is cut into `steps_per_beat` steps, and each note gets a whole number of them.
pub data Division { steps_per_beat: Positive, lengths: List<Positive> }

// Shares `beats` among notes that each have a gap, in columns, up to the next note or the bar line.
// It takes the coarsest steps that the spacing fits, so that loose typing still gives plain notes.
pub fn divide(gaps: [Positive], beats: Positive) -> Division {
  require not gaps.is_empty()
  claim result.lengths.size == gaps.size
  claim result.lengths.sum() == beats * result.steps_per_beat

  inner = gaps[..gaps.size - 1]
  if gaps.size == 3 * beats and inner.all(gap => gap == gaps[0]) {
    return Division { steps_per_beat: 3, lengths: List.filled(gaps.size, 1) }
  }

  // This ends at the latest when a step is no wider than a column.
  width = gaps.sum()
  var steps_per_beat = 1
  loop {
    steps = beats * steps_per_beat
    var leading = by_common_gap(inner, width, steps)
    if leading is none and steps_per_beat >= 4 { leading = by_rounded_gaps(inner, width, steps) }
    if leading is none { leading = by_position(inner, width, steps) }
    if leading is some(found) and with_remainder(found, steps) is some(lengths) {
      return Division { steps_per_beat, lengths }
    }

    steps_per_beat *= 2
  }
}

// The last note gets what the others leave. Returns none if that's nothing.
fn with_remainder(leading: [Positive], steps: Int) -> List<Positive>? {
  claim if result is some(lengths) { lengths.size == leading.size + 1 and lengths.sum() == steps }

  var lengths = leading.list()
  lengths.push(try Positive.of(steps - leading.sum()))
  lengths
}

// The gaps between notes are typed with more care than the one before the bar line. So if they're
// all multiples of one gap, which is roughly a step wide, that gap is a step.
fn by_common_gap(inner: [Positive], width: Int, steps: Int) -> List<Positive>? {
  claim if result is some(lengths) { lengths.size == inner.size }

  if inner.size < 2 { return none }

  var common = inner[0]
  for gap in inner { common = common.gcd(gap) }
  is_about_a_step = 3 * width <= 4 * steps * common and steps * common < 2 * width
  if not is_about_a_step or inner.sum() >= steps * common { return none }

  // But 3, 3, 2 was counted out to fit the bar, and its short last note is meant.
  is_last_short = width - inner.sum() < common
  if is_last_short and width % steps == 0 and inner.sum() < (steps - 1) * common { return none }

  inner.map(gap => gap / common)
}

// Where steps are only a column or two wide, going by position would give equal gaps different
// lengths. This rounds each gap instead, unless that moves the last note by a quarter of the bar.
fn by_rounded_gaps(inner: [Positive], width: Int, steps: Int) -> List<Positive>? {
  claim if result is some(lengths) { lengths.size == inner.size }

  var lengths = List<Positive>()
  for gap in inner {
    length = (2 * gap * steps + width) / (2 * width)
    if 2 * (length * width - gap * steps).abs() == width { return none }  // It's just between two.

    lengths.push(try Positive.of(length))
  }

  drift = (lengths.sum() * width - inner.sum() * steps).abs()
  if lengths.sum() < steps and 4 * drift < steps * width { lengths } else { none }
}

// Moves each note to the nearest step. Returns none if two notes meet, or if one moves by more than
// both a third of a step and half a column.
fn by_position(inner: [Positive], width: Int, steps: Int) -> List<Positive>? {
  claim if result is some(lengths) { lengths.size == inner.size }

  var lengths = List<Positive>(), column = 0, last_step = 0
  for gap in inner {
    column += gap
    step = (2 * column * steps + width) / (2 * width)
    error = (step * width - column * steps).abs()
    if 3 * error > width and 2 * error > steps { return none }

    lengths.push(try Positive.of(step - last_step))
    last_step = step
  }

  lengths
}
