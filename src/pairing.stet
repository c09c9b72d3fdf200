// Decides whether a bar's letters pair off with its chords in order, or go by where they stand.
//
// In each function, `is_slurred` says of each chord whether it ends a slide or a slur.
import ./chords { Chord }
import ./durations { Mark }

// Takes marks that have been spread.
pub fn is_in_order(chords: [Chord], is_slurred: [Bool], marks: [Mark]) -> Bool {
  if marks.size != chords.size { return false }
  if every at, chord in chords { is_near(marks[at], chord, reach: 1) } { return true }

  // People give one letter to both notes of a slur, so the letter that's left is a rest.
  var is_any_unlettered = false, are_struck_ones_lined_up = true
  for at, chord in chords {
    if first_near(marks, chord, reach: 1) is none {
      if not is_slurred[at] { return true }
      is_any_unlettered = true
    } else if not is_slurred[at] and first_near(marks, chord, reach: 0) is none {
      are_struck_ones_lined_up = false
    }
  }

  // A slur's end that's a column from another note's letter has none of its own either.
  not is_any_unlettered and not are_struck_ones_lined_up
}

fn is_near(mark: Mark, chord: Chord, reach: Int) -> Bool {
  chord.start - reach <= mark.column < chord.end + reach
}

fn first_near(marks: [Mark], chord: Chord, reach: Int) -> read Mark? {
  mark = try marks.get(marks.partition_point(each => each.column < chord.start - reach))
  if is_near(mark, chord, reach) { mark } else { none }
}

// Such a row was never meant to line up. Takes the marks as they were typed.
pub fn starts_early(chords: [Chord], marks: [Mark]) -> Bool {
  marks.size == chords.size and marks.get(1)?.column == 0
}

// True if pairing off gives some chord another duration than the one that's over it, or a column
// away. Takes the marks as they were typed.
pub fn overrules_mark(chords: [Chord], marks: [Mark]) -> Bool {
  marks.size == chords.size and not starts_early(chords, marks) and any at, chord in chords {
    not is_near(marks[at], chord, reach: 1)
      and first_near(marks, chord, reach: 1) is some(over)
      and over.text != marks[at].text
  }
}

// Moves the marks clear of each other, to where the tidy copy will draw them. No row starts early
// there, so one that pairs off has to be put where it still does.
pub fn spread(chords: [Chord], is_slurred: [Bool], edit marks: List<Mark>) {
  claim durations.are_as_long(marks, old marks)

  typed = copy marks
  durations.spread_left(edit marks)
  durations.spread_right(edit marks)
  if not starts_early(chords, typed) and not is_in_order(chords, is_slurred, marks) { return }

  line_up(chords, is_slurred, typed, edit marks)
}

// Puts `typed` in place of the marks, where they pair off in order, if there's such a place.
pub fn line_up(chords: [Chord], is_slurred: [Bool], typed: [Mark], edit marks: List<Mark>) {
  claim durations.are_as_long(marks, typed) or marks == old marks

  for place in Place.all {
    moved = moved_to(place, chords, typed)
    if is_in_order(chords, is_slurred, moved) {
      marks = moved
      return
    }
  }
}

// For a row that pairs off, from the best.
type Place = as_typed | over_chords | before_chords

fn moved_to(place: Place, chords: [Chord], typed: [Mark]) -> List<Mark> {
  claim durations.are_as_long(result, typed)

  size = typed.sum(mark => mark.text.size)
  var moved = typed.list()
  for at, edit mark in moved {
    mark.column = match place {
      :as_typed => mark.column
      :over_chords => chords[at].start
      :before_chords => chords[0].start - 1 - size
    }
  }

  durations.spread_right(edit moved)
  moved
}
