// Groups the notes of a bar into chords. A note by itself is a chord of one.
import ./asides
import ./bar_lines { Grid }
import ./frets
import ./notes { Note }
import ./source { Warning }

pub type Chord { pub readonly notes: List<Note>, pub readonly start: Size, pub readonly end: Int }
  // The chord's columns cover every digit of its notes.
  claim every note in @notes { @start <= note.column and note.column + note.width <= @end }
  claim @start < @end

fn Chord.of(take note: Note) -> Chord {
  Chord { start: note.column, end: note.end(), notes: [note] }
}

fn Chord.add(edit self, take note: Note) {
  claim every wanted: Note {
    copies(@notes, wanted) == copies(old @notes, wanted) + Int(old note == wanted)
  }

  @start = min(@start, note.column)
  @end = max(@end, note.end())
  @notes.insert(@notes.count(other => other.string < note.string), note)
}

// True if the hand moves to it from the notes before, so that it may share their letter.
pub fn Chord.is_slurred(self, before: [Note]) -> Bool {
  @notes.any(
    note => note.techniques.any(mark => mark is :slide_in(_) | :hammer_on | :pull_off | :legato)
      or before.any(
        last => last.string == note.string and note.is_slid_to(last, is_consecutive: true)
      )
  )
}

// Returns the chords from left to right, each with its notes from the thinnest string.
pub fn read(typed: Grid, edit warnings: List<Warning>) -> List<Chord> {
  grid = asides.without(typed, edit warnings)
  var all = List<Note>()
  for string, numbers in frets.read(grid, edit warnings) {
    all.append(notes.read(string, grid.rows[string], numbers))
  }

  all.sort_by_int(note => note.column)
  group(all)
}

// Takes the notes from left to right.
fn group(all: [Note]) -> List<Chord> {
  // No note is lost, doubled or made up.
  claim every wanted: Note {
    result.sum(chord => copies(chord.notes, wanted)) == copies(all, wanted)
  }

  var chords = List<Chord>()
  for at, note in all {
    joins_last = chords.last() is some(last)
      and (all[at - 1].column == note.column or ends_with(last, first_stack(all[at..])))
    if joins_last { chords[chords.size - 1].add(note) } else { chords.push(Chord.of(note)) }
  }

  chords
}

spec fn copies(among: [Note], wanted: Note) -> Int { among.count(note => note == wanted) }

// The notes that start in the same column as the first.
fn first_stack(rest: [Note]) -> [Note] {
  rest[..rest.find_where(note => note.column != rest[0].column) else rest.size]
}

// Numbers are aligned if they start in the same column, or end in it, as 9 does under the 0 of 10.
fn ends_with(chord: Chord, stack: [Note]) -> Bool {
  stack.all(
    note => note.end() == chord.end and chord.notes.all(other => other.string != note.string)
  )
}
