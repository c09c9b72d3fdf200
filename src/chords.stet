// Groups the notes of a bar into chords. A note by itself is a chord of one.
import ./bars { Grid }
import ./frets
import ./notes { Note }
import ./source { Warning }

pub type Chord { pub readonly notes: List<Note>, pub readonly start: Size, pub readonly end: Int }
  // The chord's columns cover every digit of its notes.
  claim every note in @notes { @start <= note.column and note.column + note.width <= @end }
  claim @start < @end

fn Chord.of(take note: Note) -> Chord {
  Chord { start: note.column, end: note.end(), notes: [note] }
}

fn Chord.add(edit self, take note: Note) {
  @start = min(@start, note.column)
  @end = max(@end, note.end())
  @notes.insert(@notes.count(other => other.string < note.string), note)
}

// Returns the chords from left to right, each with its notes from the thinnest string.
pub fn read(grid: Grid, edit warnings: List<Warning>) -> List<Chord> {
  var all = List<Note>()
  for string, numbers in frets.read(grid, edit warnings) {
    all.append(notes.read(string, grid.rows[string], numbers))
  }

  all.sort_by_int(note => note.column)
  var chords = List<Chord>()
  for stack in all.chunks_by(note => note.column) {
    joins_last = chords.last() is some(last) and ends_with(last, stack)
    for at, note in stack {
      if at == 0 and not joins_last {
        chords.push(Chord.of(note))
      } else {
        chords[chords.size - 1].add(note)
      }
    }
  }

  chords
}

// Numbers are aligned if they start in the same column, or end in it, as 9 does under the 0 of 10.
fn ends_with(chord: Chord, stack: [Note]) -> Bool {
  stack.all(
    note => note.end() == chord.end and chord.notes.all(other => other.string != note.string)
  )
}
