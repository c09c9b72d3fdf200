// Reads the notes of one string in one bar, with the marks that say how each is played.
import ./frets { Number, Width }
import ./pitch { Fret }

pub type Direction = up | down | either

pub type Technique =
  | slide_from(Fret)  // From the string's last note. Only known once the order of play is.
  | slide_in(Direction)
  | slide_out(Direction)
  | hammer_on
  | pull_off
  | legato
  | tap
  | bend(Fret?)  // To the pitch of this fret.
  | release
  | vibrato
  | ghost
  | harmonic

pub data Note {
  string: Size,  // Its row in the stave.
  column: Size,
  width: Width,
  fret: Fret?,  // None for a muted string, which has no pitch.
  techniques: List<Technique> = [],
}

pub fn Note.end(self) -> Int { @column + @width }

pub fn read(string: Size, row: [Char], numbers: [Number]) -> List<Note> {
  var notes = List<Note>(), waiting = List<Technique>(), next = 0, column = 0
  while column < row.size {
    if numbers.get(next) is some(number) and number.column == column {
      next += 1
      if is_bend_size(row, number) and edit notes.last() is some(bent) {
        bent.set_bend_size(number.fret)
      } else {
        techniques = replace(edit waiting, []) + brackets(row, number)
        notes.push(Note { string, column, width: number.width, fret: number.fret, techniques })
      }

      column = number.end()
      continue
    }

    char = row[column]
    if char is 'x' | 'X' {
      notes.push(Note { string, column, width: 1, fret: none })
      waiting.clear()
    } else if slide_direction(char) is some(direction) {
      add_slide(edit notes, edit waiting, direction, column, numbers.get(next)?.column)
    } else if leading_mark(char) is some(technique) {
      waiting.push_unique(technique)
    } else if trailing_mark(char) is some(technique) and edit notes.last() is some(last) {
      if technique is :bend(_) {
        last.techniques.push(technique)
      } else {
        last.techniques.push_unique(technique)
      }
    }

    column += 1
  }

  notes
}

table slide_direction(mark: Char) -> Direction? {
  '/'        => :up
  '\\'       => :down
  's' or 'S' => :either
  else       => none
}

// These say how the next note is sounded.
table leading_mark(mark: Char) -> Technique? {
  'h' or 'H' => :hammer_on
  'p' or 'P' => :pull_off
  '^'        => :legato
  't' or 'T' => :tap
  else       => none
}

// These say what's done to the last note.
table trailing_mark(mark: Char) -> Technique? {
  'b' or 'B' => :bend(none)
  'r' or 'R' => :release
  '~' or 'v' => :vibrato
  else       => none
}

fn brackets(row: [Char], number: Number) -> List<Technique> {
  match (row.get(number.column - 1), row.get(number.end())) {
    (some('('), some(')')) => [:ghost]
    (some('<'), some('>')) => [:harmonic]
    else => []
  }
}

// In 7b9r7 and 7b(9), only the first number is a fret that's pressed.
fn is_bend_size(row: [Char], number: Number) -> Bool {
  is_bracketed = row.get(number.column - 1) is some('(' | '{')
  row.get(number.column - 1 - Int(is_bracketed)) is some('b' | 'B' | 'r' | 'R')
}

// A number that isn't above the fret is a count of steps, or where a release ends.
fn Note.set_bend_size(edit self, target: Fret) {
  if @fret is some(fret)
      and target > fret
      and edit @techniques.last() is some(last)
      and last == :bend(none) {
    last = :bend(target)
  }
}

// A sign belongs to the notes that it touches. One that touches neither belongs to both sides.
fn add_slide(
  edit notes: List<Note>,
  edit waiting: List<Technique>,
  direction: Direction,
  column: Int,
  next_column: Int?,
) {
  touches_last = notes.last()?.end() == column
  touches_next = next_column == column + 1
  if (touches_last or not touches_next) and edit notes.last() is some(last) {
    last.techniques.push_unique(:slide_out(direction))
  }

  if next_column is not none and (touches_next or not touches_last) {
    waiting.push_unique(:slide_in(direction))
  }
}

// Joins a note to the one that was last played on its string, if a slide leads from there.
pub fn Note.follow_slide(edit self, last: Note, is_consecutive: Bool) {
  if @is_slid_to(last, is_consecutive) and last.fret is some(from) {
    @techniques.retain(mark => mark is not :slide_in(_))
    @techniques.insert(0, :slide_from(from))
  }
}

// A sign on only one of the two notes counts if nothing was struck between and it points the right
// way.
pub fn Note.is_slid_to(self, last: Note, is_consecutive: Bool) -> Bool {
  (some(from), some(to)) = (last.fret, @fret) else return false
  leaving =
    last.techniques.filter_map(mark => if mark is :slide_out(way) { way } else { none }).last()
  arriving = @techniques.filter_map(mark => if mark is :slide_in(way) { way } else { none }).first()
  match (leaving, arriving) {
    (some(out), some(into)) => out == into and (leads(out, from, to) or @column == last.end() + 1)
    (some(way), none) | (none, some(way)) => is_consecutive and from > 0 and leads(way, from, to)
    (none, none) => false
  }
}

fn leads(direction: Direction, from: Fret, to: Fret) -> Bool {
  match direction {
    :up => from < to
    :down => from > to
    :either => from != to
  }
}

pub fn Technique.text(self) -> Text {
  match self {
    :slide_from(fret) => "slide from {fret}"
    :slide_in(:up) => "slide in from below"
    :slide_in(:down) => "slide in from above"
    :slide_in(:either) => "slide in"
    :slide_out(:up) => "slide up"
    :slide_out(:down) => "slide down"
    :slide_out(:either) => "slide"
    :hammer_on => "hammer-on"
    :pull_off => "pull-off"
    :legato => "legato"
    :tap => "tap"
    :bend(some(fret)) => "bend to {fret}"
    :bend(none) => "bend"
    :release => "release"
    :vibrato => "vibrato"
    :ghost => "ghost"
    :harmonic => "harmonic"
  }
}
