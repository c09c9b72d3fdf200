// Untangles digits into frets: 12 is one fret, 35 is two, and 1214 is 12 and 14.
import ./bar_lines { Grid }
import ./pitch { Fret }
import ./source { Warning }

pub type Width = Int where 1 <= it <= 2

pub data Number { column: Size, width: Width, fret: Fret }

pub fn Number.end(self) -> Int { @column + @width }

// Returns each string's frets, from left to right.
pub fn read(grid: Grid, edit warnings: List<Warning>) -> List<List<Number>> {
  var strings = List<List<Number>>()
  for string, row in grid.rows {
    var numbers = List<Number>(), column = 0
    while column < row.size {
      run = run_at(row, column) else {
        column += 1
        continue
      }

      reading = untangle(run, grid.rows.filter_map(other => run_at(other, column)))
      if is_in_doubt(run, reading) {
        frets = reading.map(number => "{number.fret}").join(" ")
        message = "{run.digits.map(digit => "{digit}").join("")} is read as {frets}"
        warnings.push(Warning { line: grid.lines[string], message })
      }

      numbers.append(reading)
      column += run.digits.size
    }

    strings.push(numbers)
  }

  strings
}

type Digit = Int where 0 <= it <= 9

// Digits with nothing between them.
data Run { column: Size, digits: List<Digit> }

// Returns none unless a run starts in this column.
fn run_at(row: [Char], column: Size) -> Run? {
  if not row[column].is_digit() or (column > 0 and row[column - 1].is_digit()) { return none }

  var digits = List<Digit>()
  for char in row[column..] { digits.push(char.to_digit(10) else break) }
  Run { column, digits }
}

fn Run.singly(self) -> List<Number> {
  List.filled_by(@digits.size, at => Number { column: @column + at, width: 1, fret: @digits[at] })
}

// Takes two digits wherever they make a fret.
fn Run.in_pairs(self) -> List<Number> {
  var numbers = List<Number>(), at = 0
  while at < @digits.size {
    column = @column + at
    if @digits[at] > 0
        and @digits.get(at + 1) is some(next)
        and Fret.of(@digits[at] * 10 + next) is some(fret) {
      numbers.push(Number { column, width: 2, fret })
      at += 2
    } else {
      numbers.push(Number { column, width: 1, fret: @digits[at] })
      at += 1
    }
  }

  numbers
}

fn Run.has_pair(self) -> Bool { @in_pairs().size < @digits.size }

// Some people type 09 to line it up with a 10.
fn Run.may_be_padded(self) -> Bool { @digits[..] is [0, 5..=9] }

// `aligned` holds the runs that start in the same column, on all of the strings.
fn untangle(run: Run, aligned: [Run]) -> List<Number> {
  if run.digits.size == 1 { return run.singly() }

  // A chord that's struck twice gives itself away, as 22 does over 00.
  twins = aligned.filter(other => other.digits.size == run.digits.size)
  if twins.any(twin => not twin.has_pair() and not twin.may_be_padded()) { return run.singly() }

  if run.may_be_padded() and twins.any(twin => twin.has_pair()) {
    return [Number { column: run.column, width: 2, fret: run.digits[1] }]
  }

  if run.digits.size == 2 or effort(run.in_pairs()) <= effort(run.singly()) {
    run.in_pairs()
  } else {
    run.singly()
  }
}

// How unlikely a reading is: by its number of notes, how far the hand moves, and whether it needs
// the last few frets, which many guitars lack.
fn effort(numbers: [Number]) -> Int {
  fretted = numbers.map(number => number.fret).filter(fret => fret > 0)
  var total = 2 * numbers.size + 3 * fretted.count(fret => fret >= 20)
  for at in 1..fretted.size { total += (fretted[at] - fretted[at - 1]).abs() }
  total
}

fn is_in_doubt(run: Run, reading: [Number]) -> Bool {
  if run.has_pair() { reading.size > 1 } else { reading.size < run.digits.size }
}
