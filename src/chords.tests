import ./pitch
import ./samples

fn grouped(rows: Str) -> Text {
  var warnings = List<Warning>()
  read(samples.grid(rows), edit warnings)
    .map(chord => chord.notes.map(note => note.fret.map(fret => "{fret}") else "x").join("+"))
    .join(" ")
}

expect grouped("-0---3- -1-x-0- -0-2---") == "0+1+0 x+2 3+0"
expect grouped("-1-- --2-") == "1 2"
expect grouped("----") == ""

test "one digit may be under either digit of a higher fret" {
  expect grouped("--9- -10- -8--") == "9+10+8"
}

test "staggered frets are an arpeggio" { expect grouped("-12--- --13-- ---14-") == "12 13 14" }

test "a string sounds only once in a chord" { expect grouped("-12-- -575-") == "12+5 7 5" }

test "every note that's typed is in one chord" (cells: List<(pitch.Fret?, pitch.Fret?, Bool)>) {
  var top = "-", bottom = "-", expected = List<Text>()
  for (high, low, is_right_aligned) in cells {
    typed = [high, low].map(fret => fret.map(number => "{number}") else "")
    padded = typed.map(text => if is_right_aligned {
      text.pad_start(2, '-')
    } else {
      text.pad_end(2, '-')
    })

    top.add("{padded[0]}-")
    bottom.add("{padded[1]}-")
    if high is not none or low is not none {
      expected.push(typed.filter(text => text != "").join("+"))
    }
  }

  expect grouped("{top} {bottom}") == expected.join(" ")
}
