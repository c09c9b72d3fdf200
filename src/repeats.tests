// Takes a word for each bar: ( opens a repeat, ) closes one, and a digit starts an ending.
fn signs_of(bars: Str) -> List<Signs> {
  bars.words().map(word => Signs {
    opened: word.count("("),
    times: if word.has(')') { 2 } else { none },
    ending: word.chars
      .filter_map(char => char.to_digit(10))
      .first()
      .map(pass => Ending { first: pass, last: pass }),
  })
}

fn order_of(signs: [Signs]) -> List<Size> {
  made = plan(signs)
  var order = List<Size>(), cursor = Cursor(0, signs.size, times: 1)
  while made.next(edit cursor) is some(bar) { order.push(bar) }
  order
}

fn played(bars: Str) -> Text {
  order_of(signs_of(bars)).map(bar => "{Char(u8('a' + bar))}").join("")
}

expect played("a (b c) d") == "abcbcd"
expect played("a b) c d)") == "ababcdcd"
expect played("((a) b)") == "aabaab"
expect played("(a 1b) 2c d") == "abacd"
expect played("(a 1b c) 2d) 3e") == "abcadae"
expect played("((a 1b) 2c)") == "abacabac"
expect played("(a 1b) c") == "abac"
expect played("(((a 1b) 2c d) 1e) 2f") == "abacdabacdeabacdabacdf"
expect played("(1a b)") == "abab"
expect plan(signs_of("a (b")).problems == [(1, "this repeat is never closed, so it's played once")]
expect plan(signs_of("(a 1b) 3c")).problems.size == 1

type Few = Int where 1 <= it <= 3

// A song as a musician would describe it.
type Phrase = bar | repeated(Phrase, Phrase, Few) | with_endings(Phrase, Few)

// Adds the phrase's bars, and returns the order in which they should be played.
fn write_out(phrase: Phrase, edit signs: List<Signs>, depth: Int) -> List<Size> {
  start = signs.size
  match phrase {
    :repeated(first, second, times) if depth < 3 => {
      body = write_out(first, edit signs, depth + 1) + write_out(second, edit signs, depth + 1)
      signs[start].opened += 1
      signs.push(Signs { times })
      (body + [signs.size - 1]).repeat(times)
    }
    :with_endings(first, closed) if depth < 3 => {
      body = write_out(first, edit signs, depth + 1)
      signs[start].opened += 1
      var order = List<Size>()
      for pass in 1..=closed + 1 {
        order.extend(body)
        order.push(signs.size)
        signs.push(Signs {
          times: if pass <= closed { 2 } else { none },
          ending: Ending { first: pass, last: pass },
        })
      }

      order
    }
    else => {
      signs.push(Signs {})
      [start]
    }
  }
}

test "nested repeats and endings are played as they're described" (phrases: List<Phrase>) {
  var signs = List<Signs>(), expected = List<Size>()
  for phrase in phrases { expected.append(write_out(phrase, edit signs, 0)) }
  expect order_of(signs) == expected
  expect plan(signs).problems.is_empty()
}

test "whatever the signs, play ends, and no bar is left out" (bars: [(Bool, Few?, Few?); 7]) {
  signs = bars.map(((opens, times, pass)) => Signs {
    opened: if opens { 1 } else { 0 },
    times: times.map(count => Times(count)),
    ending: pass.map(number => Ending { first: number, last: number }),
  })

  expect Set.of(order_of(signs)).size == bars.size
}
