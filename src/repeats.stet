// Works out the order in which bars are played.

pub type Times = Int where 1 <= it <= 999

// The passes that take an ending, as in "1." or "1-3.".
pub data Ending { first: Times, last: Times }

// What's written on one bar.
pub data Signs {
  opened: Size = 0,      // How many repeats start here.
  times: Times? = none,  // If a repeat ends here, how often it's played in all.
  ending: Ending? = none,
}

// A closing sign sends the player back to `start` on each pass up to `last_pass`. The endings of
// one repeat share a count of passes, which is kept under the first of their closing bars.
data Jump {
  start: Size,
  last_pass: Int,
  counter: Size,
  is_opened: Bool,  // It goes back to an opening sign.
  is_ending: Bool = false,
  is_last: Bool = true,
}

pub type Plan {
  pub readonly size: Size,
  jumps: Map<Size, Jump> = Map(),
  endings: Map<Size, Size> = Map(),  // From an ending's first bar to its closing bar.
  pub readonly problems: List<(Size, Text)> = [],
}

// A closing sign with no opening one goes back to the last repeat's end, or else to the first bar.
pub fn plan(bars: [Signs]) -> Plan {
  var made = Plan { size: bars.size }, open = List<Size>(), after_last: Size = 0
  var pending: (Size, Ending)? = none
  for at, signs in bars {
    for _ in 0..signs.opened { open.push(at) }
    if signs.opened > 0 { pending = none }
    if signs.ending is some(ending) {
      pending = (at, ending)
      if ending.first != made.first_pass_at(at) {
        made.problems.push((at, "this ending doesn't follow on from the one before it"))
      }
    }

    times = signs.times else continue
    ending = pending.take()
    if ending is some((from, passes))
        and bars.get(at + 1)?.ending?.first == passes.last + 1
        and made.ending_before(from) is some(earlier) {
      made.jumps[at] = Jump { ..earlier, last_pass: max(passes.last, earlier.last_pass + 1) }
      made.jumps[from - 1] = Jump { ..earlier, is_last: false }
      made.endings[from] = at
    } else {
      opening = open.pop()
      var jump = Jump {
        start: opening else after_last,
        last_pass: times - 1,
        counter: at,
        is_opened: opening is not none,
      }

      if ending is some((from, passes)) and passes.first == 1 and from > jump.start {
        jump.last_pass = max(jump.last_pass, passes.last)
        jump.is_ending = true
        made.endings[from] = at
      }

      made.jumps[at] = jump
    }

    after_last = at + 1
  }

  for at in open {
    made.problems.push((at, "this repeat is never closed, so it's played once"))
  }

  made
}

// The jump that closes an ending just before this bar.
fn Plan.ending_before(self, bar: Size) -> Jump? {
  jump = try @jumps.get(try Size.of(bar - 1))
  if jump.is_ending { jump } else { none }
}

fn Plan.first_pass_at(self, bar: Size) -> Int { (@ending_before(bar)?.last_pass else 0) + 1 }

// The bars of a repeat, or of an ending that has a closing sign.
pub data Span { first: Size, last: Size, is_opened: Bool }

pub fn Plan.spans(self) -> List<Span> {
  @jumps.map((last, jump) => Span { first: jump.start, last, is_opened: jump.is_opened })
    + @endings.map((first, last) => Span { first, last, is_opened: true })
}

// Where a bar stands in a list that has other things between the bars.
pub data Place {
  at: Size,
  lead: Size,  // The first of the calls just before it, or else the bar itself.
}

// With no opening sign, a repeat starts where the last one ended, which is before any calls.
pub fn Place.start(self, is_opened: Bool) -> Size {
  if is_opened { @at } else { @lead }
}

// The same repeats, for such a list.
pub fn Plan.spread_over(self, places: [Place], size: Size) -> Plan {
  var spread = Plan { size }
  for bar, jump in @jumps {
    spread.jumps[places[bar].at] = Jump { ..jump, start: places[jump.start].start(jump.is_opened) }
  }

  for first, last in @endings { spread.endings[places[first].at] = places[last].at }
  spread
}

// How far a player has got through the bars from `from` up to `to`, which are played `times` more
// times. No repeat may have just one end among them.
pub type Cursor { from: Size, to: Size, times: Times, at: Size, passes: Map<Size, Int> = Map() }

pub fn Cursor.new(from: Size, to: Size, times: Times) -> Cursor {
  Cursor { from, to, times, at: from }
}

fn Cursor.is_past(self, jump: Jump) -> Bool { (@passes.get(jump.counter) else 1) > jump.last_pass }

// Nested repeats multiply, so the order is never kept as a list.
pub fn Plan.next(self, edit cursor: Cursor) -> Size? {
  loop {
    if cursor.at == cursor.to {
      cursor = Cursor(cursor.from, cursor.to, try Times.of(cursor.times - 1))
      continue
    }

    bar = cursor.at
    if @endings.get(bar) is some(closing) and cursor.is_past(@jumps[closing]) {
      @move_on(closing, edit cursor)
    } else {
      @move_on(bar, edit cursor)
      return bar
    }
  }
}

fn Plan.move_on(self, bar: Size, edit cursor: Cursor) {
  cursor.at = bar + 1
  jump = @jumps.get(bar) else return
  if not cursor.is_past(jump) {
    cursor.passes.get_or_insert(jump.counter, 1) += 1
    cursor.at = jump.start
  } else if jump.is_last {
    cursor.passes[jump.counter] = 1
  }
}
