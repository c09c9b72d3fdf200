// Writes the tidy copy of one section, which is called an excerpt. It has to be the same music as
// the section's list, so whatever the section takes from the rest of the song is written out.
import ./bar { Bar }
import ./captions
import ./declarations
import ./directions
import ./durations
import ./form { Call, Extent, Stretch }
import ./page { PageWidth }
import ./repeats { Cursor, Signs }
import ./song { Item, Song, StaveOfBars }
import ./tidy { Entry }

// The song's form has been narrowed to the section.
pub fn write(song: Song, extent: Extent, width: PageWidth) -> Text {
  items = items_in(song, extent)
  var copier = Copier {
    song,
    extent,
    items,
    places: Map.of_pairs(List.filled_by(items.size, at => (song.line_of(items[at]), at))),
    staves: Map.of_pairs(song.items.filter_map(item => {
      :stave(stave) = item else return none
      (song.line_of(item), stave)
    })),
  }

  copier.add_text(tidy.entry_of(items[0], song.form))
  copier.add_captions_of(line => line < extent.heading)
  for stretch in signed_stretches(song) { copier.add_stretch(stretch) }
  copier.add_last_text()
  copier.add_captions_of(line => extent.ends_by(line))
  "{tidy.write_entries(copier.entries, copier.bars, song.form, width).trim_end()}\n"
}

// From the heading on. Text inside a wrapped bar comes after its stave, so the lines aren't sorted.
fn items_in(song: Song, extent: Extent) -> [Item] {
  heading = song.items.find_where(item => song.line_of(item) == extent.heading)
    else panic("a section's heading is kept as text")
  rest = song.items[heading + 1..]
  size = rest.find_where(item => extent.end == song.line_of(item))
    else rest.find_where(item => extent.ends_by(song.line_of(item)))
    else rest.size
  song.items[heading..heading + 1 + size]
}

// A bar of the song, and the signs that it has in the copy.
data Signed { bar: Size, signs: Signs = Signs {} }

data SignedStretch { call: Call?, bars: List<Signed> }

// Repeat signs depend on those around them, so they're only kept if they still play the same.
fn signed_stretches(song: Song) -> List<SignedStretch> {
  signed = song.form.stretches(:as_written).map(stretch => with_signs(song, stretch))
  if plays_the_same(song, signed.flat_map(stretch => stretch.bars)) { return signed }

  song.form.stretches(:as_played).map(stretch => SignedStretch {
    call: stretch.call,
    bars: stretch.bars.map(bar => Signed { bar }).repeat(stretch.times()),
  })
}

fn with_signs(song: Song, stretch: Stretch) -> SignedStretch {
  var bars = stretch.bars.map(bar => Signed { bar, signs: song.bars[bar].signs })
  last = bars.size - 1
  if stretch.times() == 1 or bars[last].signs.times is not none {
    return SignedStretch { call: stretch.call, bars: bars.repeat(stretch.times()) }
  }

  bars[0].signs.opened += 1
  bars[last].signs.times = stretch.times()
  SignedStretch { call: stretch.call, bars }
}

fn plays_the_same(song: Song, bars: [Signed]) -> Bool {
  plan = repeats.plan(bars.map(signed => signed.signs))
  var cursor = Cursor(0, bars.size, song.form.times()), is_same = true
  song.form.each_bar(bar => {
    is_same = is_same and plan.next(edit cursor).map(at => bars[at].bar) == bar
  })

  is_same and plan.next(edit cursor) is none
}

type Copier {
  song: read Song,
  extent: Extent,
  items: [Item],                  // The section's.
  places: Map<Int, Size>,         // Of those items, by their lines.
  staves: Map<Int, StaveOfBars>,  // All of the song's, by their lines.
  entries: List<Entry> = [],      // The copy so far.
  bars: List<Bar> = [],           // Of its staves.
  items_done: Size = 1,           // The heading comes first.
  has_tuning: Bool = false,       // The copy has declared one, which it can't take back.
  follows_call: Bool = false,     // The last entry of the copy is a stave that was called.
}

// How a bar stands in the song to the one before it in its stretch.
type Join =
  | same_stave
  | next_stave
  | apart  // It starts the stretch, or a repeat or a call leads to it.

fn Copier.add_stretch(edit self, stretch: SignedStretch) {
  if stretch.call is some(call) {
    @add_text_before(@places[call.line])
    @add_text(:scrap("({call.name})"))
  }

  is_called = stretch.call is not none
  for at, signed in stretch.bars {
    line = @song.bars[signed.bar].grid.lines[0]
    stave = @staves[line]
    join = join_of(signed.bar, stave, after: stretch.bars.get(at - 1)?.bar)
    var bar = @redrawn(signed, join, is_called)
    if not is_called {
      bar.keep_words(word => @extent.has(word.line))
      @add_text_before(@places[line])
    }

    if not (join == :same_stave and @has_strings_of(bar)) {
      @entries.push(:stave(StaveOfBars { ..stave, first_bar: @bars.size, remarks: [] }))
    }

    @add_bar(bar, from: stave, ends_stave: signed.bar + 1 == stave.end_bar)
    @follows_call = is_called
  }
}

fn join_of(bar: Size, stave: StaveOfBars, after: Size?) -> Join {
  if after != bar - 1 { return :apart }

  if bar > stave.first_bar { :same_stave } else { :next_stave }
}

// The song's bar, drawn so that it's the same music as the next bar of the copy.
fn Copier.redrawn(self, signed: Signed, join: Join, is_called: Bool) -> Bar {
  typed = @song.bars[signed.bar]

  // A % only repeats the bar just before it, and only in the same tuning.
  can_keep_percent = join != :apart and not @may_declare_tuning_before(typed, join, is_called)
  var bar = if can_keep_percent { typed } else { typed.spelled_out(@song.bars) }
  bar.set_signs(signed.signs)
  bar.keep_pairing(@song.bars[..typed.same_as else signed.bar], @bars)
  bar
}

// The copy may have to declare another tuning between two staves that are called, or whose tunings
// the file doesn't name.
fn Copier.may_declare_tuning_before(self, bar: Bar, join: Join, is_called: Bool) -> Bool {
  if is_called { return join != :same_stave or not @has_strings_of(bar) }

  @has_tuning and bar.setup.tuning is none and not @has_strings_of(bar)
}

// True if the bar can share a stave with the last one.
fn Copier.has_strings_of(self, bar: Bar) -> Bool { @bars.last()?.tuning == bar.tuning }

// Adds to the copy's last stave. `from` is the song's, whose remarks go with its last bar.
fn Copier.add_bar(edit self, take bar: Bar, from: StaveOfBars, ends_stave: Bool) {
  if @has_tuning { bar.name_tuning() }
  if bar.setup.tuning is not none or (ends_stave and from.declares_tuning) { @has_tuning = true }

  @bars.push(bar)
  :stave(stave) = edit @entries[@entries.size - 1] else panic("a stave was started")
  stave.end_bar = @bars.size
  if ends_stave { stave.remarks = from.remarks }
}

fn Copier.add_text_before(edit self, end: Size) {
  while @items_done < end {
    item = @items[@items_done]
    @items_done += 1
    (:text(line) | :stray(line)) = item else continue
    if declarations.has_tuning(line.text) { @has_tuning = true }
    if @song.form.shaping_lines.has(line.number) { continue }

    is_cue = @song.form.might_follow(line.text)
    @add_text(if is_cue { :scrap(line.text) } else { tidy.entry_of(item, @song.form) })
  }
}

// A declaration after the last stave or call is meant for the next section, so it's left out.
fn Copier.add_last_text(edit self) {
  for at in @items_done..@items.size {
    if not (@items[at] is :text(line) | :stray(line) and declarations.has_any(line.text)) {
      continue
    }

    @add_text_before(at)
    @items_done = at + 1
    if would_direct_stave(@items[at + 1..]) { @add_text(:text("")) }
  }

  @add_text_before(@items.size)
}

// True if the first lines would give a count, an ending or durations to a stave that they touched.
fn would_direct_stave(items: [Item]) -> Bool {
  for item in items {
    :text(line) = item else break
    if not captions.is_caption(line.text) { break }
    if durations.parse(line.text) is not none or directions.parse_row(line.text) is not none {
      return true
    }
  }

  false
}

// A heading with extra spaces doesn't part captions from a stave, so another section's stave may
// have some of this one's lines. `is_outside` picks staves by their lines.
fn Copier.add_captions_of(edit self, is_outside: fn(Int) -> Bool) {
  lines = @staves.filter_map((line, stave) => if is_outside(line) { stave.captions } else { none })
  for line in lines.flat_map(each => each) {
    if @extent.has(line.number) and not @song.form.shaping_lines.has(line.number) {
      @add_text(:scrap(line.text))
    }
  }
}

// Text that came to touch a called stave could be read as its count or its durations.
fn Copier.add_text(edit self, take entry: Entry) {
  if replace(edit @follows_call, false) and entry is not :text("") { @entries.push(:text("")) }

  @entries.push(entry)
}
