// Draws a stave on the page, with its captions and remarks.
//
// The spacing inside a bar is left as it was typed, since it may be the only record of the rhythm.
import ./bar { Bar }
import ./caption_writer { Captions }
import ./counts
import ./declarations
import ./layout { Piece }
import ./page { Meaning, Page, meaning_of }
import ./pitch
import ./setup { Setup }
import ./song { StaveOfBars }
import ./source
import ./string_line { continued }
import ./tuning { Tuning }

pub fn write(edit page: Page, stave: StaveOfBars, bars: [Bar]) {
  page.declare(bars[0].setup)
  labels = labels_for(bars[0].tuning, page.declared.tuning)
  room = page.width - labels[0].size
  var opener = "|", systems = layout.lay_out(bars, room - 1)
  if not systems.all(pieces => layout.looks_like_tab(bars, pieces)) {
    opener = string_line.sure_opener
    systems = layout.lay_out(bars, room - opener.size)
  }

  for at, pieces in systems {
    if at > 0 { page.add("") }

    var system = draw_system(bars, pieces, labels, opener)
    if at + 1 == systems.size { system.place_remarks(edit page, stave, bars[0].setup) }
    system.write(edit page, bars)
  }
}

// Leaves the octaves out, unless the names alone would be read as other strings.
fn labels_for(strings: Tuning, declared: Tuning?) -> List<Text> {
  var names = strings.pitches.map(open => pitch.class_name(open, strings.uses_flats))
  if strings.first_string == 1 and names[0].starts_with("E") { names[0] = names[0].lower_ascii() }

  read_back =
    tuning.for_labels(names.filter_map(name => pitch.read_name(name.char_list())?.0), declared)
  half = names.size / 2
  may_be_two_staves = half >= 3
    and names[..half] == names[half..]
    and names.size != (declared else tuning.guitar).pitches.size
  if read_back?.tuning != strings or read_back?.is_upside_down == true or may_be_two_staves {
    names = strings.pitches.map(open => pitch.full_name(open, strings.uses_flats))
  }

  widest = names.map(name => name.size).max() else panic("a stave has strings")
  names.map(name => name.pad_end(widest))
}

// As much of a stave as fits across the page.
type System {
  strings: List<Text>,
  count: Text,  // Of a repeat that ends the system. It's already beside the top string.
  captions: Captions,
  displaced: List<(Text, Meaning)> = [],  // The remarks that go under it.
}

fn draw_system(bars: [Bar], pieces: [Piece], labels: [Text], opener: Str) -> System {
  proved require layout.keep_chords_whole(bars, pieces)

  lead = lead_of(bars[pieces[0].bar], pieces[0], opener)
  var strings = List<Text>()
  for at, label in labels {
    strings.push(label + lead + source.text_of(layout.draw(bars, pieces, at)))
  }

  last = pieces[pieces.size - 1]
  ends_bar = last.to == bars[last.bar].grid.width()
  count = if ends_bar { layout.count_text(bars[last.bar]) } else { "" }
  strings[0].add(count)

  captions = Captions(bars, pieces, indent: labels[0].size + lead.size)
  System { strings, count, captions }
}

// What comes between a string's label and its first piece. A piece that's less than a bar is marked
// as tab by its dots, so it needs no opener.
fn lead_of(bar: Bar, piece: Piece, opener: Str) -> Str {
  ends_bar = piece.to == bar.grid.width()
  if piece.from == 0 {
    return if ends_bar { opener } else { "|" }
  }

  may_be_lyric =
    not ends_bar and bar.grid.rows.any(row => string_line.is_lyric(row[piece.from..piece.to]))
  if may_be_lyric { string_line.sure_resumer } else { continued }
}

// Puts each remark beside its string, or else keeps it to go under the system.
fn System.place_remarks(edit self, edit page: Page, stave: StaveOfBars, setup: Setup) {
  for at, remark in stave.remarks {
    if remark.is_empty() { continue }

    if @has_place_for(remark, at, page.width) and can_stay_beside(remark, setup, stave) {
      @strings[at].add(" {remark}")
      page.notice(remark)
    } else {
      @displaced.push((remark, if stave.declares_tuning { meaning_of(remark) } else { :plain }))
    }
  }
}

fn System.has_place_for(self, remark: Str, row: Size, width: Int) -> Bool {
  // A % that's been written out may have fewer strings than its stave.
  string = @strings.get(row) else return false
  if string.char_count() + 1 + remark.char_count() > width { return false }

  // A count before a remark can change what it declares.
  row > 0
    or @count.is_empty()
    or declarations.in_line("{@count} {remark}".trim()) == declarations.in_line(remark)
}

// Beside a string, a count that's still in a remark would be played, a capo or a time signature
// would apply to the stave, and what followed a count that was taken out might be read as tab.
fn can_stay_beside(remark: Str, wanted: Setup, stave: StaveOfBars) -> Bool {
  counts.take_count(remark) is none
    and string_line.parse(source.Line { number: 0, text: "e|-| {remark}" })?.remark == remark
    and declarations.in_line(remark).all(declaration => match declaration {
      :tuning(_) => stave.declares_tuning
      :capo(fret) => fret == wanted.capo
      :meter(meter) => meter == wanted.meter
      :unclear(_) | :rivaled(_) => true
    })
}

fn System.write(take self, edit page: Page, bars: [Bar]) {
  @captions.write_above(edit page, bars)
  page.add_strings(@strings, bars[0].setup)
  @captions.write_below(edit page, bars)
  for (remark, meaning) in @displaced { page.add_wrapped(remark, meaning) }
}
