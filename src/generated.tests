// Describes a tab as its author would, types it out, and says what should be heard. It shares no
// code with the reader, so that it can judge it.
import ./pitch { Fret }

// In its lowest terms.
pub data Fraction { top: Int, bottom: Int }

pub fn Fraction.new(top: Int, bottom: Int) -> Fraction {
  Fraction { top: top / top.gcd(bottom), bottom: bottom / top.gcd(bottom) }
}

pub fn Fraction.plus(self, other: Fraction) -> Fraction {
  Fraction(@top * other.bottom + other.top * @bottom, @bottom * other.bottom)
}

type Dashes = Int where 1 <= it <= 4

table Mark | text: Str {
  plain    | ""
  slide    | "/"
  hammer   | "h"
  vibrato  | "~"
}

table Value     | text: Str | per_whole: Int {
  quarter       | "q"       | 4
  eighth        | "e"       | 8
  sixteenth     | "s"       | 16
  thirty_second | "t"       | 32
  half          | "h"       | 2
  whole         | "w"       | 1
}

table Suffix    | text: Str | top: Int | bottom: Int {
  plain         | ""        | 1        | 1
  dotted        | "."       | 3        | 2
  double_dotted | ".."      | 7        | 4
  triplet       | "3"       | 2        | 3
}

pub type Letter { value: Value, suffix: Suffix, pub is_tied: Bool }

fn Letter.text(self) -> Text {
  "{if @is_tied { "+" } else { "" }}{@value.text}{@suffix.text}"
}

pub fn Letter.length(self) -> Fraction { Fraction(@suffix.top, @suffix.bottom * @value.per_whole) }

// The pitches are from the thinnest string, and come from a tuning chart.
pub table Instrument | declaration: Str      | labels: Str     | pitches: Str {
  standard           | "Standard tuning"     | "e B G D A E"   | "64 59 55 50 45 40"
  drop_d             | "Tuning: Drop D"      | "e B G D A E"   | "64 59 55 50 45 38"
  dadgad             | "DADGAD"              | "D A G D A D"   | "62 57 55 50 45 38"
  bass               | "Tune to E A D G"     | "G D A E"       | "43 38 33 28"
  top_two            | "Tuning: Eb"          | "Eb Bb"         | "63 58"
  low_three          | "Drop C#"             | "C# G# C#"      | "49 44 37"
  one_string         | "E standard"          | "e"             | "64"
  exact              | "Tuning: G4 C4 E4 A4" | "A4 E4 C4 G4"   | "69 64 60 67"
  open_g             | "Open G (DGDGBD)"     | "D B G D G D"   | "62 59 55 50 43 38"
  named_bass         | "Tuning: EADG"        | "G D A E"       | "43 38 33 28"
  seven              | "Tuning: BEADGBE"     | "e B G D A E B" | "64 59 55 50 45 40 35"
}

// At the top of a file, the labels are enough for some tunings.
pub fn Instrument.heading(self) -> Text {
  if self is :standard | :dadgad | :bass | :one_string | :exact { "" } else { @declaration }
}

// Its labels are the standard guitar's, or name every string that its heading declares.
fn Instrument.can_be_double_spaced(self) -> Bool {
  self is :standard | :drop_d | :open_g | :named_bass | :seven
}

fn Instrument.is_partial(self) -> Bool { self is :top_two | :low_three | :one_string }

fn Instrument.name_of(self, midi: Int) -> Text {
  names = if self == :top_two {
    "C Db D Eb E F Gb G Ab A Bb B"
  } else {
    "C C# D D# E F F# G G# A A# B"
  }

  "{names.words().list()[midi % 12]}{midi / 12 - 1}"
}

pub table Time | beats: Int | unit: Int {
  common       | 4          | 4
  waltz        | 3          | 4
  jig          | 6          | 8
  cut          | 2          | 2
  odd          | 7          | 16
  slow_blues   | 12         | 8
}

type Stop = fret(Fret) | muted | silent
type Layout = labeled | unlabeled | double_spaced | upside_down

data Strum { stops: [Stop; 7], is_right_aligned: Bool, mark: Mark, letter: Letter?, dashes: Dashes }
type Lettering = unlettered | partly | fully
type StrumCount = Int where 0 <= it <= 9

data Measure {
  drawn: [Strum; 9],
  strum_count: StrumCount,
  lettering: Lettering,
  is_percent_if_empty: Bool,
  ends_stave: Bool,
}

fn Measure.strums(self) -> List<Strum> {
  @drawn[..@strum_count].map(strum => Strum {
    ..strum,
    letter: match @lettering {
      :unlettered => none
      :partly => strum.letter
      :fully => some(strum.letter else Letter { value: :eighth, suffix: :plain, is_tied: false })
    },
  })
}

type Times = Int where 1 <= it <= 4
type CountPlace = beside_top | beside_bottom | over | under

table Wording | text: Str {
  plain       | "x@"
  backward    | "(@X)"
  bracketed   | "[x@]"
  in_words    | "repeat @ times"
}

data Count { times: Times, place: CountPlace, wording: Wording }

type Phrase =
  | once(Measure)
  | short_repeat(Measure)
  | repeat(Measure, Measure)
  | counted(Measure, Measure, Count)
  | counted_stave(Measure, Measure, Count)          // It has no repeat signs.
  | with_endings(Measure, Measure, Measure, Times)  // The first ending is taken this many times.

// What a section doesn't declare stays as it was.
data Section {
  instrument: Instrument?,
  capo: Fret?,
  time: Time?,
  layout: Layout,
  has_letters_under: Bool,
  phrases: [Phrase?; 3],
}

// Generated lists of lists are nearly empty, so these are arrays.
pub data Tab { sections: [Section; 3] }

// A chord or a rest. Each note is its string, fret, pitch and MIDI number.
pub data Heard { notes: List<Text>, letter: Letter?, ends_slur: Bool }

// `source` is the bar that has the notes, which is an earlier one for a % sign.
pub data HeardBar { number: Int, source: Int, time: Time, strums: List<Heard> }

// A file, and its bars in the order of play.
pub data Typed { text: Text = "", played: List<HeardBar> = [] }

type Typist {
  typed: Typed = Typed {},
  instrument: Instrument = :standard,
  capo: Int = 0,
  time: Time = :common,
  layout: Layout = :labeled,
  bar_count: Int = 0,
  rows: List<Text> = [],  // The stave that's being typed.
  letters: Text = "",
  has_touching_letters: Bool = false,
  has_letters_under: Bool = false,
  directions_over: Text = "",
  directions_under: Text = "",
  is_stave_full: Bool = false,
  last_bar: HeardBar? = none,                // Of this section, for a % sign.
  last_struck: (Instrument, Strum)? = none,  // In the bar before.
}

pub fn Tab.typed(self) -> Typed {
  var typist = Typist {}
  for section in @sections {
    typist.declare(section)
    for phrase in section.phrases.filter_map(each => each) { typist.add_phrase(phrase) }
    typist.end_stave()
  }

  typist.typed
}

fn Typist.declare(edit self, section: Section) {
  @last_bar = none
  @has_letters_under = section.has_letters_under
  is_first = @typed.text.is_empty()
  @instrument = section.instrument else @instrument
  @layout = match section.layout {
    :unlabeled if @instrument.is_partial() => :labeled
    :upside_down if @instrument.is_partial() or @instrument == :drop_d => :labeled
    :double_spaced if not @instrument.can_be_double_spaced() => :labeled
    else => section.layout
  }

  if is_first and (@instrument == :standard or @layout is :labeled | :double_spaced) {
    @typed.text.add("{@instrument.heading()}\n")
  } else if section.instrument is not none or @layout is :unlabeled | :upside_down {
    @typed.text.add("{@instrument.declaration}\n")
  }

  if section.capo is some(capo) {
    @capo = capo
    @typed.text.add("Capo {capo}\n")
  }

  if section.time is some(time) {
    @time = time
    @typed.text.add("Time: {time.beats}/{time.unit}\n")
  }

  @typed.text.add("\n")
}

fn Typist.add_phrase(edit self, phrase: Phrase) {
  played: List<HeardBar> = match phrase {
    :once(only) => [@add_measure(only)]
    :short_repeat(only) => List.filled(2, @add_measure(only, opening: ":", closing: ":"))
    :repeat(first, last) => @add_pair(first, last, dots: ":").repeat(2)
    :counted(first, last, count) => {
      bars = @add_pair(first, last, dots: ":")
      @add_count(count)
      bars.repeat(count.times)
    }
    :counted_stave(first, last, count) => {
      @end_stave()
      bars = @add_pair(Measure { ..first, ends_stave: false }, last, dots: "")
      @add_count(count)
      bars.repeat(count.times)
    }
    :with_endings(body, first, last, times) => {
      shared = @add_measure(body, opening: ":")
      early =
        @add_measure(first, closing: ":", ending: if times == 1 { "1." } else { "1-{times}." })
      late = @add_measure(last, ending: "{times + 1}.")
      [shared, early].repeat(times) + [shared, late]
    }
  }

  @typed.played.append(played)
}

fn Typist.add_pair(edit self, first: Measure, last: Measure, dots: Str) -> List<HeardBar> {
  opened = @add_measure(first, opening: dots)
  [opened, @add_measure(last, closing: dots)]
}

// A count is typed at the end of its stave.
fn Typist.add_count(edit self, count: Count) {
  text = count.wording.text.replace("@", "{count.times}")
  column = @rows[0].size - 2
  match count.place {
    :beside_top => @rows[0].add(" {text}")
    :beside_bottom => @rows[@rows.size - 1].add(" {text}")
    :over => @directions_over.add("\n{" ".repeat(column)}{text}")
    :under => @directions_under = "{" ".repeat(column)}{text}\n"
  }

  @end_stave()
}

fn Typist.add_measure(
  edit self,
  measure: Measure,
  opening: Str = "",
  closing: Str = "",
  ending: Str = "",
) -> HeardBar {
  if @is_stave_full { @end_stave() }
  if @rows.is_empty() {
    is_labeled = @layout != :unlabeled
    @rows =
      @instrument.labels.words().map(label => "{(if is_labeled { label } else { "" }).pad_end(2)}|")
  }

  if ending != "" {
    @directions_over = @directions_over.pad_end(@rows[0].size) + ending
  }

  @draw("{opening}---")
  @bar_count += 1
  typed = measure.strums()
  strums = List
    .filled_by(typed.size, at => @heard(typed[at], before: typed[..at]))
    .filter(strum => strum.letter is not none or not strum.notes.is_empty())
  @last_struck = typed.last_where(strum => @is_struck(strum)).map(strum => (@instrument, strum))
  var bar = HeardBar { number: @bar_count, source: @bar_count, time: @time, strums }
  for strum in measure.strums() { @add_strum(strum) }
  if measure.strum_count == 0 and measure.is_percent_if_empty and @last_bar is some(last) {
    bar = HeardBar { ..last, number: bar.number }
    for at in 0..@rows.size {
      @rows[at].add(if at == @rows.size / 2 { "%" } else { "-" })
    }
  }

  @draw("{if ending == "" { "" } else { "-" }}{closing}|")
  @is_stave_full = measure.ends_stave
  @last_bar = bar
  bar
}

fn Typist.draw(edit self, text: Str) {
  for edit row in @rows { row.add(text) }
}

fn Typist.add_strum(edit self, strum: Strum) {
  letter = strum.letter?.text() else ""
  if letter != "" {
    if @letters.size == @rows[0].size { @has_touching_letters = true }
    @letters = @letters.pad_end(@rows[0].size) + letter
  }

  dashes = max(strum.dashes, letter.size - 2)
  for string in 0..@rows.size {
    digits: Text = match strum.stops[string] {
      :fret(fret) => "{fret}"
      :muted => "x"
      :silent => ""
    }

    edit row = @rows[string]
    row.add(if strum.is_right_aligned { digits.pad_start(2, '-') } else { digits.pad_end(2, '-') })
    row.add((if digits == "" { "" } else { strum.mark.text }).pad_end(dashes, '-'))
  }
}

fn Typist.end_stave(edit self) {
  if @rows.is_empty() { return }

  if @layout == :upside_down { @rows.reverse() }
  strings = @rows.join(if @layout == :double_spaced { "\n\n" } else { "\n" })

  // Without its label, such a row could be words or techniques.
  if @letters != "" and (@has_touching_letters or @letters.find_in(ascii_set("wqe.")) is none) {
    @letters = "r:{@letters[2..]}"
  }

  lines: List<Text> = if @has_letters_under { [strings, @letters] } else { [@letters, strings] }
  for line in [@directions_over] + lines {
    if line != "" { @typed.text.add("{line}\n") }
  }

  @typed.text.add("{@directions_under}    we sing 12 - 3 songs\n\n")
  @rows.clear()
  @letters = ""
  @has_touching_letters = false
  @directions_over = ""
  @directions_under = ""
}

fn Typist.is_struck(self, strum: Strum) -> Bool {
  strum.stops[..@instrument.labels.words().count()].any(stop => stop != :silent)
}

fn Stop.is_wide(self) -> Bool { self is :fret(fret) and fret >= 10 }

// `before` has the bar's earlier strums. A mark is typed after each note of its strum.
fn Typist.ends_slur(self, strum: Strum, before: [Strum], string: Int) -> Bool {
  :fret(fret) = strum.stops[string] else return false
  if before.find_last_where(other => other.stops[string] != :silent) is some(at) {
    last = before[at]
    touches_last = last.is_right_aligned or last.stops[string].is_wide()
    touches_this = at + 1 == before.size
      and last.dashes == 1
      and (last.letter?.text().size else 0) <= 3
      and (not strum.is_right_aligned or fret >= 10)
    if last.mark == :hammer or (last.mark == :slide and (touches_this or not touches_last)) {
      return true
    }
  }

  // Any other slide has to lead up to it from the chord just before.
  (instrument, struck) = before
      .last_where(other => @is_struck(other))
      .map(other => (@instrument, other))
    else @last_struck
    else return false
  (instrument == :low_three) == (@instrument == :low_three)
    and string < instrument.labels.words().count()
    and struck.mark == :slide
    and struck.stops[string] is :fret(from)
    and 0 < from < fret
}

fn Typist.heard(self, strum: Strum, before: [Strum]) -> Heard {
  var notes = List<Text>()
  for at, open in @instrument.pitches.words().filter_map(word => word.to_int()) {
    string = at + if @instrument == :low_three { 4 } else { 1 }
    match strum.stops[at] {
      :fret(fret) => {
        midi = open + fret + @capo
        notes.push("{string} {fret} {@instrument.name_of(midi)} {midi}")
      }
      :muted => notes.push("{string} x muted -")
      :silent => {}
    }
  }

  ends_slur = any string in 0..@instrument.labels.words().count() {
    @ends_slur(strum, before, string)
  }

  Heard { notes, letter: strum.letter, ends_slur }
}
