// Pitches, which are counted in semitones as MIDI notes are, and their names.

pub const highest_fret = 24

pub type Fret = Int where 0 <= it <= highest_fret
pub type OpenPitch = Int where 0 <= it <= 132  // 132 is B#9, the highest that has a name.
pub type PitchClass = Int where 0 <= it < 12   // Semitones above C.
pub type Octave = Int where 0 <= it <= 9

// A name as it was typed, such as `e`, `F#` or `Bb2`.
pub data NoteName {
  letter: PitchClass,
  accidental: Accidental = :natural,
  octave: Octave? = none,
  is_lower_case: Bool = false,
}

pub table Accidental | semitones: Int {
  flat               | -1
  natural            | 0
  sharp              | 1
}

table letter_class(letter: Char) -> PitchClass? {
  'c'        => 0
  'd'        => 2
  'e'        => 4
  'f'        => 5
  'g'        => 7
  'a'        => 9
  'b' or 'h' => 11  // H is the German name for B.
  else       => none
}

// Reads a letter and its accidental, if it has one. Also returns how many characters they took.
pub fn read_name(chars: [Char]) -> (NoteName, Int)? {
  first = try chars.first()
  letter = try letter_class(first.lower_ascii())
  accidental: Accidental = match chars.get(1) {
    some('#' | '♯') => :sharp
    some('b' | '♭') => :flat
    else => :natural
  }

  name = NoteName { letter, accidental, is_lower_case: first is 'a'..='z' }
  (name, if accidental == :natural { 1 } else { 2 })
}

pub fn NoteName.class(self) -> PitchClass { (@letter + @accidental.semitones).floor_mod(12) }

// Returns none if the name has no octave.
pub fn NoteName.pitch(self) -> OpenPitch? {
  octave = try @octave
  12 * (octave + 1) + @letter + @accidental.semitones
}

const sharp_names: List<Text> = ["C", "C#", "D", "D#", "E", "F", "F#", "G", "G#", "A", "A#", "B"]
const flat_names: List<Text> = ["C", "Db", "D", "Eb", "E", "F", "Gb", "G", "Ab", "A", "Bb", "B"]

pub fn class_name(pitch: Int, uses_flats: Bool) -> Text {
  if uses_flats { flat_names[pitch.floor_mod(12)] } else { sharp_names[pitch.floor_mod(12)] }
}

// Middle C, which is 60, is C4.
pub fn full_name(pitch: Int, uses_flats: Bool) -> Text {
  "{class_name(pitch, uses_flats)}{pitch.floor_div(12) - 1}"
}

expect full_name(60, false) == "C4"
expect full_name(40, false) == "E2"
expect full_name(70, false) == "A#4"
expect full_name(70, true) == "Bb4"

test "every name reads back as its pitch" {
  pitch = each(12..132)
  chars = full_name(pitch, each(true, false)).char_list()
  (name, size) = read_name(chars) else panic("it's a name")
  octave = chars[size].to_digit(10) else panic("an octave follows")
  expect NoteName { ..name, octave }.pitch() == pitch
}
