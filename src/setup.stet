// The tuning, capo and time signature that hold at some place in a song.
import ./pitch { Fret }
import ./tuning { Tuning }

pub type BeatCount = Int where 1 <= it <= 99
pub type BeatUnit = Int where it is 1 | 2 | 4 | 8 | 16 | 32

// A time signature, such as 3/4.
pub data Meter { beats: BeatCount, unit: BeatUnit }

pub const common_time = Meter { beats: 4, unit: 4 }

pub fn Meter.text(self) -> Text { "{@beats}/{@unit}" }

pub fn parse_meter(text: Str) -> Meter? {
  (beats, unit) = try parse_fraction(text)
  Meter { beats: try BeatCount.of(beats), unit: try BeatUnit.of(unit) }
}

pub fn parse_fraction(text: Str) -> (Int, Int)? {
  (top, bottom) = text.cut('/')
  (try Int.of(try top.parse_digits(10)), try Int.of(try (try bottom).parse_digits(10)))
}

pub data Setup { tuning: Tuning? = none, capo: Fret = 0, meter: Meter = common_time }

pub type Declaration =
  | tuning(Tuning)
  | capo(Fret)
  | meter(Meter)
  | unclear(Text)    // What a line seems to be about, when it can't be taken as a declaration.
  | rivaled(Tuning)  // The line declares this tuning, but also names another, or retunes a string.

pub fn Setup.apply(edit self, declaration: Declaration) {
  match declaration {
    :tuning(declared) => @tuning = declared
    :capo(fret) => @capo = fret
    :meter(meter) => @meter = meter
    :unclear(_) | :rivaled(_) => {}
  }
}
