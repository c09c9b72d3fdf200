// Reads a whole file into bars of music, and the text around them.
import ./bars { Grid }
import ./chords { Chord }
import ./rhythm { Rhythm }
import ./setup { Setup }
import ./source { Warning }
import ./staves
import ./tuning { Tuning }

pub data Bar { grid: Grid, tuning: Tuning, setup: Setup, chords: List<Chord>, rhythm: Rhythm }

pub data Song { bars: List<Bar>, warnings: List<Warning> }

pub fn read(bytes: [u8], defaults: Setup) -> Song {
  var all = List<Bar>(), warnings = List<Warning>()
  for block in staves.find(source.read_lines(bytes), defaults, edit warnings) {
    :stave(stave) = block else continue
    for grid in bars.cut(stave, edit warnings) {
      found = chords.read(grid, edit warnings)
      timed = rhythm.estimate(found, grid.width(), stave.setup.meter)
      all.push(Bar { grid, tuning: stave.tuning, setup: stave.setup, chords: found, rhythm: timed })
    }
  }

  warnings.sort_by_int(warning => warning.line)
  Song { bars: all, warnings }
}
