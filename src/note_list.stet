// Writes a song as a table, with a row for each note or rest in the order that they're played.
import ./bar { Bar }
import ./performance { Sound, Step }
import ./pitch
import ./song { Song }

// The widths are fixed so that rows can be written as they come.
table Column | width: Int {
  bar        | 4
  pass       | 4
  beat       | 7
  chord      | 5
  string     | 6
  fret       | 4
  pitch      | 5
  midi       | 4
  length     | 6
  timing     | 8
  line       | 5
  technique  | 0
}

fn row(cells: [Text]) -> Text {
  var text = ""
  for at, cell in cells { text.add("{cell.pad_end(Column.all[at].width)} ") }
  "{text.trim_end()}\n"
}

pub fn write<E>(song: Song, add: fn([u8]) fails E) {
  var heading = "", chord_number = 0
  performance.each_step(song, step => {
    bar = song.bars[step.source]
    if step.onset == 0 and heading_for(bar) != heading {
      if not heading.is_empty() { add("\n") }
      heading = heading_for(bar)
      add(heading + row(Column.all.map(column => Text(column.name))))
    }

    place: List<Text> = ["{step.bar + 1}", "{step.pass}", bar.rhythm.beat_text(step.onset)]
    time: List<Text> = [
      bar.rhythm.length_text(step.event.ticks),
      if step.event.is_estimate { "estimate" } else { "written" },
    ]

    if step.sounds.is_empty() {
      silence = if step.event.is_tied { "held" } else { "rest" }
      add(row(place + ["-", "-", "-", silence, "-"] + time + ["{bar.grid.lines[0]}"]))
    } else {
      chord_number += 1
    }

    for sound in step.sounds {
      var techniques = sound.note.techniques.map(technique => technique.text())
      if step.event.is_tied { techniques.push("tied") }
      line = "{bar.grid.lines[sound.note.string]}"
      cells = copy place + ["{chord_number}"] + sound_cells(sound, bar) + copy time
      add(row(cells + [line, techniques.join(", ")]))
    }
  })
}

fn heading_for(bar: Bar) -> Text {
  "Tuning {bar.tuning.text()}, capo {bar.setup.capo}, time {bar.rhythm.meter.text()}\n"
}

fn sound_cells(sound: Sound, bar: Bar) -> List<Text> {
  string = "{bar.tuning.first_string + sound.note.string}"
  (some(fret), some(midi)) = (sound.note.fret, sound.pitch) else return [string, "x", "muted", "-"]
  [string, "{fret}", pitch.full_name(midi, bar.tuning.uses_flats), "{midi}"]
}
