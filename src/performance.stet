// Plays a song through, giving each note its pitch and its place in time.
import ./bar { Bar }
import ./notes { Note }
import ./rhythm { Event }
import ./song { Song }

pub data Sound {
  note: Note,
  pitch: Int?,  // A MIDI note number. None for a muted string.
}

// A chord or a rest, as it's played.
pub data Step {
  bar: Size,
  pass: Int,     // 2 when the bar is being played for the second time.
  source: Size,  // The bar that has the notes, which is an earlier one for a % sign.
  onset: Int,    // In the bar's ticks.
  event: Event,
  sounds: List<Sound>,
}

// The only place where a pitch is worked out.
fn sounds_of(bar: Bar, played: [Note]) -> List<Sound> {
  claim result.size == played.size
  claim every at, sound in result {
    sound.note == played[at] and match sound.note.fret {
      some(fret) => sound.pitch is some(pitch)
        and pitch == bar.tuning.pitches[sound.note.string] + fret + bar.setup.capo
      none => sound.pitch is none
    }
  }

  played.map(note => {
    open = bar.tuning.pitches[note.string] + bar.setup.capo
    Sound { note, pitch: if note.fret is some(fret) { open + fret } else { none } }
  })
}

// Remembers what each string last played, so that slides can cross bar lines.
type Hand { last_notes: Map<Int, (Note, Int)> = Map(), chords_struck: Int = 0 }

fn Hand.strike(edit self, take chord: List<Note>, first_string: Int) -> List<Note> {
  for edit note in chord {
    string = first_string + note.string
    if @last_notes.get(string) is some((last, struck)) {
      note.follow_slide(last, is_consecutive: struck + 1 == @chords_struck)
    }

    @last_notes[string] = (note, @chords_struck)
  }

  @chords_struck += 1
  chord
}

pub fn each_step<E>(song: Song, visit: fn(Step) fails E) {
  var hand = Hand {}, passes = List.filled(song.bars.size, 0)
  song.form.each_bar(index => {
    passes[index] += 1
    source = song.bars[index].same_as else index
    bar = song.bars[source]
    var onset = 0
    for event in bar.rhythm.events {
      played = if event.chord is some(at) {
        hand.strike(bar.chords[at].notes, bar.tuning.first_string)
      } else {
        []
      }

      visit(Step {
        bar: index,
        pass: passes[index],
        source,
        onset,
        event,
        sounds: sounds_of(bar, played),
      })

      onset += event.ticks
    }
  })
}
