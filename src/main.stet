// tabnotes [FILE]: reads guitar tablature, and prints a tidy copy of it and a list of its notes.
import cli
import io
import ./excerpt
import ./form { Extent }
import ./note_list
import ./page { PageWidth }
import ./pitch { Fret }
import ./setup { Setup }
import ./song_reader
import ./tidy
import ./tuning

// Reads guitar tablature, and prints a tidy copy of it and a list of its notes.
data Options {
  file: cli.FileOrDash?,  // the tab to read, or else standard input
  only: Output?,          // print just one of the two, or the song's form
  section: Text?,         // print just the first section with this name, such as "Verse 1"
  width: PageWidth = 80,  // the columns of the tidy copy's page
  tuning: Text?,          // such as "drop d" or DADGAD, until the file declares one
  capo: Fret = 0,         // the capo's fret, until the file declares one
  time: Text = "4/4",     // the time signature, until the file declares one
}

type Output = tidy | notes | form

Options is cli.Cli {
  file as "FILE", only as "--only", section as "--section NAME", width as "-w --width"
}

const program = "tabnotes"

fn defaults_from(options: Options) -> Setup {
  meter = setup.parse_meter(options.time)
    else fail cli.invalid(program, "--time must be a time signature, such as 3/4")
  name = options.tuning else return Setup { capo: options.capo, meter }
  named = tuning.parse(name)
    else fail cli.invalid(program, "--tuning must be a known name, or 4 to 8 notes such as DADGAD")
  Setup { tuning: named, capo: options.capo, meter }
}

fn main() -> u8 {
  // The teacher's files are only ever read.
  claim never uses files except [files.read]

  options = cli.read<Options>(program) catch e { return cli.report(e) }
  defaults = defaults_from(options) catch e { return cli.report(e) }
  input = io.reader_or_stdin(options.file?.path()).read_all() catch e {
    return io.report(2, "tabnotes: {e}")
  }

  var song = song_reader.read(input, defaults)
  for warning in song.warnings {
    io.print_error("tabnotes: line {warning.line}: {warning.message}")
  }

  var extent: Extent? = none
  if options.section is some(name) {
    extent = song.form.narrow(name) catch refusal {
      return io.report(2, "tabnotes: can't print {name}: {refusal.reason}")
    }
  }

  if song.bars.is_empty() { return io.report(1, "tabnotes: no tablature was found") }

  io.with_stdout(add => {
    if options.only is none | some(:tidy) {
      add(match extent {
        some(lines) => excerpt.write(song, lines, options.width)
        none => tidy.write(song, options.width)
      })
    }

    if options.only is none { add("\n") }
    if options.only is none | some(:notes) { note_list.write(song, add) }
    if options.only == :form { add(song.form.text()) }
  }) catch e {
    return io.report(3, "tabnotes: the output is incomplete: {e}")
  }

  0
}
