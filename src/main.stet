// gains LAYOUT
//
// The command line and the files. The other modules only compute.
import cli
import io
import system
import ./harmonics
import ./layout
import ./report

// Works out how to feed an ambisonic piece to an irregular set of loudspeakers.
//
// LAYOUT is a CSV file with the columns name,x,y,z or name,azimuth,elevation,distance, and
// optionally muted and note. Positions are in metres and degrees from the listener's head: x is to
// the front, y and azimuth 90 are to the left, and z and elevation 90 are up.
data Options {
  layout: cli.File,
  order: harmonics.Order = 3,  // the order of the piece
}

Options is cli.Cli { layout as "LAYOUT" }

data Failure { exit_code: u8, message: Text }

const invalid_layout: u8 = 1
const cannot_start: u8 = 2

fn read_layout(file: cli.File) -> List<layout.Speaker> {
  text = io.read_text(file.path()) catch e {
    fail Failure { exit_code: cannot_start, message: e.unquoted() }
  }

  layout.parse(text) catch e {
    fail Failure { exit_code: invalid_layout, message: "{file.text()}: {e.message}" }
  }
}

fn run(options: Options) {
  speakers = read_layout(options.layout)
  playing = speakers.count(speaker => not speaker.is_muted)
  order = harmonics.usable_order(options.order, playing)
  Console.print(report.speakers_line(speakers))
  Console.print(report.order_line(options.order, order))
}

fn main() -> u8 {
  options = cli.read<Options>("gains") catch e { return cli.report(e) }
  run(options) catch failure {
    return io.report(failure.exit_code, "gains: {system.unquoted_line(failure.message)}")
  }

  0
}
