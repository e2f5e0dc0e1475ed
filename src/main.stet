// gains LAYOUT --out FOLDER
//
// The command line and the files. The other modules only compute.
import cli
import csv
import io
import system { Setting }
import ./decoder
import ./delays
import ./fit
import ./harmonics
import ./layout { Layout }
import ./map
import ./report
import ./scopes { Scope }
import ./spot
import ./survey { Survey }
import ./with_spot

// Works out how to feed an ambisonic piece to an irregular set of loudspeakers.
//
// LAYOUT is a CSV file with the columns name,x,y,z or name,azimuth,elevation,distance, and
// optionally muted and note. Positions are in metres and degrees from the listener's head: x is to
// the front, y and azimuth 90 are to the left, and z and elevation 90 are up. Sounds from all
// around count, unless --lowest or --horizon is given.
data Options {
  layout: cli.File,
  out: cli.File,                                 // for decoder.csv, map.svg and with-spot.csv
  order: harmonics.Order = 3,                    // the order of the piece
  normalization: decoder.Normalization = :sn3d,  // the weights of the piece's channels
  sample_rate: delays.SampleRate = 48_000,       // for the delays
  speed_of_sound: delays.SpeedOfSound = 343,     // in metres per second
  lowest: scopes.Lowest?,                        // ignore the directions below this elevation
  horizon: Bool,                                 // design and judge for sounds at elevation 0
}

Options is cli.Cli {
  layout as "LAYOUT"
  out as "-o --out FOLDER"
  normalization as "--normalization"
  sample_rate as "--sample-rate HZ"
  lowest as "--lowest DEGREES"
}

fn read_options() -> Options {
  claim if succeeds { not (result.horizon and result.lowest is not none) }

  conflict = cli.invalid("gains", "--horizon and --lowest can't be used together")
  options = cli.read<Options>("gains") catch e {
    // Mending a wrong value of --lowest wouldn't help here.
    if "{e.name}" == "--lowest" and Env.args().any(arg => arg == "--horizon") { fail conflict }
    fail e
  }

  if options.horizon and options.lowest is not none { fail conflict }
  options
}

fn Options.scope(self) -> Scope {
  if @horizon { :horizon } else { :above(@lowest else -90) }
}

// Files are only changed in the ways that the claims on `run` cover.
claim never uses files except [files.read, io.make_folders, io.lock, io.remove, io.save]
claim never uses io.save except [run]
claim never uses io.remove except [run]

data Failure { exit_code: u8, message: Text }

const invalid_layout: u8 = 1
const cannot_start: u8 = 2
const cannot_write: u8 = 3

fn read_layout(path: Path) -> Layout {
  claim if succeeds { io.read_text(path, _) returned result.text }

  text = io.read_text(path) catch e {
    fail Failure { exit_code: cannot_start, message: e.unquoted() }
  }

  layout.parse(text) catch e {
    fail Failure { exit_code: invalid_layout, message: "{path}: {e.message}" }
  }
}

// What a run writes and prints.
data Results { decoder_csv: Text, map_svg: Text, with_spot_csv: Text, report: List<Text> }

fn design(room: Layout, options: Options) -> Results {
  require room.speakers.any(speaker => not speaker.is_muted)

  spec count = room.speakers.count(speaker => not speaker.is_muted)
  spec wanted = if options.horizon { Scope.horizon } else { Scope.above(options.lowest else -90) }
  spec used = wanted.usable_order(options.order, count)
  spec rows = csv.table_of(result.decoder_csv, ',')

  // decoder.csv has a row for each speaker, and a column for each channel of the usable order.
  claim rows.size == 1 + room.speakers.size
  claim every row in rows { row.size == 2 + (used + 1) * (used + 1) }

  // The report names that order, and says that it was lowered just if there are too few speakers.
  spec needed = if options.horizon {
    2 * options.order + 1
  } else {
    (options.order + 1) * (options.order + 1)
  }

  claim if count >= needed {
    result.report[1] == "Order: {options.order}"
  } else {
    result.report[1].starts_with("Order: lowered from {options.order} to {used},")
  }

  // A muted speaker's row has nothing but zeros.
  claim every at, speaker in room.speakers {
    rows[1 + at][0] == speaker.name
      and if speaker.is_muted {
        every cell in rows[1 + at][1..] { cell == "0" }
      }
  }

  // The rows are the feeds of these speakers, with the options that were given, and the mix is
  // worked out from nothing but the directions of those that play.
  claim any decoder.feeds(fed, mix, timing, normalization) returned feeds {
    identical(fed, room.speakers)
      and identical(mix, fit.best_mix(layout.playing(room.speakers), used, wanted))
      and timing.sample_rate == options.sample_rate
      and timing.speed_of_sound == options.speed_of_sound
      and normalization == options.normalization
      and decoder.reads_as(result.decoder_csv, feeds, (used + 1) * (used + 1))
  }

  // The report names the spot that's suggested for the speakers that play, with these options, and
  // with-spot.csv is written for that same spot.
  claim any spot.suggest(others, requested, sounds) returned suggested {
    identical(others, layout.playing(room.speakers))
      and requested == options.order
      and sounds == wanted
      and result.report.has(report.spot_line(suggested.place))
      and result.with_spot_csv == with_spot.to_csv(room, suggested.place)
  }

  claim result.with_spot_csv.starts_with(room.text)

  speakers = room.speakers
  (playing, scope) = (layout.playing(speakers), options.scope())
  order = scope.usable_order(options.order, playing.size)
  mix = fit.best_mix(playing, order, scope)
  timing = delays.Timing {
    sample_rate: options.sample_rate,
    speed_of_sound: options.speed_of_sound,
  }

  feeds = decoder.feeds(speakers, mix, timing, options.normalization)
  suggestion = spot.suggest(playing, options.order, scope)
  heading = [report.speakers_line(speakers), report.order_line(options.order, order, scope)]
  captions = heading[..] + [report.spot_line(suggestion.place)]
  measured = Survey(mix, scope)
  advice = report.suggestion_lines(suggestion, mix, measured, scope)
  Results {
    decoder_csv: decoder.to_csv(feeds, harmonics.channel_count(order)),
    map_svg: map.draw(mix, speakers, suggestion.place.direction(), scope, captions),
    with_spot_csv: with_spot.to_csv(room, suggestion.place),
    report: heading
      + report.horizon_hint(playing, options.order, order)
      + report.quality_lines(mix, measured, scope)
      + advice,
  }
}

fn decoder_in(folder: Setting) -> Path { "{folder}/decoder.csv" }

fn map_in(folder: Setting) -> Path { "{folder}/map.svg" }

fn with_spot_in(folder: Setting) -> Path { "{folder}/with-spot.csv" }

// `folder` is as it was typed. As a Path, one that ends in /. couldn't take the lock's slash.
fn save(results: Results, folder: Setting, layout_path: Path) {
  claim if succeeds {
    any io.save(path, saved, _) returned _ {
      path == decoder_in(folder) and saved == results.decoder_csv
    }
  }

  claim if succeeds {
    any io.save(path, saved, _) returned _ { path == map_in(folder) and saved == results.map_svg }
  }

  claim if succeeds {
    any io.save(path, saved, _) returned _ {
      path == with_spot_in(folder) and saved == results.with_spot_csv
    }
  }

  (decoder_path, map_path) = (decoder_in(folder), map_in(folder))
  with_spot_path = with_spot_in(folder)
  io.make_folders("{folder}")

  // The lock comes first, as the layout may be a with-spot.csv that another run is replacing.
  _lock = io.lock("{folder}/")
  if io.is_same_file(layout_path, decoder_path)
      or io.is_same_file(layout_path, map_path)
      or io.is_same_file(layout_path, with_spot_path) {
    fail Failure { exit_code: cannot_start, message: "the results would overwrite the layout" }
  }

  // The old with-spot.csv and map.svg go first. Then however a run ends, and whatever runs beside
  // it, they're never left beside another run's decoder.csv.
  io.remove(with_spot_path)
  io.remove(map_path)
  io.save(decoder_path, results.decoder_csv)

  // A link to a missing file only shows where it leads once it's been saved through.
  refuse_linked_decoder(decoder_path, map_path, "map.svg")
  refuse_linked_decoder(decoder_path, with_spot_path, "with-spot.csv")

  io.save(map_path, results.map_svg)
  io.save(with_spot_path, results.with_spot_csv)
}

fn refuse_linked_decoder(decoder_path: Path, other_path: Path, other_name: Str) {
  if io.is_same_file(decoder_path, other_path) {
    fail Failure { exit_code: cannot_write, message: "decoder.csv is a link to {other_name}" }
  }
}

fn run(options: Options) {
  // Nothing is replaced or removed unless the layout was accepted, and is some other file.
  claim before io.save(path, _, _) { is_safe_to_change(path, options.layout.path()) }
  claim before io.remove(path, _) { is_safe_to_change(path, options.layout.path()) }

  // What's saved and printed is one design, of the layout that was named.
  claim if succeeds {
    any design(room, given) returned results {
      identical(given, options)
        and (any read_layout(path) returned read {
          path == options.layout.path() and identical(read, room)
        })
        and (any save(saved, folder, _) returned _ {
          saved == results and folder == options.out.setting()
        })
        and Console.print.calls.map(call => call.args.t) == results.report
    }
  }

  accepted = read_layout(options.layout.path())
  results = design(accepted, options)
  save(results, options.out.setting(), options.layout.path()) catch io.Error(e) {
    fail Failure { exit_code: cannot_write, message: e.unquoted() }
  }

  for line in results.report { Console.print(line) }
  prove Console.print.calls.map(call => call.args.t) == results.report
}

spec fn is_safe_to_change(path: Path, layout_path: Path) -> Bool {
  layout.parse returned _ and io.is_same_file(layout_path, path) returned false
}

fn main() -> u8 {
  options = read_options() catch e { return cli.report(e) }
  run(options) catch failure {
    return io.report(failure.exit_code, "gains: {system.unquoted_line(failure.message)}")
  }

  0
}
