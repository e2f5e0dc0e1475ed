// The two things that tests do with a printed report: compare all of it, or read its figures by
// name. Neither uses any of the code that wrote it.
import server/scenarios { CommandResult, run_command }

// A run that prints exactly these lines.
pub fn success(lines: [Str]) -> CommandResult {
  CommandResult { exit_code: 0, stdout: "{lines.join("\n")}\n" }
}

// The run of a stereo pair at azimuths 30° and -30°, with no options.
pub fn stereo_report(muted: Int) -> CommandResult {
  success([
    "Speakers: 2 playing, {muted} muted",
    "Order: lowered from 3 to 0, as there are too few speakers. Order 1 needs 4.",
    "All around:",
    "  Direction: off by 90.0° on average, 180.0° at worst",
    "  Focus: spread over 30.0° on average, 30.0° at worst (order 0's ideal is 90.0°)",
    "  Loudness: within 0.00 dB",
    "  Coverage: under 1% good, 2% fair, 97% poor",
    "  Weak at azimuth 180°, elevation 0°: off by 180.0°, spread over 30.0°",
    "Best spot for one more speaker: azimuth 180°, elevation 0°",
    "With it:",
    "  Direction: off by 90.0° on average, 180.0° at worst",
    "  Focus: spread over 75.9° on average, 75.9° at worst (order 0's ideal is 90.0°)",
    "  Loudness: within 0.00 dB",
    "  Coverage: under 1% good, 2% fair, 97% poor",
  ])
}

// In degrees.
pub data Angles { mean: F64, worst: F64 }

// "Under 1%" reads as 1, and "over 99%" as 99.
pub data Percents { good: F64, fair: F64, poor: F64 }

// The four lines that say how well a room does.
pub data Figures {
  lines: List<Text>,
  direction: Angles,
  spread: Angles,
  order: F64,
  ideal_spread: F64,
  loudness: F64,
  loudness_at_any_height: F64?,
  coverage_line: Text,
  percents: Percents,
}

pub data WeakPlace { azimuth: F64, elevation: F64, direction: F64, spread: F64 }

pub data Spot { line: Text, azimuth: F64, elevation: F64 }

// The parts are in the order they're printed in. `promised` are the figures after "With it".
pub data Report {
  speakers_line: Text,
  order_line: Text,
  horizon_hint: Text?,
  heading: Text,
  figures: Figures,
  weak_places: List<WeakPlace>,
  spot: Spot,
  lowest_hint: Text?,
  promised: Figures,
  strictness_hint: Text?,
}

// Runs a command that has to succeed, and to print a whole report and nothing else.
pub fn report_of(arguments: Str) -> Report {
  result = run_command(arguments.trim())
  expect result.exit_code == 0 and result.stderr == ""

  var unread = Unread { lines: result.stdout.lines().map(line => "{line}") }
  (speakers_line, order_line) = (unread.line("Speakers: "), unread.line("Order: "))
  horizon_hint = unread.optional_line("  The speakers are all near ear height.")
  (heading, figures) = (unread.line(""), unread.figures())
  (weak_places, spot) = (unread.weak_places(), unread.spot())
  lowest_hint = unread.optional_line("  That's below all the others.")
  _ = unread.line("With it")
  (promised, strictness_hint) = (unread.figures(), unread.optional_line("  Order "))
  expect unread.lines.is_empty()

  Report {
    speakers_line,
    order_line,
    horizon_hint,
    heading,
    figures,
    weak_places,
    spot,
    lowest_hint,
    promised,
    strictness_hint,
  }
}

type Unread { lines: List<Text> }

// Takes the next line, if it starts like this.
fn Unread.optional_line(edit self, start: Str) -> Text? {
  if @lines.first()?.starts_with(start) == true { @lines.remove(0) } else { none }
}

fn Unread.line(edit self, start: Str) -> Text {
  @optional_line(start) else panic("the next line starts with \"{start}\"")
}

fn Unread.figures(edit self) -> Figures {
  (aim, focus) = (@line("  Direction: "), @line("  Focus: "))
  (loudness, coverage) = (@line("  Loudness: "), @line("  Coverage: "))
  [mean_error, worst_error] = numbers_in(aim) else panic("there's a mean and a worst")
  [mean_spread, worst_spread, order, ideal_spread] =
    numbers_in(focus) else panic("there's a mean, a worst, an order and its ideal")
  [good, fair, poor] = numbers_in(coverage) else panic("there are three shares")
  decibels = numbers_in(loudness)
  Figures {
    lines: [aim, focus, loudness, coverage],
    direction: Angles { mean: mean_error, worst: worst_error },
    spread: Angles { mean: mean_spread, worst: worst_spread },
    order,
    ideal_spread,
    loudness: decibels[0],
    loudness_at_any_height: decibels.get(1),
    coverage_line: coverage,
    percents: Percents { good, fair, poor },
  }
}

fn Unread.weak_places(edit self) -> List<WeakPlace> {
  var places = List<WeakPlace>()
  while @optional_line("  Weak at ") is some(line) {
    [azimuth, elevation, direction, spread] = numbers_in(line) else panic("it has two errors")
    places.push(WeakPlace { azimuth, elevation, direction, spread })
  }

  places
}

fn Unread.spot(edit self) -> Spot {
  line = @line("Best spot for one more speaker: ")
  [azimuth, elevation] = numbers_in(line) else panic("it's a direction")
  Spot { line, azimuth, elevation }
}

fn numbers_in(line: Str) -> List<F64> {
  line.words().filter_map(word => {
    word.trim_chars(ascii_set(",:)%")).trim_suffix("°").trim_suffix("'s").to_float()
  })
}
