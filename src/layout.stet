// Reads a layout: a CSV file with a row for each loudspeaker.
import csv
import unicode
import vectors { vec3 }
import ./sphere { Direction }

// How far a speaker is from the listener, in metres. One that's closer than a centimetre has no
// direction to speak of, and the upper bound keeps the arithmetic of delays exact.
pub type Distance = Metres where 0.01 <= it <= 10_000
pub type Metres = Decimal(6)

pub data Speaker {
  name: Text,
  direction: Direction,
  distance: Distance,
  unrounded_distance: F64,
  is_muted: Bool,
}

// The speakers are in the file's order.
pub data Layout { text: Text, style: Style, speakers: List<Speaker> }

// How a layout is written, so that a row can be added to match.
pub data Style {
  separator: csv.Separator,
  line_ending: csv.LineEnding,  // the header's
  columns: List<Text>,          // in the file's order, and in lower case
  coordinates: Coordinates,
  has_decimal_comma: Bool,  // in any speaker's position
}

pub data Invalid { message: Text }

// The two ways to give a position.
pub table Coordinates | columns: [Str; 3] {
  cartesian           | ["x", "y", "z"]
  polar               | ["azimuth", "elevation", "distance"]
}

// The directions of the speakers that play. A mix is made from these alone.
pub fn playing(speakers: [Speaker]) -> List<Direction> {
  claim are_playing(result, speakers)

  var directions = List<Direction>()
  for speaker in speakers {
    if not speaker.is_muted { directions.push(speaker.direction) }
  }

  directions
}

// Whether `directions` are those of the speakers that play, in the same order, and no others.
pub spec fn are_playing(directions: [Direction], speakers: [Speaker]) -> Bool {
  directions.size == speakers.count(speaker => not speaker.is_muted)
    and every at, speaker in speakers {
      speaker.is_muted
        or (directions.get(playing_before(speakers, at)) is some(direction)
          and identical(direction, speaker.direction))
    }
}

pub spec fn playing_before(speakers: [Speaker], at: Int) -> Int {
  require 0 <= at <= speakers.size

  speakers[..at].count(speaker => not speaker.is_muted)
}

// At least one of the speakers isn't muted.
pub fn parse(text: Str) -> Layout {
  claim if succeeds { result.speakers.any(speaker => not speaker.is_muted) }
  claim if succeeds { result.text == text }

  (style, speakers) = read_rows(text.trim_prefix("\u{feff}")) catch csv.ParseError(e) {
    fail Invalid { message: "line {e.line}: {e.kind.message()}" }
  }

  if speakers.is_empty() { fail Invalid { message: "there are no speakers" } }
  if not speakers.any(speaker => not speaker.is_muted) {
    fail Invalid { message: "every speaker is muted" }
  }

  Layout { text, style, speakers }
}

fn read_rows(text: Str) -> (Style, List<Speaker>) {
  // Empty lines may come before the header, and needn't end as it does.
  header = text.split('\n').first_where(line => not is_empty(line)) else ""
  separator = separator_of(header)
  refuse_line_breaks(text, separator)
  bare = text.lines().map(line => unpadded(line, separator)).join("\n")
  var reader = csv.named_reader(bare, separator)
  reader.rename_columns(name => unicode.trim(name).lower_ascii())
  coordinates = coordinates_of(reader.names)

  var speakers = List<Speaker>(), names = Set<Text>(), has_decimal_comma = false
  while reader.next() {
    // A spreadsheet saves an empty row as a line of separators.
    if reader.row.all(cell => is_empty(cell)) { continue }
    row = Row { reader, allows_decimal_comma: separator != ',' }
    speaker = row.speaker(coordinates)
    if not names.add(unicode.nfc(speaker.name)) {
      fail row.invalid("another speaker is named {speaker.name}")
    }

    speakers.push(speaker)
    if coordinates.columns.any(column => row.cell(column).has(',')) { has_decimal_comma = true }
  }

  line_ending: csv.LineEnding = if header.ends_with("\r") { :crlf } else { :lf }
  (
    Style { separator, line_ending, columns: reader.names, coordinates, has_decimal_comma },
    speakers,
  )
}

fn is_empty(text: Str) -> Bool { unicode.trim(text).is_empty() }

// A tab is a space, unless it's the header's only separator.
fn separator_of(header: Str) -> csv.Separator {
  others: [csv.Separator; 3] = [',', ';', '|']
  commonest = others.max_by(other => cells_of(header, other).size) else panic("there are three")
  if cells_of(header, commonest).size > 1 { commonest } else { '\t' }
}

// The CSV reader would refuse a space outside a cell's quotes.
fn unpadded(line: Str, separator: csv.Separator) -> Text {
  cells_of(line, separator).map(cell => unicode.trim(cell)).join("{Char(separator)}")
}

// The cells as they're written, quotes and all. Misplaced quotes are left for the reader to refuse.
fn cells_of(line: Str, separator: csv.Separator) -> List<Str> {
  var cells = List<Str>(), start = 0, is_quoted = false
  for at, byte in line.bytes {
    if byte == '"' { is_quoted = not is_quoted }
    if byte != separator or is_quoted { continue }
    cells.push(line[start..at])
    start = at + 1
  }

  cells.push(line[start..])
  cells
}

// CSV lets a quoted cell run on, so two ditto marks would make one note of the rows between them.
// Each line is read by itself here, since a row that runs on may have any other mistake as well.
fn refuse_line_breaks(text: Str, separator: csv.Separator) {
  lines = text.lines()
  for at, line in lines {
    cause = if line.has('\r') {
      "a CR isn't followed by an LF"
    } else if at < lines.size - 1 and leaves_quote_open(line, separator) {
      "a quote isn't closed on this line"
    } else {
      continue
    }

    fail Invalid { message: "line {at + 1}: {cause}, and a cell can't hold a line break" }
  }
}

fn leaves_quote_open(line: Str, separator: csv.Separator) -> Bool {
  _ = csv.rows(unpadded(line, separator), separator) catch e { return e.kind is :unclosed_quote }
  false
}

// An unknown column is refused, or a heading such as "mute" would leave a muted speaker playing.
fn coordinates_of(header: [Text]) -> Coordinates {
  for coordinates in Coordinates.all {
    if not header.has("name") or not coordinates.columns.all(column => header.has(column)) {
      continue
    }

    for column in header {
      if column is not "name" | "muted" | "note" and not coordinates.columns.has(column) {
        fail Invalid { message: "the header has an unexpected column, \"{column}\"" }
      }
    }

    return coordinates
  }

  fail Invalid { message: "the header needs name,x,y,z or name,azimuth,elevation,distance" }
}

type Row { reader: read csv.Reader, allows_decimal_comma: Bool }

fn Row.speaker(self, coordinates: Coordinates) -> Speaker {
  name = @cell("name")
  if name.is_empty() { fail @invalid("the speaker has no name") }
  (direction, unrounded_distance) = match coordinates {
    :cartesian => @cartesian_position()
    :polar => @polar_position()
  }

  distance = @distance(unrounded_distance)
  is_muted =
    mute_setting(@cell("muted").lower_ascii()) else fail @invalid("muted must be yes or no")
  Speaker { name, direction, distance, unrounded_distance, is_muted }
}

table mute_setting(word: Str) -> Bool? {
  "yes" or "true" or "1"       => true
  "no" or "false" or "0" or "" => false
  else                         => none
}

fn Row.cartesian_position(self) -> (Direction, F64) {
  position = vec3(@number("x"), @number("y"), @number("z"))
  (position / position.length(), position.length())
}

fn Row.polar_position(self) -> (Direction, F64) {
  (azimuth, elevation) = (@number("azimuth"), @number("elevation"))
  if azimuth.abs() > 360.0 { fail @invalid("azimuth must be from -360 to 360") }
  if elevation.abs() > 90.0 { fail @invalid("elevation must be from -90 to 90") }
  (sphere.direction(azimuth, elevation), @number("distance"))
}

fn Row.distance(self, metres: F64) -> Distance {
  if Metres.from_float(metres, :half_even) is some(rounded)
      and Distance.of(rounded) is some(valid) {
    return valid
  }

  fail @invalid("the speaker must be from 0.01 to 10000 metres from the listener")
}

fn Row.number(self, column: Str) -> F64 {
  cell = @cell(column)
  parsed = if @allows_decimal_comma { cell.replace(",", ".").to_float() } else { cell.to_float() }
  if parsed is some(number) and number.is_finite() { return number }
  fail @invalid("{column} must be a number")
}

// An optional column that the file lacks reads as empty.
fn Row.cell(self, column: Str) -> Text { unicode.trim(@reader.get(column) else "") }

fn Row.invalid(self, reason: Str) -> Invalid {
  Invalid { message: "line {@reader.line}: {reason}" }
}
