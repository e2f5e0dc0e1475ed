// Reads a layout: a CSV file with a row for each loudspeaker.
import csv
import unicode
import vectors { vec3 }
import ./sheet { Invalid, Row, Sheet }
import ./sphere { Direction }

// How far a speaker is from the listener, in metres. One that's closer than a centimetre has no
// direction to speak of, and the upper bound keeps the arithmetic of delays exact.
pub type Distance = Metres where min_distance <= it <= max_distance
pub type Metres = Decimal(6)
pub const min_distance: Metres = 0.01
pub const max_distance: Metres = 10_000

pub data Speaker {
  name: Text,
  direction: Direction,
  distance: Distance,       // in whole micrometres, for the delay and the gains
  unrounded_distance: F64,  // as it was read, only for the new row in with-spot.csv
  is_muted: Bool,
}

// The speakers are in the file's order.
pub data Layout { text: Text, style: Style, speakers: List<Speaker> }

// How a layout is written, so that a row can be added to match.
pub data Style {
  separator: csv.Separator,
  line_ending: csv.LineEnding,  // the header's
  columns: List<Text>,          // in the file's order, and in lower case
  coordinates: Coordinates,
  has_decimal_comma: Bool,  // in any speaker's position
}

// The two ways to give a position.
pub table Coordinates | columns: [Str; 3] {
  cartesian           | ["x", "y", "z"]
  polar               | ["azimuth", "elevation", "distance"]
}

// The directions of the speakers that play. A mix is made from these alone.
pub fn playing(speakers: [Speaker]) -> List<Direction> {
  claim are_playing(result, speakers)

  var directions = List<Direction>()
  for speaker in speakers {
    if not speaker.is_muted { directions.push(speaker.direction) }
  }

  directions
}

// Whether `directions` are those of the speakers that play, in the same order, and no others.
pub spec fn are_playing(directions: [Direction], speakers: [Speaker]) -> Bool {
  directions.size == speakers.count(speaker => not speaker.is_muted)
    and every at, speaker in speakers {
      speaker.is_muted
        or (directions.get(playing_before(speakers, at)) is some(direction)
          and identical(direction, speaker.direction))
    }
}

pub spec fn playing_before(speakers: [Speaker], at: Int) -> Int {
  require 0 <= at <= speakers.size

  speakers[..at].count(speaker => not speaker.is_muted)
}

// At least one of the speakers isn't muted.
pub fn parse(text: Str) -> Layout {
  claim if succeeds { result.speakers.any(speaker => not speaker.is_muted) }
  claim if succeeds { result.text == text }

  (style, speakers) = read_sheet(text) catch csv.ParseError(e) {
    fail Invalid { message: "line {e.line}: {e.kind.message()}" }
  }

  if speakers.is_empty() { fail Invalid { message: "there are no speakers" } }
  if not speakers.any(speaker => not speaker.is_muted) {
    fail Invalid { message: "every speaker is muted" }
  }

  Layout { text, style, speakers }
}

fn read_sheet(text: Str) -> (Style, List<Speaker>) {
  written = Sheet(text)
  coordinates = coordinates_of(written.columns)
  speakers = speakers_of(written, coordinates)
  (style_of(written, coordinates), speakers)
}

fn speakers_of(written: Sheet, coordinates: Coordinates) -> List<Speaker> {
  var speakers = List<Speaker>(), names = Set<Text>()
  written.each_row(row => {
    speaker = speaker_of(row, coordinates)
    if not names.add(unicode.nfc(speaker.name)) {
      fail row.invalid("another speaker is named {speaker.name}")
    }

    speakers.push(speaker)
  })

  speakers
}

fn style_of(written: Sheet, coordinates: Coordinates) -> Style {
  var has_decimal_comma = false
  if written.allows_decimal_comma() {
    written.each_row(row => {
      if coordinates.columns.any(column => row.cell(column).has(',')) { has_decimal_comma = true }
    })
  }

  Style {
    separator: written.separator,
    line_ending: written.line_ending,
    columns: written.columns,
    coordinates,
    has_decimal_comma,
  }
}

// An unknown column is refused, or a heading such as "mute" would leave a muted speaker playing.
fn coordinates_of(header: [Text]) -> Coordinates {
  for coordinates in Coordinates.all {
    if not header.has("name") or not coordinates.columns.all(column => header.has(column)) {
      continue
    }

    for column in header {
      if column is not "name" | "muted" | "note" and not coordinates.columns.has(column) {
        fail Invalid { message: "the header has an unexpected column, \"{column}\"" }
      }
    }

    return coordinates
  }

  fail Invalid { message: "the header needs name,x,y,z or name,azimuth,elevation,distance" }
}

fn speaker_of(row: Row, coordinates: Coordinates) -> Speaker {
  name = row.cell("name")
  if name.is_empty() { fail row.invalid("the speaker has no name") }
  (direction, unrounded_distance) = match coordinates {
    :cartesian => cartesian_position(row)
    :polar => polar_position(row)
  }

  distance = distance_of(row, unrounded_distance)
  is_muted =
    mute_setting(row.cell("muted").lower_ascii()) else fail row.invalid("muted must be yes or no")
  Speaker { name, direction, distance, unrounded_distance, is_muted }
}

table mute_setting(word: Str) -> Bool? {
  "yes" or "true" or "1"       => true
  "no" or "false" or "0" or "" => false
  else                         => none
}

fn cartesian_position(row: Row) -> (Direction, F64) {
  position = vec3(row.number("x"), row.number("y"), row.number("z"))
  (position / position.length(), position.length())
}

fn polar_position(row: Row) -> (Direction, F64) {
  (azimuth, elevation) = (row.number("azimuth"), row.number("elevation"))
  if azimuth.abs() > 360.0 { fail row.invalid("azimuth must be from -360 to 360") }
  if elevation.abs() > 90.0 { fail row.invalid("elevation must be from -90 to 90") }
  (sphere.direction(azimuth, elevation), row.number("distance"))
}

fn distance_of(row: Row, metres: F64) -> Distance {
  if Metres.from_float(metres, :half_even) is some(rounded)
      and Distance.of(rounded) is some(valid) {
    return valid
  }

  (least, most) = (F64(min_distance), F64(max_distance))
  fail row.invalid("the speaker must be from {least} to {most} metres from the listener")
}
