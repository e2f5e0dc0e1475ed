// Writes the layout again, with one more speaker at the suggested spot.
import csv
import ./layout { Layout, Speaker }
import ./sphere { Place }

// Metres, as they're written in the new row.
type Length = Decimal(9)

pub fn to_csv(room: Layout, place: Place) -> Text {
  require room.speakers.any(speaker => not speaker.is_muted)

  claim result.starts_with(room.text)

  var text = room.text
  if not text.ends_with("\n") { text.add(room.style.line_ending.text()) }
  row = room.style.columns.map(column => cell(column, room, place))
  csv.add_exact_row(edit text, row, room.style.separator, room.style.line_ending)
  text
}

fn cell(column: Str, room: Layout, place: Place) -> Text {
  distance = extra_distance(room.speakers)
  position = place.direction() * distance
  match column {
    "name" => free_name(room.speakers)
    "azimuth" => "{place.azimuth}"
    "elevation" => "{place.elevation}"
    "distance" => length_text(distance, room.style)
    "x" => length_text(position.x, room.style)
    "y" => length_text(position.y, room.style)
    "z" => length_text(position.z, room.style)
    "muted" => "no"
    "note" => ""
    else => panic("a layout with any other column is refused")
  }
}

// The new speaker is as far away as the farthest that plays, by its unrounded distance. That can be
// just out of range, and only have been accepted by rounding. The new row is rounded differently,
// so it takes the limit instead.
fn extra_distance(speakers: [Speaker]) -> F64 {
  playing = speakers.filter(speaker => not speaker.is_muted)
  metres = playing.map(speaker => speaker.unrounded_distance).max() else panic("a speaker plays")
  metres.clamp(F64(layout.min_distance), F64(layout.max_distance))
}

fn free_name(speakers: [Speaker]) -> Text {
  claim every speaker in speakers { speaker.name != result }

  taken = Set.of(speakers.map(speaker => speaker.name))
  var name = "extra", number = 1
  while taken.has(name) {
    number += 1
    name = "extra {number}"
  }

  name
}

fn length_text(metres: F64, style: layout.Style) -> Text {
  rounded = Length.from_float(metres, :half_even) else panic("no speaker is beyond 10 km")
  digits = rounded.text().without_trailing_zeros()
  if style.has_decimal_comma { digits.replace(".", ",") } else { digits }
}
