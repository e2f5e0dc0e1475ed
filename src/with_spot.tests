import random
import ./sphere

fn at(azimuth: Int, elevation: Int) -> Place {
  Place.nearest(sphere.direction(F64(azimuth), F64(elevation)))
}

// What follows the layout's own text.
fn added(text: Str, azimuth: Int, elevation: Int) -> Text {
  written = to_csv(layout.parse(text), at(azimuth, elevation))
  copy (written.strip_prefix(text) else panic("the layout's text comes first"))
}

const polar = "name,azimuth,elevation,distance"

test added {
  "{polar},muted,note\na,0,0,4.50,,bar\n", -72, 0        => "extra,-72,0,4.5,no,\n"
  "{polar}\na,0,0,2\nb,9,0,100\n\n", 180, -23            => "extra,180,-23,100\n"
  "{polar},muted\na,0,0,9,yes\nb,0,0,2,no\n", 5, 6       => "extra,5,6,2,no\n"
  "{polar}\na,0,0,3.14159265359\n", 5, 6                 => "extra,5,6,3.141592654\n"
  "{polar}\na,0,0,2", 5, 6                               => "\nextra,5,6,2\n"
  "{polar}\r\na,0,0,2", 5, 6                             => "\r\nextra,5,6,2\r\n"
  "{polar}\r\na,0,0,2\n", 5, 6                           => "extra,5,6,2\r\n"
  "{polar}\na,0,0,2\r\n", 5, 6                           => "extra,5,6,2\n"
  "name;azimuth;elevation;distance\na;0,5;0;2.5\n", 5, 6 => "extra;5;6;2,5\n"
  "name,x,y,z\na,3,0,4\n", 30, 0                         => "extra,4.330127019,2.5,0\n"
  "name,x,y,z\na,3,0,4\n", -135, -60                     => "extra,-1.767766953,-1.767766953,-4.330127019\n"
  "name,x,y,z\na,2,1,0\n", 0, 0                          => "extra,2.236067977,0,0\n"
  "name,x,y,z\na,3,0,4\n", 180, 0                        => "extra,-5,0,0\n"
  "name,x,y,z\na,3,0,4\n", -90, 0                        => "extra,0,-5,0\n"
  "name,x,y,z\na,3,0,4\n", 0, -90                        => "extra,0,0,-5\n"
  "name;x;y;z\na,b;3;0;4\n", 30, 0                       => "extra;4.330127019;2.5;0\n"
  "Note\tZ\tY\tX\tName\n\t4,0\t0\t3\ta\n", 30, 0         => "\t0\t2,5\t4,330127019\textra\n"
}

test "the name is the first that no speaker has, muted or not" {
  (names, expected) = each(
    ("Extra,extra 2,extras", "extra"),
    ("extra", "extra 2"),
    ("\" extra\u{a0}\",extra 02,extra2", "extra 2"),
    ("extra 4,extra 2,extra", "extra 3"),
    ("extra 3,extra 2,extra", "extra 4"),
  )

  muted = each("yes", "no")
  rows = names.split(',').map(name => "{name},1,0,0,{muted}\n").join("")
  expect added("name,x,y,z,muted\na,1,0,0,no\n{rows}", 0, 0) == "{expected},1,0,0,no\n"
}

fn pick(edit rng: random.Rng, choices: [Str]) -> Text { choices[rng.below(choices.size)] }

// A layout that's written in any of the ways that are accepted. Its cells hold the other
// separators, which mustn't be taken for its own.
fn drawn_layout(edit rng: random.Rng) -> Text {
  (separator, is_polar) = (pick(edit rng, [",", ";", "\t", "|"]), rng.below(2) == 0)
  var columns: List<Str> = ["name"]
  columns.extend(if is_polar { ["azimuth", "elevation", "distance"] } else { ["x", "y", "z"] })
  for optional in ["muted", "note"] {
    if rng.below(2) == 0 { columns.push(optional) }
  }

  rng.shuffle(edit columns)

  var lines: List<Text> = [columns.map(column => " {column.upper_ascii()}").join(separator)]
  for row in 0..1 + rng.below(1 + rng.below(25)) {
    mark = if separator == "," { "." } else { pick(edit rng, [".", ","]) }
    cells = columns.map(column => {
      text = drawn_cell(edit rng, column, row, mark)
      padding = pick(edit rng, ["", "", " ", "\u{a0}", "\t"]).replace(separator, "")
      is_quoted = text.contains(separator) or rng.below(8) == 0
      if is_quoted { "{padding}\"{text}\"{padding}" } else { "{padding}{text}" }
    })

    lines.push(cells.join(separator))
    if rng.below(4) == 0 {
      lines.push(pick(edit rng, ["", separator.repeat(columns.size - 1)]))
    }
  }

  var text = pick(edit rng, ["", "\u{feff}"]) + pick(edit rng, ["", "\n", "\r\n"]) + lines[0]
  for line in lines[1..] { text.add(pick(edit rng, ["\n", "\r\n"]) + line) }
  text + pick(edit rng, ["", "\n", "\r\n"])
}

fn drawn_cell(edit rng: random.Rng, column: Str, row: Int, mark: Str) -> Text {
  match column {
    "name" if row == 0 => pick(edit rng, ["extra", "a"])
    "name" => pick(edit rng, ["extra ", "a,b;c\td|"]) + "{row + 1}"
    "muted" => if row == 0 { "" } else { pick(edit rng, ["yes", "no"]) }
    "note" => pick(edit rng, ["", "a, b, c, d, e, f, g", "a;b;c", "a\tb", "a|b"])
    "distance" | "x" => pick(edit rng, ["0.01", "2", "3.1415926535", "9999"]).replace(".", mark)
    else => (rng.float() * 180.0 - 90.0).to_fixed(rng.below(4)).replace(".", mark)
  }
}

test "any layout reads back with all its speakers, and then one at the spot" (seed: u32) {
  var rng = random.new(seed)
  for _ in 0..20 {
    room = layout.parse(drawn_layout(edit rng))
    place = at(rng.below(360), rng.below(181) - 90)
    written = to_csv(room, place)
    expect written.starts_with(room.text)

    again = layout.parse(written)
    expect again.style == room.style
    var speakers = again.speakers
    extra = speakers.pop() else panic("there's a speaker")
    expect speakers == room.speakers
    expect not extra.is_muted
    beyond = speakers
      .filter(speaker => not speaker.is_muted)
      .map(speaker => speaker.unrounded_distance - extra.unrounded_distance)
    expect beyond.all(metres => metres < 1e-9) and beyond.any(metres => metres > -1e-9)
    expect match room.style.coordinates {
      :polar => extra.direction == place.direction()
      :cartesian => (extra.direction - place.direction()).length() < 1e-7
    }
  }
}

test "rounding x, y and z takes no spot out of range, or off ear height" {
  (given, limit) = each(
    ("0.00999999951", layout.Metres.units(10_000)),
    ("10000.0000004999", layout.Metres.units(10_000_000_000)),
  )
  room = layout.parse("name,x,y,z\na,{given},0,0")
  for azimuth in -179..=180 {
    for elevation in -90..=90 by 15 {
      extra = layout.parse(to_csv(room, at(azimuth, elevation))).speakers[1]
      expect extra.distance == limit and (extra.direction.z == 0.0) == (elevation == 0)
    }
  }
}
