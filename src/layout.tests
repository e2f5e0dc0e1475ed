import random

test "positions can be angles and a distance" {
  expect parse("name,azimuth,elevation,distance\nleft,90,0,2.5\n").speakers == [
    Speaker {
      name: "left",
      direction: vec3(0.0, 1.0, 0.0),
      distance: 2.5,
      unrounded_distance: 2.5,
      is_muted: false,
    },
  ]
}

test "angles needn't be whole degrees" {
  speaker = parse("name,azimuth,elevation,distance\na,-22.5,35.26,2").speakers[0]
  expect sphere.azimuth(speaker.direction).is_near(-22.5, 1e-9)
  expect sphere.elevation(speaker.direction).is_near(35.26, 1e-9)
}

test "positions can be coordinates, with the columns in any order" {
  expect parse("Z, Y, X, Name, Note\n4, 0, -3, truss, by the bar\n").speakers == [
    Speaker {
      name: "truss",
      direction: vec3(-0.6, 0.0, 0.8),
      distance: 5,
      unrounded_distance: 5.0,
      is_muted: false,
    },
  ]
}

test "a German spreadsheet's file is read" {
  expect parse("\u{feff}name;x;y;z\r\nBühne;2,5;0;0\r\n;;;\r\n").speakers == [
    Speaker {
      name: "Bühne",
      direction: vec3(1.0, 0.0, 0.0),
      distance: 2.5,
      unrounded_distance: 2.5,
      is_muted: false,
    },
  ]
}

test "a layout keeps its text, and how it's written" {
  text = "\u{feff}Note; Z;Y;X;Name\r\n;0;0;2,5;Bühne"
  expect parse(text).text == text
  expect parse(text).style == Style {
    separator: ';',
    line_ending: :crlf,
    columns: ["note", "z", "y", "x", "name"],
    coordinates: :cartesian,
    has_decimal_comma: true,
  }
}

test "the line ending is the header's, whatever comes before and after it" {
  (mark, before, after) =
    (each("", "\u{feff}"), each("", "\n", "\r\n\n\r\n"), each("", "\n", "\r\n"))
  ending = each(csv.LineEnding.lf, csv.LineEnding.crlf)
  expect parse("{mark}{before}name,x,y,z{ending.text()}a,1,0,0{after}").style.line_ending == ending
}

test "a decimal comma counts in any position, and nowhere else" {
  (row, expected) = each(
    ("b;1,0;0;0;no;", true),
    ("b;1;\"0,5\";0;no;", true),
    ("b;1;0;0,5;yes;", true),
    ("1,5;1;0;0;no;2,5", false),
  )

  text = "name;x;y;z;muted;note\na;1.5;0;0;no;\n{row}\nc;0;1.5;0;no;"
  expect parse(text).style.has_decimal_comma == expected
}

test "each way to mute a speaker" {
  (word, is_muted) = each(
    ("yes", true),
    ("TRUE", true),
    (" 1", true),
    ("No", false),
    ("false", false),
    ("0", false),
    ("", false),
  )

  speakers = parse("name,x,y,z,muted\na,1,0,0,{word}\nb,0,1,0,no\n").speakers
  expect speakers.map(speaker => speaker.is_muted) == [is_muted, false]
}

// A row of a layout, with its position in quarters of a metre.
data Entry { x: i8, y: i8, z: i8, is_muted: Bool }

fn quarters(count: i8) -> F64 { F64(count) / 4.0 }

test "any layout reads as it was written, with any separator and order of columns" (
  entries: List<Entry>,
  seed: u32,
) {
  var rng = random.new(seed), columns: List<Int> = [0, 1, 2, 3, 4, 5]
  rng.shuffle(edit columns)
  (separator, decimal_mark) = each((",", "."), (";", ","), (";", "."), ("\t", ","))

  var rows: List<List<Text>> = [["name", "x", "y", "z", "muted", "note"]]
  for at, entry in entries {
    position =
      [entry.x, entry.y, entry.z].map(count => "{quarters(count)}".replace(".", decimal_mark))
    rows.push([
      "\"a, b; {at}\"",
      position[0],
      position[1],
      position[2],
      if entry.is_muted { "yes" } else { "no" },
      "1",
    ])
  }

  text = rows.map(row => columns.map(column => row[column]).join(separator)).join("\n")
  if entries.all(entry => entry.is_muted)
      or entries.any(entry => (entry.x, entry.y, entry.z) == (0, 0, 0)) {
    expect parse(text) fails Invalid { .. }
    return
  }

  speakers = parse(text).speakers
  expect speakers.size == entries.size
  for at, entry in entries {
    speaker = speakers[at]
    expect (speaker.name, speaker.is_muted) == ("a, b; {at}", entry.is_muted)
    position = speaker.direction * (F64(speaker.distance.units) / 1e6)
    expect (position - vec3(quarters(entry.x), quarters(entry.y), quarters(entry.z))).length()
      < 1e-6
  }
}

fn refusal(text: Str) -> Text {
  _ = parse(text) catch e { return e.message }
  "accepted"
}

// What people type in a note. Several of these together needn't be valid CSV.
table Scrap | text: Str {
  nothing   | ""
  word      | "truss"
  ditto     | `"`
  quoted    | `"a, b"`
  comma     | ","
  space     | " "
}

test "whatever the notes hold, every row is a speaker or the layout is refused" (
  notes: List<(Scrap, Scrap)>,
) {
  var text = "name,x,y,z,note"
  ending = each("\n", "\r\n", "\r")
  for at, (first, second) in notes { text.add("{ending}s{at},1,0,0,{first.text}{second.text}") }
  room = parse(text) catch _ { return }
  expect room.speakers.map(speaker => speaker.name) == List.filled_by(notes.size, at => "s{at}")
}

test "a line break anywhere in any cell is refused, with the line on which its row begins" {
  (separator, ending) = each((",", "\n"), (";", "\r\n"), ("\t", "\n"))
  var rows: List<List<Text>> = [
    ["name", "x", "y", "z", "note"],
    ["left", "1", "1", "0", "truss"],
    [],
    ["", "", "", "", ""],
    ["right", "1", "-1", "0", ""],
  ]

  (row, column, line_break) = (each(0, 1, 3, 4), each(0, 2, 4), each("\n", "\r", "\r\n"))
  cell = rows[row][column]
  at = each(0, cell.size / 2, cell.size)
  rows[row][column] = "\"{cell[..at]}{line_break}{cell[at..]}\""
  reason = refusal(rows.map(cells => cells.join(separator)).join(ending))
  expect reason.starts_with("line {row + 1}: ") and reason.contains("line break")
}

test "a name that only looks filled in, or only looks different, is refused" {
  (name, reason) = each(
    ("\u{a0}", "the speaker has no name"),
    ("Bühne\u{a0}", "another speaker is named Bühne"),
    ("Bu\u{308}hne", "another speaker is named Bu\u{308}hne"),
  )

  expect refusal("name,x,y,z\nBühne,1,0,0\n{name},0,1,0") == "line 3: {reason}"
}

test "names may differ in just their case or an accent, and are kept as they're written" {
  speakers = parse("name,x,y,z\nBu\u{308}hne,1,0,0\nbühne,0,1,0\nBuhne,0,0,1").speakers
  expect speakers.map(speaker => speaker.name) == ["Bu\u{308}hne", "bühne", "Buhne"]
}

test "# doesn't start a comment" {
  speakers = parse("name,x,y,z\n#1,1,0,0\n # 2,0,1,0").speakers
  expect speakers.map(speaker => speaker.name) == ["#1", "# 2"]
}

test "spaces of any kind are dropped, in the header too, and outside a cell's quotes" {
  text = each(
    "name,\tx,\ty,\tz\nA,\t1,\t0,\t0",
    "name;\tx;\ty;\tz\nA;\t1;\t0;\t0",
    "name,x,y,z\u{a0}\nA,1,0,0",
    "name, x, y, z, note\nA, 1, 0, 0, \"left, high\"",
  )

  expect parse(text).speakers == parse("name,x,y,z\nA,1,0,0").speakers
}

// Unicode's White_Space, apart from LF and CR.
const spaces = "\t\u{b}\u{c} \u{85}\u{a0}\u{1680}\u{2000}\u{2003}\u{2007}\u{2009}\u{200a}\u{2028}\u{2029}\u{202f}\u{205f}\u{3000}"

fn padding(edit rng: random.Rng, separator: Str) -> Text {
  kinds = spaces.char_list().map(space => "{space}") + List.filled(8, "\t") + List.filled(8, " ")
  drawn = List.filled_by(rng.below(3), _ => kinds[rng.below(kinds.size)])
  drawn.filter(space => space != separator).join("")
}

// The rows of a layout, with empty ones among them. A few have a mistake.
fn drawn_rows(edit rng: random.Rng) -> List<List<Text>> {
  notes: List<Str> = ["", "a b", "\"a , b ;\tc | d\"", `" 12"" , "" cone"`, `""`]
  mistakes: List<Str> = [`"`, `12" cone`, `"a" "b"`, `"a" b`]
  var rows: List<List<Text>> = [["name", "X", `"y"`, "z", "muted", "note"]]
  for at in 0..1 + rng.below(6) {
    name = ["s {at}", "\"s , ; | {at}\""][rng.below(2)]
    muted = ["", "no", "yes"][rng.below(3)]
    note = if rng.below(12) == 0 { rng.choice(mistakes) } else { rng.choice(notes) }
    rows.push([name, "{1 + at}", `"-2"`, "0.5", muted, note else panic("there are notes")])
    if rng.below(4) == 0 { rows.push(List.filled(6, "")) }
  }

  // An empty line may come anywhere.
  for _ in 0..rng.below(3) { rows.insert(rng.below(rows.size + 1), [""]) }
  rows
}

fn reading(text: Str) -> (Style?, List<Speaker>, Text) {
  room = parse(text) catch e { return (none, [], e.message) }
  (room.style, room.speakers, "accepted")
}

test "spaces around the cells of any layout change neither what's read nor why it's refused" (
  seed: u32,
) {
  var rng = random.new(seed)
  (separator, ending) = (each(",", ";", "\t", "|"), each("\n", "\r\n"))
  rows = drawn_rows(edit rng)
  padded = rows.map(row => {
    row.map(cell => "{padding(edit rng, separator)}{cell}{padding(edit rng, separator)}")
  })

  start = ["", "\u{feff}"][rng.below(2)]
  expect reading(start + padded.map(row => row.join(separator) + ending).join(""))
    == reading(rows.map(row => row.join(separator) + ending).join(""))
}

const bad_header = "the header needs name,x,y,z or name,azimuth,elevation,distance"
const bad_distance = "line 2: the speaker must be from 0.01 to 10000 metres from the listener"
const bad_row = "line 2: a row has a different number of cells than the header"
const open_quote = "line 2: a quote isn't closed on this line, and a cell can't hold a line break"
const lone_cr = "line 2: a CR isn't followed by an LF, and a cell can't hold a line break"
const polar = "name,azimuth,elevation,distance"

test refusal {
  ""                                         => bad_header
  "x,y,z\n1,0,0"                             => bad_header
  "name,x,y\na,1,0"                          => bad_header
  "name,x,y,z,mute\na,1,0,0,yes"             => `the header has an unexpected column, "mute"`
  "{polar},x,y,z"                            => `the header has an unexpected column, "azimuth"`
  "name;x;y;z;height, m"                     => `the header has an unexpected column, "height, m"`
  "name\tx\ty\tz\t\"a, b\""                  => `the header has an unexpected column, "a, b"`
  "name,x\ty,z\na,1\t0,0"                    => bad_header
  "name,x,y,\"\u{a0}z\"\n\"\u{a0}\",,,\na,1,0,0" => "accepted"
  "name,x,y,z,note\na,1,0,0, \" "            => "line 2: a quote isn't closed"
  "name,x,y,z\na,1,0,0\r \nb,0,1,0"          => lone_cr
  "name,x,y,z"                               => "there are no speakers"
  "name,x,y,z,muted\na,1,0,0,yes"            => "every speaker is muted"
  "name,x,y,z,muted\na,1,0,0,maybe"          => "line 2: muted must be yes or no"
  "name,x,y,z\n,1,0,0"                       => "line 2: the speaker has no name"
  "name,x,y,z\na,1,0,0\n\na,0,1,0"           => "line 4: another speaker is named a"
  "name,x,y,z\na,1,,0"                       => "line 2: y must be a number"
  "name,x,y,z\na,nan,0,0"                    => "line 2: x must be a number"
  "name,x,y,z\na,\"1,5\",0,0"                => "line 2: x must be a number"
  "name,x,y,z\n\"a,1,0,0"                    => "line 2: a quote isn't closed"
  "name,x,y,z,note\na,1,0,0,\"\n\"b\",0,1,0," => open_quote
  "name,x,y,z,note\na,1,0,\"\nb,0,1,0,\""    => open_quote
  "name,x,y,z,note\na,1,0,0,by\rthe bar"     => lone_cr
  "name,x,y,z,note\r\na,1,0,0,\"\"\",\"\r\n" => "accepted"
  "name,x,y,z,muted,Muted\na,1,0,0,no,yes"   => "line 1: two columns have the same name"
  "name,x,y,z,muted\na,1,0,0"                => bad_row
  "name,x,y,z\na,1,5,0,0"                    => bad_row
  "name;x;y;z\na;1.234,5;0;0"                => "line 2: x must be a number"
  "name,x,y,z,muted\na,1,0,0,no\nb,1,,0,yes" => "line 3: y must be a number"
  "name,x,y,z,muted\na,1,0,0,yes\n a ,0,1,0,no" => "line 3: another speaker is named a"
  "name,x,y,z,muted\na,1,0,0,no\n,,,,yes"    => "line 3: the speaker has no name"
  "{polar}\na,0,0,0.0099"                    => bad_distance
  "{polar}\na,-361,0,2"                      => "line 2: azimuth must be from -360 to 360"
  "{polar}\na,0,91,2"                        => "line 2: elevation must be from -90 to 90"
  "name,x,y,z\na,0,0,0"                      => bad_distance
  "name,x,y,z\na,1e300,1e300,0"              => bad_distance
  "{polar}\na,0,0,-2"                        => bad_distance
  "{polar}\na,0,0,10000.001"                 => bad_distance
  "{polar}\na,361,0,2"                       => "line 2: azimuth must be from -360 to 360"
  "{polar}\na,0,-91,2"                       => "line 2: elevation must be from -90 to 90"
  "{polar}\na,360,90,0.01\nb,0,0,1e4"        => "accepted"
}
