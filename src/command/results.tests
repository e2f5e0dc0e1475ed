// Reads back the files that a run has left in the folder out.
import csv
import server/scenarios { read_file, write_file }
import ../pictures
import ../textbook

pub fn number(cell: Str) -> F64 { cell.to_float() else panic("it's a number") }

// The rows of the decoder that the last run wrote, without the header.
pub fn decoder_rows() -> List<List<Text>> {
  copy csv.rows(read_file("out/decoder.csv") else panic("it was written"), ',')[1..]
}

// The speakers that play in a layout from `rooms.polar`, as the last run feeds them.
pub fn as_written(layout_text: Str) -> List<textbook.Source> {
  var sources = List<textbook.Source>()
  for at, row in decoder_rows() {
    given = csv.rows(layout_text, ',')[at + 1]
    if given[4] == "yes" { continue }
    sources.push(textbook.Source {
      azimuth: number(given[1]),
      elevation: number(given[2]),
      distance: number(given[3]),
      gains: row[2..].map(cell => number(cell)),
    })
  }

  sources
}

pub fn map_panels() -> List<pictures.Panel> {
  pictures.panels(read_file("out/map.svg") else panic("it was written"))
}

// What an earlier run might have left.
pub const old_results: List<(Text, Text)> = [
  ("out/decoder.csv", "old decoder"),
  ("out/map.svg", "old map"),
  ("out/with-spot.csv", "old layout"),
]

pub fn write_old_results() {
  for (path, text) in old_results { write_file(path, text) }
}

pub fn expect_old_results() {
  for (path, text) in old_results { expect read_file(path) == text }
}
