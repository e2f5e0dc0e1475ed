// Reads CSV as people and spreadsheets write it: with any of four separators, with empty lines, and
// with spaces around the cells. It knows nothing of speakers.
//
// Spaces are dropped in two steps. Those outside a cell's quotes have to go before the CSV reader
// sees them, as it would refuse them. Those inside can only go once it has taken the quotes off.
import csv
import unicode

pub data Invalid { message: Text }

// `line_ending` is the header's, and `columns` are in the file's order and in lower case.
pub type Sheet {
  pub readonly separator: csv.Separator,
  pub readonly line_ending: csv.LineEnding,
  pub readonly columns: List<Text>,
  unpadded: Text,
}

// Only the header is read as CSV here, so that the mistakes of the rows are met in their order.
pub fn Sheet.new(written: Str) -> Sheet {
  text = written.trim_prefix("\u{feff}")
  header = header_of(text)
  separator = separator_of(header)
  refuse_line_breaks(text, separator)
  unpadded = text.lines().map(line => without_outer_spaces(line, separator)).join("\n")
  Sheet {
    separator,
    line_ending: if header.ends_with("\r") { :crlf } else { :lf },
    columns: reader_of(unpadded, separator).names,
    unpadded,
  }
}

// Visits the rows that have something in them. A spreadsheet saves an empty one as a line of
// separators.
pub fn Sheet.each_row<E>(self, visit: fn(Row) fails E) {
  var reader = reader_of(@unpadded, @separator)
  while reader.next() {
    if reader.row.all(cell => has_only_spaces(cell)) { continue }
    visit(Row { reader, allows_decimal_comma: @allows_decimal_comma() })
  }
}

pub fn Sheet.allows_decimal_comma(self) -> Bool { @separator != ',' }

pub type Row { reader: read csv.Reader, allows_decimal_comma: Bool }

// An optional column that the file lacks reads as empty.
pub fn Row.cell(self, column: Str) -> Str { without_inner_spaces(@reader.get(column) else "") }

pub fn Row.number(self, column: Str) -> F64 {
  cell = @cell(column)
  parsed = if @allows_decimal_comma { cell.replace(",", ".").to_float() } else { cell.to_float() }
  if parsed is some(number) and number.is_finite() { return number }
  fail @invalid("{column} must be a number")
}

pub fn Row.invalid(self, reason: Str) -> Invalid {
  Invalid { message: "line {@reader.line}: {reason}" }
}

// Empty lines may come before the header, and needn't end as it does.
fn header_of(text: Str) -> Str {
  text.split('\n').first_where(line => not has_only_spaces(line)) else ""
}

// A tab is a space, unless it's the header's only separator.
fn separator_of(header: Str) -> csv.Separator {
  others: [csv.Separator; 3] = [',', ';', '|']
  commonest = others.max_by(other => cells_of(header, other).size) else panic("there are three")
  if cells_of(header, commonest).size > 1 { commonest } else { '\t' }
}

fn reader_of(unpadded: Str, separator: csv.Separator) -> csv.Reader {
  var reader = csv.named_reader(unpadded, separator)
  reader.rename_columns(name => without_inner_spaces(name).lower_ascii())
  reader
}

// The first step, for a line as it's written.
fn without_outer_spaces(line: Str, separator: csv.Separator) -> Text {
  cells_of(line, separator).map(cell => unicode.trim(cell)).join("{Char(separator)}")
}

// The second step, for a cell that the CSV reader has returned.
fn without_inner_spaces(cell: Str) -> Str { unicode.trim(cell) }

// Unlike `is_blank`, this knows the spaces beyond ASCII.
fn has_only_spaces(text: Str) -> Bool { unicode.trim(text).is_empty() }

// The cells as they're written, quotes and all. Misplaced quotes are left for the reader to refuse.
fn cells_of(line: Str, separator: csv.Separator) -> List<Str> {
  var cells = List<Str>(), start = 0, is_quoted = false
  for at, byte in line.bytes {
    if byte == '"' { is_quoted = not is_quoted }
    if byte != separator or is_quoted { continue }
    cells.push(line[start..at])
    start = at + 1
  }

  cells.push(line[start..])
  cells
}

// CSV lets a quoted cell run on, so two ditto marks would make one note of the rows between them.
// Each line is read by itself here, since a row that runs on may have any other mistake as well.
fn refuse_line_breaks(text: Str, separator: csv.Separator) {
  lines = text.lines()
  for at, line in lines {
    cause = if line.has('\r') {
      "a CR isn't followed by an LF"
    } else if at < lines.size - 1 and leaves_quote_open(line, separator) {
      "a quote isn't closed on this line"
    } else {
      continue
    }

    fail Invalid { message: "line {at + 1}: {cause}, and a cell can't hold a line break" }
  }
}

fn leaves_quote_open(line: Str, separator: csv.Separator) -> Bool {
  _ = csv.rows(without_outer_spaces(line, separator), separator) catch e {
    return e.kind is :unclosed_quote
  }

  false
}
