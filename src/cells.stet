// Splits the linguist's list into cells, and finds the language, word and meanings of each row.
// None of this is proved: it's only tested.
import csv
import unicode
import ./tidying { tidy }

pub type Problem =
  | missing_column(Text)
  | blank_cell(line: Int, column: Text)
  | several_lines(line: Int, column: Text)
  | moved_columns(line: Int)
  | no_words

pub fn Problem.message(self) -> Text {
  match self {
    :missing_column(column) => "the first row must name a column \"{column}\""
    :blank_cell(line, column) => "line {line}: nothing is given under \"{column}\""
    :several_lines(line, column) => "line {line}: the text under \"{column}\" runs over more than one line. Is there a stray quote?"
    :moved_columns(line) => "line {line}: this header's columns aren't where the first row has them"
    :no_words => "there are no words"
  }
}

pub data Row { language: Text, form: Text, meanings: List<Text> }

pub const columns: List<Text> = ["language", "word", "meanings"]

pub data Rows { kept: List<Row> = [], skipped_count: Int = 0 }

pub fn read_rows(text: Str) -> Rows {
  // Each of several joined lists may begin with a byte-order mark, and then a quote.
  unmarked = text.replace("\n\u{feff}", "\n")
  var reader = csv.reader(unmarked, separator(unmarked))
  header = read_header(edit reader)
  for column in columns {
    count = header.count(name => name == column)
    if count == 0 { fail Problem.missing_column(column) }
    if count > 1 {
      fail csv.ParseError { line: reader.line, kind: :duplicate_column }
    }
  }

  var rows = Rows {}
  while next_filled_row(edit reader) {
    if is_header(reader.row) {
      refuse_moved_columns(reader, header)
      continue
    }

    // This comes next, since a stray quote can upset the count of cells, or be in a skipped row.
    refuse_several_lines(reader, header)
    if reader.row.size != header.size {
      fail csv.ParseError { line: reader.line, kind: :wrong_cell_count }
    }

    if means_no_word(cell_under(reader, header, "word")) {
      rows.skipped_count += 1
      continue
    }

    language = required_cell(reader, header, "language")
    form = required_cell(reader, header, "word")
    meanings = tidying.split_meanings(cell_under(reader, header, "meanings"))
    if meanings.is_empty() { fail Problem.blank_cell(reader.line, "meanings") }
    rows.kept.push(Row { language, form, meanings })
  }

  rows
}

// Takes the one that finds most of the columns. A guess by counting cells would be misled by the
// semicolons between meanings, or the commas in another column's heading.
fn separator(text: Str) -> csv.Separator {
  choices: List<csv.Separator> = [',', '\t', ';', '|']
  choices.max_by(choice => {
    var reader = csv.reader(text, choice)
    header = read_header(edit reader) catch _ { return -1 }
    columns.count(column => header.has(column))
  }) else panic("there are choices")
}

fn read_header(edit reader: csv.Reader) -> List<Text> {
  if next_filled_row(edit reader) { reader.row.map(heading => column_name(heading)) } else { [] }
}

// Spreadsheets write an empty row as a line of separators.
fn next_filled_row(edit reader: csv.Reader) -> Bool {
  while reader.next() {
    if reader.row.any(cell => not tidy(cell).is_empty()) { return true }
  }

  false
}

fn column_name(heading: Str) -> Text {
  name = unicode.name_key(tidy(heading))
  if name == "meaning" { "meanings" } else { name }
}

// Tidying every cell would be slow, so this first looks for one with as many letters as "word".
fn is_header(row: [Text]) -> Bool {
  row.any(cell => cell.bytes.count(it => it.is_letter()) == 4 and column_name(cell) == "word")
    and columns.all(column => row.any(cell => column_name(cell) == column))
}

fn refuse_moved_columns(reader: csv.Reader, header: [Text]) {
  for at, cell in reader.row {
    name = column_name(cell)
    if columns.has(name) and header.find(name) != at { fail Problem.moved_columns(reader.line) }
  }
}

// Two stray quotes make one cell of all the rows between them.
fn refuse_several_lines(reader: csv.Reader, header: [Text]) {
  for at, cell in reader.row.first_items(header.size) {
    if not cell.has('\n') and not cell.has('\r') { continue }
    is_broken = match header[at] {
      "language" | "word" => has_several_lines(cell)
      // As in `tidy`, a Greek question mark becomes the semicolon that it looks like.
      "meanings" => unicode.nfc(cell).split(';').any(name => has_several_lines(name))
      else => false
    }

    if is_broken { fail Problem.several_lines(reader.line, header[at]) }
  }
}

fn has_several_lines(name: Str) -> Bool {
  unicode.split_where(name, c => c is '\n' | '\r').count(line => not tidy(line).is_empty()) > 1
}

fn cell_under(reader: csv.Reader, header: [Text], column: Str) -> Str {
  reader.row[header.find(column) else panic("the header was checked for this column")]
}

fn required_cell(reader: csv.Reader, header: [Text], column: Str) -> Text {
  cell = tidy(cell_under(reader, header, column))
  if cell.is_empty() { fail Problem.blank_cell(reader.line, column) }
  cell
}

// Unlike `tidy`, this ignores every invisible character, since a dash has no letters to shape.
fn means_no_word(cell: Str) -> Bool {
  seen = unicode.trim_where(cell, c => c.is_space() or unicode.is_default_ignorable(c))
  not seen.is_empty()
    and seen.chars.all(c => c is '?' | '-' | '–' | '—' or unicode.is_default_ignorable(c))
}
