// Splits the linguist's list into cells, and finds the language, word and meanings of each row.
// None of this is proved: it's only tested.
import csv
import unicode
import ./tidying { tidy }

// The columns that a list needs. Each case's name is its heading.
pub type Column = language | word | meanings

// Its names are tidied.
pub data Row { language: Text, form: Text, meanings: List<Text> }

// `skipped_count` is the number of rows that say that no word is known.
pub data Rows { kept: List<Row> = [], skipped_count: Int = 0 }

pub type Problem =
  | missing_column(Column)
  | blank_cell(line: Int, column: Column)
  | several_lines(line: Int, column: Column)
  | moved_columns(line: Int)
  | no_words

pub fn Problem.message(self) -> Text {
  match self {
    :missing_column(column) => "the first row must name a column \"{column.name}\""
    :blank_cell(line, column) => "line {line}: nothing is given under \"{column.name}\""
    :several_lines(line, column) => "line {line}: the text under \"{column.name}\" runs over more than one line. Is there a stray quote?"
    :moved_columns(line) => "line {line}: this header's columns aren't where the first row has them"
    :no_words => "there are no words"
  }
}

pub fn read_rows(text: Str) -> Rows {
  // Each of several joined lists may begin with a byte-order mark, and then a quote.
  joined = text.replace("\n\u{feff}", "\n")
  var cursor = Cursor.at_header(joined, separator(joined)), rows = Rows {}
  cursor.check_first_header()
  while cursor.advance() {
    match cursor.entry() {
      :word(row) => rows.kept.push(row)
      :no_word => rows.skipped_count += 1
      :later_header => {}
    }
  }

  rows
}

// Takes the one that finds most of the columns. A guess by counting cells would be misled by the
// semicolons between meanings, or the commas in another column's heading.
fn separator(text: Str) -> csv.Separator {
  choices: List<csv.Separator> = [',', '\t', ';', '|']
  choices.max_by(choice => {
    cursor = Cursor.at_header(text, choice) catch _ { return -1 }
    Column.all.count(column => cursor.header.has(column))
  }) else panic("there are choices")
}

// Stands on one row of a list. `header` has an item for each cell of the first row, which is none
// for a column that isn't read.
type Cursor { reader: csv.Reader, header: List<Column?> }

fn Cursor.at_header(text: Str, separator: csv.Separator) -> Cursor {
  var cursor = Cursor { reader: csv.reader(text, separator), header: [] }
  if cursor.advance() {
    cursor.header = cursor.reader.row.map(heading => column_named(heading))
  }

  cursor
}

// Goes on to the next row that has text. Spreadsheets write an empty row as a line of separators.
fn Cursor.advance(edit self) -> Bool {
  while @reader.next() {
    if @reader.row.any(cell => not tidy(cell).is_empty()) { return true }
  }

  false
}

// What a row below the first one is.
type Entry = word(Row) | no_word | later_header

// If a row has several mistakes, the order here decides which is reported.
fn Cursor.entry(self) -> Entry {
  if is_header(@reader.row) {
    @check_later_header()
    return :later_header
  }

  // This comes next, since a stray quote can upset the count of cells, or be in a skipped row.
  @check_line_breaks()
  @check_cell_count()
  if means_no_word(@cell(:word)) { return :no_word }
  :word(Row { language: @name(:language), form: @name(:word), meanings: @meanings() })
}

fn Cursor.cell(self, column: Column) -> Str {
  @reader.row[@header.find(column) else panic("the header was checked for this column")]
}

fn Cursor.name(self, column: Column) -> Text {
  name = tidy(@cell(column))
  if name.is_empty() { fail Problem.blank_cell(@reader.line, column) }
  name
}

fn Cursor.meanings(self) -> List<Text> {
  names = tidying.split_meanings(@cell(:meanings))
  if names.is_empty() { fail Problem.blank_cell(@reader.line, :meanings) }
  names
}

fn Cursor.check_first_header(self) {
  for column in Column.all {
    count = @header.count(named => named == column)
    if count == 0 { fail Problem.missing_column(column) }
    if count > 1 {
      fail csv.ParseError { line: @reader.line, kind: :duplicate_column }
    }
  }
}

fn Cursor.check_later_header(self) {
  for at, heading in @reader.row {
    if column_named(heading) is some(column) and @header.find(column) != at {
      fail Problem.moved_columns(@reader.line)
    }
  }
}

// Two stray quotes make one cell of all the rows between them.
fn Cursor.check_line_breaks(self) {
  for at, cell in @reader.row.first_items(@header.size) {
    if @header[at] is some(column) and has_broken_name(cell, column) {
      fail Problem.several_lines(@reader.line, column)
    }
  }
}

fn Cursor.check_cell_count(self) {
  if @reader.row.size != @header.size {
    fail csv.ParseError { line: @reader.line, kind: :wrong_cell_count }
  }
}

fn column_named(heading: Str) -> Column? {
  name = unicode.name_key(tidy(heading))
  if name == "meaning" { :meanings } else { Column.from_name(name) }
}

// Tidying every cell would be slow, so this first looks for one with as many letters as "word".
fn is_header(row: [Text]) -> Bool {
  row.any(cell => cell.bytes.count(it => it.is_letter()) == 4 and column_named(cell) == :word)
    and Column.all.all(column => row.any(cell => column_named(cell) == column))
}

fn has_broken_name(cell: Str, column: Column) -> Bool {
  if not cell.has('\n') and not cell.has('\r') { return false }
  match column {
    :language | :word => has_several_lines(cell)
    // As in `tidy`, a Greek question mark becomes the semicolon that it looks like.
    :meanings => unicode.nfc(cell).split(';').any(name => has_several_lines(name))
  }
}

fn has_several_lines(name: Str) -> Bool {
  unicode.split_where(name, c => c is '\n' | '\r').count(line => not tidy(line).is_empty()) > 1
}

// Unlike `tidy`, this ignores every invisible character, since a dash has no letters to shape.
fn means_no_word(cell: Str) -> Bool {
  seen = unicode.trim_where(cell, c => c.is_space() or unicode.is_default_ignorable(c))
  not seen.is_empty()
    and seen.chars.all(c => c is '?' | '-' | '–' | '—' or unicode.is_default_ignorable(c))
}
