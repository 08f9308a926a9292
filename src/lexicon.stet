// Reads the linguist's list of words, and numbers its languages and meanings.
import csv
import unicode

// Positions in a Lexicon's lists of names.
pub type Language = Size
pub type Meaning = Size

pub data Word { language: Language, form: Text, meanings: List<Meaning> }

// Every list here is sorted and has no repeats, so the order of the input's rows has no effect.
pub data Lexicon { languages: List<Text>, meanings: List<Text>, words: List<Word> }

pub type Problem = missing_column(Text) | blank_cell(line: Int, column: Text) | no_words

pub fn Problem.message(self) -> Text {
  match self {
    :missing_column(column) => "the first row must name a column \"{column}\""
    :blank_cell(line, column) => "line {line}: nothing is given under \"{column}\""
    :no_words => "there are no words"
  }
}

data Row { language: Text, form: Text, meanings: List<Text> }

// Reads a table that has the columns language, word and meanings.
pub fn parse(text: Str) -> Lexicon {
  rows = read_rows(text)
  if rows.is_empty() { fail Problem.no_words }

  languages = Names.of(rows.map(row => row.language))
  meanings = Names.of(rows.flat_map(row => row.meanings))
  var covered = Map<(Language, Text), Set<Meaning>>()
  for row in rows {
    edit of_word = covered.get_or_insert((languages.number(row.language), row.form), Set())
    for name in row.meanings { of_word.add(meanings.number(name)) }
  }

  var words = List<Word>()
  for (language, form), of_word in covered {
    words.push(Word { language, form, meanings: of_word.keys().sorted() })
  }

  words.sort_by(word => (word.language, unicode.name_key(word.form), word.form))
  Lexicon { languages: languages.spellings, meanings: meanings.spellings, words }
}

fn read_rows(text: Str) -> List<Row> {
  var reader = csv.named_reader(text, separator(text))
  reader.rename_columns(column_name)
  for column in ["language", "word", "meanings"] {
    if not reader.names.has(column) { fail Problem.missing_column(column) }
  }

  var rows = List<Row>()
  while reader.next() {
    // Spreadsheets write an empty row as a line of separators.
    if reader.row.all(cell => tidy(cell).is_empty()) { continue }

    language = required_cell(reader, "language")
    form = required_cell(reader, "word")
    names = required_cell(reader, "meanings").split(';').map(name => tidy(name))
    meanings = names.filter(name => not name.is_empty())
    if meanings.is_empty() { fail Problem.blank_cell(reader.line, "meanings") }
    rows.push(Row { language, form, meanings })
  }

  rows
}

// Only the header decides, because the other rows have semicolons between their meanings.
fn separator(text: Str) -> csv.Separator {
  (header, _) = text.trim_start().cut('\n')
  csv.guess_separator(header)
}

fn column_name(heading: Str) -> Text {
  name = unicode.name_key(heading)
  if name == "meaning" { "meanings" } else { name }
}

fn required_cell(reader: csv.Reader, column: Str) -> Text {
  cell = tidy(reader.get(column) else panic("the header was checked for this column"))
  if cell.is_empty() { fail Problem.blank_cell(reader.line, column) }
  cell
}

// Removes the differences that nobody can see: spacing, and how an accent was typed.
fn tidy(text: Str) -> Text { unicode.nfc(unicode.words(text).join(" ")) }

// Names in alphabetical order, where those that differ only in case are one name.
type Names { spellings: List<Text>, numbers: Map<Text, Size> }

fn Names.of(written: [Text]) -> Names {
  var names = Names { spellings: [], numbers: Map() }
  for spelling in Set.of(written).keys().sorted_by(name => (unicode.name_key(name), name)) {
    key = unicode.name_key(spelling)
    if names.numbers.has(key) { continue }
    names.numbers[key] = names.spellings.size
    names.spellings.push(spelling)
  }

  names
}

fn Names.number(self, name: Str) -> Size {
  @numbers.get(unicode.name_key(name)) else panic("every name in the rows was numbered")
}
