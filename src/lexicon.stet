// Reads the linguist's list of words, and numbers its languages and meanings.
import csv
import unicode

part proofs/lexicon

// Positions in a Lexicon's lists of names.
pub type Language = Size
pub type Meaning = Size

pub data Word { language: Language, form: Text, meanings: List<Meaning> }

// Every list here is sorted and has no repeats, so the order of the input's rows has no effect.
pub data Lexicon { languages: List<Text>, meanings: List<Text>, words: List<Word> }

// The spellings of each meaning that was written in several, by the key that they share.
pub type Mergers = Map<Text, Set<Text>>

// `skipped_count` is the number of rows that say that no word is known.
pub data Reading { lexicon: Lexicon, skipped_count: Int, mergers: Mergers }

pub type Problem =
  | missing_column(Text)
  | blank_cell(line: Int, column: Text)
  | several_lines(line: Int, column: Text)
  | moved_columns(line: Int)
  | no_words

pub fn Problem.message(self) -> Text {
  match self {
    :missing_column(column) => "the first row must name a column \"{column}\""
    :blank_cell(line, column) => "line {line}: nothing is given under \"{column}\""
    :several_lines(line, column) => "line {line}: the text under \"{column}\" runs over more than one line. Is there a stray quote?"
    :moved_columns(line) => "line {line}: this header's columns aren't where the first row has them"
    :no_words => "there are no words"
  }
}

pub data Row { language: Text, form: Text, meanings: List<Text> }

pub spec fn is_same_name(a: Str, b: Str) -> Bool { unicode.name_key(a) == unicode.name_key(b) }

// Each name that's written has just one number, and no name is made up.
pub spec fn numbers_once(names: [Text], written: [Text]) -> Bool {
  (every name in written {
    any each in names { is_same_name(each, name) }
  })
    and (every name in names { written.has(name) })
    and all_differ(names)
}

pub spec fn all_differ(names: [Text]) -> Bool {
  every i in 0..names.size {
    every j in 0..i { not is_same_name(names[i], names[j]) }
  }
}

// The row has this word's language and spelling.
pub spec fn is_row_of(lexicon: Lexicon, row: Row, word: Word) -> Bool {
  word.language < lexicon.languages.size
    and is_same_name(lexicon.languages[word.language], row.language)
    and word.form == row.form
}

pub spec fn gives(lexicon: Lexicon, row: Row, meaning: Meaning) -> Bool {
  meaning < lexicon.meanings.size
    and any name in row.meanings { is_same_name(lexicon.meanings[meaning], name) }
}

// The words are those of the rows, each once, with all the meanings of its rows and no others.
pub spec fn has_words_of(lexicon: Lexicon, rows: [Row]) -> Bool {
  words = lexicon.words
  (every row in rows {
    any word in words { is_row_of(lexicon, row, word) }
  })
    and (every word in words {
      any row in rows { is_row_of(lexicon, row, word) }
    })
    and (every i in 0..words.size {
      every j in 0..i {
        words[i].language != words[j].language or words[i].form != words[j].form
      }
    })
    and every word in words {
      every meaning: Meaning {
        word.meanings.has(meaning) == any row in rows {
          is_row_of(lexicon, row, word) and gives(lexicon, row, meaning)
        }
      }
    }
}

pub spec fn is_lexicon_of(lexicon: Lexicon, rows: [Row]) -> Bool {
  numbers_once(lexicon.languages, rows.map(row => row.language))
    and numbers_once(lexicon.meanings, rows.flat_map(row => row.meanings))
    and has_words_of(lexicon, rows)
}

// A spelling is listed exactly when another was written that counts as the same name.
pub spec fn lists_mergers(mergers: Mergers, written: [Text]) -> Bool {
  (every key, spellings in mergers {
    spellings.size > 1 and every name: Text {
      spellings.has(name) == (written.has(name) and unicode.name_key(name) == key)
    }
  })
    and every a in written {
      every b in written {
        if a != b and is_same_name(a, b) { mergers.has(unicode.name_key(a)) }
      }
    }
}

// Rule 7: the rows can come in any order. All that's printed or drawn is made from the Lexicon.
pub proof fn row_order_is_ignored(a: [Row], b: [Row]) {
  require every row: Row { a.has(row) == b.has(row) }
  claim Lexicon.of(a) == Lexicon.of(b)

  lexicon_is_unique(Lexicon.of(a), Lexicon.of(b), a, b)
}

// Reads a table that has the columns language, word and meanings.
pub fn parse(text: Str) -> Reading {
  claim if succeeds { is_lexicon_of(result.lexicon, read_rows(text).kept) }
  claim if succeeds { result.lexicon == Lexicon.of(read_rows(text).kept) }
  claim if succeeds {
    lists_mergers(result.mergers, read_rows(text).kept.flat_map(row => row.meanings))
  }

  claim if read_rows(text) returns rows { fails == rows.kept.is_empty() }

  rows = read_rows(text)
  if rows.kept.is_empty() { fail Problem.no_words }

  Reading {
    lexicon: Lexicon.of(rows.kept),
    skipped_count: rows.skipped_count,
    mergers: find_mergers(rows.kept.flat_map(row => row.meanings)),
  }
}

fn find_mergers(written: [Text]) -> Mergers {
  claim lists_mergers(result, written)

  var mergers = Mergers()
  distinct = Set.of(written).keys()
  for at, name in distinct {
    invariant every key: Text, each: Text {
      (mergers.get(key) is some(spellings) and spellings.has(each))
        == (distinct[..at].has(each) and unicode.name_key(each) == key)
    }

    mergers.get_or_insert(unicode.name_key(name), Set()).add(name)
  }

  mergers.retain((_, spellings) => spellings.size > 1)
  mergers
}

fn Lexicon.of(rows: [Row]) -> Lexicon {
  claim is_lexicon_of(result, rows)
  claim is_in_standard_order(result, rows)

  languages = Names.of(rows.map(row => row.language))
  meanings = Names.of(rows.flat_map(row => row.meanings))
  entries = rows.map(row => numbered(row, languages, meanings))
  lexicon = Lexicon {
    languages: languages.spellings,
    meanings: meanings.spellings,
    words: merged(entries),
  }

  proof merging_keeps_rows(lexicon, rows, entries)
  lexicon
}

fn numbered(row: Row, languages: Names, meanings: Names) -> Word {
  proved require languages.is_indexed(), meanings.is_indexed()
  claim is_entry(languages.spellings, meanings.spellings, row, result)

  Word {
    language: languages.number(row.language),
    form: row.form,
    meanings: row.meanings.map(name => meanings.number(name)),
  }
}

// Makes one word of all the entries that have the same language and form.
fn merged(entries: [Word]) -> List<Word> {
  claim is_merger(result, entries), are_in_order(result)

  covered = meanings_by_word(entries)
  words = covered.map((key, of_word) => Word {
    language: key.0,
    form: key.1,
    meanings: of_word.keys().sorted(),
  })

  prove every entry in entries { covered.has((entry.language, entry.form)) }
  prove is_merger(words, entries)
  words.sorted_by(word => (word.language, unicode.name_key(word.form), word.form))
}

type Covered = Map<(Language, Text), Set<Meaning>>

fn meanings_by_word(entries: [Word]) -> Covered {
  claim is_grouping(result, entries)

  var covered = Covered()
  for at, entry in entries {
    invariant is_grouping(covered, entries[..at])

    covered.get_or_insert((entry.language, entry.form), Set()).extend(entry.meanings)
  }

  covered
}

const columns: List<Text> = ["language", "word", "meanings"]

data Rows { kept: List<Row> = [], skipped_count: Int = 0 }

fn read_rows(text: Str) -> Rows {
  // Each of several joined lists may begin with a byte-order mark, and then a quote.
  unmarked = text.replace("\n\u{feff}", "\n")
  var reader = csv.reader(unmarked, separator(unmarked))
  header = read_header(edit reader)
  for column in columns {
    count = header.count(name => name == column)
    if count == 0 { fail Problem.missing_column(column) }
    if count > 1 {
      fail csv.ParseError { line: reader.line, kind: :duplicate_column }
    }
  }

  var rows = Rows {}
  while next_filled_row(edit reader) {
    if is_header(reader.row) {
      refuse_moved_columns(reader, header)
      continue
    }

    // This comes next, since a stray quote can upset the count of cells, or be in a skipped row.
    refuse_several_lines(reader, header)
    if reader.row.size != header.size {
      fail csv.ParseError { line: reader.line, kind: :wrong_cell_count }
    }

    if means_no_word(cell_under(reader, header, "word")) {
      rows.skipped_count += 1
      continue
    }

    language = required_cell(reader, header, "language")
    form = required_cell(reader, header, "word")
    meanings = split_meanings(cell_under(reader, header, "meanings"))
    if meanings.is_empty() { fail Problem.blank_cell(reader.line, "meanings") }
    rows.kept.push(Row { language, form, meanings })
  }

  rows
}

// The whole cell is tidied first, since that makes a semicolon of a Greek question mark.
pub fn split_meanings(cell: Str) -> List<Text> {
  tidy(cell).split(';').map(name => tidy(name)).filter(name => not name.is_empty())
}

// Takes the one that finds most of the columns. A guess by counting cells would be misled by the
// semicolons between meanings, or the commas in another column's heading.
fn separator(text: Str) -> csv.Separator {
  choices: List<csv.Separator> = [',', '\t', ';', '|']
  choices.max_by(choice => {
    var reader = csv.reader(text, choice)
    header = read_header(edit reader) catch _ { return -1 }
    columns.count(column => header.has(column))
  }) else panic("there are choices")
}

fn read_header(edit reader: csv.Reader) -> List<Text> {
  if next_filled_row(edit reader) { reader.row.map(heading => column_name(heading)) } else { [] }
}

// Spreadsheets write an empty row as a line of separators.
fn next_filled_row(edit reader: csv.Reader) -> Bool {
  while reader.next() {
    if reader.row.any(cell => not tidy(cell).is_empty()) { return true }
  }

  false
}

fn column_name(heading: Str) -> Text {
  name = unicode.name_key(tidy(heading))
  if name == "meaning" { "meanings" } else { name }
}

// Tidying every cell would be slow, so this first looks for one with as many letters as "word".
fn is_header(row: [Text]) -> Bool {
  row.any(cell => cell.bytes.count(it => it.is_letter()) == 4 and column_name(cell) == "word")
    and columns.all(column => row.any(cell => column_name(cell) == column))
}

fn refuse_moved_columns(reader: csv.Reader, header: [Text]) {
  for at, cell in reader.row {
    name = column_name(cell)
    if columns.has(name) and header.find(name) != at { fail Problem.moved_columns(reader.line) }
  }
}

// Two stray quotes make one cell of all the rows between them.
fn refuse_several_lines(reader: csv.Reader, header: [Text]) {
  for at, cell in reader.row.first_items(header.size) {
    if not cell.has('\n') and not cell.has('\r') { continue }
    is_broken = match header[at] {
      "language" | "word" => has_several_lines(cell)
      // As in `tidy`, a Greek question mark becomes the semicolon that it looks like.
      "meanings" => unicode.nfc(cell).split(';').any(name => has_several_lines(name))
      else => false
    }

    if is_broken { fail Problem.several_lines(reader.line, header[at]) }
  }
}

fn has_several_lines(name: Str) -> Bool {
  unicode.split_where(name, c => c is '\n' | '\r').count(line => not tidy(line).is_empty()) > 1
}

fn cell_under(reader: csv.Reader, header: [Text], column: Str) -> Str {
  reader.row[header.find(column) else panic("the header was checked for this column")]
}

fn required_cell(reader: csv.Reader, header: [Text], column: Str) -> Text {
  cell = tidy(cell_under(reader, header, column))
  if cell.is_empty() { fail Problem.blank_cell(reader.line, column) }
  cell
}

// Unlike `tidy`, this ignores every invisible character, since a dash has no letters to shape.
fn means_no_word(cell: Str) -> Bool {
  seen = unicode.trim_where(cell, c => c.is_space() or unicode.is_default_ignorable(c))
  not seen.is_empty()
    and seen.chars.all(c => c is '?' | '-' | '–' | '—' or unicode.is_default_ignorable(c))
}

// Removes the differences that nobody can see: invisible characters, spacing, and how an accent was
// typed. Some invisible characters shape letters outside ASCII, so a name that has any keeps those.
fn tidy(text: Str) -> Text {
  plain = single_spaced(text, c => unicode.is_default_ignorable(c))
  if plain.is_ascii() { plain } else { unicode.nfc(single_spaced(text, c => is_layout_hint(c))) }
}

fn single_spaced(text: Str, is_dropped: fn(Char) -> Bool) -> Text {
  unicode.words(unicode.split_where(text, is_dropped).join("")).join(" ")
}

// These say which way text runs or where a line may break, and are never part of a spelling.
fn is_layout_hint(c: Char) -> Bool {
  c is '\u{ad}' | '\u{61c}' | '\u{200b}' | '\u{200e}' | '\u{200f}' | '\u{feff}'
    or c is '\u{202a}'..='\u{202e}' | '\u{2060}'..='\u{206f}'
}

// Names in alphabetical order, where those that differ only in case are one name.
type Names { spellings: List<Text>, numbers: Map<Text, Size> }

fn Names.of(written: [Text]) -> Names {
  claim result.is_indexed(), numbers_once(result.spellings, written)
  claim are_first_spellings(result.spellings, written)

  var names = Names { spellings: [], numbers: Map() }
  in_order = Set.of(written).keys().sorted_by(name => (unicode.name_key(name), name))
  prove every name: Text { in_order.has(name) == written.has(name) }
  prove every i in 0..in_order.size {
    every j in i..in_order.size {
      if is_same_name(in_order[i], in_order[j]) { in_order[i] <= in_order[j] }
    }
  }

  for at, spelling in in_order {
    invariant names.is_indexed()
    invariant every name in names.spellings { written.has(name) }
    invariant every name in in_order[..at] { names.numbers.has(unicode.name_key(name)) }
    invariant every name in names.spellings { in_order[..at].has(name) }
    invariant are_first_spellings(names.spellings, in_order)

    key = unicode.name_key(spelling)
    if names.numbers.has(key) { continue }
    names.numbers[key] = names.spellings.size
    names.spellings.push(spelling)
  }

  proof first_spellings_hold_for(names.spellings, in_order, written)
  names
}

fn Names.number(self, name: Str) -> Size {
  proved require @is_indexed()
  claim result < @spellings.size and is_same_name(@spellings[result], name)

  @numbers.get(unicode.name_key(name)) else panic("every name in the rows was numbered")
}
