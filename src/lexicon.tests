import random
import tasks

const header = "language,word,meanings\n"
const trees: Str = embed "../examples/trees.csv"

test "languages, meanings and words are numbered in alphabetical order" {
  expect parse("{header}German,Holz,wood; firewood\nDanish,træ,wood;tree\n").lexicon == Lexicon {
    languages: ["Danish", "German"],
    meanings: ["firewood", "tree", "wood"],
    words: [
      Word { language: 0, form: "træ", meanings: [1, 2] },
      Word { language: 1, form: "Holz", meanings: [0, 2] },
    ],
  }
}

test "the same list can be written in several ways" {
  text = each(
    "{header}Danish,træ,tree\nDanish,træ,wood\nDanish,træ,tree",
    "{header} Danish , træ ,wood;; tree ;wood;\n\n,,\n",
    "\u{feff}Word,Note,Meaning,LANGUAGE\r\ntræ,\"a, b\",tree;wood,Danish\r\n",
    "\nlanguage\tword\tmeanings\nDanish\ttræ\ttree; wood\n",
    "language;word;meanings\nDanish;træ;\"tree; wood\"\n",
  )
  expect parse(text) == parse("{header}Danish,træ,tree; wood\n")
}

test "a blank row is skipped, even if it's short or above the header" {
  row = "Danish,træ,tree; wood\n"
  expect parse(each("{header}{row} \n", ",,\n{header}{row}")) == parse("{header}{row}")
}

test "the headings of other columns don't matter" {
  text = each(
    "language,word,note,meanings,Note\nDanish,træ,,tree; wood,\n",
    "language\tword\tmeanings\tsource (author, year, title, page, line)\nDanish\ttræ\ttree; wood\t\n",
  )
  expect parse(text) == parse("{header}Danish,træ,tree; wood\n")
}

test "case tells words apart, but not languages or meanings" {
  lexicon = parse("{header}Sanskrit,kAla,Time\nsanskrit,kala,time\n").lexicon
  expect lexicon.languages == ["Sanskrit"] and lexicon.meanings == ["Time"]
  expect lexicon.words.map(word => word.form) == ["kAla", "kala"]
}

test "an accent may be typed as one character or two" {
  expect parse("{header}French,for\u{ea}t,a\nFrench,fore\u{302}t,b\n").lexicon.words.size == 1
}

// Returns every character that Unicode says can't be seen.
fn invisible_chars() -> List<Char> {
  var found = List<Char>()
  for code in 0..0xe1000 {
    if Char.of(u32(code)) is some(c) and unicode.is_default_ignorable(c) { found.push(c) }
  }

  found
}

test "no invisible character changes a plainly written row, or fills a blank cell" {
  expected = parse("{header}Old Norse,tre,tree; wood")
  for c in invisible_chars() {
    expect parse("{header}{c}Old {c} Norse{c},t{c}re,tree{c};{c}; {c}wood\n{c},{c},{c}") == expected
    expect parse("language{c},{c}word,meanings\nOld Norse,tre,tree; wood") == expected
    expect parse("{header}a,{c},c") fails Problem.blank_cell(2, "word")
  }
}

test "marks for direction and line breaks change no name in any script" {
  name = each("עץ", "شجرة", "ไม้", "tre\u{301}", "木")
  mark = each(
    "\u{200e}\u{200f}\u{61c}\u{202b}\u{202c}\u{2068}\u{2069}\u{ad}\u{200b}\u{2060}\u{feff}".char_list()
  )
  marked = name.char_list().map(c => "{c}{mark}").join("")
  expect parse("{header}{marked},{marked},{marked}") == parse("{header}{name},{name},{name}")
}

test "the invisible characters that shape a script's letters are part of a word" {
  form = each("می\u{200c}رود", "क्\u{200d}ष", "葛\u{e0100}", "ᠨ\u{180e}ᠠ")
  expect parse("{header}a,{form},c").lexicon.words[0].form == form
}

test "two languages may have the same word" {
  expect parse("{header}Danish,ild,fire\nNorwegian,ild,fire\n").lexicon.words.size == 2
}

test "what's missing is reported" {
  expect parse("") fails Problem.missing_column("language")
  expect parse("language,word\n") fails Problem.missing_column("meanings")
  expect parse(header) fails Problem.no_words
  expect parse("{header}a,b,c\n ,b,c\n") fails Problem.blank_cell(3, "language")
  expect parse("{header}a,,c\n") fails Problem.blank_cell(2, "word")
  expect parse("{header}a,b,; ;\n") fails Problem.blank_cell(2, "meanings")
}

test "a word that has anything but question marks and dashes is kept" {
  form = each("Ø", "0", "-to", "?a", "a-", "? ?", "_", "ʔ", "−", "-\u{301}")
  expect parse("{header}a,{form},c").lexicon.words[0].form == form
}

test "a name on several lines is refused, but blank lines around it aren't" {
  gap = each("\n", "\r\n", "\r", " \n\u{200b}\n\t")
  expect parse("{header}\"A;{gap}B\",x,a") fails Problem.several_lines(2, "language")
  expect parse("{header}A,\"x{gap};y\",a") fails Problem.several_lines(2, "word")
  expect parse("{header}A,x,\"a;b{gap}c;d\"") fails Problem.several_lines(2, "meanings")
  expect parse("{header}\"{gap}A{gap}\",\"{gap}x{gap}\",\"{gap}a{gap};{gap}b\u{37e}{gap}c{gap}\"")
    == parse("{header}A,x,a;b;c")
}

test "a stray quote's line counts blank lines, and the breaks in earlier cells" {
  expect parse("{header}\nA,x,\"a;\nb\"\nB,\"y,a\nC,z\",b") fails Problem.several_lines(5, "word")
}

test "meanings that are separated by commas aren't silently dropped" {
  expect parse("{header}Danish,træ,tree,wood\n") fails csv.ParseError { line: 2, .. }
}

// Reading the cells isn't proved. Here each has a way to be typed, and the text that it stands for.
table Cell | typed: Str                | text: Str {
  plain    | "wood"                    | "wood"
  upper    | "Wood"                    | "Wood"
  spaced   | " small \u{a0} forest "   | "small forest"
  accent   | "fore\u{302}t"            | "for\u{ea}t"
  quoted   | "a \"log\", or a stick\n" | "a \"log\", or a stick"
}

data TypedRow { language: Cell, form: Cell, first: Cell, more: List<Cell> }

test "every row is read, with all of its meanings" (typed: List<TypedRow>) {
  var text = "word,note,meanings,language\n", expected = List<Row>()
  for row in typed {
    meanings = [row.first] + row.more
    cells: List<Text> = [
      row.form.typed,
      "x",
      meanings.map(cell => cell.typed).join(";"),
      row.language.typed,
    ]
    text.add("{cells.map(cell => "\"{cell.replace("\"", "\"\"")}\"").join(",")}\n")
    expected.push(Row {
      language: row.language.text,
      form: row.form.text,
      meanings: meanings.map(cell => "{cell.text}"),
    })
  }

  expect read_rows(text) == Rows { kept: expected }
}

// Quotes a cell only if it has to, as a spreadsheet does.
fn written_row(cells: [Text], between: Str) -> Text {
  cells
    .map(cell => {
      is_plain = not [between, "\"", "\n"].any(special => cell.contains(special))
      if is_plain { copy cell } else { "\"{cell.replace("\"", "\"\"")}\"" }
    })
    .join(between)
}

test "other columns and blank rows change nothing, whatever the separator" (seed: u64) {
  var rng = random.new(seed)
  between = [",", "\t", ";", "|"][rng.below(4)]
  others: List<Text> = ["", "note", "Note", "a,b,c,d,e,f,g", "a;b;c;d;e;f;g", "two\nlines", "\"a\""]
  var columns: List<List<Text>> = [
    ["language", "A", "B"],
    ["word", "x", "y"],
    ["meanings", "a;b", "c"],
  ]
  for _ in 0..rng.below(4) {
    columns.push(List.filled_by(3, _ => others[rng.below(others.size)]))
  }

  rng.shuffle(edit columns)
  var lines = List.filled_by(3, at => written_row(columns.map(column => column[at]), between))
  for _ in 0..rng.below(4) {
    blank = List.filled_by(rng.below(6), _ => " ".repeat(rng.below(2)))
    lines.insert(rng.below(lines.size + 1), written_row(blank, between))
  }

  text = each("", "\u{feff}") + lines.join(each("\n", "\r\n"))
  expect parse(text) == parse("{header}A,x,a;b\nB,y,c")
}

// Writes a file that has these columns, in one of the ways that a spreadsheet might.
fn exported(columns: [Text], rows: [Map<Text, Text>], between: Str, edit rng: random.Rng) -> Text {
  headings = columns.map(column => match rng.below(5) {
    0 => unicode.upper(column)
    1 => " {column}\u{a0}"
    2 => "\u{200e}{column[..2]}\u{ad}{column[2..]}"
    3 => "{column.trim_suffix("s")}"
    else => "{column}"
  })

  quotes_all = rng.chance(0.5)
  lines = ([headings] + rows.map(row => columns.map(column => copy row[column]))).map(cells => {
    if not quotes_all { return written_row(cells, between) }
    cells.map(cell => "\"{cell}\"").join(between)
  })

  ending = ["\n", "\r\n"][rng.below(2)]
  "{["", "\u{feff}"][rng.below(2)]}{ending.repeat(rng.below(2))}{lines.join(ending)}{ending}"
}

// A row may name two of the columns, or have no word, or spell a meaning in another case.
fn random_rows(count: Int, edit rng: random.Rng) -> List<Map<Text, Text>> {
  List.filled_by(count, _ => Map<Text, Text>.of_pairs([
    ("language", ["A", "B", "language"][rng.below(3)]),
    ("word", ["x", "y", "?", "language"][rng.below(4)]),
    ("meanings", ["a;b", "B;c", "meaning", "word;meanings"][rng.below(4)]),
    ("note", ["", "two\nlines", "meanings"][rng.below(3)]),
    ("source", ""),
  ]))
}

fn random_columns(edit rng: random.Rng) -> List<Text> {
  var chosen = columns + ["note", "source"][..rng.below(3)].map(name => "{name}")
  rng.shuffle(edit chosen)
  chosen
}

test "lists that are joined are read as one list with all their rows" (seed: u64) {
  var rng = random.new(seed), joined = "", whole = "{header}"
  between = [",", "\t", ";", "|"][rng.below(4)]
  chosen = random_columns(edit rng)
  for _ in 0..rng.between(2, 4) {
    rows = random_rows(rng.below(4), edit rng)
    for row in rows {
      whole.add("{columns.map(column => copy row[column]).join(",")}\n")
    }

    joined.add(exported(chosen, rows, between, edit rng))
  }

  expect read_rows(joined) == read_rows(whole)
}

test "a list is never read by the columns of another that it's joined to" (seed: u64) {
  var rng = random.new(seed)
  between = [",", "\t", ";", "|"][rng.below(4)]
  (own, other) = (random_columns(edit rng), random_columns(edit rng))
  if columns.all(column => own.find(column) == other.find(column)) { return }

  first = exported(own, random_rows(rng.below(4), edit rng), between, edit rng)
  second = exported(other, random_rows(rng.below(4), edit rng), between, edit rng)
  blank_count = second.lines().find_where(line => line.size > 3) else panic("it has a header")
  message = {
    _ = parse(first + second)
    ""
  } catch e {
    match e {
      Problem(problem) => problem.message()
      csv.ParseError(problem) => "{problem}"
    }
  }

  expect message.starts_with("line {first.count("\n") + blank_count + 1}: this header")
}

test "a list is refused if it isn't clear which cell is which" {
  expect parse("language,word,meaning,Meanings\na,b,c,d") fails csv.ParseError {
    kind: :duplicate_column,
    line: 1,
  }

  expect parse("language,note,word,meanings\n{each("a,b,c", "a,b,c,d,e")}") fails csv.ParseError {
    kind: :wrong_cell_count,
    line: 2,
  }
}

test "a second header is refused if it names a column twice" {
  expect parse(
    "language,word,meanings,note\nA,x,a,\nlanguage,word,meanings,Word\nB,y,b,z"
  ) fails Problem.moved_columns(3)
}

test "a missing column is named, whatever the separator" {
  expect parse(
    "language,gloss,word\n".replace(",", each(",", "\t", ";", "|"))
  ) fails Problem.missing_column("meanings")
}

test "the order of the rows doesn't matter" (seed: u64) {
  var rows = copy trees.lines()[1..], rng = random.new(seed)
  rows.push("danish,Træ,TREE")
  before = parse(header + rows.join("\n"))
  rng.shuffle(edit rows)
  expect parse(header + rows.join("\n")) == before
}

test "damaged input doesn't crash or hang the reader" (position: u16, new_byte: u8?) {
  var input = copy trees.bytes
  index = Int(position) % input.size
  if new_byte is some(byte) { input[index] = byte } else { input.truncate(index) }
  _ = tasks.isolated(
    limits: tasks.Limits { cpu: :total(1s), memory: 1 << 28 },
    () => parse(input.utf8_lossy()).lexicon.words.size catch _ { 0 },
  )
}
