import random
import ./reader { parse }

const header = "language,word,meanings\n"
const needed: List<Text> = ["language", "word", "meanings"]

// Reading the cells isn't proved. Here each has a way to be typed, and the text that it stands for.
table Cell | typed: Str                | text: Str {
  plain    | "wood"                    | "wood"
  upper    | "Wood"                    | "Wood"
  spaced   | " small \u{a0} forest "   | "small forest"
  accent   | "fore\u{302}t"            | "for\u{ea}t"
  quoted   | "a \"log\", or a stick\n" | "a \"log\", or a stick"
}

data TypedRow { language: Cell, form: Cell, first: Cell, more: List<Cell> }

// Quotes a cell only if it has to, as a spreadsheet does.
fn written_row(cells: [Text], between: Str) -> Text {
  cells
    .map(cell => {
      is_plain = not [between, "\"", "\n"].any(special => cell.contains(special))
      if is_plain { copy cell } else { "\"{cell.replace("\"", "\"\"")}\"" }
    })
    .join(between)
}

// Writes a file that has these columns, in one of the ways that a spreadsheet might.
fn exported(columns: [Text], rows: [Map<Text, Text>], between: Str, edit rng: random.Rng) -> Text {
  headings = columns.map(column => match rng.below(5) {
    0 => unicode.upper(column)
    1 => " {column}\u{a0}"
    2 => "\u{200e}{column[..2]}\u{ad}{column[2..]}"
    3 => "{column.trim_suffix("s")}"
    else => "{column}"
  })

  quotes_all = rng.chance(0.5)
  lines = ([headings] + rows.map(row => columns.map(column => copy row[column]))).map(cells => {
    if not quotes_all { return written_row(cells, between) }
    cells.map(cell => "\"{cell}\"").join(between)
  })

  ending = ["\n", "\r\n"][rng.below(2)]
  "{["", "\u{feff}"][rng.below(2)]}{ending.repeat(rng.below(2))}{lines.join(ending)}{ending}"
}

// A row may name two of the columns, or have no word, or spell a meaning in another case.
fn random_rows(count: Int, edit rng: random.Rng) -> List<Map<Text, Text>> {
  List.filled_by(count, _ => Map<Text, Text>.of_pairs([
    ("language", ["A", "B", "language"][rng.below(3)]),
    ("word", ["x", "y", "?", "language"][rng.below(4)]),
    ("meanings", ["a;b", "B;c", "meaning", "word;meanings"][rng.below(4)]),
    ("note", ["", "two\nlines", "meanings"][rng.below(3)]),
    ("source", ""),
  ]))
}

fn random_columns(edit rng: random.Rng) -> List<Text> {
  var chosen = needed + ["note", "source"][..rng.below(3)].map(name => "{name}")
  rng.shuffle(edit chosen)
  chosen
}

// Rows and columns

test "every row is read, with all of its meanings" (typed: List<TypedRow>) {
  var text = "word,note,meanings,language\n", expected = List<Row>()
  for row in typed {
    meanings = [row.first] + row.more
    cells: List<Text> = [
      row.form.typed,
      "x",
      meanings.map(cell => cell.typed).join(";"),
      row.language.typed,
    ]
    text.add("{cells.map(cell => "\"{cell.replace("\"", "\"\"")}\"").join(",")}\n")
    expected.push(Row {
      language: row.language.text,
      form: row.form.text,
      meanings: meanings.map(cell => "{cell.text}"),
    })
  }

  expect read_rows(text) == Rows { kept: expected }
}

test "a blank row is skipped, even if it's short or above the header" {
  row = "Danish,træ,tree; wood\n"
  expect parse(each("{header}{row} \n", ",,\n{header}{row}")) == parse("{header}{row}")
}

test "the headings of other columns don't matter" {
  text = each(
    "language,word,note,meanings,Note\nDanish,træ,,tree; wood,\n",
    "language\tword\tmeanings\tsource (author, year, title, page, line)\nDanish\ttræ\ttree; wood\t\n",
  )
  expect parse(text) == parse("{header}Danish,træ,tree; wood\n")
}

test "other columns and blank rows change nothing, whatever the separator" (seed: u64) {
  var rng = random.new(seed)
  between = [",", "\t", ";", "|"][rng.below(4)]
  others: List<Text> = ["", "note", "Note", "a,b,c,d,e,f,g", "a;b;c;d;e;f;g", "two\nlines", "\"a\""]
  var columns: List<List<Text>> = [
    ["language", "A", "B"],
    ["word", "x", "y"],
    ["meanings", "a;b", "c"],
  ]
  for _ in 0..rng.below(4) {
    columns.push(List.filled_by(3, _ => others[rng.below(others.size)]))
  }

  rng.shuffle(edit columns)
  var lines = List.filled_by(3, at => written_row(columns.map(column => column[at]), between))
  for _ in 0..rng.below(4) {
    blank = List.filled_by(rng.below(6), _ => " ".repeat(rng.below(2)))
    lines.insert(rng.below(lines.size + 1), written_row(blank, between))
  }

  text = each("", "\u{feff}") + lines.join(each("\n", "\r\n"))
  expect parse(text) == parse("{header}A,x,a;b\nB,y,c")
}

test "meanings that are separated by commas aren't silently dropped" {
  expect parse("{header}Danish,træ,tree,wood\n") fails csv.ParseError { line: 2, .. }
}

test "a list is refused if it isn't clear which cell is which" {
  expect parse("language,word,meaning,Meanings\na,b,c,d") fails csv.ParseError {
    kind: :duplicate_column,
    line: 1,
  }

  expect parse("language,note,word,meanings\n{each("a,b,c", "a,b,c,d,e")}") fails csv.ParseError {
    kind: :wrong_cell_count,
    line: 2,
  }
}

test "a missing column is named, whatever the separator" {
  expect parse(
    "language,gloss,word\n".replace(",", each(",", "\t", ";", "|"))
  ) fails Problem.missing_column(:meanings)
}

test "a word that has anything but question marks and dashes is kept" {
  form = each("Ø", "0", "-to", "?a", "a-", "? ?", "_", "ʔ", "−", "-\u{301}")
  expect parse("{header}a,{form},c").lexicon.words[0].form == form
}

// Stray quotes

test "a name on several lines is refused, but blank lines around it aren't" {
  gap = each("\n", "\r\n", "\r", " \n\u{200b}\n\t")
  expect parse("{header}\"A;{gap}B\",x,a") fails Problem.several_lines(2, :language)
  expect parse("{header}A,\"x{gap};y\",a") fails Problem.several_lines(2, :word)
  expect parse("{header}A,x,\"a;b{gap}c;d\"") fails Problem.several_lines(2, :meanings)
  expect parse("{header}\"{gap}A{gap}\",\"{gap}x{gap}\",\"{gap}a{gap};{gap}b\u{37e}{gap}c{gap}\"")
    == parse("{header}A,x,a;b;c")
}

test "a stray quote's line counts blank lines, and the breaks in earlier cells" {
  expect parse("{header}\nA,x,\"a;\nb\"\nB,\"y,a\nC,z\",b") fails Problem.several_lines(5, :word)
}

// Joined lists

test "lists that are joined are read as one list with all their rows" (seed: u64) {
  var rng = random.new(seed), joined = "", whole = "{header}"
  between = [",", "\t", ";", "|"][rng.below(4)]
  chosen = random_columns(edit rng)
  for _ in 0..rng.between(2, 4) {
    rows = random_rows(rng.below(4), edit rng)
    for row in rows {
      whole.add("{needed.map(column => copy row[column]).join(",")}\n")
    }

    joined.add(exported(chosen, rows, between, edit rng))
  }

  expect read_rows(joined) == read_rows(whole)
}

test "a list is never read by the columns of another that it's joined to" (seed: u64) {
  var rng = random.new(seed)
  between = [",", "\t", ";", "|"][rng.below(4)]
  (own, other) = (random_columns(edit rng), random_columns(edit rng))
  if needed.all(column => own.find(column) == other.find(column)) { return }

  first = exported(own, random_rows(rng.below(4), edit rng), between, edit rng)
  second = exported(other, random_rows(rng.below(4), edit rng), between, edit rng)
  blank_count = second.lines().find_where(line => line.size > 3) else panic("it has a header")
  message = {
    _ = parse(first + second)
    ""
  } catch e {
    match e {
      Problem(problem) => problem.message()
      csv.ParseError(problem) => "{problem}"
    }
  }

  expect message.starts_with("line {first.count("\n") + blank_count + 1}: this header")
}

test "a second header is refused if it names a column twice" {
  expect parse(
    "language,word,meanings,note\nA,x,a,\nlanguage,word,meanings,Word\nB,y,b,z"
  ) fails Problem.moved_columns(3)
}
