import tasks

const header = "language,word,meanings\n"
const trees: Str = embed "../examples/trees.csv"

test "the same list can be written in several ways" {
  text = each(
    "{header}Danish,træ,tree\nDanish,træ,wood\nDanish,træ,tree",
    "{header} Danish , træ ,wood;; tree ;wood;\n\n,,\n",
    "\u{feff}Word,Note,Meaning,LANGUAGE\r\ntræ,\"a, b\",tree;wood,Danish\r\n",
    "\nlanguage\tword\tmeanings\nDanish\ttræ\ttree; wood\n",
    "language;word;meanings\nDanish;træ;\"tree; wood\"\n",
  )
  expect parse(text) == parse("{header}Danish,træ,tree; wood\n")
}

test "what's missing is reported" {
  expect parse("") fails Problem.missing_column(:language)
  expect parse("language,word\n") fails Problem.missing_column(:meanings)
  expect parse(header) fails Problem.no_words
  expect parse("{header}a,b,c\n ,b,c\n") fails Problem.blank_cell(3, :language)
  expect parse("{header}a,,c\n") fails Problem.blank_cell(2, :word)
  expect parse("{header}a,b,; ;\n") fails Problem.blank_cell(2, :meanings)
}

test "damaged input doesn't crash or hang the reader" (position: u16, new_byte: u8?) {
  var input = copy trees.bytes
  index = Int(position) % input.size
  if new_byte is some(byte) { input[index] = byte } else { input.truncate(index) }
  _ = tasks.isolated(
    limits: tasks.Limits { cpu: :total(1s), memory: 1 << 28 },
    () => parse(input.utf8_lossy()).lexicon.words.size catch _ { 0 },
  )
}
