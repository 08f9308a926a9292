import ./cells { Problem }
import ./reader { parse }

const header = "language,word,meanings\n"

// Returns every character that Unicode says can't be seen.
fn invisible_chars() -> List<Char> {
  var found = List<Char>()
  for code in 0..0xe1000 {
    if Char.of(u32(code)) is some(c) and unicode.is_default_ignorable(c) { found.push(c) }
  }

  found
}

test "an accent may be typed as one character or two" {
  expect parse("{header}French,for\u{ea}t,a\nFrench,fore\u{302}t,b\n").lexicon.words.size == 1
}

test "no invisible character changes a plainly written row, or fills a blank cell" {
  expected = parse("{header}Old Norse,tre,tree; wood")
  for c in invisible_chars() {
    expect parse("{header}{c}Old {c} Norse{c},t{c}re,tree{c};{c}; {c}wood\n{c},{c},{c}") == expected
    expect parse("language{c},{c}word,meanings\nOld Norse,tre,tree; wood") == expected
    expect parse("{header}a,{c},c") fails Problem.blank_cell(2, :word)
  }
}

test "marks for direction and line breaks change no name in any script" {
  name = each("עץ", "شجرة", "ไม้", "tre\u{301}", "木")
  hint = each(
    "\u{200e}\u{200f}\u{61c}\u{202b}\u{202c}\u{2068}\u{2069}\u{ad}\u{200b}\u{2060}\u{feff}".char_list()
  )
  hinted = name.char_list().map(c => "{c}{hint}").join("")
  expect parse("{header}{hinted},{hinted},{hinted}") == parse("{header}{name},{name},{name}")
}

test "the invisible characters that shape a script's letters are part of a word" {
  form = each("می\u{200c}رود", "क्\u{200d}ष", "葛\u{e0100}", "ᠨ\u{180e}ᠠ")
  expect parse("{header}a,{form},c").lexicon.words[0].form == form
}
