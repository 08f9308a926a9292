import ./reader

fn report_for(rows: Str) -> Text {
  lexicon = reader.parse("language,word,meanings\n{rows}").lexicon
  text(lexicon, network.infer(lexicon.words), none)
}

test "a list with no shared meanings has no table" {
  expect report_for("Danish,ild,fire") == "1 language, 1 word, 1 meaning, 0 links\n"
}

test "synonyms don't add to a link's support" {
  expect report_for("English,woods,grove;forest\nEnglish,woodland,grove;forest") == """
    1 language, 2 words, 2 meanings, 1 link

    support  meaning  meaning
          1  forest   grove    only English

    """
}

test "a direction mark that was pasted with its name doesn't make a language count twice" {
  expect report_for("Hebrew,x,tree;wood\nHebrew\u{200e},y,tree;wood").contains("only Hebrew\n")
}

test "a zero-width space doesn't split a meaning in two" {
  expect report_for("A,x,tree;wood\nB,y,tree;wood\u{200b}").contains("2 meanings, 1 link\n")
}

test "removed links are counted" {
  expect report_for("A,w,a;b;c\nB,x,a;b;d\nC,y,a;c;d\nD,z,b;c;d")
    .contains("4 links (after removing 1 that proved unnecessary)\n")
}
