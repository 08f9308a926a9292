// Why the numbered words are those of the rows.
part of lexicon

spec fn Names.is_indexed(self) -> Bool {
  (every at, name in @spellings { @numbers.get(unicode.name_key(name)) == at })
    and every key, at in @numbers {
      at < @spellings.size and unicode.name_key(@spellings[at]) == key
    }
}

// The entry is the row, with a number in place of each name.
spec fn is_entry(languages: [Text], meanings: [Text], row: Row, entry: Word) -> Bool {
  entry.language < languages.size
    and is_same_name(languages[entry.language], row.language)
    and entry.form == row.form
    and entry.meanings.size == row.meanings.size
    and every at, meaning in entry.meanings {
      meaning < meanings.size and is_same_name(meanings[meaning], row.meanings[at])
    }
}

spec fn is_grouping(covered: Covered, entries: [Word]) -> Bool {
  (every key: (Language, Text) {
    covered.has(key) == any entry in entries { (entry.language, entry.form) == key }
  })
    and every key: (Language, Text), meaning: Meaning {
      (covered.get(key) is some(of_word) and of_word.has(meaning)) == any entry in entries {
        (entry.language, entry.form) == key and entry.meanings.has(meaning)
      }
    }
}

spec fn is_same_word(a: Word, b: Word) -> Bool { a.language == b.language and a.form == b.form }

spec fn is_merger(words: [Word], entries: [Word]) -> Bool {
  (every entry in entries {
    any word in words { is_same_word(word, entry) }
  })
    and (every word in words {
      any entry in entries { is_same_word(word, entry) }
    })
    and (every i in 0..words.size {
      every j in 0..i { not is_same_word(words[i], words[j]) }
    })
    and every word in words {
      every meaning: Meaning {
        word.meanings.has(meaning)
          == any entry in entries { is_same_word(word, entry) and entry.meanings.has(meaning) }
      }
    }
}

proof fn merging_keeps_rows(lexicon: Lexicon, rows: [Row], entries: [Word]) {
  require all_differ(lexicon.languages), all_differ(lexicon.meanings)
  require entries.size == rows.size, is_merger(lexicon.words, entries)
  require every at, row in rows {
    is_entry(lexicon.languages, lexicon.meanings, row, entries[at])
  }

  claim has_words_of(lexicon, rows)

  prove every at, row in rows {
    every word in lexicon.words {
      is_row_of(lexicon, row, word) == is_same_word(word, entries[at])
    }
  }
}

spec fn name_is_before(a: Text, b: Text) -> Bool { unicode.name_key(a) < unicode.name_key(b) }

// The names are in order, and each has the first of the spellings that were written for it.
spec fn are_first_spellings(names: [Text], written: [Text]) -> Bool {
  names.strictly_sorted(name_is_before) and every name in names {
    every other in written {
      if is_same_name(name, other) { name <= other }
    }
  }
}

spec fn word_is_before(a: Word, b: Word) -> Bool {
  (a.language, unicode.name_key(a.form), a.form) < (b.language, unicode.name_key(b.form), b.form)
}

spec fn are_in_order(words: [Word]) -> Bool {
  words.strictly_sorted(word_is_before)
    and every word in words { word.meanings.strictly_sorted((a, b) => a < b) }
}

spec fn is_in_standard_order(lexicon: Lexicon, rows: [Row]) -> Bool {
  are_first_spellings(lexicon.languages, rows.map(row => row.language))
    and are_first_spellings(lexicon.meanings, rows.flat_map(row => row.meanings))
    and are_in_order(lexicon.words)
}

proof fn first_spellings_hold_for(names: [Text], a: [Text], b: [Text]) {
  require are_first_spellings(names, a), every name in b { a.has(name) }
  claim are_first_spellings(names, b)
}

proof fn names_are_unique(first: [Text], second: [Text], a: [Text], b: [Text]) {
  require every name: Text { a.has(name) == b.has(name) }
  require numbers_once(first, a), are_first_spellings(first, a)
  require numbers_once(second, b), are_first_spellings(second, b)
  claim first == second

  same_members_sorted(first, second, name_is_before)
}

proof fn word_keeps_meanings(
  first: Lexicon,
  second: Lexicon,
  a: [Row],
  b: [Row],
  word: Word,
  other: Word,
) {
  require every row in a { b.has(row) }
  require first.languages == second.languages, first.meanings == second.meanings
  require has_words_of(first, a), has_words_of(second, b)
  require first.words.has(word), second.words.has(other), is_same_word(word, other)
  claim every meaning in word.meanings { other.meanings.has(meaning) }
}

proof fn words_are_shared(first: Lexicon, second: Lexicon, a: [Row], b: [Row]) {
  require every row: Row { a.has(row) == b.has(row) }
  require first.languages == second.languages,
    first.meanings == second.meanings,
    all_differ(first.languages)
  require has_words_of(first, a), are_in_order(first.words)
  require has_words_of(second, b), are_in_order(second.words)
  claim every word in first.words { second.words.has(word) }

  prove every word in first.words {
    any other in second.words { is_same_word(word, other) }
  }

  prove every word in first.words {
    every other in second.words {
      if is_same_word(word, other) { word.meanings == other.meanings }
    }
  } by {
    if is_same_word(word, other) {
      word_keeps_meanings(first, second, a, b, word, other)
      word_keeps_meanings(second, first, b, a, other, word)
      same_members_sorted(word.meanings, other.meanings, (x, y) => x < y)
    }
  }
}

proof fn words_are_unique(first: Lexicon, second: Lexicon, a: [Row], b: [Row]) {
  require every row: Row { a.has(row) == b.has(row) }
  require first.languages == second.languages,
    first.meanings == second.meanings,
    all_differ(first.languages)
  require has_words_of(first, a), are_in_order(first.words)
  require has_words_of(second, b), are_in_order(second.words)
  claim first.words == second.words

  words_are_shared(first, second, a, b)
  words_are_shared(second, first, b, a)
  same_members_sorted(first.words, second.words, word_is_before)
}

proof fn meanings_are_shared(a: [Row], b: [Row]) {
  require every row in a { b.has(row) }
  claim every name in a.flat_map(row => row.meanings) { b.flat_map(row => row.meanings).has(name) }
}

proof fn lexicon_is_unique(first: Lexicon, second: Lexicon, a: [Row], b: [Row]) {
  require every row: Row { a.has(row) == b.has(row) }
  require is_lexicon_of(first, a), is_in_standard_order(first, a)
  require is_lexicon_of(second, b), is_in_standard_order(second, b)
  claim first == second

  meanings_are_shared(a, b)
  meanings_are_shared(b, a)
  names_are_unique(
    first.languages,
    second.languages,
    a.map(row => row.language),
    b.map(row => row.language),
  )
  names_are_unique(
    first.meanings,
    second.meanings,
    a.flat_map(row => row.meanings),
    b.flat_map(row => row.meanings),
  )
  words_are_unique(first, second, a, b)
}
