// Why the numbered words are those of the rows.
part of lexicon

spec fn Names.is_indexed(self) -> Bool {
  (every at, name in @spellings { @numbers.get(unicode.name_key(name)) == at })
    and every key, at in @numbers {
      at < @spellings.size and unicode.name_key(@spellings[at]) == key
    }
}

// The entry is the row, with a number in place of each name.
spec fn is_entry(languages: [Text], meanings: [Text], row: Row, entry: Word) -> Bool {
  entry.language < languages.size
    and is_same_name(languages[entry.language], row.language)
    and entry.form == row.form
    and entry.meanings.size == row.meanings.size
    and every at, meaning in entry.meanings {
      meaning < meanings.size and is_same_name(meanings[meaning], row.meanings[at])
    }
}

spec fn is_grouping(covered: Covered, entries: [Word]) -> Bool {
  (every key: (Language, Text) {
    covered.has(key) == any entry in entries { (entry.language, entry.form) == key }
  })
    and every key: (Language, Text), meaning: Meaning {
      (covered.get(key) is some(of_word) and of_word.has(meaning)) == any entry in entries {
        (entry.language, entry.form) == key and entry.meanings.has(meaning)
      }
    }
}

spec fn is_same_word(a: Word, b: Word) -> Bool { a.language == b.language and a.form == b.form }

spec fn is_merger(words: [Word], entries: [Word]) -> Bool {
  (every entry in entries {
    any word in words { is_same_word(word, entry) }
  })
    and (every word in words {
      any entry in entries { is_same_word(word, entry) }
    })
    and (every i in 0..words.size {
      every j in 0..i { not is_same_word(words[i], words[j]) }
    })
    and every word in words {
      every meaning: Meaning {
        word.meanings.has(meaning)
          == any entry in entries { is_same_word(word, entry) and entry.meanings.has(meaning) }
      }
    }
}

proof fn merging_keeps_rows(lexicon: Lexicon, rows: [Row], entries: [Word]) {
  require all_differ(lexicon.languages), all_differ(lexicon.meanings)
  require entries.size == rows.size, is_merger(lexicon.words, entries)
  require every at, row in rows {
    is_entry(lexicon.languages, lexicon.meanings, row, entries[at])
  }

  claim has_words_of(lexicon, rows)

  prove every at, row in rows {
    every word in lexicon.words {
      is_row_of(lexicon, row, word) == is_same_word(word, entries[at])
    }
  }

  prove every at, row in rows {
    every meaning: Meaning {
      gives(lexicon, row, meaning) == entries[at].meanings.has(meaning)
    }
  }
}
