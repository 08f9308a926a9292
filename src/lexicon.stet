// Numbers the languages and meanings of the rows that were read, and makes one word of all its
// rows. All of this is proved, for any rows.
import unicode
import ./cells { Row }

part proofs/lexicon

// Positions in a Lexicon's lists of names.
pub type Language = Size
pub type Meaning = Size

pub data Word { language: Language, form: Text, meanings: List<Meaning> }

// Every list here is sorted and has no repeats, so the order of the input's rows has no effect.
pub data Lexicon { languages: List<Text>, meanings: List<Text>, words: List<Word> }

// The spellings of each meaning that was written in several, by the key that they share.
pub type Mergers = Map<Text, Set<Text>>

pub spec fn is_same_name(a: Str, b: Str) -> Bool { unicode.name_key(a) == unicode.name_key(b) }

// Each name that's written has just one number, and no name is made up.
pub spec fn numbers_once(names: [Text], written: [Text]) -> Bool {
  (every name in written {
    any each in names { is_same_name(each, name) }
  })
    and (every name in names { written.has(name) })
    and all_differ(names)
}

pub spec fn all_differ(names: [Text]) -> Bool {
  every i in 0..names.size {
    every j in 0..i { not is_same_name(names[i], names[j]) }
  }
}

// The row has this word's language and spelling.
pub spec fn is_row_of(lexicon: Lexicon, row: Row, word: Word) -> Bool {
  word.language < lexicon.languages.size
    and is_same_name(lexicon.languages[word.language], row.language)
    and word.form == row.form
}

pub spec fn gives(lexicon: Lexicon, row: Row, meaning: Meaning) -> Bool {
  meaning < lexicon.meanings.size
    and any name in row.meanings { is_same_name(lexicon.meanings[meaning], name) }
}

// The words are those of the rows, each once, with all the meanings of its rows and no others.
pub spec fn has_words_of(lexicon: Lexicon, rows: [Row]) -> Bool {
  words = lexicon.words
  (every row in rows {
    any word in words { is_row_of(lexicon, row, word) }
  })
    and (every word in words {
      any row in rows { is_row_of(lexicon, row, word) }
    })
    and (every i in 0..words.size {
      every j in 0..i {
        words[i].language != words[j].language or words[i].form != words[j].form
      }
    })
    and every word in words {
      every meaning: Meaning {
        word.meanings.has(meaning) == any row in rows {
          is_row_of(lexicon, row, word) and gives(lexicon, row, meaning)
        }
      }
    }
}

pub spec fn is_lexicon_of(lexicon: Lexicon, rows: [Row]) -> Bool {
  numbers_once(lexicon.languages, rows.map(row => row.language))
    and numbers_once(lexicon.meanings, rows.flat_map(row => row.meanings))
    and has_words_of(lexicon, rows)
}

// A spelling is listed exactly when another was written that counts as the same name.
pub spec fn lists_mergers(mergers: Mergers, written: [Text]) -> Bool {
  (every key, spellings in mergers {
    spellings.size > 1 and every name: Text {
      spellings.has(name) == (written.has(name) and unicode.name_key(name) == key)
    }
  })
    and every a in written {
      every b in written {
        if a != b and is_same_name(a, b) { mergers.has(unicode.name_key(a)) }
      }
    }
}

// Rule 7: the rows can come in any order. All that's printed or drawn is made from the Lexicon.
pub proof fn row_order_is_ignored(a: [Row], b: [Row]) {
  require every row: Row { a.has(row) == b.has(row) }
  claim Lexicon.of(a) == Lexicon.of(b)

  lexicon_is_unique(Lexicon.of(a), Lexicon.of(b), a, b)
}

pub fn find_mergers(written: [Text]) -> Mergers {
  claim lists_mergers(result, written)

  var mergers = Mergers()
  distinct = Set.of(written).keys()
  for at, name in distinct {
    invariant every key: Text, each: Text {
      (mergers.get(key) is some(spellings) and spellings.has(each))
        == (distinct[..at].has(each) and unicode.name_key(each) == key)
    }

    mergers.get_or_insert(unicode.name_key(name), Set()).add(name)
  }

  mergers.retain((_, spellings) => spellings.size > 1)
  mergers
}

pub fn Lexicon.of(rows: [Row]) -> Lexicon {
  claim is_lexicon_of(result, rows)
  claim is_in_standard_order(result, rows)

  languages = Names.of(rows.map(row => row.language))
  meanings = Names.of(rows.flat_map(row => row.meanings))
  entries = rows.map(row => numbered(row, languages, meanings))
  lexicon = Lexicon {
    languages: languages.spellings,
    meanings: meanings.spellings,
    words: merged(entries),
  }

  proof merging_keeps_rows(lexicon, rows, entries)
  lexicon
}

fn numbered(row: Row, languages: Names, meanings: Names) -> Word {
  proved require languages.is_indexed(), meanings.is_indexed()
  claim is_entry(languages.spellings, meanings.spellings, row, result)

  Word {
    language: languages.number(row.language),
    form: row.form,
    meanings: row.meanings.map(name => meanings.number(name)),
  }
}

// Makes one word of all the entries that have the same language and form.
fn merged(entries: [Word]) -> List<Word> {
  claim is_merger(result, entries), are_in_order(result)

  covered = meanings_by_word(entries)
  words = covered.map((key, of_word) => Word {
    language: key.0,
    form: key.1,
    meanings: of_word.keys().sorted(),
  })

  prove every entry in entries { covered.has((entry.language, entry.form)) }
  prove is_merger(words, entries)
  words.sorted_by(word => (word.language, unicode.name_key(word.form), word.form))
}

type Covered = Map<(Language, Text), Set<Meaning>>

fn meanings_by_word(entries: [Word]) -> Covered {
  claim is_grouping(result, entries)

  var covered = Covered()
  for at, entry in entries {
    invariant is_grouping(covered, entries[..at])

    covered.get_or_insert((entry.language, entry.form), Set()).extend(entry.meanings)
  }

  covered
}

// Names in alphabetical order, where those that differ only in case are one name.
type Names { spellings: List<Text>, numbers: Map<Text, Size> }

fn Names.of(written: [Text]) -> Names {
  claim result.is_indexed(), numbers_once(result.spellings, written)
  claim are_first_spellings(result.spellings, written)

  var names = Names { spellings: [], numbers: Map() }
  in_order = Set.of(written).keys().sorted_by(name => (unicode.name_key(name), name))
  prove every name: Text { in_order.has(name) == written.has(name) }
  prove every i in 0..in_order.size {
    every j in i..in_order.size {
      if is_same_name(in_order[i], in_order[j]) { in_order[i] <= in_order[j] }
    }
  }

  for at, spelling in in_order {
    invariant names.is_indexed()
    invariant every name in names.spellings { written.has(name) }
    invariant every name in in_order[..at] { names.numbers.has(unicode.name_key(name)) }
    invariant every name in names.spellings { in_order[..at].has(name) }
    invariant are_first_spellings(names.spellings, in_order)

    key = unicode.name_key(spelling)
    if names.numbers.has(key) { continue }
    names.numbers[key] = names.spellings.size
    names.spellings.push(spelling)
  }

  proof first_spellings_hold_for(names.spellings, in_order, written)
  names
}

fn Names.number(self, name: Str) -> Size {
  proved require @is_indexed()
  claim result < @spellings.size and is_same_name(@spellings[result], name)

  @numbers.get(unicode.name_key(name)) else panic("every name in the rows was numbered")
}
