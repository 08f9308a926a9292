// Reads the linguist's list of words. The proofs start here, from the rows that `read_rows`
// returns. Getting those rows from the text, in cells.stet and tidying.stet, is only tested.
import ./cells { Problem, read_rows }
import ./lexicon { Lexicon, Mergers, find_mergers, is_lexicon_of, lists_mergers }

// `skipped_count` is the number of rows that say that no word is known.
pub data Reading { lexicon: Lexicon, skipped_count: Int, mergers: Mergers }

// Reads a table that has the columns language, word and meanings.
pub fn parse(text: Str) -> Reading {
  claim if succeeds { is_lexicon_of(result.lexicon, read_rows(text).kept) }
  claim if succeeds { result.lexicon == Lexicon.of(read_rows(text).kept) }
  claim if succeeds {
    lists_mergers(result.mergers, read_rows(text).kept.flat_map(row => row.meanings))
  }

  claim if read_rows(text) returns rows { fails == rows.kept.is_empty() }

  rows = read_rows(text)
  if rows.kept.is_empty() { fail Problem.no_words }

  Reading {
    lexicon: Lexicon.of(rows.kept),
    skipped_count: rows.skipped_count,
    mergers: find_mergers(rows.kept.flat_map(row => row.meanings)),
  }
}
