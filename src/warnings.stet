// Words the warnings about what might make a map misleading. Each is one line.
import ./atlas { Atlas }
import ./lexicon { Lexicon, Mergers }
import ./network { Network }
import ./patches { Link }
import ./reader { Reading }

// Returns all of a run's warnings, in the order that they're printed. `named` is sorted, and
// `atlas` is none if no picture was saved.
pub fn of(reading: Reading, named: [Link], inferred: Network, atlas: Atlas?) -> List<Text> {
  about_skipped_rows(reading.skipped_count)
    + about_mergers(reading.mergers)
    + about_removed_links(reading.lexicon, named, inferred)
    + about_crowded_marks(atlas?.crowded_count else 0)
}

fn about_skipped_rows(count: Int) -> List<Text> {
  if count == 0 { return [] }
  ["skipped {count.with_noun("row")} with \"?\" or a dash for a word"]
}

fn about_mergers(mergers: Mergers) -> List<Text> {
  mergers.keys().sorted().map(key => {
    quoted = mergers[key].keys().sorted().map(spelling => "\"{spelling}\"").join(", ")
    "these spellings were merged into one meaning: {quoted}"
  })
}

fn about_removed_links(lexicon: Lexicon, named: [Link], inferred: Network) -> List<Text> {
  named.filter(link => not inferred.links.has(link)).map(link => {
    ends = "{lexicon.meanings[link.low]}; {lexicon.meanings[link.high]}"
    "--link \"{ends}\" was removed from the map, since no word needs it"
  })
}

fn about_crowded_marks(count: Int) -> List<Text> {
  if count == 0 { return [] }
  [
    "the diamond or number of {count.with_noun("link")} lies on another link, but the table is right",
  ]
}
