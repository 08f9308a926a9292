// Describes the network in text.
import unicode
import ./lexicon { Lexicon }
import ./network { Network }

pub fn summary(lexicon: Lexicon, network: Network) -> Text {
  [
    lexicon.languages.size.with_noun("language", "languages"),
    lexicon.words.size.with_noun("word", "words"),
    lexicon.meanings.size.with_noun("meaning", "meanings"),
    network.links.size.with_noun("link", "links"),
  ].join(", ")
}

// Lists the links, with the best supported first.
pub fn text(lexicon: Lexicon, network: Network) -> Text {
  var heading = summary(lexicon, network)
  if network.removed_count > 0 {
    heading.add(" (after removing {network.removed_count} that proved unnecessary)")
  }

  if network.links.is_empty() { return "{heading}\n" }

  var rows: List<List<Text>> = [["support", "meaning", "meaning"]]
  for link in network.links_by_support() {
    evidence = network.candidates[link]
    var row: List<Text> = [
      "{evidence.support()}",
      lexicon.meanings[link.low],
      lexicon.meanings[link.high],
    ]
    if evidence.only_language() is some(language) { row.push("only {lexicon.languages[language]}") }
    rows.push(row)
  }

  "{heading}\n\n{unicode.format_table(rows, [:right])}"
}
