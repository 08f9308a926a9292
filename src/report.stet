// Describes the network in text.
import unicode
import ./lexicon { Lexicon }
import ./network { Network }
import ./patches { Link }
import ./sifting { Sifting }

pub fn summary(lexicon: Lexicon, link_count: Size) -> Text {
  [
    lexicon.languages.size.with_noun("language", "languages"),
    lexicon.words.size.with_noun("word", "words"),
    lexicon.meanings.size.with_noun("meaning", "meanings"),
    link_count.with_noun("link", "links"),
  ].join(", ")
}

// Lists the links, with the best supported first.
pub fn text(lexicon: Lexicon, network: Network, sifted: Sifting?) -> Text {
  if sifted is some(sifting) { return sifted_text(lexicon, network, sifting) }

  "{heading(lexicon, network, network.links.size)}\n"
    + section("", support_table(lexicon, network, network.links_by_support()))
}

fn sifted_text(lexicon: Lexicon, network: Network, sifting: Sifting) -> Text {
  links = network.links_by_support()
  kept = links.filter(link => sifting.kept.has(link))
  set_aside = links.filter(link => not sifting.kept.has(link))
  split = split_table(lexicon, sifting)
  [
    "{heading(lexicon, network, kept.size)}\n",
    "{set_aside.size.with_noun("link")} set aside, {split.rows.size.with_noun("word")} split\n",
    section("", need_table(lexicon, network, sifting, kept)),
    section("Set aside:\n", support_table(lexicon, network, set_aside)),
    section("Split words:\n", split),
  ].join("")
}

// Tells the reader of a picture that it may not be the full map.
pub fn notice(sifting: Sifting) -> Text {
  "Drawn with --min-need {sifting.min_need}: {sifting.set_aside.size.with_noun("link")} set aside"
}

fn heading(lexicon: Lexicon, network: Network, link_count: Size) -> Text {
  counts = summary(lexicon, link_count)
  if network.removed_count == 0 { return counts }
  "{counts} (after removing {network.removed_count} that proved unnecessary)"
}

data Table { columns: List<Text>, alignments: List<unicode.Align>, rows: List<List<Text>> }

// An empty table is left out, with its title.
fn section(title: Str, listed: Table) -> Text {
  if listed.rows.is_empty() { return "" }
  "\n{title}{unicode.format_table([listed.columns] + listed.rows, listed.alignments)}"
}

fn support_table(lexicon: Lexicon, network: Network, links: [Link]) -> Table {
  Table {
    columns: ["support", "meaning", "meaning"],
    alignments: [:right],
    rows: links.map(link => support_row(lexicon, network, link)),
  }
}

fn support_row(lexicon: Lexicon, network: Network, link: Link) -> List<Text> {
  evidence = network.candidates[link]
  var row: List<Text> = [
    "{evidence.support()}",
    lexicon.meanings[link.low],
    lexicon.meanings[link.high],
  ]
  if evidence.only_language() is some(language) { row.push("only {lexicon.languages[language]}") }
  row
}

fn need_table(lexicon: Lexicon, network: Network, sifting: Sifting, links: [Link]) -> Table {
  rows = links.map(link => {
    needers = sifting.needers[link]
    var row = support_row(lexicon, network, link)
    row.insert(1, "{needers.size}")
    if needers.size == 1 and network.candidates[link].support() > 1 {
      row.push("needed only by {lexicon.languages[needers.key_at(0)]}")
    }

    row
  })

  Table { columns: ["support", "need", "meaning", "meaning"], alignments: [:right, :right], rows }
}

// The lexicon's words are already in order by language, and then by form.
fn split_table(lexicon: Lexicon, sifting: Sifting) -> Table {
  var rows = List<List<Text>>()
  for word in lexicon.words {
    found = sifting.splits.get(word.meanings) else continue
    named = found.map(patch => patch.map(meaning => lexicon.meanings[meaning]).join("; "))
    rows.push([lexicon.languages[word.language], word.form, named.join(" | ")])
  }

  Table { columns: ["language", "word", "patches"], alignments: [], rows }
}
