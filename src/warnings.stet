// Words the warnings about what might make a map misleading. Each is one line.
import ./lexicon { Lexicon }
import ./patches { Link }
import ./reader { Reading }

pub fn about_list(reading: Reading) -> List<Text> {
  var messages = List<Text>()
  if reading.skipped_count > 0 {
    messages.push(
      "skipped {reading.skipped_count.with_noun("row")} with \"?\" or a dash for a word"
    )
  }

  for key in reading.mergers.keys().sorted() {
    quoted = reading.mergers[key].keys().sorted().map(spelling => "\"{spelling}\"").join(", ")
    messages.push("these spellings were merged into one meaning: {quoted}")
  }

  messages
}

pub fn about_removed_link(lexicon: Lexicon, link: Link) -> Text {
  ends = "{lexicon.meanings[link.low]}; {lexicon.meanings[link.high]}"
  "--link \"{ends}\" was removed from the map, since no word needs it"
}

pub fn about_marks(crowded_count: Int) -> Text {
  links = crowded_count.with_noun("link")
  "the diamond or number of {links} lies on another link, but the table is right"
}
