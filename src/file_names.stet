// Names the files in the output folder.
import unicode

const overview_stem = "network"
pub const overview: Text = "{overview_stem}.svg"

// File systems allow 255 bytes, and a save needs some of those for its temporary name.
const max_stem_bytes = 100

// Returns a different name for each language, even where a file system ignores case.
pub fn for_languages(languages: [Text]) -> List<Text> {
  claim result.size == languages.size

  var taken = Set<Text>.of([overview_stem]), names = List<Text>()
  for language in languages {
    wanted = stem(language)
    var free = copy wanted, count = 1
    while not taken.add(free) {
      count += 1
      free = "{wanted}-{count}"
    }

    names.push("{free}.svg")
  }

  names
}

fn stem(language: Str) -> Text {
  key = unicode.nfc(unicode.name_key(language))
  pieces = unicode.split_where(key, c => is_separator(c)).filter(piece => not piece.is_empty())
  if pieces.is_empty() { "language" } else { pieces.join("-").first_bytes(max_stem_bytes) }
}

fn is_separator(c: Char) -> Bool {
  c.is_space() or c.is_unsafe_to_print() or unicode.is_punctuation_or_symbol(c)
}
