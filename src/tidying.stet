// Gives one spelling to names that look the same, in the list and in --link. None of this is
// proved: it's only tested.
import unicode

// The whole cell is tidied first, since that makes a semicolon of a Greek question mark.
pub fn split_meanings(cell: Str) -> List<Text> {
  tidy(cell).split(';').map(name => tidy(name)).filter(name => not name.is_empty())
}

// Removes the differences that nobody can see: invisible characters, spacing, and how an accent was
// typed. Some invisible characters shape letters outside ASCII, so a name that has any keeps those.
pub fn tidy(text: Str) -> Text {
  plain = single_spaced(text, c => unicode.is_default_ignorable(c))
  if plain.is_ascii() { plain } else { unicode.nfc(single_spaced(text, c => is_layout_hint(c))) }
}

fn single_spaced(text: Str, is_dropped: fn(Char) -> Bool) -> Text {
  unicode.words(unicode.split_where(text, is_dropped).join("")).join(" ")
}

// These say which way text runs or where a line may break, and are never part of a spelling.
fn is_layout_hint(c: Char) -> Bool {
  c is '\u{ad}' | '\u{61c}' | '\u{200b}' | '\u{200e}' | '\u{200f}' | '\u{feff}'
    or c is '\u{202a}'..='\u{202e}' | '\u{2060}'..='\u{206f}'
}
