// Estimates how much room text takes. The viewer chooses the font, so this errs on the wide side
// of Helvetica.
import unicode
import unicode/wrapping

pub fn width(text: Str, font_size: F64) -> F64 { text.char_list().sum(c => ems(c)) * font_size }

pub fn bold_width(text: Str, font_size: F64) -> F64 { width(text, font_size) * 1.08 }

// How much wider than its estimate the text may well be. Helvetica has no Canadian syllabics, and
// the fonts that do make them about an em wide.
pub fn overrun(text: Str, font_size: F64) -> F64 {
  F64(text.char_list().count(c => c is '\u{1400}'..='\u{167f}')) * 0.3 * font_size
}

// A word that's wider than `max_width` gets a line to itself.
pub fn wrap(text: Str, font_size: F64, max_width: F64) -> List<Text> {
  wrapping.at_spaces(text, max_width, piece => width(piece, font_size))
}

fn ems(c: Char) -> F64 {
  match c {
    ' ' | 'i' | 'j' | 'l' | 'I' | '.' | ',' | ':' | ';' | '\'' | '!' => 0.3
    'f' | 'r' | 't' | '-' | '(' | ')' => 0.38
    'm' | 'w' | 'M' | 'W' | 'æ' | 'œ' | '@' | '%' => 0.92
    'a'..='z' | '0'..='9' => 0.58
    else => F64(unicode.char_width(c)) * if unicode.is_upper(c) { 0.76 } else { 0.64 }
  }
}

expect width("mom", 10.0) > width("ill", 10.0) and width("木", 10.0) >= 10.0
expect width("e\u{301}", 10.0) == width("e", 10.0)
expect wrap("a bundle of sticks", 10.0, 60.0) == ["a bundle of", "sticks"]
