// Adds the invisible marks that make a viewer run each name in the direction of its first letter.
// They take no room, and the list's own were dropped as it was read.
import unicode

const start_right_to_left = "\u{202b}"
const end_right_to_left = "\u{202c}"
const left_to_right_mark = "\u{200e}"

// Takes the fence of the names that it's drawn beside, if there are any.
pub fn marked(name: Str, fence: Str = "") -> Text {
  if is_right_to_left(name) {
    "{start_right_to_left}{name}{end_right_to_left}"
  } else {
    "{fence}{name}{fence}"
  }
}

// Where text runs both ways, this keeps a name's signs and digits from going with its neighbor.
pub fn fence_for(names: [Text]) -> Str {
  is_mixed = names.any(name => name.chars.any(c => runs_left(c)))
    and not names.all(name => is_right_to_left(name))
  if is_mixed { left_to_right_mark } else { "" }
}

pub fn joined(names: [Text], between: Str) -> Text {
  fence = fence_for(names)
  names.map(name => marked(name, fence)).join(between)
}

// Takes marked text that was wrapped or cut. Each line is drawn by itself, so a name that runs
// right to left has to end with its line, and start again on the next.
pub fn mended(take lines: List<Text>) -> List<Text> {
  var is_open = false
  for edit line in lines {
    if is_open { line.insert(0, start_right_to_left) }
    is_open = line.count(start_right_to_left) > line.count(end_right_to_left)
    if is_open { line.add(end_right_to_left) }
  }

  lines
}

// Cuts marked text short, with "…". The cut may drop the end of a name that runs right to left, so
// what's left is mended as a line of its own.
pub fn truncated(text: Str, max_columns: Size) -> Text {
  mended([unicode.truncate(text, max_columns)])[0]
}

fn is_right_to_left(name: Str) -> Bool {
  name.chars.first_where(c => unicode.is_letter(c)) is some(first) and runs_left(first)
}

// Unicode keeps these ranges for the scripts that run right to left.
fn runs_left(c: Char) -> Bool {
  c is '\u{590}'..='\u{8ff}' | '\u{fb1d}'..='\u{fdff}' | '\u{fe70}'..='\u{feff}'
    or c is '\u{10800}'..='\u{10fff}' | '\u{1e800}'..='\u{1efff}'
}

expect joined(["-s", "1"], ", ") == "-s, 1"
expect joined(["a \u{5d0}", "1"], ", ") == "\u{200e}a \u{5d0}\u{200e}, \u{200e}1\u{200e}"
expect joined(["-\u{5d0}", "1"], ", ") == "\u{202b}-\u{5d0}\u{202c}, \u{200e}1\u{200e}"

expect mended(["a \u{202b}b", "c", "d\u{202c} e"])
  == ["a \u{202b}b\u{202c}", "\u{202b}c\u{202c}", "\u{202b}d\u{202c} e"]

expect truncated("\u{202b}abcd\u{202c}", 3) == "\u{202b}ab…\u{202c}"
