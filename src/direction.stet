// Adds the invisible control characters that make a viewer run each name in the direction of its
// first letter. They take no room, and the list's own were dropped as it was read.
import unicode

const open_right_to_left = "\u{202b}"
const close_right_to_left = "\u{202c}"
const left_to_right_insulator = "\u{200e}"

// Takes the insulator of the names that it's drawn beside, if there are any.
pub fn directed(name: Str, insulator: Str = "") -> Text {
  if starts_right_to_left(name) {
    "{open_right_to_left}{name}{close_right_to_left}"
  } else {
    "{insulator}{name}{insulator}"
  }
}

// Where text runs both ways, this keeps a name's signs and digits from going with its neighbor.
pub fn insulator_for(names: [Text]) -> Str {
  is_mixed = names.any(name => name.chars.any(c => is_in_right_to_left_script(c)))
    and not names.all(name => starts_right_to_left(name))
  if is_mixed { left_to_right_insulator } else { "" }
}

pub fn joined(names: [Text], between: Str) -> Text {
  insulator = insulator_for(names)
  names.map(name => directed(name, insulator)).join(between)
}

// Takes directed text that was wrapped or cut. Each line is drawn by itself, so a name that runs
// right to left has to end with its line, and start again on the next.
pub fn balanced(take lines: List<Text>) -> List<Text> {
  var is_open = false
  for edit line in lines {
    if is_open { line.insert(0, open_right_to_left) }
    is_open = line.count(open_right_to_left) > line.count(close_right_to_left)
    if is_open { line.add(close_right_to_left) }
  }

  lines
}

// Cuts directed text short, with "…". The cut may drop the end of a name that runs right to left,
// so what's left is balanced as a line of its own.
pub fn truncated(text: Str, max_columns: Size) -> Text {
  balanced([unicode.truncate(text, max_columns)])[0]
}

fn starts_right_to_left(name: Str) -> Bool {
  name.chars.first_where(c => unicode.is_letter(c)) is some(first)
    and is_in_right_to_left_script(first)
}

// Unicode keeps these ranges for the scripts that run right to left.
fn is_in_right_to_left_script(c: Char) -> Bool {
  c is '\u{590}'..='\u{8ff}' | '\u{fb1d}'..='\u{fdff}' | '\u{fe70}'..='\u{feff}'
    or c is '\u{10800}'..='\u{10fff}' | '\u{1e800}'..='\u{1efff}'
}

expect joined(["-s", "1"], ", ") == "-s, 1"
expect joined(["a \u{5d0}", "1"], ", ") == "\u{200e}a \u{5d0}\u{200e}, \u{200e}1\u{200e}"
expect joined(["-\u{5d0}", "1"], ", ") == "\u{202b}-\u{5d0}\u{202c}, \u{200e}1\u{200e}"

expect balanced(["a \u{202b}b", "c", "d\u{202c} e"])
  == ["a \u{202b}b\u{202c}", "\u{202b}c\u{202c}", "\u{202b}d\u{202c} e"]

expect truncated("\u{202b}abcd\u{202c}", 3) == "\u{202b}ab…\u{202c}"
