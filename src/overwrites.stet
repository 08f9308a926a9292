// Rule 8: refuses a run whose pictures would replace a file that they mustn't.
import io
import ./file_names
import ./saving { Destinations }

const svg_start = "<svg"

// These are written to as they are, even if the shell has led them to a file.
const output_streams: List<Text> = ["/dev/stdout", "/dev/stderr", "/dev/fd/1", "/dev/fd/2"]

pub type Refusal =
  | sheet_on_list
  | panel_on_list
  | sheet_on_panel(name: Text)
  | sheet_on_unreadable_file(reason: Text)
  | sheet_on_other_file

pub fn Refusal.message(self) -> Text {
  match self {
    :sheet_on_list => "--sheet would replace the list of words"
    :panel_on_list => "--out would replace the list of words"
    :sheet_on_panel(name) => "--sheet would replace {name}, which --out saves"
    :sheet_on_unreadable_file(reason) => "--sheet would replace a file that can't be read: {reason}"
    :sheet_on_other_file =>
      "--sheet would replace a file that isn't empty and doesn't begin with {svg_start}"
  }
}

// Several refusals may apply, and the first is the one that's reported, so the order here decides
// the message. The one for any other file is last, since the others say more about the file.
pub fn check(destinations: Destinations, list_bytes: [u8], languages: [Text]) {
  sheet = destinations.sheet
  if sheet is some(path) and holds_list(path, list_bytes) { fail Refusal.sheet_on_list }

  if destinations.folder is some(folder) {
    for name in [file_names.overview] + file_names.for_languages(languages) {
      panel: Path = "{folder}/{name}"
      if holds_list(panel, list_bytes) { fail Refusal.panel_on_list }

      // Unlike `is_same_file`, this can compare files that don't exist yet.
      if sheet is some(path) and io.is_within(path, panel) { fail Refusal.sheet_on_panel(name) }
    }
  }

  if sheet is some(path) {
    is_free = is_free_for_sheet(path) catch e { fail Refusal.sheet_on_unreadable_file("{e}") }
    if not is_free { fail Refusal.sheet_on_other_file }
  }
}

// The list is known by its contents, since it has no name if it came from standard input.
fn holds_list(path: Path, list_bytes: [u8]) -> Bool {
  found = io.stat(path) else return false
  found.kind == :file and found.size == list_bytes.size and io.read(path) == list_bytes
}

// Whether saving there would lose nothing, or just an SVG.
fn is_free_for_sheet(path: Path) -> Bool {
  found = io.stat(path) else return true
  if found.kind != :file or found.size == 0 or output_streams.has(path.display()) { return true }
  io.open(path).read_exact(0, svg_start.size) is some(start) and start == svg_start.bytes
}
