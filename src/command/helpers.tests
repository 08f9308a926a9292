// The lists, answers and simulated machine that the tests of the whole command share.
import random
import unicode
import server/scenarios { CommandResult }
import /src/main

pub const trees: Str = embed "../../examples/trees.csv"
pub const indefinites: Str = embed "../../examples/indefinites.csv"

pub const header = "language,word,meanings\n"

pub const sky = "{header}A,x,moon; month; sun\nB,y,day; sun\n"

pub const tree_links = """
  8 languages, 37 words, 7 meanings, 6 links

  support  meaning       meaning
        5  large forest  small forest
        5  tree          wood
        4  firewood      wood
        3  small forest  wood
        2  stick         tree
        1  fire          firewood      only Warlpiri

  """

pub fn with_tool(scene: fn()) {
  scenarios.run(main.main, autostart: false, files: [("trees.csv", trees)], scene)
}

pub fn refusal(exit_code: u8, message: Str) -> CommandResult {
  CommandResult { exit_code, stderr: "meanings: {message}\n" }
}

pub fn warning(message: Str) -> Text { "meanings: warning: {message}\n" }

pub fn skip_warning(rows: Str) -> Text { warning("skipped {rows} with \"?\" or a dash for a word") }

pub fn merge_warning(spellings: [Text]) -> Text {
  warning("these spellings were merged into one meaning: \"{spellings.join("\", \"")}\"")
}

pub fn removal_warning(ends: Str) -> Text {
  warning("--link \"{ends}\" was removed from the map, since no word needs it")
}

// Returns the name with a difference that nobody can see, or with none.
pub fn retyped(name: Str, edit rng: random.Rng) -> Text {
  match rng.below(4) {
    0 => unicode.nfd(name)
    1 => " {name.replace(" ", " \u{a0}")} "
    2 => "\u{200e}{name}\u{ad}"
    else => "{name}"
  }
}
