// Explains a panel's symbols, at its foot. The list of a language's words above that is the legend.
import markup
import ./atlas { Atlas, page_margin }
import ./geometry { point }
import ./lexicon { Language }
import ./shapes { note }
import ./svg { number }

const line_spacing = 20.0

// `bottom` is the middle of the last line.
pub data PanelKey { body: Html, bottom: F64 }

// What a line of the key explains.
type Symbol = number | any_diamond | own_diamond | other_diamond | dotted_outline

// `top` is the middle of the first line, here and below.
pub fn for_overview(atlas: Atlas, top: F64) -> PanelKey {
  var symbols: List<Symbol> = [:number]
  if explains_diamond(atlas, _ => true) { symbols.push(:any_diamond) }
  draw(symbols, top)
}

pub fn for_language(atlas: Atlas, language: Language, has_split_word: Bool, top: F64) -> PanelKey {
  var symbols = List<Symbol>()
  if has_split_word { symbols.push(:dotted_outline) }
  if explains_diamond(atlas, only => only == language) { symbols.push(:own_diamond) }
  if explains_diamond(atlas, only => only != language) { symbols.push(:other_diamond) }
  draw(symbols, top)
}

// The full map's key always explains its diamonds, and a sifted one's only those that it has.
fn explains_diamond(atlas: Atlas, is_of: fn(Language) -> Bool) -> Bool {
  atlas.sifted is none or atlas.roads.any((link, _) => {
    atlas.network.candidates[link].only_language() is some(only) and is_of(only)
  })
}

fn draw(symbols: [Symbol], top: F64) -> PanelKey {
  lines = List.filled_by(symbols.size, at => line(symbols[at], top + F64(at) * line_spacing))
  PanelKey { body: svg.stack(lines), bottom: top + F64(symbols.size - 1) * line_spacing }
}

fn line(symbol: Symbol, y: F64) -> Html {
  match symbol {
    :number => note(
      point(page_margin, y),
      "A link's number counts the languages with a word for both of its ends.",
    )
    :any_diamond => diamond_line(y, "Only one language supports this link.", is_filled: true)
    :own_diamond => diamond_line(y, "Only this language supports the link.", is_filled: true)
    :other_diamond =>
      diamond_line(y, "Only one other language supports the link.", is_filled: false)
    :dotted_outline =>
      outline_line(y, "A dotted outline is one patch of a word that these links leave split.")
  }
}

fn outline_line(y: F64, text: Str) -> Html {
  square = "M{number(page_margin - 0.7)},{number(y - 6.7)} l13.5,0 0,13.5 -13.5,0z"
  "{shapes.outline("key", square, :dotted, shapes.muted_ink, "a patch")}{note(point(page_margin + 20.0, y), text)}"
}

fn diamond_line(y: F64, text: Str, is_filled: Bool) -> Html {
  "{shapes.diamond("key", point(page_margin + 6.0, y), is_filled)}{note(point(page_margin + 20.0, y), text)}"
}
