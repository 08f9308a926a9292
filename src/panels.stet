// Draws the panels.
import markup
import ./atlas {
  Atlas, corner_radius, line_height, name_size, notice_size, page_margin, title_size,
}
import ./direction
import ./geometry { Point, point }
import ./legend
import ./lexicon { Language, Meaning }
import ./outlines { Outline }
import ./patches { Link }
import ./regions { Region }
import ./report
import ./roads
import ./svg { Picture, includes, number }
import ./tags { Tag }

pub const map_title = "Shared meanings"

const ink = "#22262b"
const muted_ink = "#6b727a"
const faint_ink = "#a4aab1"
const link_color = "#7d858e"
const mark_color = "#c2181f"
const note_size = 12.0
const key_spacing = 20.0

// Rule 4: the drawing has each meaning's box and each link, as markup that only the atlas decides.
pub spec fn shows_map(drawing: Html, atlas: Atlas) -> Bool {
  (every meaning in 0..atlas.boxes.size { includes(drawing, placed_meaning(atlas, meaning)) })
    and every link, _ in atlas.roads { includes(drawing, link_line(atlas, link)) }
}

pub proof fn map_shows_through(whole: Html, piece: Html, atlas: Atlas) {
  about includes(whole, piece), shows_map(piece, atlas)

  require includes(whole, piece), shows_map(piece, atlas)

  claim shows_map(whole, atlas)
}

// The network by itself, with each link's support.
pub fn overview(atlas: Atlas) -> Picture {
  claim shows_map(result.body, atlas)

  map = common_map(atlas, _ => true, word_tags: [])
  supports = atlas.roads.map((link, road) => {
    evidence = atlas.network.candidates[link]
    if evidence.only_language() is none {
      badge(road.mark.center, evidence.support())
    } else {
      link_mark(road.mark.center, is_filled: true)
    }
  })

  var symbols: List<Symbol> = [:number]
  if explains_diamond(atlas, _ => true) { symbols.push(:any_diamond) }
  top = atlas.frame.high().y + 8.0
  body = svg.stack([
    heading(atlas, map_title, report.summary(atlas.lexicon, atlas.roads.size)),
    map,
    svg.stack(supports),
    key(symbols, top),
  ])

  Picture { title: map_title, size: page_size(atlas, symbols, top), body }
}

// The same network, with one language's words outlined on it.
pub fn for_language(atlas: Atlas, language: Language) -> Picture {
  claim shows_map(result.body, atlas)

  title = direction.marked(atlas.lexicon.languages[language])
  words = atlas.lexicon.words.filter(word => word.language == language)
  covered = Set.of(words.flat_map(word => word.meanings))
  coverage = "{covered.size} of {atlas.boxes.size.with_noun("meaning", "meanings")}"

  groups = regions.group(words, meanings => atlas.patches_of(meanings))
  all = regions.of(groups)
  traced = all.map(region => outlines.around(atlas, region.meanings, region.padding))
  placed = tags.place(atlas, all.map(region => region.name), traced)
  word_tags = List.filled_by(all.size, at => word_tag(placed[at], all[at].color))
  map = common_map(atlas, meaning => covered.has(meaning), word_tags)
  glossary = legend.draw(atlas, groups, atlas.frame.high().y)

  var symbols = List<Symbol>()
  if all.any(region => region.is_split) { symbols.push(:dotted_outline) }
  if explains_diamond(atlas, only => only == language) { symbols.push(:own_diamond) }
  if explains_diamond(atlas, only => only != language) { symbols.push(:other_diamond) }
  top = glossary.bottom + 16.0
  body = svg.stack([
    heading(atlas, title, "{words.size.with_noun("word", "words")} for {coverage}"),
    // The largest go first, so that they lie under the ones that they contain.
    svg.stack(List.filled_by(all.size, at => word_outline(all[at], traced[at])).reversed()),
    map,
    // The diamonds go on top, since a tag may find no place that's clear of them.
    diamonds(atlas, language),
    glossary.body,
    key(symbols, top),
  ])

  Picture { title, size: page_size(atlas, symbols, top), body }
}

// The meanings go on top, so that not even a tag with no clear place can hide one.
fn common_map(atlas: Atlas, is_covered: fn(Meaning) -> Bool, word_tags: [Html]) -> Html {
  claim shows_map(result, atlas)

  links = atlas.roads.keys().map(link => link_line(atlas, link))
  meanings = List.filled_by(atlas.boxes.size, at => meaning_box(atlas, at, is_covered(at)))
  svg.stack(links + word_tags + meanings)
}

fn diamonds(atlas: Atlas, language: Language) -> Html {
  svg.stack(atlas.roads.filter_map((link, road) => {
    only = try atlas.network.candidates[link].only_language()
    link_mark(road.mark.center, is_filled: only == language)
  }))
}

fn word_outline(region: Region, outline: Outline) -> Html {
  path = ([outline.outer] + outline.holes).map(ring => svg.polygon(ring.points)).join("")
  if region.is_split {
    return dotted_outline("word", path, region.color, region.name)
  }

  """
    <path class="word" d="{path}" fill="{region.color}" fill-opacity="0.1" fill-rule="evenodd" stroke="{region.color}" stroke-width="1.7" stroke-linejoin="round"><title>{region.name}</title></path>

    """
}

// Its dots are round, so that it can't be taken for a dashed link.
fn dotted_outline(class: Str, path: Str, color: Str, title: Str) -> Html {
  """
    <path class="{class}" d="{path}" fill="{color}" fill-opacity="0.1" fill-rule="evenodd" stroke="{color}" stroke-width="2.2" stroke-linecap="round" stroke-dasharray="0.1 4.4"><title>{title}</title></path>

    """
}

// The letters have a rim in the label's color, which only shows where they run past it. That's a
// text of its own, since a viewer that lacks `paint-order` would paint a stroke over the letters.
fn word_tag(tag: Tag, color: Str) -> Html {
  area = tag.area
  (x, y, size) = (number(area.center.x), number(area.center.y + 4.3), number(tags.font_size))
  rim: Html = "<text x=\"{x}\" y=\"{y}\" font-size=\"{size}\" font-weight=\"bold\" text-anchor=\"middle\" fill=\"{color}\" stroke=\"{color}\" stroke-width=\"3\" stroke-linejoin=\"round\">{tag.text}</text>"
  """
    <g class="tag"><rect x="{number(area.low().x)}" y="{number(area.low().y)}" width="{number(area.size().x)}" height="{number(area.size().y)}" rx="{number(area.half.y)}" fill="{color}"/>{rim}<text x="{x}" y="{y}" font-size="{size}" font-weight="bold" text-anchor="middle" fill="white">{tag.text}</text></g>

    """
}

fn heading(atlas: Atlas, title: Str, subtitle: Str) -> Html {
  """
    <text x="{number(page_margin)}" y="40" font-size="{number(title_size)}" font-weight="bold" fill="{ink}">{title}</text>
    {note(point(page_margin, 56.0), subtitle)}{notice(atlas)}
    """
}

fn notice(atlas: Atlas) -> Html {
  sifting = atlas.sifted else return ""
  """
    <text class="notice" x="{number(page_margin)}" y="78" font-size="{number(notice_size)}" font-weight="bold" fill="{ink}">{report.notice(sifting)}</text>

    """
}

// `at` is the middle of the text's left edge.
fn note(at: Point, text: Str) -> Html {
  """
    <text x="{number(at.x)}" y="{number(at.y + 4.0)}" font-size="{number(note_size)}" fill="{muted_ink}">{text}</text>

    """
}

// A link is thicker the more languages support it, and dashed if only one does.
fn link_line(atlas: Atlas, link: Link) -> Html {
  evidence = atlas.network.candidates[link]
  share = F64(evidence.support() - 1) / F64(atlas.lexicon.languages.size)
  (dashes, support) = match evidence.only_language() {
    some(language) => ("5 4", "only {direction.marked(atlas.lexicon.languages[language])}")
    none => ("none", "{evidence.support()} languages")
  }

  ends: List<Text> = [atlas.lexicon.meanings[link.low], atlas.lexicon.meanings[link.high]]
  fence = direction.fence_for(ends + [support])
  title = "{direction.joined(ends, " – ")}: {direction.marked(support, fence)}"
  """
    <path class="link" d="{svg.bent_line(atlas.roads[link].route.points)}" fill="none" stroke="{link_color}" stroke-width="{number(1.3 + 3.0 * share.sqrt())}" stroke-dasharray="{dashes}"><title>{title}</title></path>

    """
}

fn badge(at: Point, support: Int) -> Html {
  """
    <circle cx="{number(at.x)}" cy="{number(at.y)}" r="{number(roads.mark_radius(support))}" fill="white" stroke="{link_color}"/>
    <text class="support" x="{number(at.x)}" y="{number(at.y + 4.0)}" font-size="11" text-anchor="middle" fill="{ink}">{support}</text>

    """
}

// A white rim sets the diamond off from whatever is under it.
fn link_mark(at: Point, is_filled: Bool) -> Html {
  """
    <path d="{diamond_path(at)}" fill="none" stroke="white" stroke-width="4"/>
    {diamond("mark", at, is_filled)}
    """
}

// What a line of the key explains.
type Symbol = number | any_diamond | own_diamond | other_diamond | dotted_outline

// The full map's key always explains its diamonds, and a sifted one's only those that it has.
fn explains_diamond(atlas: Atlas, is_of: fn(Language) -> Bool) -> Bool {
  atlas.sifted is none or atlas.roads.any((link, _) => {
    atlas.network.candidates[link].only_language() is some(only) and is_of(only)
  })
}

// `top` is the middle of the first line.
fn key(symbols: [Symbol], top: F64) -> Html {
  svg.stack(List.filled_by(symbols.size, at => key_line(symbols[at], top + F64(at) * key_spacing)))
}

fn page_size(atlas: Atlas, symbols: [Symbol], key_top: F64) -> Point {
  point(atlas.width(), key_top + F64(symbols.size - 1) * key_spacing + page_margin)
}

fn key_line(symbol: Symbol, y: F64) -> Html {
  match symbol {
    :number => note(
      point(page_margin, y),
      "A link's number counts the languages with a word for both of its ends.",
    )
    :any_diamond => mark_key(y, "Only one language supports this link.", is_filled: true)
    :own_diamond => mark_key(y, "Only this language supports the link.", is_filled: true)
    :other_diamond => mark_key(y, "Only one other language supports the link.", is_filled: false)
    :dotted_outline =>
      outline_key(y, "A dotted outline is one patch of a word that these links leave split.")
  }
}

fn outline_key(y: F64, text: Str) -> Html {
  square = "M{number(page_margin - 0.7)},{number(y - 6.7)} l13.5,0 0,13.5 -13.5,0z"
  "{dotted_outline("key", square, muted_ink, "a patch")}{note(point(page_margin + 20.0, y), text)}"
}

fn mark_key(y: F64, text: Str, is_filled: Bool) -> Html {
  "{diamond("key", point(page_margin + 6.0, y), is_filled)}{note(point(page_margin + 20.0, y), text)}"
}

fn diamond(class: Str, at: Point, is_filled: Bool) -> Html {
  fill = if is_filled { mark_color } else { "white" }
  """
    <path class="{class}" d="{diamond_path(at)}" fill="{fill}" stroke="{mark_color}" stroke-width="1.5"/>

    """
}

fn diamond_path(at: Point) -> Text { "M{number(at.x)},{number(at.y)} m0,-6 l6,6 -6,6 -6,-6z" }

fn meaning_box(atlas: Atlas, meaning: Meaning, is_covered: Bool) -> Html {
  claim includes(result, placed_meaning(atlas, meaning))

  (text_color, edge_color) = if is_covered { (ink, link_color) } else { (faint_ink, faint_ink) }
  """
    <g class="meaning" fill="{text_color}" stroke="{edge_color}">{placed_meaning(atlas, meaning)}</g>

    """
}

// All of a meaning but its colors. This mustn't depend on the panel, or rule 4 could break.
fn placed_meaning(atlas: Atlas, meaning: Meaning) -> Html {
  box = atlas.boxes[meaning]
  var lines = List<Html>()
  for at, line in atlas.names[meaning] {
    y = box.low().y + 0.5 + F64(at + 1) * line_height
    lines.push(
      "<text x=\"{number(box.center.x)}\" y=\"{number(y)}\" font-size=\"{number(name_size)}\" text-anchor=\"middle\" stroke=\"none\">{line}</text>"
    )
  }

  """
    <title>{direction.marked(atlas.lexicon.meanings[meaning])}</title><rect x="{number(box.low().x)}" y="{number(box.low().y)}" width="{number(box.size().x)}" height="{number(box.size().y)}" rx="{number(corner_radius)}" fill="white"/>{lines}
    """
}
