// Draws the meanings and the links, which are in the same places in every panel.
import markup
import ./atlas { Atlas, corner_radius, line_height, name_size }
import ./direction
import ./lexicon { Meaning }
import ./patches { Link }
import ./shapes { faint_ink, ink, link_color }
import ./svg { includes, number }

// Rule 4: the drawing has each meaning's box and each link, as markup that only the atlas decides.
pub spec fn shows_map(drawing: Html, atlas: Atlas) -> Bool {
  (every meaning in 0..atlas.boxes.size { includes(drawing, placed_meaning(atlas, meaning)) })
    and every link, _ in atlas.roads { includes(drawing, link_line(atlas, link)) }
}

pub proof fn map_shows_through(whole: Html, piece: Html, atlas: Atlas) {
  about includes(whole, piece), shows_map(piece, atlas)

  require includes(whole, piece), shows_map(piece, atlas)

  claim shows_map(whole, atlas)
}

// The meanings go on top, so that not even a tag with no clear place can hide one.
pub fn draw(atlas: Atlas, is_covered: fn(Meaning) -> Bool, word_tags: [Html]) -> Html {
  claim shows_map(result, atlas)

  links = atlas.roads.keys().map(link => link_line(atlas, link))
  meanings = List.filled_by(atlas.boxes.size, at => meaning_box(atlas, at, is_covered(at)))
  svg.stack(links + word_tags + meanings)
}

// A link is thicker the more languages support it, and dashed if only one does.
fn link_line(atlas: Atlas, link: Link) -> Html {
  evidence = atlas.network.candidates[link]
  share = F64(evidence.support() - 1) / F64(atlas.lexicon.languages.size)
  (dashes, support) = match evidence.only_language() {
    some(language) => ("5 4", "only {direction.directed(atlas.lexicon.languages[language])}")
    none => ("none", "{evidence.support()} languages")
  }

  ends: List<Text> = [atlas.lexicon.meanings[link.low], atlas.lexicon.meanings[link.high]]
  insulator = direction.insulator_for(ends + [support])
  title = "{direction.joined(ends, " – ")}: {direction.directed(support, insulator)}"
  """
    <path class="link" d="{svg.bent_line(atlas.roads[link].route.points)}" fill="none" stroke="{link_color}" stroke-width="{number(1.3 + 3.0 * share.sqrt())}" stroke-dasharray="{dashes}"><title>{title}</title></path>

    """
}

fn meaning_box(atlas: Atlas, meaning: Meaning, is_covered: Bool) -> Html {
  claim includes(result, placed_meaning(atlas, meaning))

  (text_color, edge_color) = if is_covered { (ink, link_color) } else { (faint_ink, faint_ink) }
  """
    <g class="meaning" fill="{text_color}" stroke="{edge_color}">{placed_meaning(atlas, meaning)}</g>

    """
}

// All of a meaning but its colors. This mustn't depend on the panel, or rule 4 could break.
fn placed_meaning(atlas: Atlas, meaning: Meaning) -> Html {
  box = atlas.boxes[meaning]
  var lines = List<Html>()
  for at, line in atlas.names[meaning] {
    y = box.low().y + 0.5 + F64(at + 1) * line_height
    lines.push(
      "<text x=\"{number(box.center.x)}\" y=\"{number(y)}\" font-size=\"{number(name_size)}\" text-anchor=\"middle\" stroke=\"none\">{line}</text>"
    )
  }

  """
    <title>{direction.directed(atlas.lexicon.meanings[meaning])}</title><rect x="{number(box.low().x)}" y="{number(box.low().y)}" width="{number(box.size().x)}" height="{number(box.size().y)}" rx="{number(corner_radius)}" fill="white"/>{lines}
    """
}
