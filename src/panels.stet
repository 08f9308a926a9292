// Draws the panels.
import markup
import ./atlas { Atlas, corner_radius, line_height, name_size, page_margin, title_size }
import ./geometry { Point, point }
import ./lexicon { Meaning }
import ./patches { Link }
import ./report
import ./svg { Picture, number }

const ink = "#22262b"
const muted_ink = "#6b727a"
const link_color = "#7d858e"
const mark_color = "#c2181f"
const note_size = 12.0

// The network by itself, with each link's support.
pub fn overview(atlas: Atlas) -> Picture {
  title = "Shared meanings"
  var parts = [heading(title, report.summary(atlas.lexicon, atlas.network))] + links(atlas)
  for link, road in atlas.roads {
    evidence = atlas.network.candidates[link]
    parts.push(
      if evidence.only_language() is none {
        badge(road.mark, evidence.support())
      } else {
        link_mark(road.mark, is_filled: true)
      }
    )
  }

  for meaning in 0..atlas.boxes.size { parts.push(meaning_box(atlas, meaning)) }

  top = atlas.frame.high().y
  parts.push(
    note(
      point(page_margin, top + 8.0),
      "A link's number counts the languages with a word for both of its ends.",
    )
  )
  parts.push(mark_key(top + 28.0, "Only one language supports this link.", is_filled: true))
  Picture { title, size: point(atlas.width(), top + 28.0 + page_margin), body: Html.join(parts) }
}

fn heading(title: Str, subtitle: Str) -> Html {
  """
    <text x="{number(page_margin)}" y="40" font-size="{number(title_size)}" font-weight="bold" fill="{ink}">{title}</text>
    {note(point(page_margin, 56.0), subtitle)}
    """
}

// `at` is the middle of the text's left edge.
fn note(at: Point, text: Str) -> Html {
  """
    <text x="{number(at.x)}" y="{number(at.y + 4.0)}" font-size="{number(note_size)}" fill="{muted_ink}">{text}</text>

    """
}

fn links(atlas: Atlas) -> List<Html> {
  atlas.roads.map((link, road) => link_line(atlas, link, road.route.points))
}

// A link is thicker the more languages support it, and dashed if only one does.
fn link_line(atlas: Atlas, link: Link, points: [Point]) -> Html {
  evidence = atlas.network.candidates[link]
  share = F64(evidence.support() - 1) / F64(atlas.lexicon.languages.size)
  (dashes, support) = match evidence.only_language() {
    some(language) => ("5 4", "only {atlas.lexicon.languages[language]}")
    none => ("none", "{evidence.support()} languages")
  }

  ends = "{atlas.lexicon.meanings[link.low]} – {atlas.lexicon.meanings[link.high]}"
  """
    <path class="link" d="{svg.bent_line(points)}" fill="none" stroke="{link_color}" stroke-width="{number(1.3 + 3.0 * share.sqrt())}" stroke-dasharray="{dashes}"><title>{ends}: {support}</title></path>

    """
}

fn badge(at: Point, support: Int) -> Html {
  radius = 6.0 + 3.0 * F64("{support}".size)
  """
    <circle cx="{number(at.x)}" cy="{number(at.y)}" r="{number(radius)}" fill="white" stroke="{link_color}"/>
    <text class="support" x="{number(at.x)}" y="{number(at.y + 4.0)}" font-size="11" text-anchor="middle" fill="{ink}">{support}</text>

    """
}

fn link_mark(at: Point, is_filled: Bool) -> Html { diamond("mark", at, is_filled) }

fn mark_key(y: F64, text: Str, is_filled: Bool) -> Html {
  "{diamond("key", point(page_margin + 6.0, y), is_filled)}{note(point(page_margin + 20.0, y), text)}"
}

fn diamond(class: Str, at: Point, is_filled: Bool) -> Html {
  fill = if is_filled { mark_color } else { "white" }
  """
    <path class="{class}" d="M{number(at.x)},{number(at.y)} m0,-6 l6,6 -6,6 -6,-6z" fill="{fill}" stroke="{mark_color}" stroke-width="1.5"/>

    """
}

fn meaning_box(atlas: Atlas, meaning: Meaning) -> Html {
  box = atlas.boxes[meaning]
  var lines = List<Html>()
  for at, line in atlas.names[meaning] {
    y = box.low().y + 0.5 + F64(at + 1) * line_height
    lines.push("<text x=\"{number(box.center.x)}\" y=\"{number(y)}\">{line}</text>")
  }

  """
    <g class="meaning" font-size="{number(name_size)}" text-anchor="middle" fill="{ink}"><title>{atlas.lexicon.meanings[meaning]}</title><rect x="{number(box.low().x)}" y="{number(box.low().y)}" width="{number(box.size().x)}" height="{number(box.size().y)}" rx="{number(corner_radius)}" fill="white" stroke="{link_color}"/>{lines}</g>

    """
}
