// The shapes that a panel and its key are drawn with. Each is told where it goes.
import markup
import ./geometry { Point }
import ./roads
import ./svg { number }
import ./tags { Tag }

pub const ink = "#22262b"
pub const muted_ink = "#6b727a"
pub const faint_ink = "#a4aab1"
pub const link_color = "#7d858e"

const mark_color = "#c2181f"
const note_size = 12.0

// `at` is the middle of the text's left edge.
pub fn note(at: Point, text: Str) -> Html {
  """
    <text x="{number(at.x)}" y="{number(at.y + 4.0)}" font-size="{number(note_size)}" fill="{muted_ink}">{text}</text>

    """
}

pub fn solid_outline(class: Str, path: Str, color: Str, title: Str) -> Html {
  """
    <path class="{class}" d="{path}" fill="{color}" fill-opacity="0.1" fill-rule="evenodd" stroke="{color}" stroke-width="1.7" stroke-linejoin="round"><title>{title}</title></path>

    """
}

// Its dots are round, so that it can't be taken for a dashed link.
pub fn dotted_outline(class: Str, path: Str, color: Str, title: Str) -> Html {
  """
    <path class="{class}" d="{path}" fill="{color}" fill-opacity="0.1" fill-rule="evenodd" stroke="{color}" stroke-width="2.2" stroke-linecap="round" stroke-dasharray="0.1 4.4"><title>{title}</title></path>

    """
}

// The letters have a rim in the label's color, which only shows where they run past it. That's a
// text of its own, since a viewer that lacks `paint-order` would paint a stroke over the letters.
pub fn word_tag(tag: Tag, color: Str) -> Html {
  area = tag.area
  (x, y, size) = (number(area.center.x), number(area.center.y + 4.3), number(tags.font_size))
  rim: Html = "<text x=\"{x}\" y=\"{y}\" font-size=\"{size}\" font-weight=\"bold\" text-anchor=\"middle\" fill=\"{color}\" stroke=\"{color}\" stroke-width=\"3\" stroke-linejoin=\"round\">{tag.text}</text>"
  """
    <g class="tag"><rect x="{number(area.low().x)}" y="{number(area.low().y)}" width="{number(area.size().x)}" height="{number(area.size().y)}" rx="{number(area.half.y)}" fill="{color}"/>{rim}<text x="{x}" y="{y}" font-size="{size}" font-weight="bold" text-anchor="middle" fill="white">{tag.text}</text></g>

    """
}

pub fn badge(at: Point, support: Int) -> Html {
  """
    <circle cx="{number(at.x)}" cy="{number(at.y)}" r="{number(roads.mark_radius(support))}" fill="white" stroke="{link_color}"/>
    <text class="support" x="{number(at.x)}" y="{number(at.y + 4.0)}" font-size="11" text-anchor="middle" fill="{ink}">{support}</text>

    """
}

// A white rim sets the diamond off from whatever is under it.
pub fn link_mark(at: Point, is_filled: Bool) -> Html {
  """
    <path d="{diamond_path(at)}" fill="none" stroke="white" stroke-width="4"/>
    {diamond("mark", at, is_filled)}
    """
}

pub fn diamond(class: Str, at: Point, is_filled: Bool) -> Html {
  fill = if is_filled { mark_color } else { "white" }
  """
    <path class="{class}" d="{diamond_path(at)}" fill="{fill}" stroke="{mark_color}" stroke-width="1.5"/>

    """
}

fn diamond_path(at: Point) -> Text { "M{number(at.x)},{number(at.y)} m0,-6 l6,6 -6,6 -6,-6z" }
