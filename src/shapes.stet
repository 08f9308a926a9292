// The shapes that a panel and its key are drawn with. Each is told where it goes.
import markup
import ./geometry { Point }
import ./roads
import ./svg { number }
import ./tags { Tag }

pub const ink = "#22262b"
pub const muted_ink = "#6b727a"
pub const faint_ink = "#a4aab1"
pub const link_color = "#7d858e"

const diamond_color = "#c2181f"
const note_size = 12.0

// `at` is the middle of the text's left edge.
pub fn note(at: Point, text: Str) -> Html {
  """
    <text x="{number(at.x)}" y="{number(at.y + 4.0)}" font-size="{number(note_size)}" fill="{muted_ink}">{text}</text>

    """
}

// The dots are round, so that a dotted outline can't be taken for a dashed link. An attribute
// that's none is left out.
pub table Stroke | width: Str | corners: Str? | ends: Str? | dashes: Str? {
  solid          | "1.7"      | "round"       | none       | none
  dotted         | "2.2"      | none          | "round"    | "0.1 4.4"
}

pub fn outline(class: Str, path: Str, stroke: Stroke, color: Str, title: Str) -> Html {
  """
    <path class="{class}" d="{path}" fill="{color}" fill-opacity="0.1" fill-rule="evenodd" stroke="{color}" stroke-width="{stroke.width}" stroke-linejoin="{stroke.corners}" stroke-linecap="{stroke.ends}" stroke-dasharray="{stroke.dashes}"><title>{title}</title></path>

    """
}

// The letters have a rim in the label's color, which only shows where they run past it. That's a
// text of its own, since a viewer that lacks `paint-order` would paint a stroke over the letters.
pub fn word_tag(tag: Tag, color: Str) -> Html {
  area = tag.area
  rim = tag_text(tag, color, is_rim: true)
  letters = tag_text(tag, "white", is_rim: false)
  """
    <g class="tag"><rect x="{number(area.low().x)}" y="{number(area.low().y)}" width="{number(area.size().x)}" height="{number(area.size().y)}" rx="{number(area.half.y)}" fill="{color}"/>{rim}{letters}</g>

    """
}

fn tag_text(tag: Tag, color: Str, is_rim: Bool) -> Html {
  at = tag.area.center
  (stroke, width, corners): (Str?, Str?, Str?) = if is_rim {
    (color, "3", "round")
  } else {
    (none, none, none)
  }

  """
    <text x="{number(at.x)}" y="{number(at.y + 4.3)}" font-size="{number(tags.font_size)}" font-weight="bold" text-anchor="middle" fill="{color}" stroke="{stroke}" stroke-width="{width}" stroke-linejoin="{corners}">{tag.text}</text>
    """
}

pub fn support_number(at: Point, support: Int) -> Html {
  """
    <circle cx="{number(at.x)}" cy="{number(at.y)}" r="{number(roads.mark_radius(support))}" fill="white" stroke="{link_color}"/>
    <text class="support" x="{number(at.x)}" y="{number(at.y + 4.0)}" font-size="11" text-anchor="middle" fill="{ink}">{support}</text>

    """
}

// A white rim sets the diamond off from whatever is under it.
pub fn rimmed_diamond(at: Point, is_filled: Bool) -> Html {
  """
    <path d="{diamond_path(at)}" fill="none" stroke="white" stroke-width="4"/>
    {diamond("mark", at, is_filled)}
    """
}

pub fn diamond(class: Str, at: Point, is_filled: Bool) -> Html {
  fill = if is_filled { diamond_color } else { "white" }
  """
    <path class="{class}" d="{diamond_path(at)}" fill="{fill}" stroke="{diamond_color}" stroke-width="1.5"/>

    """
}

fn diamond_path(at: Point) -> Text { "M{number(at.x)},{number(at.y)} m0,-6 l6,6 -6,6 -6,-6z" }
