// The legend lists a language's words below its map, each with its meanings.
import markup
import unicode
import ./atlas { Atlas, line_height, page_margin }
import ./direction
import ./geometry { Point, point }
import ./lettering
import ./regions { Synonyms }
import ./svg { number }

const font_size = 13.0
const min_column_width = 170.0
const gutter = 16.0
const row_gap = 8.0
const gloss_color = "#4a5058"

pub data Legend { body: Html, bottom: F64 }

data Line { text: Text, color: Text, weight: Text }

pub fn Legend.of(atlas: Atlas, groups: [Synonyms], top: F64) -> Legend {
  entries = groups
    .sorted_by(group => unicode.name_key(group.forms.join(", ")))
    .map(group => entry(atlas, group))
  var widest = min_column_width
  for line in entries.flat_map(lines => lines) {
    widest = max(widest, lettering.bold_width(line.text, font_size))
  }

  room = atlas.width() - 2.0 * page_margin + gutter
  columns = (room / (widest + gutter)).floor().to_int_clamped(1, max(entries.size, 1))
  var parts = List<Html>(), y = top
  for row in entries.chunks(columns) {
    var bottom = y
    for column, lines in row {
      for at, line in lines {
        baseline = y + F64(at + 1) * line_height
        parts.push(draw_line(line, point(page_margin + F64(column) * (widest + gutter), baseline)))
        bottom = max(bottom, baseline)
      }
    }

    y = bottom + row_gap
  }

  Legend {
    body: "<g class=\"legend\" font-size=\"{number(font_size)}\">\n{parts}</g>\n",
    bottom: y,
  }
}

fn entry(atlas: Atlas, group: Synonyms) -> List<Line> {
  names = group.patches.map(patch => patch.map(meaning => atlas.lexicon.meanings[meaning]))
  direction.balanced(wrap(group.name()))
      .map(text => Line { text, color: group.color, weight: "bold" })
    + gloss(names).map(text => Line { text, color: gloss_color, weight: "normal" })
}

// Joins the meanings into lines, and splits one only if it's too long for a line of its own.
fn gloss(patches: [List<Text>]) -> List<Text> {
  var lines = List<Text>()
  for item in punctuated(patches) {
    if edit lines.last() is some(line) and wrap("{line} {item}").size == 1 {
      line.add(" {item}")
    } else {
      lines.append(wrap(item))
    }
  }

  direction.balanced(lines)
}

fn punctuated(patches: [List<Text>]) -> List<Text> {
  insulator = direction.insulator_for(patches.flat_map(patch => patch))
  var items = List<Text>()
  for place, patch in patches {
    ending = if place + 1 < patches.size { " |{insulator}" } else { "" }
    for at, meaning in patch {
      name = direction.directed(meaning, insulator)
      items.push(if at + 1 < patch.size { "{name};" } else { "{name}{ending}" })
    }
  }

  items
}

fn wrap(text: Str) -> List<Text> { lettering.wrap(text, font_size, min_column_width - gutter) }

fn draw_line(line: Line, at: Point) -> Html {
  """
    <text x="{number(at.x)}" y="{number(at.y)}" fill="{line.color}" font-weight="{line.weight}">{line.text}</text>

    """
}

expect gloss([["large forest", "small forest", "wood"]]) == ["large forest;", "small forest; wood"]
expect gloss([["a bundle of sticks for the fire"]]).size == 2
expect gloss([["ash", "fire"], ["log"], ["small forest"]]) == ["ash; fire | log |", "small forest"]
