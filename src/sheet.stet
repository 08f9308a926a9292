// Sets panels side by side in one picture, to compare them at a glance.
import markup
import ./geometry { Point, point }
import ./svg { Picture, includes, number }

// The sheet is about this many times as wide as it's high.
const aspect = 1.2

// The panels have to be equally wide, as those of one atlas are.
pub fn of(title: Str, panels: [Picture]) -> Picture {
  require not panels.is_empty()
  claim every panel in panels { includes(result.body, panel.body) }

  width = panels[0].size.x
  ideal_columns = (aspect * panels.sum(panel => panel.size.y) / width).sqrt()
  columns = ideal_columns.round().to_int_clamped(1, panels.size)
  var cells = List<Cell>(), top = 0.0
  for row in panels.chunks(columns) {
    height = row.map(panel => panel.size.y).max() else panic("no row is empty")
    for column in 0..row.size {
      cells.push(Cell { corner: point(F64(column) * width, top), size: point(width, height) })
    }

    top += height
  }

  parts = List.filled_by(panels.size, at => framed(panels[at], cells[at]))
  Picture { title, size: point(F64(columns) * width, top), body: svg.stack(parts) }
}

data Cell { corner: Point, size: Point }

fn framed(panel: Picture, cell: Cell) -> Html {
  claim includes(result, panel.body)

  """
    <g transform="translate({number(cell.corner.x)} {number(cell.corner.y)})">
    <rect width="{number(cell.size.x)}" height="{number(cell.size.y)}" fill="none" stroke="#d5d9dd"/>
    {panel.body}</g>

    """
}
