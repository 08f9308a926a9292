// Sets panels side by side in one picture, to compare them at a glance.
import markup
import ./geometry { point }
import ./svg { Picture, number }

// The sheet is about this many times as wide as it's high.
const aspect = 1.2

// The panels have to be equally wide, as those of one atlas are.
pub fn of(title: Str, panels: [Picture]) -> Picture {
  require not panels.is_empty()

  width = panels[0].size.x
  ideal_columns = (aspect * panels.sum(panel => panel.size.y) / width).sqrt()
  columns = ideal_columns.round().to_int_clamped(1, panels.size)
  var parts = List<Html>(), top = 0.0
  for row in panels.chunks(columns) {
    height = row.map(panel => panel.size.y).max() else panic("no row is empty")
    for column, panel in row {
      parts.push("""
        <g transform="translate({number(F64(column) * width)} {number(top)})">
        <rect width="{number(width)}" height="{number(height)}" fill="none" stroke="#d5d9dd"/>
        {panel.body}</g>

        """)
    }

    top += height
  }

  Picture { title, size: point(F64(columns) * width, top), body: Html.join(parts) }
}
