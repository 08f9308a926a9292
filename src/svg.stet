// The pieces of SVG that every picture uses.
import markup
import ./geometry { Point }

const curve_steps = 8

pub data Picture { title: Text, size: Point, body: Html }

pub spec fn includes(whole: Html, piece: Html) -> Bool {
  opaque
  whole.text().contains(piece.text())
}

// Paints the pieces one over another, with the last on top.
pub fn stack(pieces: [Html]) -> Html {
  claim every piece in pieces { includes(result, piece) }

  Html.join(pieces)
}

pub proof fn includes_within(whole: Html, piece: Html, detail: Html) {
  about includes(whole, piece), includes(piece, detail)

  require includes(whole, piece), includes(piece, detail)

  claim includes(whole, detail)
}

pub fn Picture.file(self) -> Text {
  (width, height) = (number(@size.x), number(@size.y))
  document: Html = """
    <svg xmlns="http://www.w3.org/2000/svg" width="{width}" height="{height}" viewBox="0 0 {width} {height}" font-family="Helvetica, Arial, sans-serif">
    <title>{@title}</title>
    <rect width="{width}" height="{height}" fill="white"/>
    {@body}</svg>

    """
  document.xml()
}

// A tenth of a pixel is fine enough.
pub fn number(value: F64) -> Text { "{value.to_fixed(1).trim_suffix(".0")}" }

fn pair(at: Point) -> Text { "{number(at.x)},{number(at.y)}" }

// Returns the path data for a closed line.
pub fn polygon(points: [Point]) -> Text { "M{points.map(at => pair(at)).join(" ")}Z" }

// Returns points on the line that `bent_line` draws, close enough to stand in for its curves.
pub fn along_bent_line(points: [Point]) -> List<Point> {
  var along: List<Point> = [points[0]]
  for at in 1..points.size - 1 {
    bend = points[at]
    (from, to) = (near(bend, points[at - 1]), near(bend, points[at + 1]))
    for step in 0..=curve_steps {
      share = F64(step) / F64(curve_steps)
      along.push(from.mix(bend, share).mix(bend.mix(to, share), share))
    }
  }

  along + [points[points.size - 1]]
}

// Returns the path data for a line through these points, with its bends rounded.
pub fn bent_line(points: [Point]) -> Text {
  var path = "M{pair(points[0])}"
  for at in 1..points.size - 1 {
    bend = points[at]
    path.add(
      " L{pair(near(bend, points[at - 1]))} Q{pair(bend)} {pair(near(bend, points[at + 1]))}"
    )
  }

  "{path} L{pair(points[points.size - 1])}"
}

fn near(bend: Point, toward: Point) -> Point {
  bend.mix(toward, min(12.0 / (toward - bend).length(), 0.5))
}

expect number(2.0) == "2" and number(-10.26) == "-10.3"

expect bent_line([geometry.point(0.0, 0.0), geometry.point(50.0, 0.0), geometry.point(50.0, 10.0)])
  == "M0,0 L38,0 Q50,0 50,5 L50,10"
