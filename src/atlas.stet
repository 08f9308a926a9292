// What all the panels share: the network, and where its parts are on the page.
import ./direction
import ./geometry { Point, Rect, point }
import ./layout
import ./lettering
import ./lexicon { Lexicon, Meaning }
import ./marks
import ./network { Network }
import ./patches { Link, Patch }
import ./report
import ./roads { Road }
import ./routes
import ./sifting { Sifting }
import ./stress { Edge }

pub const name_size = 14.0
pub const line_height = 17.0
pub const corner_radius = 13.0
pub const title_size = 22.0
pub const notice_size = 13.0
pub const page_margin = 24.0

const max_name_width = 110.0
const heading_height = 64.0
const notice_height = 20.0
const min_page_width = 480.0

// The room for outlines and their tags, outside the outermost boxes.
const map_margin = 64.0

// `sifted` is none for the full map. `names` and `boxes` have an item for each meaning, and a name
// is split into lines. `frame` is the part of the page that the map takes: its whole width, below
// the heading. `crowded_count` is the number of links whose mark lies on another link too.
pub type Atlas {
  pub readonly lexicon: Lexicon,
  pub readonly network: Network,
  pub readonly sifted: Sifting?,
  pub readonly names: List<List<Text>>,
  pub readonly boxes: List<Rect>,
  pub readonly roads: Map<Link, Road>,
  pub readonly frame: Rect,
  pub readonly crowded_count: Int,
}
  claim @boxes.size == @lexicon.meanings.size and @names.size == @lexicon.meanings.size
  claim every link: Link {
    @roads.has(link) == (@network.links.has(link) and is_kept(@sifted, link))
  }

fn is_kept(sifted: Sifting?, link: Link) -> Bool {
  sifting = sifted else return true
  sifting.kept.has(link)
}

pub fn Atlas.new(take lexicon: Lexicon, take network: Network, take sifted: Sifting?) -> Atlas {
  claim identical(result.lexicon, old lexicon), identical(result.network, old network)
  claim identical(result.sifted, old sifted)

  names = lexicon.meanings.map(name => name_lines(name))
  links = network.links_by_support().filter(link => is_kept(sifted, link))
  var boxes = layout.arrange(names.map(lines => box_size(lines)), links.map(link => edge_of(link)))

  extent = Rect.around_all(boxes).grown(map_margin)
  half = point(max(extent.half.x, least_width(lexicon, sifted) / 2.0), extent.half.y)
    .map(it => it.ceil())
  top = if sifted is none { heading_height } else { heading_height + notice_height }
  frame = Rect { center: half + point(0.0, top), half }
  for edit box in boxes { box.center += frame.center - extent.center }

  placed = marks.place(boxes, links.map(link => road_for(link, network, boxes)))
  var roads = Map<Link, Road>()
  for at, link in links {
    invariant every each: Link { roads.has(each) == links[..at].has(each) }

    roads[link] = placed.roads[at]
  }

  Atlas {
    lexicon,
    network,
    sifted,
    names,
    boxes,
    roads,
    frame,
    crowded_count: placed.crowded_count,
  }
}

pub fn Atlas.width(self) -> F64 { @frame.size().x }

// Takes all of a word's meanings.
pub fn Atlas.patches_of(self, word: [Meaning]) -> List<Patch> {
  if @sifted is some(sifting) and sifting.splits.get(word) is some(found) { found } else { [word] }
}

fn edge_of(link: Link) -> Edge { (link.low, link.high) }

fn road_for(link: Link, network: Network, boxes: [Rect]) -> Road {
  Road(edge_of(link), network.candidates[link].support(), routes.find(boxes, edge_of(link)))
}

fn name_lines(name: Str) -> List<Text> {
  direction.balanced(lettering.wrap(direction.directed(name), name_size, max_name_width))
}

fn box_size(lines: [Text]) -> Point {
  widest = lines.map(line => lettering.width(line, name_size)).max() else panic("no name is blank")
  point(max(widest + 18.0, 30.0), F64(lines.size) * line_height + 9.0)
}

// The page has to be wide enough for every language's name, for every word and for the notice.
fn least_width(lexicon: Lexicon, sifted: Sifting?) -> F64 {
  var width = min_page_width
  for text in lexicon.languages + lexicon.words.map(word => word.form) {
    width = max(width, lettering.bold_width(text, title_size) + 2.0 * page_margin)
  }

  sifting = sifted else return width
  max(width, lettering.bold_width(report.notice(sifting), notice_size) + 2.0 * page_margin)
}
