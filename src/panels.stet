// Puts each panel together from its layers.
import markup
import ./atlas { Atlas, notice_size, page_margin, title_size }
import ./common_map { shows_map }
import ./direction
import ./geometry { point }
import ./legend { Legend }
import ./lexicon { Language }
import ./overlay { Figure, Overlay }
import ./panel_key
import ./report
import ./shapes { ink }
import ./svg { Picture, number }

pub const map_title = "Shared meanings"

// The network by itself, with each link's support.
pub fn overview(atlas: Atlas) -> Picture {
  claim shows_map(result.body, atlas)

  map = common_map.draw(atlas, _ => true, word_tags: [])
  marks = atlas.roads.map((link, road) => {
    evidence = atlas.network.candidates[link]
    if evidence.only_language() is none {
      shapes.support_number(road.mark.center, evidence.support())
    } else {
      shapes.rimmed_diamond(road.mark.center, is_filled: true)
    }
  })

  key = panel_key.for_overview(atlas, top: atlas.frame.high().y + 8.0)
  body = svg.stack([
    heading(atlas, map_title, report.summary(atlas.lexicon, atlas.roads.size)),
    map,
    svg.stack(marks),
    key.body,
  ])

  Picture { title: map_title, size: point(atlas.width(), key.bottom + page_margin), body }
}

// The same network, with one language's words outlined on it.
pub fn for_language(atlas: Atlas, language: Language) -> Picture {
  claim shows_map(result.body, atlas)

  title = direction.directed(atlas.lexicon.languages[language])
  overlay = Overlay.of(atlas, language)
  coverage = "{overlay.covered.size} of {atlas.boxes.size.with_noun("meaning", "meanings")}"
  word_tags = overlay.figures.map(figure => shapes.word_tag(figure.tag, figure.region.color))
  map = common_map.draw(atlas, meaning => overlay.covered.has(meaning), word_tags)
  legend = Legend.of(atlas, overlay.groups, atlas.frame.high().y)
  has_split_word = overlay.figures.any(figure => figure.region.is_split)
  key = panel_key.for_language(atlas, language, has_split_word, top: legend.bottom + 16.0)
  body = svg.stack([
    heading(atlas, title, "{overlay.word_count.with_noun("word", "words")} for {coverage}"),
    // The largest go first, so that they lie under the ones that they contain.
    svg.stack(overlay.figures.map(figure => word_outline(figure)).reversed()),
    map,
    // The diamonds go on top, since a tag may find no place that's clear of them.
    diamonds(atlas, language),
    legend.body,
    key.body,
  ])

  Picture { title, size: point(atlas.width(), key.bottom + page_margin), body }
}

fn diamonds(atlas: Atlas, language: Language) -> Html {
  svg.stack(atlas.roads.filter_map((link, road) => {
    only = try atlas.network.candidates[link].only_language()
    shapes.rimmed_diamond(road.mark.center, is_filled: only == language)
  }))
}

fn word_outline(figure: Figure) -> Html {
  Figure { region, outline, .. } = figure
  path = ([outline.outer] + outline.holes).map(ring => svg.polygon(ring.points)).join("")
  stroke: shapes.Stroke = if region.is_split { :dotted } else { :solid }
  shapes.outline("word", path, stroke, region.color, region.name)
}

fn heading(atlas: Atlas, title: Str, subtitle: Str) -> Html {
  """
    <text x="{number(page_margin)}" y="40" font-size="{number(title_size)}" font-weight="bold" fill="{ink}">{title}</text>
    {shapes.note(point(page_margin, 56.0), subtitle)}{notice(atlas)}
    """
}

fn notice(atlas: Atlas) -> Html {
  sifting = atlas.sifted else return ""
  """
    <text class="notice" x="{number(page_margin)}" y="78" font-size="{number(notice_size)}" font-weight="bold" fill="{ink}">{report.notice(sifting)}</text>

    """
}
