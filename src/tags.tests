import ./overlay { Overlay }
import ./samples

const trees: Str = embed "../examples/trees.csv"

fn tags_for(atlas: Atlas, language: Size) -> List<(Tag, Outline)> {
  Overlay.of(atlas, language).figures.map(figure => (figure.tag, figure.outline))
}

test "a tag touches its own outline, and stays on the page" (seed: u64) {
  atlas = samples.atlas_for(samples.random_list(seed))
  for (tag, outline) in tags_for(atlas, 0) {
    expect outline.outer.sides().any(side => side.hits(tag.area))
    page = atlas.frame.grown(0.01)
    expect page.holds(tag.area.low()) and page.holds(tag.area.high())
  }
}

test "where there's room, tags hide no text and no link" {
  atlas = samples.atlas_for(trees)
  for language in 0..atlas.lexicon.languages.size {
    areas = tags_for(atlas, language).map(((tag, _)) => tag.area)
    for at, area in areas {
      expect not (atlas.boxes + areas[..at]).any(other => other.overlaps(area))
      expect not atlas.roads.any((_, road) => road.route.segments().any(line => line.hits(area)))
    }
  }
}

test "where tags have to overlap, they still hide no meaning" {
  rows = "abd ac ace ad ae b bcd bd bde be c cd cde ce d de e".words()
    .map(word => "A,a rather long word for {word},{word.char_list().map(c => "{c}").join(";")}")
  atlas = samples.atlas_for("language,word,meanings\n{rows.join("\n")}")
  for (tag, _) in tags_for(atlas, 0) { expect not atlas.boxes.any(box => box.overlaps(tag.area)) }
}

test "a very long word is cut short" {
  atlas = samples.atlas_for("language,word,meanings\nA,{"a".repeat(99)},b")
  expect tags_for(atlas, 0)[0].0.text == "{"a".repeat(23)}…"
}

// In DejaVu Sans, the bold syllabics of real words average up to 0.93 ems.
test "a name in wide letters stays on the page, though it runs past its label" (seed: u64) {
  atlas =
    samples.atlas_for(samples.random_list(seed).replace(",word ", ",ᖃᖓᑕᓲᒃᑯᕕᒻᒨᕆᐊᖃᓛᖅᑐᖓᖃᐅᔨᒪᔭᑐᖃᖏᑦ"))
  for (tag, outline) in tags_for(atlas, 0) {
    reach = F64(tag.text.char_count()) * 0.93 * font_size / 2.0
    expect reach <= tag.area.center.x <= atlas.width() - reach
    expect outline.outer.sides().any(side => side.hits(tag.area))
  }
}
