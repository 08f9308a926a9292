import ./samples
import ./shapes { faint_ink, link_color }

fn atlas_for(rows: Str, min_need: Int? = none) -> Atlas {
  samples.atlas_for("language,word,meanings\n{rows}", min_need)
}

test "the overview numbers the shared links, and marks the others" {
  file = overview(atlas_for("A,x,a;b\nA,y,a;b\nB,x,b;c\nC,x,b;c")).file()
  expect file.count("class=\"link\"") == 2
  expect file.contains("a – b: only A") and file.contains("b – c: 2 languages")
  expect file.count("class=\"mark\"") == 1
  expect file.count("class=\"support\"") == 1 and file.contains(">2</text>")
}

fn lines_with(file: Str, class: Str) -> List<Text> {
  file.lines().filter(line => line.contains("class=\"{class}\"")).map(line => "{line}")
}

test "every panel has the same meanings and links in the same places" (seed: u64) {
  atlas = samples.atlas_for(samples.random_list(seed))
  common = overview(atlas).file()
  for language in 0..atlas.lexicon.languages.size {
    file = for_language(atlas, language).file()
    expect lines_with(file, "link") == lines_with(common, "link")
    expect lines_with(file.replace(faint_ink, ink).replace(link_color, ink), "meaning")
      == lines_with(common.replace(link_color, ink), "meaning")
  }
}

test "a mark is filled only in the panel of the link's one language" {
  atlas = atlas_for("A,x,a;b\nA,y,a;b\nB,x,b;c\nC,x,b;c")
  language = each(0..3)
  diamonds = lines_with(for_language(atlas, language).file(), "mark")
  expect diamonds.size == 1 and diamonds[0].contains("fill=\"white\"") == (language != 0)
}

test "each diamond is drawn at the place that its link has for it" (seed: u64) {
  atlas = samples.atlas_for(samples.random_list(seed))
  lone = atlas.roads.keys().filter(link => atlas.network.candidates[link].support() == 1)
  for panel in [overview(atlas), for_language(atlas, 0)] {
    diamonds = lines_with(panel.file(), "mark")
    expect diamonds.size == lone.size
    for at, link in lone {
      place = atlas.roads[link].mark.center
      expect diamonds[at].contains("d=\"M{number(place.x)},{number(place.y)} ")
    }
  }
}

test "a diamond is drawn over a tag that has nowhere else to go" {
  rows = ["a;b", "b;d", "a;d", "b;c", "d", "a;c"].map(
    meanings => "A,a rather long word for {meanings.replace(";", "")},{meanings}"
  )
  file = for_language(atlas_for(rows.join("\n")), 0).file()
  (_, after_first_diamond) = file.cut_text("class=\"mark\"")
  expect after_first_diamond is some(rest) and not rest.contains("<rect")
}

test "only a link that one language supports is dashed" {
  atlas = atlas_for("A,x,a;b\nA,y,a;b\nB,x,b;c\nC,x,b;c")
  lines = lines_with(each(overview(atlas), for_language(atlas, each(0..3))).file(), "link")
  expect lines.size == 2
  expect lines[0].contains("stroke-dasharray=\"none\"><title>b – c: 2 languages")
  expect lines[1].contains("stroke-dasharray=\"5 4\"><title>a – b: only A")
}

test "a meaning that the language has no word for is faint" {
  file = for_language(atlas_for("A,x,a;b\nB,x,b;c"), 0).file()
  expect lines_with(file, "meaning").map(line => line.contains(faint_ink)) == [false, false, true]
  expect file.contains("1 word for 2 of 3 meanings")
}

test "the legend has each word with its meanings" {
  file = for_language(atlas_for("A,x,a;b\nA,y,a;b\nA,z,b"), 0).file()
  expect lines_with(file, "word").size == 2
  expect file.contains(">x, y</text>") and file.contains(">a; b</text>")
}

test "names can't add markup" {
  file = for_language(atlas_for("<script>,*a<b>\u{1},x&y;</svg>"), 0).file()
  expect not file.contains("<script>") and not file.contains("<b>") and not file.contains("\u{1}")
  expect file.contains("x&amp;y") and file.count("</svg>") == 1
}

test "a link is drawn along its route, around the boxes in its way" {
  atlas = samples.atlas_for(samples.all_linked(9))
  file = each(overview(atlas), for_language(atlas, 0)).file()
  expect atlas.roads.any((_, road) => road.route.points.size > 2)
  for _, road in atlas.roads {
    expect file.contains("d=\"{svg.bent_line(road.route.points)}\"")
  }
}

test "a split word has a dotted outline and a name for each patch, and is listed once" {
  file = for_language(atlas_for("A,x,a;b;c\nA,y,a;b\nB,z,a;b", min_need: 2), 0).file()
  (dotted, solid) =
    ("stroke-dasharray=\"0.1 4.4\"><title>x<", "stroke-linejoin=\"round\"><title>y<")
  expect lines_with(file, "word").size == 3 and file.count(dotted) == 2 and file.count(solid) == 1
  expect lines_with(file, "tag").count(line => line.contains(">x</text>")) == 2
  expect file.count("\"bold\">x</text>") == 1 and file.contains(">a; b | c</text>")
}

test "every sifted picture gives the least need and the number of links set aside" {
  (min_need, expected) = each((1, "1: 0 links"), (2, "2: 1 link"), (3, "3: 2 links"))
  atlas = atlas_for("A,x,a;b\nB,x,a;b\nC,x,b;c", min_need)
  file = each(overview(atlas), for_language(atlas, each(0..3))).file()
  expect file.contains(">Drawn with --min-need {expected} set aside</text>")
}

// Says whether the key explains dotted outlines, filled diamonds and hollow ones.
fn explained(panel: Picture) -> List<Bool> {
  ["A dotted outline", "Only this language", "Only one other"].map(it => panel.file().contains(it))
}

test "a sifted picture's key explains only what the picture has" {
  rows = "A,x,a;b\nB,x,a;b\nC,x,b;c"
  (whole, strong) = (atlas_for(rows, min_need: 1), atlas_for(rows, min_need: 2))
  expect overview(whole).file().contains("Only one language supports")
  expect explained(for_language(whole, 0)) == [false, false, true]
  expect explained(for_language(whole, 2)) == [false, true, false]

  expect lines_with(overview(strong).file(), "key") == []
  expect explained(for_language(strong, 0)) == [false, false, false]
  expect explained(for_language(strong, 2)) == [true, false, false]
}

test "the full map has no notice, and its key explains diamonds even if it has none" {
  atlas = atlas_for("A,x,a;b\nB,x,a;b")
  expect explained(for_language(atlas, 0)) == [false, true, true]
  expect overview(atlas).file().contains("Only one language supports")
  expect not each(overview(atlas), for_language(atlas, 0)).file().contains("set aside")
}

test "a name's white letters have a rim of its label's color, in case they run past it" {
  [tag] = lines_with(for_language(atlas_for("A,ᖃᐅᔨᒪᔭᑐᖃᖏᑦ,knowledge"), 0).file(), "tag")
    else panic("there's one word")
  expect tag.contains("rx=\"9\" fill=\"#1668b4\"/>")
  expect tag.contains("stroke=\"#1668b4\" stroke-width=\"3\" stroke-linejoin=\"round\">ᖃᐅᔨᒪᔭᑐᖃᖏᑦ<")
  expect tag.ends_with("fill=\"white\">ᖃᐅᔨᒪᔭᑐᖃᖏᑦ</text></g>")
}
