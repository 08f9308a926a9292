import ./samples

fn atlas_for(rows: Str) -> Atlas { samples.atlas_for("language,word,meanings\n{rows}") }

test "the overview numbers the shared links, and marks the others" {
  file = overview(atlas_for("A,x,a;b\nA,y,a;b\nB,x,b;c\nC,x,b;c")).file()
  expect file.count("class=\"link\"") == 2
  expect file.contains("a – b: only A") and file.contains("b – c: 2 languages")
  expect file.count("class=\"mark\"") == 1
  expect file.count("class=\"support\"") == 1 and file.contains(">2</text>")
}
