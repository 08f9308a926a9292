import tasks
import ./samples

fn expect_exact(atlas: Atlas, meanings: [Meaning], outline: Outline) {
  for meaning, box in atlas.boxes {
    // The middle of a box and of each of its sides.
    for (x, y) in [(0.0, 0.0), (-1.0, 0.0), (1.0, 0.0), (0.0, -1.0), (0.0, 1.0)] {
      expect outline.encloses(box.center + box.half.times(point(x, y))) == meanings.has(meaning)
    }
  }
}

test "an outline holds its word's meanings and no others, and stays on the page" (
  seed: u64,
  is_wide: Bool,
) {
  atlas = samples.atlas_for(samples.random_list(seed))
  for word in atlas.lexicon.words {
    outline = around(atlas, word.meanings, if is_wide { max_padding } else { min_padding })
    expect_exact(atlas, word.meanings, outline)
    expect outline.outer.points.all(at => atlas.frame.holds(at))
  }
}

test "a word that surrounds another meaning has a hole there" {
  var rows = "language,word,meanings\nA,rim,0;1;2;3;4;5\n"
  for i in 0..6 {
    rows.add("B,side {i},{i};{(i + 1) % 6}\nC,spoke {i},{i};hub\n")
  }

  atlas = samples.atlas_for(rows)
  rim = atlas.lexicon.words[0].meanings
  outline = around(atlas, rim, each(min_padding, max_padding))
  expect outline.holes.size == 1
  expect_exact(atlas, rim, outline)
}

test "outlines are exact in a tangle where everything is linked to everything" {
  atlas = samples.atlas_for(samples.all_linked(9))
  for bits in 1..512 by 7 {
    meanings = List.filled_by(9, i => Size(i)).filter(i => (bits >> i) & 1 == 1)
    expect_exact(atlas, meanings, around(atlas, meanings, max_padding))
  }
}

test "a very long name is outlined without a long wait" {
  atlas = samples.atlas_for("language,word,meanings\nA,x,{"b".repeat(100_000)}")
  outline =
    tasks.isolated(limits: tasks.Limits { cpu: :total(5s) }, () => around(atlas, [0], min_padding))
  expect_exact(atlas, [0], outline)
}
