import ./samples

fn word(form: Str, meanings: [Meaning]) -> Word { Word { language: 0, form, meanings } }

fn unsplit(words: [Word]) -> List<Region> { of(group(words, meanings => [meanings])) }

test "synonyms share a region" {
  regions = unsplit([word("woodland", [0, 1]), word("woods", [0, 1]), word("grove", [0])])
  expect regions.map(region => region.name) == ["grove", "woodland, woods"]
}

test "words that share nothing are all outlined closely" {
  expect unsplit([word("a", [0, 1]), word("b", [2])]).all(region => region.padding == min_padding)
}

test "outlines that meet differ in width and color, and a part is inside its whole" (seed: u64) {
  regions = unsplit(samples.random_lexicon(seed).words)
  for at, a in regions {
    for b in regions[..at] {
      shared = Set.of(a.meanings).intersection(Set.of(b.meanings)).size
      if shared > 0 { expect a.padding != b.padding }
      if shared > 0 and regions.size <= colors.size { expect a.color != b.color }
      if shared == b.meanings.size { expect b.padding < a.padding }
    }
  }
}

test "any number of words can share a meaning" {
  regions = unsplit(List.filled_by(each(5, 12, 50), i => word("w{i}", [0, i + 1])))
  expect regions.all(region => min_padding <= region.padding <= max_padding)
  expect regions.map(region => region.padding).is_sorted()
  expect Set.of(regions.map(region => region.padding.bits())).size == regions.size
}

// No link joins the meanings below 5 to the others.
fn split_at_five(words: [Word]) -> List<Region> {
  of(group(words, meanings => meanings.group_by(meaning => meaning < 5).values()))
}

test "a split word's patches have one color, and share no region with another word" {
  regions = split_at_five([word("fits", [0]), word("split", [0, 5]), word("other", [0, 6])])
  expect regions.map(region => (region.name, region.meanings, region.is_split)) == [
    ("fits", [0], false),
    ("split", [0], true),
    ("other", [0], true),
    ("split", [5], true),
    ("other", [6], true),
  ]
  expect regions[1].color == regions[3].color and regions[2].color == regions[4].color
  expect Set.of(regions.map(region => region.color)).size == 3
  expect regions[0].padding < regions[1].padding < regions[2].padding
}

test "a patch lies inside a word that covers it, even if its own word is wider" {
  regions = split_at_five([word("fits", [0, 1]), word("split", [0, 5, 6, 7])])
  expect regions[0].meanings == [0] and regions[1].name == "fits"
  expect regions[0].padding < regions[1].padding
}
