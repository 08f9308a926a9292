import ./samples

fn word(form: Str, meanings: [Meaning]) -> Word { Word { language: 0, form, meanings } }

test "synonyms share a region" {
  regions = of([word("woodland", [0, 1]), word("woods", [0, 1]), word("grove", [0])])
  expect regions.map(region => region.name()) == ["grove", "woodland, woods"]
}

test "words that share nothing are all outlined closely" {
  expect of([word("a", [0, 1]), word("b", [2])]).all(region => region.padding == min_padding)
}

test "outlines that meet differ in width and color, and a part is inside its whole" (seed: u64) {
  regions = of(samples.random_lexicon(seed).words)
  for at, a in regions {
    for b in regions[..at] {
      shared = Set.of(a.meanings).intersection(Set.of(b.meanings)).size
      if shared > 0 { expect a.padding != b.padding }
      if shared > 0 and regions.size <= colors.size { expect a.color != b.color }
      if shared == b.meanings.size { expect b.padding < a.padding }
    }
  }
}

test "any number of words can share a meaning" {
  regions = of(List.filled_by(each(5, 12, 50), i => word("w{i}", [0, i + 1])))
  expect regions.all(region => min_padding <= region.padding <= max_padding)
  expect regions.map(region => region.padding).is_sorted()
  expect Set.of(regions.map(region => region.padding.bits())).size == regions.size
}
