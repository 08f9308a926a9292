import random

fn at_least(need: Int) -> MinNeed { big.Integer.from_int(need) }

// Takes each word's language and meanings.
fn sifted(rows: [(Size, List<Size>)], min_need: Int) -> Sifting {
  words = rows.map(((language, meanings)) => Word { language, form: "", meanings })
  sift(words, network.infer(words), at_least(min_need))
}

test "a language with a way around a link supports it, but doesn't need it" {
  result = sifted([(0, [0, 1]), (1, [1, 2]), (2, [0, 2]), (3, [0, 1, 2])], 1)
  expect result.set_aside == [] and result.splits.is_empty()
  expect result.needers[Link.between(0, 1)] == Set.of([0])
}

test "a language counts once, however many of its words need a link" {
  expect sifted([(0, [0, 1]), (0, [0, 1, 2])], 2).kept.is_empty()
}

test "of links with equal need the last goes, which may save the others" {
  result = sifted([(0, [0, 1]), (1, [1, 2]), (2, [0, 2]), (3, [0, 1, 2])], 2)
  expect result.set_aside == [Link.between(1, 2)]
  expect result.needers[Link.between(0, 1)] == Set.of([0, 3])
  expect result.splits == Map.of_pairs([([1, 2], [[1], [2]])])
}

test "a word that's already split still needs the links within its patches" {
  result = sifted([(0, [0, 1]), (1, [0, 1, 2])], 2)
  expect result.kept == Set.of([Link.between(0, 1)])
  expect result.needers[Link.between(0, 1)] == Set.of([0, 1])
}

// Narrow words close rings, and wide ones have ways around them.
fn random_words(seed: u64) -> List<Word> {
  var rng = random.new(seed)
  meanings = List.filled_by(rng.between(2, 7), at => Size(at))
  language_count = rng.between(1, 8)
  List.filled_by(rng.between(1, 24), at => {
    size = if rng.chance(0.5) { 2 } else { rng.between(1, meanings.size) }
    Word {
      language: rng.below(language_count),
      form: "{at}",
      meanings: rng.sample(meanings, Size(size)).sorted(),
    }
  })
}

test "raising the least need never brings a link back, and no link is lost" (seed: u64) {
  words = random_words(seed)
  full = network.infer(words)
  var before = full.links
  for min_need in 1..=9 {
    result = sift(words, full, at_least(min_need))
    expect before.has_all(result.kept)
    expect (result.kept.keys() + result.set_aside).sorted() == full.links.keys().sorted()
    before = result.kept
  }

  expect before.is_empty()
}

// The rest of this file is a slow model of setting aside, which counts every word's patches afresh.

fn model_patches(links: [Link], word: Word) -> List<List<Size>> {
  var groups: List<List<Size>> = word.meanings.map(meaning => [meaning])
  for link in links {
    ends = groups.filter(group => group.has(link.low) or group.has(link.high))
    if ends.size == 2 {
      groups.retain(group => not ends.has(group))
      groups.push((ends[0] + ends[1]).sorted())
    }
  }

  groups.sorted()
}

fn model_needers(links: [Link], words: [Word], link: Link) -> Set<Size> {
  others = links.filter(other => other != link)
  needing = words.filter(word => model_patches(others, word).size > model_patches(links, word).size)
  Set.of(needing.map(word => word.language))
}

test "the links, their needs and the split words match the model's" (seed: u64) {
  words = random_words(seed)
  full = network.infer(words)
  var links = full.links_by_support(), gone = List<Link>()
  for min_need in 1..=6 {
    while links.any(link => model_needers(links, words, link).size < min_need) {
      weakest = links.reversed().min_by(link => model_needers(links, words, link).size)
        else panic("some link is weak")
      links.retain(link => link != weakest)
      gone.push(weakest)
    }

    result = sift(words, full, at_least(min_need))
    expect result.kept == Set.of(links) and result.set_aside == gone
    expect result.needers == Map.of(links, link => (link, model_needers(links, words, link)))
    for word in words {
      found = model_patches(links, word)
      expect result.splits.get(word.meanings) == if found.size > 1 { found } else { none }
    }
  }
}
