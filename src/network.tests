import random
import ./samples

// Takes each word's language and meanings.
fn links_for(rows: [(Size, List<Size>)], named: [(Size, Size)] = []) -> List<(Size, Size)> {
  words = rows.map(((language, meanings)) => Word { language, form: "", meanings })
  infer(words, named.map(((a, b)) => Link.between(a, b))).links
    .map(link => (link.low, link.high))
    .sorted()
}

test "words with one meaning make no links" { expect links_for([(0, [0]), (1, [1])]) == [] }

test "a wide word reuses the links of narrow ones" {
  expect links_for([(0, [0, 1, 2]), (1, [0, 2]), (2, [1, 2])]) == [(0, 2), (1, 2)]
}

test "a path through a meaning that a word lacks doesn't connect it" {
  expect links_for([(0, [0, 1]), (1, [1, 2]), (2, [0, 2])]) == [(0, 1), (0, 2), (1, 2)]
}

test "a tie goes to the meanings that are seldom apart" {
  expect links_for([(0, [0, 1, 2]), (1, [0, 1]), (2, [0])]) == [(0, 1), (1, 2)]
}

test "a tie that remains goes to the first meanings in the alphabet" {
  expect links_for([(0, [0, 1, 2])]) == [(0, 1), (0, 2)]
}

// 0 and 1 are linked first, but in the end each wide word gets from one to the other by a detour.
test "a link that later ones make unnecessary is removed" {
  wide: List<(Size, List<Size>)> = [(0, [0, 1, 2]), (1, [0, 1, 2]), (2, [0, 1, 3]), (3, [0, 1, 3])]
  narrow: List<(Size, List<Size>)> = [(4, [0, 2]), (4, [1, 2]), (5, [0, 3]), (5, [1, 3])]
  expect links_for(wide).has((0, 1))
  expect links_for(wide + narrow) == [(0, 2), (0, 3), (1, 2), (1, 3)]
}

test "a named link takes the place of one that fits as well, or better" {
  expect links_for([(0, [0, 1, 2])], named: [(1, 2)]) == [(0, 1), (1, 2)]
  rows: List<(Size, List<Size>)> = [(0, [0, 1, 2]), (1, [0, 1, 3]), (2, [0, 2]), (2, [0, 3])]
  expect links_for(rows) == [(0, 1), (0, 2), (0, 3)]
  expect links_for(rows, named: [(1, 2), (1, 3)]) == [(0, 2), (0, 3), (1, 2), (1, 3)]
}

test "a named link is removed if no word covers it, or if every word has a way around it" {
  expect links_for([(0, [0, 1]), (1, [2])], named: [(1, 2)]) == [(0, 1)]
  expect links_for([(0, [0, 1, 2]), (1, [0, 1]), (2, [1, 2])], named: [(0, 2)]) == [(0, 1), (1, 2)]
}

test "of named links that make each other spare, the one with the least support goes" {
  expect links_for([(0, [0, 1, 2]), (1, [0, 2, 3]), (2, [1, 2, 4])], named: [
    (0, 1),
    (0, 2),
    (1, 2),
  ]) == [(0, 2), (0, 3), (1, 2), (1, 4)]
}

// The rest of this file is a slow model of the spec, which calls nothing of the program's.

fn reached(links: [(Size, Size)], word: Word, start: Size) -> Set<Size> {
  var seen = Set.of([start])
  for _ in word.meanings {
    for (a, b) in links {
      if has_both(word, (a, b)) and (seen.has(a) or seen.has(b)) { seen.extend([a, b]) }
    }
  }

  seen
}

fn has_both(word: Word, pair: (Size, Size)) -> Bool {
  word.meanings.has(pair.0) and word.meanings.has(pair.1)
}

fn all_connected(links: [(Size, Size)], words: [Word]) -> Bool {
  words.all(word => reached(links, word, word.meanings[0]).size == word.meanings.size)
}

fn model_gain(links: [(Size, Size)], words: [Word], pair: (Size, Size)) -> Int {
  words.count(word => has_both(word, pair) and not reached(links, word, pair.0).has(pair.1))
}

fn model_support(words: [Word], pair: (Size, Size)) -> Int {
  Set.of(words.filter(word => has_both(word, pair)).map(word => word.language)).size
}

fn model_rank(words: [Word], pair: (Size, Size)) -> (Int, Int, (Size, Size)) {
  with_one_end = words.count(word => word.meanings.has(pair.0) != word.meanings.has(pair.1))
  (-model_support(words, pair), with_one_end, pair)
}

fn all_pairs(meaning_count: Size) -> List<(Size, Size)> {
  var pairs = List<(Size, Size)>()
  for a in 0..meaning_count {
    for b in a + 1..meaning_count { pairs.push((a, b)) }
  }

  pairs
}

// Returns the links, and the number that were removed.
fn model_map(
  words: [Word],
  pairs: [(Size, Size)],
  named: [(Size, Size)],
) -> (List<(Size, Size)>, Int) {
  without = model_map_from(words, pairs, [])
  if named.all(link => without.0.has(link)) { without } else { model_map_from(words, pairs, named) }
}

fn model_map_from(
  words: [Word],
  pairs: [(Size, Size)],
  named: [(Size, Size)],
) -> (List<(Size, Size)>, Int) {
  var links = copy named
  while not all_connected(links, words) {
    best = pairs.min_by(pair => (-model_gain(links, words, pair), model_rank(words, pair)))
    links.push(best else panic("a word in pieces has two meanings"))
  }

  added_count = links.size
  for link in links.sorted_by(pair => (not named.has(pair), model_rank(words, pair))).reversed() {
    others = links.filter(other => other != link)
    if all_connected(others, words) { links = others }
  }

  (links.sorted(), added_count - links.size)
}

test "the links and their support match the model's" (seed: u64) {
  lexicon = samples.random_lexicon(seed)
  pairs = all_pairs(lexicon.meanings.size)
  var rng = random.new(~seed)
  share = each(0.0, 0.15, 0.6)
  named = pairs.filter(_ => rng.chance(share))
  network = infer(lexicon.words, named.map(((a, b)) => Link.between(a, b)))
  expect (network.links.map(link => (link.low, link.high)).sorted(), network.removed_count)
    == model_map(lexicon.words, pairs, named)
  for link in network.links {
    expect network.candidates[link].support() == model_support(lexicon.words, (link.low, link.high))
  }
}
