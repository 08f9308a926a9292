fn links_of(pairs: [(Meaning, Meaning)]) -> Set<Link> {
  Set.of(pairs.map(((a, b)) => Link.between(a, b)))
}

test "a word is connected through its own meanings" {
  expect is_one_patch(links_of([(0, 1), (2, 1)]), [0, 1, 2])
}

test "a meaning that the word doesn't cover is no bridge" {
  expect not is_one_patch(links_of([(0, 1), (1, 2)]), [0, 2])
}

test "a word with one meaning needs no links" { expect is_one_patch(Set(), [7]) }

test "meanings share a patch only if links join them" {
  patches = find(links_of([(0, 3), (1, 2)]), [0, 1, 2, 3, 4])
  expect patches[0] == patches[3] and patches[1] == patches[2]
  expect Set.of(patches.values()).size == 3
}
