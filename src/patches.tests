fn links_of(pairs: [(Meaning, Meaning)]) -> Set<Link> {
  Set.of(pairs.map(((a, b)) => Link.between(a, b)))
}

test "a word is connected through its own meanings" {
  expect is_one_patch(links_of([(0, 1), (2, 1)]), [0, 1, 2])
}

test "a meaning that the word doesn't cover is no bridge" {
  expect not is_one_patch(links_of([(0, 1), (1, 2)]), [0, 2])
}

test "a word with one meaning needs no links" { expect is_one_patch(Set(), [7]) }

test "meanings share a patch only if links join them" {
  leaders = find_leaders(links_of([(0, 3), (1, 2)]), [0, 1, 2, 3, 4])
  expect leaders[0] == leaders[3] and leaders[1] == leaders[2]
  expect Set.of(leaders.values()).size == 3
}

test "patches are listed in the order of their first meanings" {
  expect list(links_of([(0, 4), (3, 4), (1, 2), (2, 6)]), [0, 1, 2, 3, 4, 5])
    == [[0, 3, 4], [1, 2], [5]]
}

test "a detour may be long, but has to stay within the word" {
  ring = links_of([(0, 1), (1, 2), (2, 3), (3, 4), (0, 4)])
  expect has_detour(ring, [0, 1, 2, 3, 4], Link.between(1, 2))
  expect not has_detour(ring, [0, 1, 2, 3], Link.between(1, 2))
}

test "a link is no detour for itself" {
  expect not has_detour(links_of([(0, 1), (0, 2), (1, 3)]), [0, 1, 2, 3], Link.between(0, 1))
}
