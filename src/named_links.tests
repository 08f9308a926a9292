import ./reader

const listed = "language,word,meanings\nA,x,forêt; Maße; small forest; wood; می\u{200c}ز; میز\n"

fn links_for(values: [Text]) -> List<(Meaning, Meaning)> {
  pairs = values.map(value => Pair.parse(value))
  find(pairs, reader.parse(listed).lexicon.meanings).map(link => (link.low, link.high))
}

test "meanings are matched as in the list" {
  value = each(
    "forêt;small forest",
    "SMALL Forest; FORÊT",
    " fore\u{302}t ;\tsmall \u{a0}\nforest ",
    "\u{200e}forêt; small for\u{ad}est\u{200d}",
    "forêt\u{37e} small forest",
    ";forêt;; small forest;",
  )
  expect links_for([value]) == [(0, 2)]
  expect links_for(["masse; wood"]) == [(1, 3)]
}

test "a joiner that shapes letters tells two meanings apart" {
  expect links_for(["می\u{200c}ز; میز"]) == [(4, 5)]
}

test "the links come out in order, and each once" {
  expect links_for(["wood; Maße", "wood; forêt", "Maße; wood"]) == [(0, 3), (1, 3)]
}

test "a value has to be two different meanings" {
  value = each(
    "",
    ";",
    "wood",
    "wood;",
    "\u{200b}; wood",
    "wood, forêt",
    "wood; forêt; Maße",
    "wood; forêt; wood",
    "wood; WOOD",
    "Maße; Masse",
    "forêt; fore\u{302}t",
  )
  expect Pair.parse(value) fails Problem.not_a_pair(value)
}

test "every meaning that isn't found is given, once" {
  expect links_for(["wood; foret"]) fails Problem.not_found(["foret"])
  expect links_for(["sun; Moon", "wood; forêt", "sun; wood"]) fails Problem.not_found([
    "Moon", "sun",
  ])
}
