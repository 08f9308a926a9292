const words = [
  Word { language: 0, form: "a", meanings: [0, 1] },
  Word { language: 0, form: "b", meanings: [0, 1, 2] },
  Word { language: 1, form: "c", meanings: [1, 2] },
  Word { language: 2, form: "d", meanings: [3] },
]

test "only meanings that share a word can be linked" {
  expect gather(words).keys().sorted()
    == [Link.between(0, 1), Link.between(0, 2), Link.between(1, 2)]
}

test "two words of one language count once" {
  evidence = gather(words)[Link.between(0, 1)]
  expect evidence.words == Set.of([0, 1])
  expect evidence.support() == 1 and evidence.only_language() == 0
}

test "a link with two languages has no only language" {
  evidence = gather(words)[Link.between(1, 2)]
  expect evidence.support() == 2 and evidence.only_language() is none
}
