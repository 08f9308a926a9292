import random
import ./reader { parse }

const header = "language,word,meanings\n"
const trees: Str = embed "../examples/trees.csv"

test "languages, meanings and words are numbered in alphabetical order" {
  expect parse("{header}German,Holz,wood; firewood\nDanish,træ,wood;tree\n").lexicon == Lexicon {
    languages: ["Danish", "German"],
    meanings: ["firewood", "tree", "wood"],
    words: [
      Word { language: 0, form: "træ", meanings: [1, 2] },
      Word { language: 1, form: "Holz", meanings: [0, 2] },
    ],
  }
}

test "case tells words apart, but not languages or meanings" {
  lexicon = parse("{header}Sanskrit,kAla,Time\nsanskrit,kala,time\n").lexicon
  expect lexicon.languages == ["Sanskrit"] and lexicon.meanings == ["Time"]
  expect lexicon.words.map(word => word.form) == ["kAla", "kala"]
}

test "two languages may have the same word" {
  expect parse("{header}Danish,ild,fire\nNorwegian,ild,fire\n").lexicon.words.size == 2
}

test "the order of the rows doesn't matter" (seed: u64) {
  var rows = copy trees.lines()[1..], rng = random.new(seed)
  rows.push("danish,Træ,TREE")
  before = parse(header + rows.join("\n"))
  rng.shuffle(edit rows)
  expect parse(header + rows.join("\n")) == before
}
