// Generates small lists of words, with few enough meanings that the words often overlap.
import big
import random
import ./atlas { Atlas }
import ./lexicon { Lexicon }
import ./network
import ./reader
import ./sifting

pub fn random_list(seed: u64) -> Text {
  names = [
    "tree",
    "wood",
    "firewood",
    "forest",
    "a bundle of sticks for the fire",
    "ash",
    "木",
    "log",
  ]
  var rng = random.new(seed), text = "language,word,meanings\n"
  meanings = names[..rng.between(1, names.size)]
  for word in 0..rng.between(1, 12) {
    covered = rng.sample(meanings, Size(rng.between(1, min(meanings.size, 5))))
    text.add("language {rng.below(4)},word {word},{covered.join(";")}\n")
  }

  text
}

// One language has a word for each pair of meanings, so links have to cross and bend.
pub fn all_linked(meaning_count: Size) -> Text {
  var text = "language,word,meanings\n"
  for a in 0..meaning_count {
    for b in 0..a { text.add("A,{a}-{b},{a};{b}\n") }
  }

  text
}

pub fn random_lexicon(seed: u64) -> Lexicon { reader.parse(random_list(seed)).lexicon }

pub fn atlas_for(list: Str, min_need: Int? = none) -> Atlas {
  lexicon = reader.parse(list).lexicon
  full = network.infer(lexicon.words)
  Atlas(
    lexicon,
    full,
    min_need.map(need => sifting.sift(lexicon.words, full, big.Integer.from_int(need))),
  )
}
