// Sets aside the links that too few languages need, and finds the words that then fall apart.
import big
import ./lexicon { Language, Meaning, Word }
import ./network { Network }
import ./patches { Link, Patch }

pub type MinNeed = big.Integer where it.sign() > 0, "must be 1 or more"

// The patches of each split word, by its meanings, since they alone decide how it splits.
pub type Splits = Map<List<Meaning>, List<Patch>>

// `set_aside` is in the order that its links went. `needers` has the languages that need each kept
// link.
pub data Sifting {
  min_need: MinNeed,
  kept: Set<Link>,
  set_aside: List<Link>,
  needers: Map<Link, Set<Language>>,
  splits: Splits,
}

// Keeps setting aside the link with the least need, and on a tie the last in the table. A need can
// only rise as other links go. So one sweep up the table finds all the links with the least need,
// and skips those whose last known need is already higher.
pub fn sift(words: [Word], network: Network, min_need: MinNeed) -> Sifting {
  ranked = network.links_by_support()
  var kept = network.links, set_aside = List<Link>()
  var needers = Map.of(ranked, link => (link, Set<Language>()))
  while needers.map((_, known) => known.size).min() is some(least) and is_below(least, min_need) {
    for link in reverse ranked {
      edit known = needers.get(link) else continue
      if known.size > least { continue }
      add_needers(edit known, kept, words, network, link)
      if known.size > least { continue }

      kept.swap_remove(link)
      _ = needers.swap_remove(link)
      set_aside.push(link)
    }
  }

  for link, edit known in needers { add_needers(edit known, kept, words, network, link) }

  Sifting { min_need, kept, set_aside, needers, splits: find_splits(kept, words) }
}

fn is_below(need: Size, min_need: MinNeed) -> Bool {
  big.Integer.from_int(need).compare(min_need) < 0
}

// A language that needed the link before still does, so its words aren't tried again.
fn add_needers(
  edit known: Set<Language>,
  kept: Set<Link>,
  words: [Word],
  network: Network,
  link: Link,
) {
  for at in network.candidates[link].words {
    word = words[at]
    if not known.has(word.language) and not patches.has_detour(kept, word.meanings, link) {
      known.add(word.language)
    }
  }
}

fn find_splits(kept: Set<Link>, words: [Word]) -> Splits {
  var splits = Splits()
  for word in words {
    found = patches.list(kept, word.meanings)
    if found.size > 1 { splits[word.meanings] = found }
  }

  splits
}
