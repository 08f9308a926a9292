// Sets aside the links that too few languages need, and finds the words that then fall apart.
import big
import ./evidence { cites_covering_words, covers }
import ./lexicon { Language, Meaning, Word }
import ./network { Network, are_in_order }
import ./patches { Link, Patch, is_connected, reaches }

part proofs/sifting

pub type MinNeed = big.Integer where it.sign() > 0, "must be 1 or more"

// The patches of each split word, by its meanings, since they alone decide how it splits.
pub type Splits = Map<List<Meaning>, List<Patch>>

// `set_aside` is in the order that its links went. `needers` has the languages that need each kept
// link.
pub data Sifting {
  min_need: MinNeed,
  kept: Set<Link>,
  set_aside: List<Link>,
  needers: Map<Link, Set<Language>>,
  splits: Splits,
}

// Once those that are gone are set aside, only this link joins two of the word's meanings, so the
// word would have more patches without it.
pub spec fn needs(links: Set<Link>, gone: [Link], word: Word, link: Link) -> Bool {
  covers(word, link) and not reaches(links, gone + [link], word.meanings, link.low, link.high)
}

pub spec fn needers_of(
  links: Set<Link>,
  gone: [Link],
  words: [Word],
  link: Link,
) -> SpecSet<Language> {
  opaque

  claim every language: Language {
    result.has(language)
      == any word in words { word.language == language and needs(links, gone, word, link) }
  }

  SpecSet.of(words.filter(word => needs(links, gone, word, link)).map(word => word.language))
}

pub spec fn need(links: Set<Link>, gone: [Link], words: [Word], link: Link) -> Int {
  needers_of(links, gone, words, link).size()
}

// Of the links that are left, this one has the least need, and on a tie it's the last in the table.
pub spec fn is_weakest(network: Network, gone: [Link], words: [Word], link: Link) -> Bool {
  own = need(network.links, gone, words, link)
  network.links.has(link) and not gone.has(link) and every other in network.links {
    its = need(network.links, gone, words, other)
    gone.has(other) or own < its or (own == its and are_in_order(network, other, link))
  }
}

// Each link was the weakest when it went, and its need was too low.
pub spec fn went_in_order(network: Network, gone: [Link], words: [Word], min_need: Int) -> Bool {
  opaque
  link = gone.last() else return true
  earlier = gone[..gone.size - 1]
  went_in_order(network, earlier, words, min_need)
    and is_weakest(network, earlier, words, link)
    and need(network.links, earlier, words, link) < min_need
}

// Rule 11: each link of the full map is either kept or set aside, and there are no others.
pub spec fn divides(links: Set<Link>, kept: Set<Link>, gone: [Link]) -> Bool {
  every link: Link {
    links.has(link) == (kept.has(link) or gone.has(link))
      and not (kept.has(link) and gone.has(link))
  }
}

// Rule 2: each kept link has its true needers, and enough of them.
pub spec fn keeps_needed(sifting: Sifting, links: Set<Link>, words: [Word]) -> Bool {
  every link in sifting.kept {
    sifting.needers.get(link) is some(known)
      and is_exact(known, needers_of(links, sifting.set_aside, words, link))
      and known.size >= sifting.min_need.value()
  }
}

pub spec fn is_exact(known: Set<Language>, needers: SpecSet<Language>) -> Bool {
  known.size == needers.size()
    and every language: Language { known.has(language) == needers.has(language) }
}

// Rule 1: a word is split exactly when the kept links don't connect it.
pub spec fn lists_splits(splits: Splits, kept: Set<Link>, words: [Word]) -> Bool {
  every word in words {
    splits.has(word.meanings) == not is_connected(kept, word.meanings)
  }
}

pub spec fn is_sifting_of(sifting: Sifting, network: Network, words: [Word]) -> Bool {
  divides(network.links, sifting.kept, sifting.set_aside)
    and went_in_order(network, sifting.set_aside, words, sifting.min_need.value())
    and keeps_needed(sifting, network.links, words)
    and lists_splits(sifting.splits, sifting.kept, words)
}

// Rule 11: raising the least need never brings a link back.
pub proof fn no_link_comes_back(lower: Sifting, higher: Sifting, network: Network, words: [Word]) {
  require is_sifting_of(lower, network, words), is_sifting_of(higher, network, words)
  require lower.min_need.value() <= higher.min_need.value()
  claim lower.kept.has_all(higher.kept)

  goes_further(
    network,
    words,
    lower.set_aside,
    lower.min_need.value(),
    higher.set_aside,
    higher.min_need.value(),
  )
}

// Keeps setting aside the link with the least need, and on a tie the last in the table. A need can
// only rise as other links go. So one sweep up the table finds all the links with the least need,
// and skips those whose last known need is already higher.
pub fn sift(words: [Word], network: Network, min_need: MinNeed) -> Sifting {
  proved require cites_covering_words(network.candidates, words)
  claim is_sifting_of(result, network, words), result.min_need == min_need

  ranked = network.links_by_support()
  var kept = network.links, set_aside = List<Link>()
  var needers = Map.of(ranked, link => (link, Set<Language>()))
  while needers.map((_, known) => known.size).min() is some(least) and is_below(least, min_need) {
    invariant divides(network.links, kept, set_aside)
    invariant went_in_order(network, set_aside, words, min_need.value())
    invariant are_sound(needers, kept, network.links, set_aside, words)

    for at, link in reverse ranked {
      invariant divides(network.links, kept, set_aside)
      invariant went_in_order(network, set_aside, words, min_need.value())
      invariant are_sound(needers, kept, network.links, set_aside, words)
      invariant every _, known in needers { known.size >= least }
      invariant every each in ranked[at..] {
        if needers.get(each) is some(known) { known.size > least }
      }

      edit known = needers.get(link) else continue
      if known.size > least { continue }
      add_needers(edit known, kept, proof_only(set_aside), words, network, link)
      if known.size > least { continue }

      proof sweep_finds_weakest(network, set_aside, words, needers, kept, ranked, at, least)
      proof setting_aside_keeps_order(network, set_aside, words, link, min_need.value())
      proof needers_stay(network.links, set_aside, words, link)
      kept.swap_remove(link)
      _ = needers.swap_remove(link)
      set_aside.push(link)
    }
  }

  for at, link in ranked {
    invariant are_sound(needers, kept, network.links, set_aside, words)
    invariant every _, known in needers { known.size >= min_need.value() }
    invariant every each in ranked[..at] {
      if needers.get(each) is some(known) {
        is_exact(known, needers_of(network.links, set_aside, words, each))
      }
    }

    edit known = needers.get(link) else continue
    add_needers(edit known, kept, proof_only(set_aside), words, network, link)
  }

  Sifting { min_need, kept, set_aside, needers, splits: find_splits(kept, words) }
}

fn is_below(need: Size, min_need: MinNeed) -> Bool {
  claim result == (need < min_need.value())

  big.Integer.from_int(need).compare(min_need) < 0
}

// A language that needed the link before still does, so its words aren't tried again. `gone` is
// only for the proof.
fn add_needers(
  edit known: Set<Language>,
  kept: Set<Link>,
  gone: ProofOnly<List<Link>>,
  words: [Word],
  network: Network,
  link: Link,
) {
  proved require cites_covering_words(network.candidates, words), divides(network.links, kept, gone)
  proved require is_within(known, needers_of(network.links, gone, words, link))
  claim is_exact(known, needers_of(network.links, gone, words, link)),
    known.size >= (old known).size

  proof needs_means_no_detour(network.links, kept, gone, words, link)
  covering = network.candidates[link].words.keys()
  for done, at in covering {
    invariant is_within(known, needers_of(network.links, gone, words, link))
    invariant known.size >= (old known).size
    invariant every each in covering[..done] {
      if needs(network.links, gone, words[each], link) { known.has(words[each].language) }
    }

    word = words[at]
    if not known.has(word.language) and not patches.has_detour(kept, word.meanings, link) {
      known.add(word.language)
    }
  }

  proof same_size(known, needers_of(network.links, gone, words, link))
}

fn find_splits(kept: Set<Link>, words: [Word]) -> Splits {
  claim lists_splits(result, kept, words)

  var splits = Splits()
  for word in words {
    found = patches.list(kept, word.meanings)
    if found.size > 1 { splits[word.meanings] = found }
  }

  splits
}
