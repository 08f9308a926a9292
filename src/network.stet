// Infers the network: starts from the links that the linguist named, adds others greedily until
// every word is connected, and then removes those that prove unnecessary. Named links are ignored
// if the map would have them all anyway.
import ./evidence { Candidates, cites_covering_words, covers }
import ./lexicon { Meaning, Word }
import ./patches { Link, Leaders, is_connected, is_joined }

part proofs/network

pub data Network { links: Set<Link>, candidates: Candidates, removed_count: Int }

pub spec fn connects_all(links: Set<Link>, words: [Word]) -> Bool {
  every word in words { is_connected(links, word.meanings) }
}

// Some word falls apart without this link, whichever of the others are kept.
pub spec fn is_needed(links: Set<Link>, words: [Word], link: Link) -> Bool {
  every kept: Set<Link> {
    if links.has_all(kept) and not kept.has(link) { not connects_all(kept, words) }
  }
}

// Rules 1 to 3: every word is connected, no link is spare, and each link has its true supporters.
pub spec fn is_network_of(network: Network, words: [Word]) -> Bool {
  connects_all(network.links, words)
    and (every link in network.links { is_needed(network.links, words, link) })
    and evidence.names_supporters(network.candidates, words)
    and cites_covering_words(network.candidates, words)
}

// Rule 13: each link that wasn't named would still be needed with all the named ones on the map.
// That doesn't say that the named ones stay.
pub spec fn favors(links: Set<Link>, words: [Word], named: [Link]) -> Bool {
  every link in links {
    if not named.has(link) {
      every kept: Set<Link> {
        if is_drawn_from(kept, links, named) and not kept.has(link) {
          not connects_all(kept, words)
        }
      }
    }
  }
}

pub spec fn is_drawn_from(kept: Set<Link>, links: Set<Link>, named: [Link]) -> Bool {
  every link in kept { links.has(link) or named.has(link) }
}

// Rule 13: naming only links that the map has anyway changes nothing.
pub proof fn confirming_changes_nothing(words: [Word], named: [Link]) {
  require every link in named { link.low < link.high }
  claim if infer(words, []) returns usual and infer(words, named) returns confirmed {
    if every link in named { usual.links.has(link) } { identical(confirmed, usual) }
  }
}

pub fn infer(words: [Word], named: [Link] = []) -> Network {
  proved require every link in named { link.low < link.high }
  claim is_network_of(result, words), favors(result.links, words, named)

  usual = grow_from([], words)
  if named.all(link => usual.links.has(link)) { usual } else { grow_from(named, words) }
}

fn grow_from(named: [Link], words: [Word]) -> Network {
  proved require every link in named { link.low < link.high }
  claim is_network_of(result, words), favors(result.links, words, named)

  candidates = evidence.gather(words)
  ranked = rank(words, candidates)
  first = Set.of(named)
  var links = add_greedily(first, words, candidates, ranked)
  added_count = links.size
  remove_spare(edit links, words, candidates, ranked.filter(link => not first.has(link)))
  spec with_named = links
  prove every link in named { with_named.has(link) }

  // The named links are tried last, so one only goes if it would otherwise break rule 2.
  unsupported = named.filter(link => not candidates.has(link))
  remove_spare(edit links, words, candidates, ranked.filter(link => first.has(link)) + unsupported)
  proof needs_stay(with_named, links, words)
  proof needs_show_favor(with_named, links, words, named)
  Network { links, candidates, removed_count: added_count - links.size }
}

pub spec fn support(network: Network, link: Link) -> Int {
  if network.candidates.get(link) is some(evidence) { evidence.languages.size } else { 0 }
}

// The table doesn't have `a` below `b`.
pub spec fn are_in_order(network: Network, a: Link, b: Link) -> Bool {
  support(network, a) > support(network, b)
    or (support(network, a) == support(network, b) and (a.low, a.high) <= (b.low, b.high))
}

pub fn Network.links_by_support(self) -> List<Link> {
  claim result.size == @links.size, every link: Link { result.has(link) == @links.has(link) }
  claim every i in 0..result.size {
    every j in i..result.size { are_in_order(self, result[i], result[j]) }
  }

  @links.keys().sorted_by(link => (-@candidates[link].support(), link.low, link.high))
}

// Puts the links with the most languages first. Among equals, it prefers those whose ends seldom
// occur apart, or else the most common meaning would collect links that belong to its neighbors.
fn rank(words: [Word], candidates: Candidates) -> List<Link> {
  claim every link: Link { result.has(link) == candidates.has(link) }

  var word_counts = Map<Meaning, Int>()
  for word in words {
    for meaning in word.meanings { word_counts.increment(meaning) }
  }

  candidates.keys().sorted_by(link => {
    apart = word_counts[link.low] + word_counts[link.high] - 2 * candidates[link].words.size
    (-candidates[link].support(), apart, link.low, link.high)
  })
}

// Keeps adding the link that joins two patches in the most words, and on a tie the first in
// `ranked`. That number, a link's gain, can only fall as other links are added. So one sweep finds
// all the links with the best gain, and skips those whose last known gain is already too low.
fn add_greedily(
  first: Set<Link>,
  words: [Word],
  candidates: Candidates,
  ranked: [Link],
) -> Set<Link> {
  proved require cites_covering_words(candidates, words)
  proved require every link: Link { ranked.has(link) == candidates.has(link) }
  proved require every link in first { link.low < link.high }
  claim connects_all(result, words), result.has_all(first)
  claim every link in result {
    (first.has(link) or ranked.has(link)) and link.low < link.high
  }

  var links = first
  var leaders = words.map(word => patches.find_leaders(links, word.meanings))
  var gains = ranked.map(link => candidates[link].words.size)
  while gains.max() is some(best) and best > 0 {
    invariant are_sound(links, words, leaders), are_settled(links, words, ranked, gains)
    invariant links.has_all(first)
    invariant every link in links {
      (first.has(link) or ranked.has(link)) and link.low < link.high
    }

    for at, link in ranked {
      invariant are_sound(links, words, leaders), are_settled(links, words, ranked, gains)
      invariant links.has_all(first)
      invariant every each in links {
        (first.has(each) or ranked.has(each)) and each.low < each.high
      }

      if gains[at] < best { continue }
      helped = candidates[link].words.keys().filter(word => are_apart(leaders[word], link))
      if helped.size < best {
        prove if helped.size == 0 { is_settled(links, words, link) }
        gains[at] = helped.size
        continue
      }

      prove covers(words[helped[0]], link)
      spec before = links
      links.add(link)
      proof adding_settles(before, links, words, link)
      gains[at] = 0
      for word in helped {
        invariant are_sound(links, words, leaders)

        leaders[word] = patches.find_leaders(links, words[word].meanings)
      }
    }
  }

  proof settled_links_connect(links, words)
  links
}

fn are_apart(leaders: Leaders, link: Link) -> Bool {
  leaders.get(link.low) != leaders.get(link.high)
}

// Tries the links with the least support first. One pass is enough, because removing a link can't
// make another one spare.
fn remove_spare(edit links: Set<Link>, words: [Word], candidates: Candidates, ranked: [Link]) {
  proved require cites_covering_words(candidates, words), connects_all(links, words)
  proved require every link in links { link.low < link.high }
  claim connects_all(links, words), (old links).has_all(links)
  claim every link in links {
    if ranked.has(link) { is_needed(links, words, link) }
  }

  claim every link in old links { links.has(link) or ranked.has(link) }

  for at, link in reverse ranked {
    invariant connects_all(links, words), (old links).has_all(links)
    invariant every each in ranked[at..] {
      if links.has(each) { is_needed(links, words, each) }
    }

    if links.has(link) { remove_if_spare(edit links, words, candidates, link) }
  }
}

fn remove_if_spare(edit links: Set<Link>, words: [Word], candidates: Candidates, link: Link) {
  proved require cites_covering_words(candidates, words), connects_all(links, words)
  proved require links.has(link), link.low < link.high
  claim connects_all(links, words), (old links).has_all(links)
  claim if links.has(link) { is_needed(links, words, link) }
  claim every each in old links { links.has(each) or each == link }

  links.swap_remove(link)
  spec others = links
  covering: List<Size> = if candidates.get(link) is some(found) { found.words.keys() } else { [] }
  broken = covering.first_where(word => not patches.is_one_patch(links, words[word].meanings))
  if broken is some(word) {
    links.add(link)
    proof breaking_shows_need(links, others, words, word, link)
  }

  prove every word in words { is_connected(links, word.meanings) } by {
    if links.has(link) or not covers(word, link) {
      patches.stays_joined(old links, links, word.meanings)
    }
  }
}
