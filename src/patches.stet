// Says what it is for a word's meanings to be connected, and finds the patches that they fall into.
import ./lexicon { Meaning }

part proofs/patches

// Links have no direction, so make one with `between`, which puts the ends in order.
pub data Link { low: Meaning, high: Meaning }

pub Link is Ordered

pub fn Link.between(a: Meaning, b: Meaning) -> Link {
  claim result.low <= result.high
  claim (result.low, result.high) == (a, b) or (result.low, result.high) == (b, a)

  Link { low: min(a, b), high: max(a, b) }
}

// Every step of the path follows a link, and it never leaves the word's meanings.
pub spec fn is_path(links: Set<Link>, word: [Meaning], path: [Meaning]) -> Bool {
  path.size > 0
    and (every i in 0..path.size { word.has(path[i]) })
    and (every i in 1..path.size { links.has(Link.between(path[i - 1], path[i])) })
}

pub spec data Walk { path: List<Meaning> }

pub spec fn leads(
  links: Set<Link>,
  word: [Meaning],
  walk: Walk,
  from: Meaning,
  to: Meaning,
) -> Bool {
  is_path(links, word, walk.path) and walk.path[0] == from and walk.path[walk.path.size - 1] == to
}

pub spec fn is_joined(links: Set<Link>, word: [Meaning], from: Meaning, to: Meaning) -> Bool {
  opaque
  any walk: Walk { leads(links, word, walk, from, to) }
}

pub spec fn is_connected(links: Set<Link>, word: [Meaning]) -> Bool {
  every from in word {
    every to in word { is_joined(links, word, from, to) }
  }
}

pub spec fn avoids(path: [Meaning], gone: [Link]) -> Bool {
  every i in 1..path.size { not gone.has(Link.between(path[i - 1], path[i])) }
}

// The meanings would still be joined without the links that are gone.
pub spec fn reaches(
  links: Set<Link>,
  gone: [Link],
  word: [Meaning],
  from: Meaning,
  to: Meaning,
) -> Bool {
  opaque
  any walk: Walk {
    leads(links, word, walk, from, to) and avoids(walk.path, gone)
  }
}

// For each of a word's meanings, its leader: the one that stands for its patch.
pub type Leaders = Map<Meaning, Meaning>

pub fn find_leaders(links: Set<Link>, word: [Meaning]) -> Leaders {
  claim every from in word {
    every to in word {
      (result.get(from) == result.get(to)) == is_joined(links, word, from, to)
    }
  }

  var leaders = Leaders()
  for meaning in word {
    proof joins_itself(links, word, meaning)
    leaders[meaning] = meaning
  }

  for i, a in word {
    // A path leads from each meaning to its leader, so two with the same leader are joined.
    invariant leads_to_leaders(links, word, leaders)

    for j in 0..i {
      invariant every x in 0..i {
        every y in 0..x { agrees(links, leaders, word[x], word[y]) }
      }

      invariant every y in 0..j { agrees(links, leaders, a, word[y]) }

      b = word[j]
      if links.has(Link.between(a, b)) {
        proof link_joins(links, word, a, b)
        spec before = leaders
        merge(edit leaders, a, b)
        proof merging_keeps_leaders(links, word, before, leaders, a, b)
      }
    }
  }

  proof patches_are_exact(links, word, leaders)
  leaders
}

fn merge(edit leaders: Leaders, a: Meaning, b: Meaning) {
  require leaders.has(a), leaders.has(b)
  claim is_merged(old leaders, leaders, a, b)

  kept = leaders[a]
  lost = leaders[b]
  if kept == lost { return }
  for _, edit leader in leaders {
    if leader == lost { leader = kept }
  }
}

pub fn is_one_patch(links: Set<Link>, word: [Meaning]) -> Bool {
  claim result == is_connected(links, word)

  leaders = find_leaders(links, word)
  word.all(meaning => leaders.get(meaning) == leaders.get(word[0]))
}

// The meanings of one patch.
pub type Patch = List<Meaning>

// Keeps the word's order within each patch, and puts the patches in that of their first meanings.
pub fn list(links: Set<Link>, word: [Meaning]) -> List<Patch> {
  claim (result.size > 1) == not is_connected(links, word)

  leaders = find_leaders(links, word)
  groups = word.group_by(meaning => leaders[meaning])
  prove every leader, patch in groups { word.has(patch[0]) and leaders[patch[0]] == leader }
  prove if groups.size > 1 {
    groups.keys()[0] != groups.keys()[1]
      and groups.has(groups.keys()[0])
      and groups.has(groups.keys()[1])
  }

  prove if groups.size <= 1 {
    every meaning in word { leaders[meaning] == groups.keys()[0] }
  }

  groups.values()
}

// Whether the word's other links lead from one end of this link to the other. It stops at the first
// way that it finds, so it's much quicker than `find_leaders`.
pub fn has_detour(links: Set<Link>, word: [Meaning], link: Link) -> Bool {
  proved require link.low < link.high, word.has(link.low), word.has(link.high)
  claim result == reaches(links, [link], word, link.low, link.high)

  proof path_reaches(links, [link], word, Walk { path: [link.low] })
  var waiting: List<Meaning> = [link.low]
  var unseen = word.filter(meaning => meaning != link.low and meaning != link.high)
  while waiting.pop() is some(here) {
    invariant is_search(links, word, link, waiting, unseen)

    for at in reverse 0..unseen.size {
      invariant at <= unseen.size, is_search(links, word, link, waiting + [here], unseen)
      invariant every m in unseen[at..] { not links.has(Link.between(here, m)) }

      next = unseen[at]
      if not links.has(Link.between(here, next)) { continue }
      proof link_extends(links, [link], word, link.low, here, next)
      if links.has(Link.between(next, link.high)) {
        proof link_extends(links, [link], word, link.low, next, link.high)
        return true
      }

      waiting.push(unseen.swap_remove(at))
    }
  }

  proof search_is_complete(links, word, link, unseen)
  false
}
