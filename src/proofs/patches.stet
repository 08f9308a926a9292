// The facts about paths that the proofs of patches and of the network rest on.
part of patches

spec fn leads_to_leaders(links: Set<Link>, word: [Meaning], leaders: Leaders) -> Bool {
  every m: Meaning {
    if leaders.has(m) { is_joined(links, word, m, leaders[m]) }
  }
}

spec fn agrees(links: Set<Link>, leaders: Leaders, a: Meaning, b: Meaning) -> Bool {
  if links.has(Link.between(a, b)) { leaders.get(a) == leaders.get(b) }
}

spec fn is_merged(before: Leaders, after: Leaders, a: Meaning, b: Meaning) -> Bool {
  every m: Meaning {
    after.get(m) == if before.get(m) == before.get(b) { before.get(a) } else { before.get(m) }
  }
}

proof fn path_joins(links: Set<Link>, word: [Meaning], walk: Walk) {
  require is_path(links, word, walk.path)
  claim is_joined(links, word, walk.path[0], walk.path[walk.path.size - 1])
}

pub proof fn joins_itself(links: Set<Link>, word: [Meaning], a: Meaning) {
  require word.has(a)
  claim is_joined(links, word, a, a)

  path_joins(links, word, Walk { path: [a] })
}

pub proof fn link_joins(links: Set<Link>, word: [Meaning], a: Meaning, b: Meaning) {
  require word.has(a), word.has(b), links.has(Link.between(a, b))
  claim is_joined(links, word, a, b)

  path_joins(links, word, Walk { path: [a, b] })
}

pub proof fn joins_backward(links: Set<Link>, word: [Meaning], a: Meaning, b: Meaning) {
  require is_joined(links, word, a, b)
  claim is_joined(links, word, b, a)

  prove every walk: Walk {
    if leads(links, word, walk, a, b) { is_joined(links, word, b, a) }
  } by {
    path_joins(links, word, Walk { path: walk.path.reversed() })
  }
}

proof fn joins_through(links: Set<Link>, word: [Meaning], a: Meaning, b: Meaning, c: Meaning) {
  require is_joined(links, word, a, b), is_joined(links, word, b, c)
  claim is_joined(links, word, a, c)

  prove every first: Walk, second: Walk {
    if leads(links, word, first, a, b) and leads(links, word, second, b, c) {
      is_joined(links, word, a, c)
    }
  } by {
    path_joins(links, word, Walk { path: first.path + second.path[1..] })
  }
}

proof fn merging_keeps_leaders(
  links: Set<Link>,
  word: [Meaning],
  before: Leaders,
  after: Leaders,
  a: Meaning,
  b: Meaning,
) {
  require before.has(a), before.has(b), is_joined(links, word, a, b)
  require leads_to_leaders(links, word, before), is_merged(before, after, a, b)
  claim leads_to_leaders(links, word, after)

  joins_backward(links, word, a, b)

  // The leader that was lost reaches a by way of b.
  joins_backward(links, word, b, before[b])
  joins_through(links, word, before[b], b, a)
}

proof fn path_stays_in_patch(
  links: Set<Link>,
  word: [Meaning],
  leaders: Leaders,
  path: [Meaning],
  steps: Int,
) {
  require is_path(links, word, path), 0 <= steps < path.size
  require every a in word {
    every b in word { agrees(links, leaders, a, b) }
  }

  claim leaders.get(path[0]) == leaders.get(path[steps])

  if steps > 0 { path_stays_in_patch(links, word, leaders, path, steps - 1) }
}

proof fn patches_are_exact(links: Set<Link>, word: [Meaning], leaders: Leaders) {
  require every m in word { leaders.has(m) }
  require leads_to_leaders(links, word, leaders)
  require every x in 0..word.size {
    every y in 0..x { agrees(links, leaders, word[x], word[y]) }
  }

  claim every a in word {
    every b in word {
      (leaders.get(a) == leaders.get(b)) == is_joined(links, word, a, b)
    }
  }

  prove every walk: Walk {
    if is_path(links, word, walk.path) {
      leaders.get(walk.path[0]) == leaders.get(walk.path[walk.path.size - 1])
    }
  } by {
    path_stays_in_patch(links, word, leaders, walk.path, walk.path.size - 1)
  }

  prove every a: Meaning, b: Meaning {
    if leaders.has(a) and leaders.get(a) == leaders.get(b) { is_joined(links, word, a, b) }
  } by {
    joins_backward(links, word, b, leaders[b])
    joins_through(links, word, a, leaders[a], b)
  }
}

// Only the links between a word's own meanings matter to it, and more of them never hurt.
pub proof fn stays_joined(before: Set<Link>, after: Set<Link>, word: [Meaning]) {
  require every a in word {
    every b in word {
      if before.has(Link.between(a, b)) { after.has(Link.between(a, b)) }
    }
  }

  claim every a: Meaning, b: Meaning {
    if is_joined(before, word, a, b) { is_joined(after, word, a, b) }
  }
}

proof fn path_reaches(links: Set<Link>, gone: [Link], word: [Meaning], walk: Walk) {
  require is_path(links, word, walk.path), avoids(walk.path, gone)
  claim reaches(links, gone, word, walk.path[0], walk.path[walk.path.size - 1])
}

proof fn link_extends(
  links: Set<Link>,
  gone: [Link],
  word: [Meaning],
  a: Meaning,
  b: Meaning,
  c: Meaning,
) {
  require reaches(links, gone, word, a, b), word.has(c)
  require links.has(Link.between(b, c)), not gone.has(Link.between(b, c))
  claim reaches(links, gone, word, a, c)

  prove every walk: Walk {
    if leads(links, word, walk, a, b) and avoids(walk.path, gone) {
      reaches(links, gone, word, a, c)
    }
  } by {
    path_reaches(links, gone, word, Walk { path: walk.path + [c] })
  }
}

pub proof fn still_reaches(
  before: Set<Link>,
  gone_before: [Link],
  after: Set<Link>,
  gone_after: [Link],
  word: [Meaning],
  a: Meaning,
  b: Meaning,
) {
  require every link in before {
    if not gone_before.has(link) { after.has(link) and not gone_after.has(link) }
  }

  claim if reaches(before, gone_before, word, a, b) { reaches(after, gone_after, word, a, b) }
}

spec fn is_reached(word: [Meaning], link: Link, unseen: [Meaning], m: Meaning) -> Bool {
  word.has(m) and m != link.high and not unseen.has(m)
}

// Paths lead from the link's low end to the meanings that are waiting, and no other meaning that
// was reached has a link to one that wasn't.
spec fn is_search(
  links: Set<Link>,
  word: [Meaning],
  link: Link,
  waiting: [Meaning],
  unseen: [Meaning],
) -> Bool {
  (every m in waiting {
    word.has(m) and m != link.high and reaches(links, [link], word, link.low, m)
  })
    and (every m in unseen { word.has(m) and m != link.low and m != link.high })
    and (every m in word {
      if is_reached(word, link, unseen, m) {
        m == link.low or not links.has(Link.between(m, link.high))
      }
    })
    and every m in word {
      every next in unseen {
        if is_reached(word, link, unseen, m) and links.has(Link.between(m, next)) { waiting.has(m) }
      }
    }
}

proof fn path_stays_reached(
  links: Set<Link>,
  word: [Meaning],
  link: Link,
  unseen: [Meaning],
  path: [Meaning],
  steps: Int,
) {
  require is_search(links, word, link, [], unseen), link.low < link.high
  require is_path(links, word, path),
    avoids(path, [link]),
    path[0] == link.low,
    0 <= steps < path.size
  claim is_reached(word, link, unseen, path[steps])

  if steps > 0 {
    path_stays_reached(links, word, link, unseen, path, steps - 1)
  }
}

proof fn search_is_complete(links: Set<Link>, word: [Meaning], link: Link, unseen: [Meaning]) {
  require is_search(links, word, link, [], unseen), link.low < link.high
  claim not reaches(links, [link], word, link.low, link.high)

  prove every walk: Walk {
    if is_path(links, word, walk.path) and avoids(walk.path, [link]) and walk.path[0] == link.low {
      walk.path[walk.path.size - 1] != link.high
    }
  } by {
    path_stays_reached(links, word, link, unseen, walk.path, walk.path.size - 1)
  }
}
