// Why the network connects every word, and has no link to spare.
part of network

// The leaders that were found may be out of date, but never show a path that isn't there.
spec fn are_sound(links: Set<Link>, words: [Word], leaders: [Leaders]) -> Bool {
  leaders.size == words.size and every at in 0..words.size {
    every a in words[at].meanings {
      every b in words[at].meanings {
        if leaders[at].get(a) == leaders[at].get(b) { is_joined(links, words[at].meanings, a, b) }
      }
    }
  }
}

// No word would gain from this link.
spec fn is_settled(links: Set<Link>, words: [Word], link: Link) -> Bool {
  every word in words {
    if covers(word, link) { is_joined(links, word.meanings, link.low, link.high) }
  }
}

spec fn are_settled(links: Set<Link>, words: [Word], ranked: [Link], gains: [Size]) -> Bool {
  gains.size == ranked.size and every at in 0..ranked.size {
    if gains[at] == 0 { is_settled(links, words, ranked[at]) }
  }
}

proof fn adding_settles(before: Set<Link>, after: Set<Link>, words: [Word], link: Link) {
  require after.has_all(before), after.has(link)
  claim is_settled(after, words, link)
  claim every word in words {
    every a: Size, b: Size {
      if is_joined(before, word.meanings, a, b) { is_joined(after, word.meanings, a, b) }
    }
  }

  prove every word in words {
    if covers(word, link) { is_joined(after, word.meanings, link.low, link.high) }
  } by {
    patches.link_joins(after, word.meanings, link.low, link.high)
  }
}

proof fn settled_links_connect(links: Set<Link>, words: [Word]) {
  require every link: Link { is_settled(links, words, link) }
  claim connects_all(links, words)

  prove every word in words { is_connected(links, word.meanings) } by {
    prove every a in word.meanings {
      every b in word.meanings { is_joined(links, word.meanings, a, b) }
    } by {
      patches.joins_itself(links, word.meanings, a)
      if b < a { patches.joins_backward(links, word.meanings, b, a) }
    }
  }
}

proof fn needs_stay(before: Set<Link>, after: Set<Link>, words: [Word]) {
  require before.has_all(after)
  claim every link in after {
    if is_needed(before, words, link) { is_needed(after, words, link) }
  }
}

proof fn needs_show_favor(with_named: Set<Link>, links: Set<Link>, words: [Word], named: [Link]) {
  require with_named.has_all(links), every link in named { with_named.has(link) }
  require every link in with_named { named.has(link) or is_needed(with_named, words, link) }
  claim favors(links, words, named)

  prove every kept: Set<Link> {
    if is_drawn_from(kept, links, named) { with_named.has_all(kept) }
  }
}

proof fn breaking_shows_need(
  links: Set<Link>,
  others: Set<Link>,
  words: [Word],
  broken: Size,
  link: Link,
) {
  require broken < words.size, not is_connected(others, words[broken].meanings)
  require every each in links { each == link or others.has(each) }
  claim is_needed(links, words, link)

  prove every kept: Set<Link> {
    if links.has_all(kept) and not kept.has(link) { not is_connected(kept, words[broken].meanings) }
  } by {
    patches.stays_joined(kept, others, words[broken].meanings)
  }
}
