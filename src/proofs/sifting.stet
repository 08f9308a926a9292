// Why the sweeps set the links aside in the right order, and why that order is the only one.
part of sifting

spec fn is_within(known: Set<Language>, needers: SpecSet<Language>) -> Bool {
  every language in known { needers.has(language) }
}

// What's known of the kept links may be out of date, but never names a language wrongly.
spec fn are_sound(
  needers: Map<Link, Set<Language>>,
  kept: Set<Link>,
  links: Set<Link>,
  gone: [Link],
  words: [Word],
) -> Bool {
  (every link: Link { needers.has(link) == kept.has(link) })
    and every link, known in needers { is_within(known, needers_of(links, gone, words, link)) }
}

proof fn no_larger(known: Set<Language>, needers: SpecSet<Language>) {
  require is_within(known, needers)
  claim known.size <= needers.size()
}

proof fn same_size(known: Set<Language>, needers: SpecSet<Language>) {
  require every language: Language { known.has(language) == needers.has(language) }
  claim known.size == needers.size()
}

proof fn needs_means_no_detour(
  links: Set<Link>,
  kept: Set<Link>,
  gone: [Link],
  words: [Word],
  link: Link,
) {
  require divides(links, kept, gone)
  claim every word in words {
    needs(links, gone, word, link)
      == (covers(word, link) and not reaches(kept, [link], word.meanings, link.low, link.high))
  } by {
    patches.still_reaches(kept, [link], links, gone + [link], word.meanings, link.low, link.high)
  }
}

// A language that needs a link still does after another has gone.
proof fn needers_stay(links: Set<Link>, gone: [Link], words: [Word], next: Link) {
  claim every link: Link, language: Language {
    if needers_of(links, gone, words, link).has(language) {
      needers_of(links, gone + [next], words, link).has(language)
    }
  }
}

proof fn sweep_finds_weakest(
  network: Network,
  gone: [Link],
  words: [Word],
  needers: Map<Link, Set<Language>>,
  kept: Set<Link>,
  ranked: [Link],
  at: Size,
  least: Size,
) {
  require divides(network.links, kept, gone), are_sound(needers, kept, network.links, gone, words)
  require every link in network.links { ranked.has(link) }
  require at < ranked.size,
    kept.has(ranked[at]),
    need(network.links, gone, words, ranked[at]) <= least
  require every i in 0..=at { are_in_order(network, ranked[i], ranked[at]) }
  require every _, known in needers { known.size >= least }
  require every link in ranked[at + 1..] {
    if needers.get(link) is some(known) { known.size > least }
  }

  claim is_weakest(network, gone, words, ranked[at])

  prove every link in kept { needers[link].size <= need(network.links, gone, words, link) } by {
    no_larger(needers[link], needers_of(network.links, gone, words, link))
  }
}

proof fn setting_aside_keeps_order(
  network: Network,
  gone: [Link],
  words: [Word],
  link: Link,
  min_need: Int,
) {
  require went_in_order(network, gone, words, min_need), is_weakest(network, gone, words, link)
  require need(network.links, gone, words, link) < min_need
  claim went_in_order(network, gone + [link], words, min_need)
}

proof fn step_was_weakest(network: Network, gone: [Link], words: [Word], min_need: Int, step: Int) {
  require went_in_order(network, gone, words, min_need), 0 <= step < gone.size
  claim is_weakest(network, gone[..step], words, gone[step])

  if step < gone.size - 1 {
    step_was_weakest(network, gone[..gone.size - 1], words, min_need, step)
  }
}

// A run that stops only when every need is `high` or more takes all the steps of one with less.
proof fn goes_further(
  network: Network,
  words: [Word],
  few: [Link],
  low: Int,
  many: [Link],
  high: Int,
) {
  require went_in_order(network, few, words, low),
    went_in_order(network, many, words, high),
    low <= high
  require every link in network.links {
    many.has(link) or need(network.links, many, words, link) >= high
  }

  claim few.size <= many.size and many[..few.size] == few

  if few.size > 0 {
    earlier = few[..few.size - 1]
    goes_further(network, words, earlier, low, many, high)
    prove is_weakest(network, earlier, words, few[earlier.size])
    step_was_weakest(network, many, words, high, earlier.size)
  }
}
