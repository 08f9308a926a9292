// Finds every link that some word could use, with the words and languages that speak for it.
import ./lexicon { Language, Word }
import ./patches { Link }

// `words` has positions in the list of words.
pub data Evidence { words: Set<Size> = Set(), languages: Set<Language> = Set() }

// A language counts once, however many of its words cover the link.
pub fn Evidence.support(self) -> Size { @languages.size }

pub fn Evidence.only_language(self) -> Language? {
  claim (result is not none) == (@languages.size == 1)
  claim if result is some(language) { @languages.has(language) }

  if @support() == 1 { @languages.key_at(0) } else { none }
}

pub type Candidates = Map<Link, Evidence>

pub spec fn covers(word: Word, link: Link) -> Bool {
  link.low < link.high and word.meanings.has(link.low) and word.meanings.has(link.high)
}

pub spec fn cites(candidates: Candidates, link: Link, at: Size) -> Bool {
  candidates.get(link) is some(evidence) and evidence.words.has(at)
}

// Each link is listed with exactly the words that cover both of its ends.
pub spec fn cites_covering_words(candidates: Candidates, words: [Word]) -> Bool {
  every link: Link, at: Size {
    cites(candidates, link, at) == (at < words.size and covers(words[at], link))
  }
}

// Each link is listed with exactly the languages that have such a word.
pub spec fn names_supporters(candidates: Candidates, words: [Word]) -> Bool {
  every link: Link, language: Language {
    names(candidates, link, language)
      == any word in words { word.language == language and covers(word, link) }
  }
}

spec fn names(candidates: Candidates, link: Link, language: Language) -> Bool {
  candidates.get(link) is some(evidence) and evidence.languages.has(language)
}

pub fn gather(words: [Word]) -> Candidates {
  claim cites_covering_words(result, words)
  claim names_supporters(result, words)

  var candidates = Candidates()
  for at, word in words { add_word(edit candidates, word, at) }

  candidates
}

fn add_word(edit candidates: Candidates, word: Word, at: Size) {
  claim is_added(old candidates, candidates, word.language, at, link => covers(word, link))

  links = links_within(word)
  for done, link in links {
    invariant is_added(
      old candidates,
      candidates,
      word.language,
      at,
      each => links[..done].has(each),
    )

    edit evidence = candidates.get_or_insert(link, Evidence {})
    evidence.words.add(at)
    evidence.languages.add(word.language)
  }
}

spec fn is_added(
  before: Candidates,
  after: Candidates,
  language: Language,
  at: Size,
  is_new: fn(Link) -> Bool,
) -> Bool {
  (every link: Link, other: Size {
    cites(after, link, other) == (cites(before, link, other) or (other == at and is_new(link)))
  })
    and every link: Link, other: Language {
      names(after, link, other)
        == (names(before, link, other) or (other == language and is_new(link)))
    }
}

fn links_within(word: Word) -> List<Link> {
  claim every link: Link { result.has(link) == covers(word, link) }

  var links = List<Link>()
  for i, low in word.meanings {
    for j, high in word.meanings {
      invariant every link: Link {
        links.has(link)
          == (covers(word, link)
            and (word.meanings[..i].has(link.low)
              or (link.low == low and word.meanings[..j].has(link.high))))
      }

      if low < high { links.push(Link { low, high }) }
    }
  }

  links
}
