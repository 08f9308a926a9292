// Reads the values of --link, and finds the links that they name.
import unicode
import ./lexicon { Meaning, all_differ, is_same_name }
import ./patches { Link }
import ./tidying

// The names of two different meanings.
pub type Pair { pub readonly first: Text, pub readonly second: Text }
  claim not is_same_name(@first, @second)

pub type Problem = not_a_pair(Text) | not_found(List<Text>)

pub fn Problem.message(self) -> Text {
  match self {
    :not_a_pair(value) =>
      "--link takes two different meanings with a semicolon between them, not \"{value}\""
    :not_found(names) => "--link names what isn't a meaning in the list: \"{names.join("\", \"")}\""
  }
}

pub fn Pair.parse(value: Str) -> Pair {
  [first, second] = tidying.split_meanings(value) else fail Problem.not_a_pair(value)
  if unicode.name_key(first) == unicode.name_key(second) { fail Problem.not_a_pair(value) }
  Pair { first, second }
}

pub spec fn is_listed(name: Str, meanings: [Text]) -> Bool {
  any each in meanings { is_same_name(each, name) }
}

pub spec fn are_listed(pairs: [Pair], meanings: [Text]) -> Bool {
  every pair in pairs {
    is_listed(pair.first, meanings) and is_listed(pair.second, meanings)
  }
}

// The pair gives these two names, in either order.
pub spec fn gives(pair: Pair, a: Str, b: Str) -> Bool {
  (is_same_name(pair.first, a) and is_same_name(pair.second, b))
    or (is_same_name(pair.first, b) and is_same_name(pair.second, a))
}

pub spec fn is_named(link: Link, pairs: [Pair], meanings: [Text]) -> Bool {
  link.low < link.high < meanings.size
    and any pair in pairs { gives(pair, meanings[link.low], meanings[link.high]) }
}

// Rule 13: only which links are named matters, and not their order, repeats or spelling.
pub proof fn only_the_links_matter(a: [Pair], b: [Pair], meanings: [Text]) {
  require all_differ(meanings)
  require every pair in a {
    any other in b { gives(other, pair.first, pair.second) }
  }

  require every pair in b {
    any other in a { gives(other, pair.first, pair.second) }
  }

  claim if find(a, meanings) returns links { find(b, meanings) returns others and others == links }

  if find(a, meanings) returns links and find(b, meanings) returns others {
    same_members_sorted(links, others, (x, y) => x < y)
  }
}

// The result is sorted and has no repeats, so it shows nothing of how the links were given.
pub fn find(pairs: [Pair], meanings: [Text]) -> List<Link> {
  proved require all_differ(meanings)
  claim succeeds == are_listed(pairs, meanings)
  claim if succeeds {
    every link: Link { result.has(link) == is_named(link, pairs, meanings) }
  }

  claim if succeeds { result.strictly_sorted((a, b) => a < b) }

  numbers = numbers_by_key(meanings)
  var links = Set<Link>(), missing = Set<Text>()
  for at, pair in pairs {
    invariant missing.is_empty() == are_listed(pairs[..at], meanings)
    invariant every link: Link { links.has(link) == is_named(link, pairs[..at], meanings) }

    a = numbers.get(unicode.name_key(pair.first))
    b = numbers.get(unicode.name_key(pair.second))
    prove (a is not none) == is_listed(pair.first, meanings)
    prove (b is not none) == is_listed(pair.second, meanings)
    if a is none { missing.add(pair.first) }
    if b is none { missing.add(pair.second) }
    if (a, b) is (some(one), some(other)) { links.add(Link.between(one, other)) }
  }

  if not missing.is_empty() { fail Problem.not_found(missing.keys().sorted()) }
  links.keys().sorted()
}

fn numbers_by_key(meanings: [Text]) -> Map<Text, Meaning> {
  proved require all_differ(meanings)
  claim every key, meaning in result {
    meaning < meanings.size and unicode.name_key(meanings[meaning]) == key
  }

  claim every meaning, name in meanings { result.get(unicode.name_key(name)) == meaning }

  var numbers = Map<Text, Meaning>()
  for meaning, name in meanings { numbers[unicode.name_key(name)] = meaning }

  numbers
}
