// Reads the values of --link, and finds the links that they name.
import unicode
import ./lexicon { Meaning, is_same_name }
import ./patches { Link }

// The names of two different meanings.
pub type Pair { pub readonly first: Text, pub readonly second: Text }
  claim not is_same_name(@first, @second)

pub type Problem = not_a_pair(Text) | not_found(List<Text>)

pub fn Problem.message(self) -> Text {
  match self {
    :not_a_pair(value) =>
      "--link takes two different meanings with a semicolon between them, not \"{value}\""
    :not_found(names) => "--link names what isn't a meaning in the list: \"{names.join("\", \"")}\""
  }
}

pub fn Pair.parse(value: Str) -> Pair {
  [first, second] = lexicon.split_meanings(value) else fail Problem.not_a_pair(value)
  if unicode.name_key(first) == unicode.name_key(second) { fail Problem.not_a_pair(value) }
  Pair { first, second }
}

// The result is sorted and has no repeats, so it shows nothing of how the links were given.
pub fn find(pairs: [Pair], meanings: [Text]) -> List<Link> {
  var numbers = Map<Text, Meaning>()
  for meaning, name in meanings { numbers[unicode.name_key(name)] = meaning }

  var links = Set<Link>(), missing = Set<Text>()
  for pair in pairs {
    a = numbers.get(unicode.name_key(pair.first))
    b = numbers.get(unicode.name_key(pair.second))
    if a is none { missing.add(pair.first) }
    if b is none { missing.add(pair.second) }
    if (a, b) is (some(one), some(other)) { links.add(Link.between(one, other)) }
  }

  if not missing.is_empty() { fail Problem.not_found(missing.keys().sorted()) }
  links.keys().sorted()
}
