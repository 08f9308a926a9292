// Chooses how one language's words are told apart: by color, and by how widely each is outlined.
import ./direction
import ./lexicon { Meaning, Word }
import ./outlines { max_padding, min_padding }
import ./patches { Patch }

// Each is dark enough for text on white.
const colors: List<Text> = [
  "#1668b4",
  "#c95c00",
  "#18854a",
  "#9a3fb0",
  "#00838f",
  "#c2367a",
  "#8a7000",
  "#4f4fc4",
  "#8c4f32",
  "#55751a",
]

// The space between the outlines of words that share a meaning, if there's room for it.
const ring_spacing = 5.0

// Words that cover the very same meanings are drawn as one. A word that fits has a single patch.
pub data Synonyms { forms: List<Text>, patches: List<Patch>, color: Text }

pub fn Synonyms.name(self) -> Text { direction.joined(@forms, ", ") }

// What one outline goes around: a word that fits, or one patch of a split word.
pub data Region { name: Text, meanings: Patch, is_split: Bool, padding: F64, color: Text }

// The words with the fewest meanings come first.
pub fn group(words: [Word], patches_of: fn([Meaning]) -> List<Patch>) -> List<Synonyms> {
  var forms = Map<List<Meaning>, List<Text>>()
  for word in words { forms.get_or_insert(word.meanings, []).push(word.form) }

  // Ordering by meanings, and not by forms, gives similar languages similar colors.
  var all = List<Synonyms>()
  for meanings in forms.keys().sorted_by(meanings => (meanings.size, meanings)) {
    all.push(Synonyms {
      forms: forms[meanings],
      patches: patches_of(meanings),
      color: next_color(all, meanings),
    })
  }

  all
}

// The regions with the fewest meanings come first.
pub fn of(groups: [Synonyms]) -> List<Region> {
  var regions = groups.flat_map(synonyms => synonyms.patches.map(meanings => Region {
    name: synonyms.name(),
    meanings,
    is_split: synonyms.patches.size > 1,
    padding: min_padding,
    color: synonyms.color,
  }))

  regions.sort_by(region => (region.meanings.size, region.meanings))

  levels = nesting_levels(regions.map(region => region.meanings))
  deepest = levels.max() else return []
  spacing = min(ring_spacing, (max_padding - min_padding) / F64(max(deepest, 1)))
  for at, edit region in regions {
    region.padding = min(min_padding + F64(levels[at]) * spacing, max_padding)  // It may round up.
  }

  regions
}

// Sets that share a meaning get different levels, and a set is above every set that it contains.
fn nesting_levels(smallest_first: [List<Meaning>]) -> List<Int> {
  var levels = List<Int>()
  for at, meanings in smallest_first {
    var level = 0, taken = Set<Int>()
    for earlier, other in smallest_first[..at] {
      if shares_any(meanings, other) { taken.add(levels[earlier]) }
      if other.all(meaning => meanings.has(meaning)) { level = max(level, levels[earlier] + 1) }
    }

    while taken.has(level) { level += 1 }
    levels.push(level)
  }

  levels
}

// Takes the color that's least used by the words that this one meets, and then by all of them.
fn next_color(earlier: [Synonyms], meanings: [Meaning]) -> Text {
  met = earlier.filter(other => other.patches.any(patch => shares_any(meanings, patch)))
  colors.min_by(
    color => (met.count(it => it.color == color), earlier.count(it => it.color == color))
  ) else panic("there are colors")
}

fn shares_any(a: [Meaning], b: [Meaning]) -> Bool { a.any(meaning => b.has(meaning)) }
