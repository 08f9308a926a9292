// Chooses how one language's words are told apart: by color, and by how widely each is outlined.
import ./lexicon { Meaning, Word }
import ./outlines { max_padding, min_padding }

// Each is dark enough for text on white.
const colors: List<Text> = [
  "#1668b4",
  "#c95c00",
  "#18854a",
  "#9a3fb0",
  "#00838f",
  "#c2367a",
  "#8a7000",
  "#4f4fc4",
  "#8c4f32",
  "#55751a",
]

// The space between the outlines of words that share a meaning, if there's room for it.
const ring_spacing = 5.0

// What one outline goes around. Words that cover the very same meanings share it.
pub data Region { forms: List<Text>, meanings: List<Meaning>, padding: F64, color: Text }

pub fn Region.name(self) -> Text { @forms.join(", ") }

// The regions with the fewest meanings come first.
pub fn of(words: [Word]) -> List<Region> {
  var synonyms = Map<List<Meaning>, List<Text>>()
  for word in words { synonyms.get_or_insert(word.meanings, []).push(word.form) }

  // Ordering by meanings, and not by forms, gives similar languages similar colors.
  sets = synonyms.keys().sorted_by(meanings => (meanings.size, meanings))
  levels = nesting_levels(sets)
  deepest = levels.max() else return []
  spacing = min(ring_spacing, (max_padding - min_padding) / F64(max(deepest, 1)))

  var regions = List<Region>()
  for at, meanings in sets {
    regions.push(Region {
      forms: synonyms[meanings],
      meanings,
      padding: min(min_padding + F64(levels[at]) * spacing, max_padding),  // It may round up.
      color: next_color(regions, meanings),
    })
  }

  regions
}

// Sets that share a meaning get different levels, and a set is above every set that it contains.
fn nesting_levels(smallest_first: [List<Meaning>]) -> List<Int> {
  var levels = List<Int>()
  for at, meanings in smallest_first {
    var level = 0, taken = Set<Int>()
    for earlier, other in smallest_first[..at] {
      if shares_any(meanings, other) { taken.add(levels[earlier]) }
      if other.all(meaning => meanings.has(meaning)) { level = max(level, levels[earlier] + 1) }
    }

    while taken.has(level) { level += 1 }
    levels.push(level)
  }

  levels
}

// Takes the color that's least used by the regions that this one meets, and then by all of them.
fn next_color(regions: [Region], meanings: [Meaning]) -> Text {
  met = regions.filter(region => shares_any(meanings, region.meanings))
  colors.min_by(
    color => (met.count(it => it.color == color), regions.count(it => it.color == color))
  ) else panic("there are colors")
}

fn shares_any(a: [Meaning], b: [Meaning]) -> Bool { a.any(meaning => b.has(meaning)) }
