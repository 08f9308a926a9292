// Works out what a language's panel adds to the common map: an outline and a tag for each region.
import ./atlas { Atlas }
import ./lexicon { Language, Meaning }
import ./outlines { Outline }
import ./regions { Region, Synonyms }
import ./tags { Tag }

pub data Figure { region: Region, outline: Outline, tag: Tag }

// `covered` has the meanings that the language has a word for. The figures with the fewest meanings
// come first.
pub data Overlay {
  word_count: Size,
  covered: Set<Meaning>,
  groups: List<Synonyms>,
  figures: List<Figure>,
}

pub fn Overlay.of(atlas: Atlas, language: Language) -> Overlay {
  words = atlas.lexicon.words.filter(word => word.language == language)
  groups = regions.group(words, meanings => atlas.patches_of(meanings))
  all = regions.of(groups)

  // A tag keeps off the other outlines, so they're all traced first.
  traced = all.map(region => outlines.around(atlas, region.meanings, region.padding))
  placed = tags.place(atlas, all.map(region => region.name), traced)

  Overlay {
    word_count: words.size,
    covered: Set.of(words.flat_map(word => word.meanings)),
    groups,
    figures: List.filled_by(all.size, at => Figure {
      region: all[at],
      outline: traced[at],
      tag: placed[at],
    }),
  }
}
