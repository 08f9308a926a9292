// Saves the pictures that were asked for.
import io
import ./atlas { Atlas }
import ./common_map
import ./file_names
import ./panels
import ./sheet
import ./svg { Picture }

// `folder` is for the panels of --out, and `sheet` is the file of --sheet.
pub data Destinations { folder: Path?, sheet: Path? }

pub fn Destinations.is_empty(self) -> Bool { @folder is none and @sheet is none }

pub fn save_pictures(destinations: Destinations, atlas: Atlas) {
  if destinations.folder is some(folder) { save_panels(folder, atlas) }
  if destinations.sheet is some(path) { save_sheet(path, atlas) }
}

fn save_panels(folder: Path, atlas: Atlas) {
  claim if succeeds {
    every language in 0..atlas.lexicon.languages.size {
      any save(_, picture) returned _ { identical(picture, panels.for_language(atlas, language)) }
    }
  }

  save("{folder}/{file_names.overview}", panels.overview(atlas))
  for language, name in file_names.for_languages(atlas.lexicon.languages) {
    save("{folder}/{name}", panels.for_language(atlas, language))
  }
}

fn save_sheet(path: Path, atlas: Atlas) {
  claim before save(_, picture) { common_map.shows_map(picture.body, atlas) }
  claim before save(_, picture) {
    svg.includes(picture.body, panels.overview(atlas).body)
      and every language in 0..atlas.lexicon.languages.size {
        svg.includes(picture.body, panels.for_language(atlas, language).body)
      }
  }

  languages = List.filled_by(atlas.lexicon.languages.size, at => panels.for_language(atlas, at))
  save(path, sheet.of(panels.map_title, [panels.overview(atlas)] + languages))
}

// Pictures can be made again, so they aren't worth a wait for the disk.
fn save(path: Path, picture: Picture) { io.save(path, picture.file(), durable: false) }
