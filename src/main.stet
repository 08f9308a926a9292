// The command line: reads the list of words, prints the network and saves its pictures.
import cli
import csv
import io
import system
import ./atlas { Atlas }
import ./cells
import ./file_names
import ./lexicon { Lexicon }
import ./named_links { Pair }
import ./network
import ./panels
import ./reader { Reading }
import ./report
import ./sheet
import ./sifting { MinNeed, Sifting }
import ./svg { Picture }
import ./warnings

// The table and the pictures are made from the list that was read, and from a network that fits it.
// It favors the links that were named. With --min-need, the right links of that network are set
// aside.
claim before report.text(listed, inferred, sifted) {
  (any reader.parse(_) returned reading { identical(reading.lexicon, listed) })
    and network.is_network_of(inferred, listed.words)
    and (any named_links.find(_, meanings) returned named {
      meanings == listed.meanings and network.favors(inferred.links, listed.words, named)
    })
    and if sifted is some(each) { sifting.is_sifting_of(each, inferred, listed.words) }
}

claim before Atlas.new(listed, inferred, sifted) {
  (any reader.parse(_) returned reading { identical(reading.lexicon, listed) })
    and network.is_network_of(inferred, listed.words)
    and (any named_links.find(_, meanings) returned named {
      meanings == listed.meanings and network.favors(inferred.links, listed.words, named)
    })
    and if sifted is some(each) { sifting.is_sifting_of(each, inferred, listed.words) }
}

// Rule 4: a run makes one layout, and every picture that it saves shows that one.
claim before Atlas.new(_, _, _) { not Atlas.new called }

claim before save(_, picture) {
  any Atlas.new(_, _, _) returned atlas { panels.shows_map(picture.body, atlas) }
}

// Rule 8: the sheet is only saved where it was found to destroy nothing.
claim before save_sheet(path, _) { is_free_for_sheet(path) returned true }

claim never uses files except [files.read, io.make_folders, save]

// A run only warns once it has saved its pictures and printed its table.
claim before warn(_) { write_results returned _ }

// Infers a network of meanings from the words that cover them in different languages.
data Options {
  words: cli.FileOrDash,    // a CSV or TSV file with the columns language, word and meanings
  out: cli.File?,           // save the SVG panels in this folder
  sheet: cli.File?,         // save all the panels side by side in this SVG file
  link: List<cli.AnyText>,  // start from a link that you know of, such as "stick; wood"
  min_need: MinNeed?,       // set aside the links that fewer than N languages need
}

Options is cli.Cli {
  words as "WORDS",
  out as "-o --out FOLDER",
  sheet as "--sheet FILE",
  link as "--link MEANINGS",
  min_need as "--min-need N"
}

type Failure = bad_options(Text) | bad_input(Text) | read_failed(Text) | write_failed(Text)

fn read_list(file: cli.FileOrDash) -> List<u8> {
  io.reader_or_stdin(file.path()).read_all() catch e { fail Failure.read_failed("{e}") }
}

fn parse_list(list: [u8]) -> Reading {
  text = list.utf8() else fail Failure.bad_input("the list of words isn't in UTF-8")
  reader.parse(text) catch e {
    fail Failure.bad_input(match e {
      cells.Problem(problem) => problem.message()
      csv.ParseError(problem) => "{problem}"
    })
  }
}

// Pictures can be made again, so they aren't worth a wait for the disk.
fn save(path: Path, picture: Picture) { io.save(path, picture.file(), durable: false) }

fn save_panels(folder: Path, atlas: Atlas) {
  claim if succeeds {
    every language in 0..atlas.lexicon.languages.size {
      any save(_, picture) returned _ { identical(picture, panels.for_language(atlas, language)) }
    }
  }

  save("{folder}/{file_names.overview}", panels.overview(atlas))
  for language, name in file_names.for_languages(atlas.lexicon.languages) {
    save("{folder}/{name}", panels.for_language(atlas, language))
  }
}

fn save_sheet(path: Path, atlas: Atlas) {
  claim before save(_, picture) { panels.shows_map(picture.body, atlas) }
  claim before save(_, picture) {
    svg.includes(picture.body, panels.overview(atlas).body)
      and every language in 0..atlas.lexicon.languages.size {
        svg.includes(picture.body, panels.for_language(atlas, language).body)
      }
  }

  languages = List.filled_by(atlas.lexicon.languages.size, at => panels.for_language(atlas, at))
  save(path, sheet.of(panels.map_title, [panels.overview(atlas)] + languages))
}

// The list is known by its contents, since it has no name if it came from standard input.
fn holds_list(path: Path, list: [u8]) -> Bool {
  found = io.stat(path) else return false
  found.kind == :file and found.size == list.size and io.read(path) == list
}

// These are written to as they are, even if the shell has led them to a file.
const output_streams: List<Text> = ["/dev/stdout", "/dev/stderr", "/dev/fd/1", "/dev/fd/2"]

const svg_start = "<svg"

// Whether saving there would lose nothing, or just an SVG.
fn is_free_for_sheet(path: Path) -> Bool {
  found = io.stat(path) else return true
  if found.kind != :file or found.size == 0 or output_streams.has(path.display()) { return true }
  io.open(path).read_exact(0, svg_start.size) is some(start) and start == svg_start.bytes
}

// This comes before any picture is saved, so that a refusal changes no file.
fn prepare_outputs(options: Options, list: [u8], languages: [Text]) {
  // The sheet's path may lead through this folder, and can't be checked until it's there.
  if options.out is some(folder) { io.make_folders(folder.path()) }

  if options.sheet is some(file) and holds_list(file.path(), list) {
    fail Failure.bad_options("--sheet would replace the list of words")
  }

  if options.out is some(folder) { check_panels(folder.path(), options.sheet, list, languages) }
  if options.sheet is some(file) {
    is_free = is_free_for_sheet(file.path()) catch e {
      fail Failure.read_failed("--sheet would replace a file that can't be read: {e}")
    }

    if not is_free {
      fail Failure.bad_options(
        "--sheet would replace a file that isn't empty and doesn't begin with {svg_start}"
      )
    }
  }
}

fn check_panels(folder: Path, sheet_file: cli.File?, list: [u8], languages: [Text]) {
  for name in [file_names.overview] + file_names.for_languages(languages) {
    panel: Path = "{folder}/{name}"
    if holds_list(panel, list) {
      fail Failure.bad_options("--out would replace the list of words")
    }

    // Unlike `is_same_file`, this can compare files that don't exist yet.
    if sheet_file is some(file) and io.is_within(file.path(), panel) {
      fail Failure.bad_options("--sheet would replace {name}, which --out saves")
    }
  }
}

fn run(options: Options) {
  claim before named_links.find(pairs, _) {
    pairs.size == options.link.size and every at, value in options.link {
      Pair.parse(value.text()) returns pair and pair == pairs[at]
    }
  }

  claim before write_results(_, _, _, sifted) {
    if sifted is some(each) { options.min_need == each.min_need } else { options.min_need is none }
  }

  pairs = options.link.map(value => Pair.parse(value.text())) catch e {
    fail Failure.bad_options(e.message())
  }

  list = read_list(options.words)
  reading = parse_list(list)
  parsed = reading.lexicon
  named = named_links.find(pairs, parsed.meanings) catch e { fail Failure.bad_options(e.message()) }
  prepare_outputs(options, list, parsed.languages) catch io.Error(e) {
    fail Failure.write_failed("{e}")
  }

  inferred = network.infer(parsed.words, named)
  sifted = options.min_need.map(min_need => sifting.sift(parsed.words, inferred, min_need))
  crowded_count = write_results(options, parsed, inferred, sifted) catch e {
    fail Failure.write_failed("{e}")
  }

  for message in warnings.about_list(reading) { warn(message) }
  for link in named {
    if not inferred.links.has(link) { warn(warnings.about_removed_link(parsed, link)) }
  }

  if crowded_count > 0 { warn(warnings.about_marks(crowded_count)) }
}

// Returns the number of links whose saved mark lies on another link. The table comes last, so that
// a reader that stops early doesn't cost the pictures.
fn write_results(
  options: Options,
  parsed: Lexicon,
  inferred: network.Network,
  sifted: Sifting?,
) -> Int {
  claim before report.text(_, _, given) { identical(given, sifted) }
  claim before Atlas.new(_, _, given) { identical(given, sifted) }

  var crowded_count = 0
  if options.out is not none or options.sheet is not none {
    atlas = Atlas(parsed, inferred, sifted)
    if options.out is some(folder) { save_panels(folder.path(), atlas) }
    if options.sheet is some(file) { save_sheet(file.path(), atlas) }
    crowded_count = atlas.crowded_count
  }

  io.with_stdout(add => add(report.text(parsed, inferred, sifted)))
  crowded_count
}

fn warn(message: Str) {
  Log.line("meanings: warning: {system.unquoted_line(message)}")
}

fn report_error(exit_code: u8, message: Str) -> u8 {
  io.report(exit_code, "meanings: {system.unquoted_line(message)}")
}

fn main() -> u8 {
  options = cli.read<Options>("meanings") catch e { return cli.report(e) }
  run(options) catch failure {
    return match failure {
      :bad_input(message) => report_error(1, message)
      :bad_options(message) | :read_failed(message) => report_error(2, message)
      :write_failed(message) => report_error(3, message)
    }
  }

  0
}
