// The command line: reads the list of words, prints the network and saves its pictures.
import cli
import csv
import io
import system
import ./atlas { Atlas }
import ./cells
import ./lexicon { Lexicon }
import ./named_links { Pair }
import ./network
import ./overwrites
import ./panels
import ./reader { Reading }
import ./report
import ./saving { Destinations }
import ./sifting { MinNeed, Sifting }
import ./warnings

// The table and the pictures are made from the list that was read, and from a network that fits it.
// It favors the links that were named. With --min-need, the right links of that network are set
// aside.
claim before report.text(listed, inferred, sifted) {
  (any reader.parse(_) returned reading { identical(reading.lexicon, listed) })
    and network.is_network_of(inferred, listed.words)
    and (any named_links.find(_, meanings) returned named {
      meanings == listed.meanings and network.favors(inferred.links, listed.words, named)
    })
    and if sifted is some(each) { sifting.is_sifting_of(each, inferred, listed.words) }
}

claim before Atlas.new(listed, inferred, sifted) {
  (any reader.parse(_) returned reading { identical(reading.lexicon, listed) })
    and network.is_network_of(inferred, listed.words)
    and (any named_links.find(_, meanings) returned named {
      meanings == listed.meanings and network.favors(inferred.links, listed.words, named)
    })
    and if sifted is some(each) { sifting.is_sifting_of(each, inferred, listed.words) }
}

// Rule 4: a run makes one layout, and every picture that it saves shows that one.
claim before Atlas.new(_, _, _) { not Atlas.new called }

claim before saving.save(_, picture) {
  any Atlas.new(_, _, _) returned atlas { panels.shows_map(picture.body, atlas) }
}

// Rule 8: the sheet is only saved where it was found to destroy nothing.
claim before saving.save_sheet(path, _) { overwrites.is_free_for_sheet(path) returned true }

claim never uses files except [files.read, io.make_folders, saving.save]

// A run only warns once it has saved its pictures and printed its table.
claim before warn(_) { write_results returned _ }

// Infers a network of meanings from the words that cover them in different languages.
data Options {
  words: cli.FileOrDash,    // a CSV or TSV file with the columns language, word and meanings
  out: cli.File?,           // save the SVG panels in this folder
  sheet: cli.File?,         // save all the panels side by side in this SVG file
  link: List<cli.AnyText>,  // start from a link that you know of, such as "stick; wood"
  min_need: MinNeed?,       // set aside the links that fewer than N languages need
}

Options is cli.Cli {
  words as "WORDS",
  out as "-o --out FOLDER",
  sheet as "--sheet FILE",
  link as "--link MEANINGS",
  min_need as "--min-need N"
}

fn Options.destinations(self) -> Destinations {
  Destinations { folder: @out.map(file => file.path()), sheet: @sheet.map(file => file.path()) }
}

type Failure = bad_options(Text) | bad_input(Text) | read_failed(Text) | write_failed(Text)

fn read_list(file: cli.FileOrDash) -> List<u8> {
  io.reader_or_stdin(file.path()).read_all() catch e { fail Failure.read_failed("{e}") }
}

fn parse_list(list: [u8]) -> Reading {
  text = list.utf8() else fail Failure.bad_input("the list of words isn't in UTF-8")
  reader.parse(text) catch e {
    fail Failure.bad_input(match e {
      cells.Problem(problem) => problem.message()
      csv.ParseError(problem) => "{problem}"
    })
  }
}

// This comes before any picture is saved, so that a refusal changes no file.
fn prepare_outputs(destinations: Destinations, list_bytes: [u8], languages: [Text]) {
  {
    // The sheet's path may lead through this folder, and can't be checked until it's there.
    if destinations.folder is some(folder) { io.make_folders(folder) }
    overwrites.check(destinations, list_bytes, languages)
  } catch e {
    match e {
      overwrites.Refusal(refusal) => fail Failure.bad_options(refusal.message())
      io.Error(error) => fail Failure.write_failed("{error}")
    }
  }
}

fn run(options: Options) {
  claim before named_links.find(pairs, _) {
    pairs.size == options.link.size and every at, value in options.link {
      Pair.parse(value.text()) returns pair and pair == pairs[at]
    }
  }

  claim before write_results(_, _, _, sifted) {
    if sifted is some(each) { options.min_need == each.min_need } else { options.min_need is none }
  }

  pairs = options.link.map(value => Pair.parse(value.text())) catch e {
    fail Failure.bad_options(e.message())
  }

  list = read_list(options.words)
  reading = parse_list(list)
  parsed = reading.lexicon
  named = named_links.find(pairs, parsed.meanings) catch e { fail Failure.bad_options(e.message()) }
  destinations = options.destinations()
  prepare_outputs(destinations, list, parsed.languages)

  inferred = network.infer(parsed.words, named)
  sifted = options.min_need.map(min_need => sifting.sift(parsed.words, inferred, min_need))
  crowded_count = write_results(destinations, parsed, inferred, sifted) catch e {
    fail Failure.write_failed("{e}")
  }

  for message in warnings.about_list(reading) { warn(message) }
  for link in named {
    if not inferred.links.has(link) { warn(warnings.about_removed_link(parsed, link)) }
  }

  if crowded_count > 0 { warn(warnings.about_marks(crowded_count)) }
}

// Returns the number of links whose saved mark lies on another link. The table comes last, so that
// a reader that stops early doesn't cost the pictures.
fn write_results(
  destinations: Destinations,
  parsed: Lexicon,
  inferred: network.Network,
  sifted: Sifting?,
) -> Int {
  claim before report.text(_, _, given) { identical(given, sifted) }
  claim before Atlas.new(_, _, given) { identical(given, sifted) }

  var crowded_count = 0
  if not destinations.is_empty() {
    atlas = Atlas(parsed, inferred, sifted)
    saving.save_pictures(destinations, atlas)
    crowded_count = atlas.crowded_count
  }

  io.with_stdout(add => add(report.text(parsed, inferred, sifted)))
  crowded_count
}

fn warn(message: Str) {
  Log.line("meanings: warning: {system.unquoted_line(message)}")
}

fn report_error(exit_code: u8, message: Str) -> u8 {
  io.report(exit_code, "meanings: {system.unquoted_line(message)}")
}

fn main() -> u8 {
  options = cli.read<Options>("meanings") catch e { return cli.report(e) }
  run(options) catch failure {
    return match failure {
      :bad_input(message) => report_error(1, message)
      :bad_options(message) | :read_failed(message) => report_error(2, message)
      :write_failed(message) => report_error(3, message)
    }
  }

  0
}
