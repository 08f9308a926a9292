// The command line: reads the list of words, prints the network and saves its pictures.
import cli
import csv
import io
import system
import ./atlas { Atlas }
import ./cells
import ./common_map
import ./lexicon { Lexicon }
import ./named_links { Pair }
import ./network { Network }
import ./overwrites
import ./reader { Reading }
import ./report
import ./saving { Destinations }
import ./sifting { MinNeed, Sifting }
import ./warnings

// Infers a network of meanings from the words that cover them in different languages.
data Options {
  words: cli.FileOrDash,    // a CSV or TSV file with the columns language, word and meanings
  out: cli.File?,           // save the SVG panels in this folder
  sheet: cli.File?,         // save all the panels side by side in this SVG file
  link: List<cli.AnyText>,  // start from a link that you know of, such as "stick; wood"
  min_need: MinNeed?,       // set aside the links that fewer than N languages need
}

Options is cli.Cli {
  words as "WORDS",
  out as "-o --out FOLDER",
  sheet as "--sheet FILE",
  link as "--link MEANINGS",
  min_need as "--min-need N"
}

fn Options.destinations(self) -> Destinations {
  Destinations { folder: @out.map(file => file.path()), sheet: @sheet.map(file => file.path()) }
}

type Failure = bad_options(Text) | bad_input(Text) | read_failed(Text) | write_failed(Text)

fn main() -> u8 {
  options = cli.read<Options>("meanings") catch e { return cli.report(e) }
  run(options) catch failure {
    return match failure {
      :bad_input(message) => report_error(1, message)
      :bad_options(message) | :read_failed(message) => report_error(2, message)
      :write_failed(message) => report_error(3, message)
    }
  }

  0
}

fn run(options: Options) {
  claim before named_links.find(pairs, _) {
    pairs.size == options.link.size and every at, value in options.link {
      Pair.parse(value.text()) returns pair and pair == pairs[at]
    }
  }

  claim before report.text(_, _, sifted) { is_sifted_as_asked(sifted, options) }
  claim before Atlas.new(_, _, sifted) { is_sifted_as_asked(sifted, options) }

  pairs = options.link.map(value => Pair.parse(value.text())) catch e {
    fail Failure.bad_options(e.message())
  }

  list_bytes = read_list(options.words)
  reading = parse_list(list_bytes)
  lexicon = reading.lexicon
  named = named_links.find(pairs, lexicon.meanings) catch e {
    fail Failure.bad_options(e.message())
  }

  destinations = options.destinations()
  prepare_outputs(destinations, list_bytes, lexicon.languages)

  inferred = network.infer(lexicon.words, named)
  sifted = options.min_need.map(min_need => sifting.sift(lexicon.words, inferred, min_need))
  atlas: Atlas? = if destinations.is_empty() { none } else { Atlas(lexicon, inferred, sifted) }
  write_results(destinations, atlas, report.text(lexicon, inferred, sifted))

  for message in warnings.of(reading, named, inferred, atlas) { warn(message) }
}

spec fn is_sifted_as_asked(sifted: Sifting?, options: Options) -> Bool {
  if sifted is some(each) { options.min_need == each.min_need } else { options.min_need is none }
}

fn read_list(file: cli.FileOrDash) -> List<u8> {
  io.reader_or_stdin(file.path()).read_all() catch e { fail Failure.read_failed("{e}") }
}

fn parse_list(list_bytes: [u8]) -> Reading {
  text = list_bytes.utf8() else fail Failure.bad_input("the list of words isn't in UTF-8")
  reader.parse(text) catch e {
    fail Failure.bad_input(match e {
      cells.Problem(problem) => problem.message()
      csv.ParseError(problem) => "{problem}"
    })
  }
}

// This comes before any picture is saved, so that a refusal changes no file.
fn prepare_outputs(destinations: Destinations, list_bytes: [u8], languages: [Text]) {
  {
    // The sheet's path may lead through this folder, and can't be checked until it's there.
    if destinations.folder is some(folder) { io.make_folders(folder) }
    overwrites.check(destinations, list_bytes, languages)
  } catch e {
    match e {
      overwrites.Refusal(refusal) => fail Failure.bad_options(refusal.message())
      io.Error(error) => fail Failure.write_failed("{error}")
    }
  }
}

// The table comes last, so that a reader that stops early doesn't cost the pictures.
fn write_results(destinations: Destinations, atlas: Atlas?, table_text: Str) {
  {
    if atlas is some(drawn) { saving.save_pictures(destinations, drawn) }
    io.with_stdout(add => add(table_text))
  } catch e {
    fail Failure.write_failed("{e}")
  }
}

fn warn(message: Str) {
  Log.line("meanings: warning: {system.unquoted_line(message)}")
}

fn report_error(exit_code: u8, message: Str) -> u8 {
  io.report(exit_code, "meanings: {system.unquoted_line(message)}")
}

// The claims below are about the whole program.

// The lexicon is that of the list that was read, and the network fits it and favors the links that
// were named. With --min-need, the right links of that network are set aside.
spec fn is_map_of_input(lexicon: Lexicon, inferred: Network, sifted: Sifting?) -> Bool {
  (any reader.parse(_) returned reading { identical(reading.lexicon, lexicon) })
    and network.is_network_of(inferred, lexicon.words)
    and (any named_links.find(_, meanings) returned named {
      meanings == lexicon.meanings and network.favors(inferred.links, lexicon.words, named)
    })
    and if sifted is some(each) { sifting.is_sifting_of(each, inferred, lexicon.words) }
}

// Both the table and the pictures are made from such a map.
claim before report.text(lexicon, inferred, sifted) { is_map_of_input(lexicon, inferred, sifted) }
claim before Atlas.new(lexicon, inferred, sifted) { is_map_of_input(lexicon, inferred, sifted) }

// Rule 4: a run makes one layout, and every picture that it saves shows that one.
claim before Atlas.new(_, _, _) { not Atlas.new called }

claim before saving.save(_, picture) {
  any Atlas.new(_, _, _) returned atlas { common_map.shows_map(picture.body, atlas) }
}

// Rule 8: the sheet is only saved where it was found to destroy nothing.
claim before saving.save_sheet(path, _) { overwrites.is_free_for_sheet(path) returned true }

claim never uses files except [files.read, io.make_folders, saving.save]

// A run only warns once it has saved its pictures and printed its table.
claim before warn(_) { write_results returned _ }
