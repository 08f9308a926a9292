// The command line: reads the list of words, and prints the network.
import cli
import csv
import io
import system
import ./lexicon { Lexicon }
import ./network
import ./report

// Infers a network of meanings from the words that cover them in different languages.
data Options {
  words: cli.FileOrDash,  // a CSV or TSV file with the columns language, word and meanings
}

Options is cli.Cli { words as "WORDS" }

type Failure = bad_input(Text) | read_failed(Text) | write_failed(Text)

fn read_lexicon(file: cli.FileOrDash) -> Lexicon {
  bytes = io.reader_or_stdin(file.path()).read_all() catch e { fail Failure.read_failed("{e}") }
  text = bytes.utf8() else fail Failure.bad_input("the list of words isn't in UTF-8")
  lexicon.parse(text) catch e {
    fail Failure.bad_input(match e {
      lexicon.Problem(problem) => problem.message()
      csv.ParseError(problem) => "{problem}"
    })
  }
}

fn run(options: Options) {
  parsed = read_lexicon(options.words)
  inferred = network.infer(parsed.words)
  io.with_stdout(add => add(report.text(parsed, inferred))) catch e {
    fail Failure.write_failed("{e}")
  }
}

fn report_error(exit_code: u8, message: Str) -> u8 {
  io.report(exit_code, "meanings: {system.unquoted_line(message)}")
}

fn main() -> u8 {
  options = cli.read<Options>("meanings") catch e { return cli.report(e) }
  run(options) catch failure {
    return match failure {
      :bad_input(message) => report_error(1, message)
      :read_failed(message) => report_error(2, message)
      :write_failed(message) => report_error(3, message)
    }
  }

  0
}
