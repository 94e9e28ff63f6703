// which-quote [--turns] [LOG]
//
// Reads a log of freight negotiations, and prints what was agreed and what a person should look at.
import cli
import io
import system
import ./book
import ./logs
import ./report

// Rebuilds freight negotiations from a log, and prints each one's agreed price and flags. The log
// has a JSON message on each line, and is read from standard input if it isn't named. Exits with 1
// if any flag is open, and with 2 if the log can't be read.
data Options {
  log: cli.FileOrDash?,
  turns: Bool,  // also print the full set of charges at every turn
}

Options is cli.Cli { log as "LOG", turns as "-t --turns" }

const exit_flagged: u8 = 1
const exit_bad_input: u8 = 2
const exit_output_lost: u8 = 3

fn complain(message: Str) { Log.line("which-quote: {system.unquoted_line(message)}") }

fn main() -> u8 {
  // It prints the whole report and nothing else, and the exit code says whether a flag is open.
  claim if result == 0 or result == exit_flagged {
    any report.write(_, _) returned written {
      io.printed() == written.text.bytes and (result == exit_flagged) == written.has_flags
    } or cli.report called
  }

  options = cli.read<Options>("which-quote") catch e { return cli.report(e) }
  input = io.reader_or_stdin(options.log?.path()).read_all() catch e {
    complain("{e}")
    return exit_bad_input
  }

  messages = logs.parse(input) catch e {
    for mistake in e.mistakes { complain("line {mistake.line_number}: {mistake.reason}") }
    return exit_bad_input
  }

  written = report.write(book.replay(messages), shows_turns: options.turns)
  io.with_stdout(add => add(written.text)) catch e {
    complain("the report is incomplete: {e.text()}")
    return exit_output_lost
  }

  if written.has_flags { exit_flagged } else { 0 }
}
