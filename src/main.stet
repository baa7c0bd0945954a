// shrink [FILE] [--limit NAME=N]...
//
// Reads a marked notice, and prints the best version of it for each channel.
import cli
import io
import system
import ./channel { Channel }
import ./fitting
import ./markup
import ./report

const exit_too_long: u8 = 1
const exit_bad_input: u8 = 2
const exit_output_lost: u8 = 3

// Prints the most informative version of a notice that fits each channel.
data Options {
  file: cli.FileOrDash?,  // the notice, which is read from standard input if there's no FILE
  limits: List<Channel>,  // a channel's limit, in place of text=160, banner=90 and flyer=600
} where channel.repeated_name(limits) is none, "two limits have the same name"

Options is cli.Cli { file as "FILE", limits as "-l --limit NAME=N" }

fn complain(exit_code: u8, message: Str) -> u8 {
  io.report(exit_code, "shrink: {system.unquoted_line(message)}")
}

fn main() -> u8 {
  options = cli.read<Options>("shrink") catch e { return cli.report(e) }
  channels = if options.limits.is_empty() { channel.defaults } else { options.limits }
  bytes = io.reader_or_stdin(options.file?.path()).read_all() catch e {
    return complain(exit_bad_input, "{e}")
  }

  source = bytes.utf8() else return complain(exit_bad_input, "the notice isn't UTF-8 text")
  marked = markup.parse(source) catch e {
    return complain(exit_bad_input, "line {e.line}, column {e.column}: {e.message}")
  }

  outcomes = fitting.fit(marked, channels) catch fitting.ImpossibleNeeds(_) {
    return complain(exit_bad_input, "no version gives every required phrase the phrases it needs")
  }

  io.write_stdout(report.text(outcomes)) catch e {
    return complain(exit_output_lost, "the output is incomplete: {e}")
  }

  if outcomes.all(outcome => outcome.excess() is none) { 0 } else { exit_too_long }
}
