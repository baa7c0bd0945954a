// shrink [FILE] [--limit NAME=N]... [--one-line NAME]...
//
// Reads a marked notice, and prints the best version of it for each channel.
import cli
import io
import system
import ./channel { Channel }
import ./channel_names
import ./fitting
import ./markup
import ./report

const exit_too_long: u8 = 1
const exit_bad_input: u8 = 2
const exit_output_lost: u8 = 3

// Prints the most informative version of a notice that fits each channel.
data Options {
  file: cli.FileOrDash?,  // the notice, which is read from standard input if there's no FILE
  limits: List<Channel>,  // a channel's limit, in place of text=160, banner=90 and flyer=600
  one_line: List<Text>,   // print this channel's version on one line, with | for its line breaks
} where channel.repeated_name(limits) is none, "two limits have the same name"

Options is cli.Cli {
  file as "FILE", limits as "-l --limit NAME=N", one_line as "--one-line NAME"
}

fn complain(exit_code: u8, message: Str) -> u8 {
  io.report(exit_code, "shrink: {system.unquoted_line(message)}")
}

fn complain_of_lost_output(error: io.Error) -> u8 {
  complain(exit_output_lost, "the output is incomplete: {error}")
}

// Nothing else is written to standard output, apart from the text of --help.
claim never uses Stdout except [print_versions, print_help, cli.read, cli.report]

fn main() -> u8 {
  // What's printed is for the notice that was read, and for the options that were given.
  claim before print_versions(bytes, channels) {
    (any io.Reader.read_all(_, _) returned contents { contents == bytes })
      and any cli.read<Options>(_, _, _, _, _) returned given {
        limits = if given.limits.is_empty() { channel.defaults } else { given.limits }
        channel.are_put_on_one_line(channels, limits, given.one_line)
          and every name in given.one_line {
            any target in channels { target.name == name }
          }
      }
  }

  claim print_versions.calls.size <= 1
  claim after io.Reader.read_all(_, _) returned _ { print_versions called }
  claim every print_versions(_, _) returned exit_code { result == exit_code }
  claim print_versions called or cli.read failed _ or result == 2

  options = cli.read<Options>("shrink", prints_help: false) catch e {
    return if e.reason is :help { print_help(e.help) } else { cli.report(e) }
  }

  limits = if options.limits.is_empty() { channel.defaults } else { options.limits }
  channels = channel.put_on_one_line(limits, options.one_line) catch e {
    return complain(exit_bad_input, "--one-line: this run has no channel named \"{e.name}\"")
  }

  bytes = io.reader_or_stdin(options.file?.path()).read_all() catch e {
    return complain(exit_bad_input, "{e}")
  }

  print_versions(bytes, channels)
}

// std/cli could print this itself, but it exits with a code of its own if the output is lost.
fn print_help(lines: [LogLine]) -> u8 {
  claim result == if io.write_stdout returned _ { 0 } else { 3 }

  text = lines.map(line => "{line}\n").join("")
  io.write_stdout(text) catch e { return complain_of_lost_output(e) }
  0
}

// Returns the exit code.
fn print_versions(bytes: [u8], channels: [Channel]) -> u8 {
  // With an exit code of 0 or 1, the whole report was printed, and 0 means that every version fits.
  claim if result == 0 or result == 1 {
    bytes.utf8() is some(source)
      and markup.parse(source, channels) returns marked
      and fitting.fit(marked, channels) returns outcomes
      and io.printed() is some(printed)
      and report.is_report(printed, outcomes)
      and (result == 0)
        == every outcome in outcomes { outcome.version.text.char_count() <= outcome.channel.limit }
  }

  // Only a notice that's refused gives 2, and then nothing is printed.
  claim if bytes.utf8() is some(source) and markup.parse(source, channels) returns marked {
    if fitting.fit(marked, channels) returns _ { result != 2 }
  }

  claim if result == 2 { io.write_stdout never called }
  claim result <= 3 and (result == 3) == (io.write_stdout failed _)

  source = bytes.utf8() else return complain(exit_bad_input, "the notice isn't UTF-8 text")
  marked = markup.parse(source, channels) catch e {
    return complain(exit_bad_input, "line {e.line}, column {e.column}: {e.message}")
  }

  outcomes = fitting.fit(marked, channels) catch e {
    return complain(exit_bad_input, match e {
      channel_names.MisspelledChannel(slip) => "this run has a channel named \"{slip.channel}\", "
        + "but the notice's marks say @{slip.in_mark}"
      fitting.NoVersion(refused) => match refused.channel {
        some(name) => "the marks and needs leave no version for {name}"
        none => "no version gives every required phrase the phrases it needs"
      }
      fitting.TooManyNeeds(crowded) => "line {crowded.line}: too many needs span the same place. "
        + "Move each phrase next to the one it needs"
    })
  }

  io.write_stdout(report.text(outcomes)) catch e { return complain_of_lost_output(e) }

  if outcomes.all(outcome => outcome.excess() is none) { 0 } else { exit_too_long }
}
