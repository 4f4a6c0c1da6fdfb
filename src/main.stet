// The command line, input and output. No other module uses a port.
import cli
import io
import system
import ./coin
import ./report
import ./syllables { Syllables }

// Coins market calls that can't be mixed up, and shows when pairs of syllables beat singles.
data Options {
  budget: Millions = 3000,  // how many million steps the search may take
  source: Source,
}

const million = 1_000_000

type Millions = Int where 0 <= it <= Int.max_value() / million

type Source =
  // read a file or standard input, with syllables that sound alike on each line
  | read(file: cli.File?)

Options is cli.Cli { budget as "-b --budget MILLIONS", source as "COMMAND" }

fn load(source: Source) -> Syllables {
  match source {
    :read(file) => {
      bytes = io.reader_or_stdin(file?.path()).read_all()
      Syllables.parse(bytes.utf8() else fail NotUtf8 {})
    }
  }
}

type NotUtf8 {}

NotUtf8 is Shown {
  fn text(self) -> LogLine { "the input isn't UTF-8" }
}

fn complain(exit_code: u8, message: Str) -> u8 {
  io.report(exit_code, "calls: {system.unquoted_line(message)}")
}

fn main() -> u8 {
  options = cli.read<Options>("calls") catch e { return cli.report(e) }
  syllables = load(options.source) catch e { return complain(2, "{e}") }
  coinage = coin.coin(syllables.graph, options.budget * million)
  io.with_stdout(print => print(report.text(syllables.names, coinage))) catch e {
    return complain(3, "the output is incomplete: {e}")
  }

  0
}
