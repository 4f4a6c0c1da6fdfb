// The command line, input and output. No other module uses a port.
import cli
import io
import system
import ./coin
import ./invent
import ./report
import ./syllables { Syllables, max_syllables }

// Coins market calls that can't be mixed up, and shows when pairs of syllables beat singles.
data Options {
  budget: Millions = 5000,  // how many million steps the search may take
  source: Source,
}

const million = 1_000_000

type Millions = Int where 0 <= it <= Int.max_value() / million, "is negative or too large"

type Source =
  // read a file or standard input, with syllables that sound alike on each line
  | read(file: cli.File?)
  | ring(count: Count)             // invent syllables that each sound like the next, in a ring
  | random(count: Count, Chances)  // invent syllables that sound alike at random

data Chances {
  alike: invent.Percent = 30,  // the chance that two syllables sound alike
  seed: Int = 1,               // the same seed gives the same graph
}

type Count = Int
  where it >= 1, "has to be at least 1", it <= max_syllables, "has to be at most 6000"

Chances is cli.Cli { alike as "-a --alike PERCENT", seed as "-s --seed" }
Options is cli.Cli { budget as "-b --budget MILLIONS", source as "COMMAND" }

fn load(source: Source) -> Syllables {
  claim if succeeds and source is :read(_) {
    any io.Reader.read_all(_) returned bytes {
      any Syllables.parse(text) returned parsed { text == bytes and identical(parsed, result) }
    }
  }

  match source {
    :read(file) => {
      bytes = io.reader_or_stdin(file?.path()).read_all()
      Syllables.parse(bytes.utf8() else fail NotUtf8 {})
    }
    :ring(count) => invent.ring(count)
    :random(count, chances) => invent.at_random(count, chances.alike, chances.seed)
  }
}

type NotUtf8 {}

NotUtf8 is Shown {
  fn text(self) -> LogLine { "the input isn't UTF-8" }
}

// A count that's too long for an Int is refused before Count's rules can give the limit.
fn with_limit(refusal: cli.Error) -> cli.Error {
  if not "{refusal}".contains("COUNT is out of range") { return refusal }
  cli.invalid("calls", "COUNT: has to be from 1 to {max_syllables}")
}

fn complain(exit_code: u8, message: Str) -> u8 {
  io.report(exit_code, "calls: {system.unquoted_line(message)}")
}

fn main() -> u8 {
  // Unless it only prints its help, a run that succeeds prints a true report on what it loaded.
  claim load.calls.size <= 1
  claim if result == 0 {
    not load called or any load(_) returned loaded {
      any coin.coin(_, _) returned coinage {
        identical(coinage.vocabulary.graph, loaded.graph)
          and io.printed() is some(printed)
          and report.reports(printed, loaded.names, coinage)
      }
    }
  }

  // Wherever a graph comes from, it isn't searched if it has too many syllables.
  claim before coin.coin(graph, _) { graph.size() <= 6000 }

  options = cli.read<Options>("calls") catch e { return cli.report(with_limit(e)) }
  syllables = load(options.source) catch e { return complain(2, "{e}") }
  coinage = coin.coin(syllables.graph, options.budget * million)
  io.with_stdout(print => print(report.text(syllables.names, coinage))) catch e {
    return complain(3, "the output is incomplete: {e}")
  }

  0
}
