// The command line, input and output. No other module uses a port.
import cli
import io
import system
import ./assignment
import ./budget { Steps }
import ./coin
import ./goods { Goods, Refusal }
import ./invent
import ./report
import ./sheet_text
import ./syllables { Syllables, max_syllables }

// Coins market calls that can't be mixed up, and shows when pairs of syllables beat singles.
data Options {
  budget: Millions = 5000,  // how many million steps the search may take
  command: Command,
}

const million = 1_000_000

type Millions = Int where 0 <= it <= Int.max_value() / million, "is negative or too large"

type Command =
  // read a file or standard input, with syllables that sound alike on each line
  | read(file: cli.File?)
  | ring(count: Count)             // invent syllables that each sound like the next, in a ring
  | random(count: Count, Chances)  // invent syllables that sound alike at random
  // give each of the goods a call, keeping those in use, from a list like read's
  | assign(goods: cli.File, file: cli.File?)

data Chances {
  alike: invent.Percent = 30,  // the chance that two syllables sound alike
  seed: Int = 1,               // the same seed gives the same graph
}

type Count = Int
  where it >= 1, "has to be at least 1", it <= max_syllables, "has to be at most 6000"

Chances is cli.Cli { alike as "-a --alike PERCENT", seed as "-s --seed" }
Options is cli.Cli { budget as "-b --budget MILLIONS", command as "COMMAND" }

fn load(command: Command) -> Syllables {
  claim if succeeds and command is :read(_) | :assign(_, _) {
    any io.Reader.read_all(_) returned bytes {
      any Syllables.parse(text) returned parsed { text == bytes and identical(parsed, result) }
    }
  }

  match command {
    :read(file) | :assign(_, file) => {
      bytes = io.reader_or_stdin(file?.path()).read_all()
      Syllables.parse(bytes.utf8() else fail NotUtf8 {})
    }
    :ring(count) => invent.ring(count)
    :random(count, chances) => invent.at_random(count, chances.alike, chances.seed)
  }
}

type NotUtf8 {}

NotUtf8 is Shown {
  fn text(self) -> LogLine { "the input isn't UTF-8" }
}

// A count that's too long for an Int is refused before Count's rules can give the limit.
fn with_limit(refusal: cli.Error) -> cli.Error {
  if not "{refusal}".contains("COUNT is out of range") { return refusal }
  cli.invalid("calls", "COUNT: has to be from 1 to {max_syllables}")
}

fn complain(exit_code: u8, message: Str) -> u8 {
  io.report(exit_code, "calls: {system.unquoted_line(message)}")
}

// Returns the exit code, unless the text couldn't be written.
fn print(text: Str, exit_code: u8) -> u8 {
  io.with_stdout(add => add(text)) catch e { return complain(3, "the output is incomplete: {e}") }

  exit_code
}

fn assign(file: cli.File, syllables: Syllables, steps: Steps) -> u8 {
  bytes = io.reader(file.path()).read_all() catch e { return complain(2, "{e}") }
  text = bytes.utf8() else return refuse(file, ["the goods aren't UTF-8"])
  goods = Goods.parse(text, syllables) catch Refusal(refusal) {
    return refuse(file, refusal.faults)
  }

  assigned = assignment.assign(syllables.graph, goods, steps)
  printed = sheet_text.of(assigned, goods, syllables.names)
  has_all = assigned.without() == 0
  prove sheet_text.is_sheet(printed, syllables, goods, has_all)
  print(printed, if has_all { 0 } else { 1 })
}

fn refuse(file: cli.File, faults: [Text]) -> u8 {
  claim result == 2

  for fault in faults { _ = complain(2, "{file.text()}: {fault}") }
  2
}

fn main() -> u8 {
  // Unless it only prints its help, a run that succeeds prints a true report on what it loaded.
  // `assign` prints a right sheet instead, even if some goods go without a call.
  claim load.calls.size <= 1
  claim if result <= 1 {
    not load called or any load(command) returned loaded {
      if command is :assign(_, _) {
        any Goods.parse(_, list) returned goods {
          identical(list, loaded)
            and io.printed() is some(printed)
            and sheet_text.is_sheet(printed, loaded, goods, result == 0)
        }
      } else {
        any coin.coin(_, _) returned coinage {
          identical(coinage.vocabulary.graph, loaded.graph)
            and io.printed() is some(printed)
            and report.reports(printed, loaded.names, coinage)
        }
      }
    }
  }

  // Wherever a graph comes from, it isn't searched if it has too many syllables.
  claim before coin.coin(graph, _) { graph.size() <= 6000 }
  claim before assignment.assign(graph, _, _) { graph.size() <= 6000 }

  options = cli.read<Options>("calls") catch e { return cli.report(with_limit(e)) }
  syllables = load(options.command) catch e { return complain(2, "{e}") }
  if options.command is :assign(goods_file, _) {
    return assign(goods_file, syllables, options.budget * million)
  }

  coinage = coin.coin(syllables.graph, options.budget * million)
  print(report.text(syllables.names, coinage), 0)
}
