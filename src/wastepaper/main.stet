// wastepaper notes|loads|suppliers|prices AGREEMENTS JOURNAL
//
// Replays a journal of records through the library, and prints one report. It saves nothing.
import cli
import io
import system
import wastepaper { Ledger, Mistake }
import ./report

// Reprices a paper mill's wastepaper loads after failed spot checks.
type Command =
  | notes(agreements: cli.File, journal: cli.FileOrDash)      // list the notes that were issued
  | loads(agreements: cli.File, journal: cli.FileOrDash)      // list what each load is worth now
  | suppliers(agreements: cli.File, journal: cli.FileOrDash)  // list testing levels and balances
  | prices(agreements: cli.File, journal: cli.FileOrDash)     // list the prices that stand

Command is cli.Cli

fn replay(agreements: cli.File, records: cli.FileOrDash) -> Ledger {
  var ledger = wastepaper.open_ledger(io.read(agreements.path())) catch Mistake(mistake) {
    fail Mistake { message: "agreements: {mistake.message}" }
  }

  var line_number = 0
  io.reader_or_stdin(records.path()).each_line(line => {
    line_number += 1
    wastepaper.enter(edit ledger, line) catch mistake {
      fail Mistake { message: "journal line {line_number}: {mistake.message}" }
    }
  })

  ledger
}

fn run(command: Command) -> Text {
  match command {
    :notes(agreements, records) => report.notes(replay(agreements, records))
    :loads(agreements, records) => report.loads(replay(agreements, records))
    :suppliers(agreements, records) => report.suppliers(replay(agreements, records))
    :prices(agreements, records) => report.prices(replay(agreements, records))
  }
}

fn main() -> u8 {
  command = cli.read<Command>("wastepaper") catch e { return cli.report(e) }
  output = run(command) catch e {
    return match e {
      Mistake(mistake) => io.report(1, "wastepaper: {system.unquoted_line(mistake.message)}")
      io.Error(reason) => io.report(2, "wastepaper: {reason}")
    }
  }

  io.with_stdout(add => add(output)) catch e {
    return io.report(3, "wastepaper: output was lost: {e}")
  }

  0
}
