// The command: it reads the day's files, and reports their exceptions.
import cli
import io
import system
import time { Date }
import ./book { Book }
import ./desks { Firm }
import ./findings
import ./inputs
import ./report
import ./routing { Received }

// Reconciles the official closes with the day's last sales.
data Options {
  day: Date,         // the trading day, as YYYY-MM-DD
  closes: cli.File,  // the official closes, as CSV
  prints: cli.File,  // the day's trade prints, as CSV
  desks: cli.File,   // each desk's address, rule and tolerance, as JSON
}

Options is cli.Cli { day as "--day DATE" }

// A reason to stop before anyone is mailed.
data Refusal { message: Text }

// Runs `read`, and names the file if that finds a mistake in it.
fn reading<T: Owned>(file: Path, read: fn() -> T fails inputs.Invalid | io.Error) -> T {
  read() catch e {
    fail match e {
      inputs.Invalid(invalid) => Refusal { message: "{file}: {invalid.message}" }
      io.Error(failure) => Refusal { message: "{failure.unquoted()}" }
    }
  }
}

fn read_book(day: Date, closes: Path, prints: Path) -> Book {
  var book = Book.new(reading(closes, () => inputs.read_closes(closes, day)))
  reading(prints, () => inputs.read_prints(prints, edit book))
  book
}

fn run(options: Options) -> Text {
  firm = reading(options.desks.path(), () => Firm.parse(io.read(options.desks.path())))
  book = read_book(options.day, options.closes.path(), options.prints.path())
  found = findings.find(book, firm.stale_after)
  received = firm.desks.map(desk => {
    Received { desk: desk.name, exceptions: Set.of(routing.owed_to(desk, found)) }
  })

  report.text(options.day, firm, found, received)
}

fn main() -> u8 {
  options = cli.read<Options>("reconcile") catch e { return cli.report(e) }
  text = run(options) catch e {
    return io.report(2, "reconcile: {system.unquoted_line(e.message)}")
  }

  io.write_stdout(text) catch e { return io.report(3, "reconcile: the report was lost: {e}") }
  0
}
