// handover BOOK
//
// Moves the orders in BOOK from the old Python workflow to the new one, where that's safe.
import cli
import io
import json
import system
import ./book { Book }
import ./report

// Lists the orders that can safely cross to the new workflow, and explains those that can't.
data Options {
  book: cli.File,  // the open orders, as JSON
}

Options is cli.Cli { book as "BOOK" }

type Failure { exit_code: u8, message: Text }

fn run(options: Options) {
  contents = io.read(options.book.path()) catch e { fail Failure { exit_code: 2, message: "{e}" } }
  var orders = json.decode_strict<Book>(contents) catch e {
    fail Failure { exit_code: 1, message: "{options.book}: {e}" }
  }

  orders.hand_over()
  io.write_stdout(report.standings(orders)) catch e {
    fail Failure { exit_code: 3, message: "the report is incomplete: {e}" }
  }
}

fn main() -> u8 {
  options = cli.read<Options>("handover") catch e { return cli.report(e) }
  run(options) catch failure {
    return io.report(failure.exit_code, "handover: {system.unquoted_line(failure.message)}")
  }

  0
}
