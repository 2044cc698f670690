// handover BOOK [EVENTS] [--save] [--questions]
//
// Moves the orders in BOOK from the old Python workflow to the new one, where that's safe, and
// then follows all of them through EVENTS.
import cli
import io
import json
import system
import ./book { Book }
import ./events { Name, Notice }
import ./history { keeps_orders, orders_stay_kept }
import ./mismatch { matches_all_records }
import ./report

// The claims on `run` are about the only ways to write a file or to print a report.
claim never uses files except [files.read, io.update]
claim never uses Stdout except [io.write_stdout, cli.read, cli.report]
claim never uses io.update except [run]
claim never uses io.write_stdout except [run]

// Lists the orders that can safely cross to the new workflow, and explains those that can't.
data Options {
  book: cli.File,     // the open orders, as JSON
  events: cli.File?,  // what happens next, as one JSON object on each line
  save: Bool,         // write the result back to BOOK, instead of only rehearsing
  questions: Bool,    // list what to look up for the orders that have two readings
}

Options is cli.Cli { book as "BOOK", events as "EVENTS" }

type Failure = bad_input(Text) | file_error(Text) | lost_report(Text)

fn read_input(file: cli.File) -> List<u8> {
  io.read(file.path()) catch e { fail Failure.file_error("{e}") }
}

fn read_notices(file: cli.File) -> List<Notice> {
  var notices = List<Notice>(), line_number = 0
  for line in read_input(file).split('\n') {
    line_number += 1
    if line.trim().is_empty() { continue }
    notices.push(json.decode_strict<Notice>(line) catch e {
      // The decoder only sees this line, and calls it line 1.
      problem = "{e}"
      fail Failure.bad_input("{file}: line {line_number}: {problem.trim_prefix("line 1: ")}")
    })
  }

  notices
}

// Returns the report.
fn hand_over_and_follow(edit book: Book, notices: [Notice]) -> Text {
  proved require matches_all_records(book)
  claim keeps_orders(old book, book), matches_all_records(book)

  book.hand_over()
  handover = report.standings(book, book.orders.keys())
  if notices.is_empty() { return handover }

  var rows = List<Text>(), named = Set<Name>()
  for notice in notices {
    // Each event keeps the orders as it found them, so all of them together do.
    invariant keeps_orders(old book, book)

    spec before = book
    outcome = book.follow(notice.order, notice.event.value)
    proof orders_stay_kept(old book, before, book)
    if outcome is not none { named.add(notice.order) }
    rows.push(report.event_row(notice, outcome))
  }

  afterward = report.standings(book, named.keys(), ", after their events")
  [handover, report.section("Events", rows), afterward].join("\n")
}

fn decode_book(file: cli.File, contents: [u8]) -> Book {
  claim if succeeds { matches_all_records(result) }

  book = json.decode_strict<Book>(contents) catch e { fail Failure.bad_input("{file}: {e}") }
  if book.find_mismatch() is some((id, problem)) {
    fail Failure.bad_input("{file}: order {id}: {problem}")
  }

  book
}

data Processed { book: Book, report: Text }

// All that a run does, short of reading and writing, so that a rehearsal can't differ from a save.
fn process(options: Options, contents: [u8], notices: [Notice]) -> Processed {
  var book = decode_book(options.book, contents)
  var text = hand_over_and_follow(edit book, notices)
  if options.questions { text.add("\n{report.to_look_up(book)}") }
  Processed { book, report: text }
}

fn rehearse(options: Options, notices: [Notice]) -> Text {
  text = process(options, read_input(options.book), notices).report
  "{text}\nThis was a rehearsal, so ship and refund nothing. Add --save to make it count.\n"
}

// The report is only returned once the book is saved, so nobody is told to ship or refund anything
// that a later run wouldn't know about. Runs on the same book take turns.
fn save(options: Options, notices: [Notice]) -> Text {
  file = options.book
  var text = "", old_contents: List<u8>? = none
  io.update(file.path(), contents => {
    found = contents else fail io.error(file.path(), :missing)
    old_contents = copy found
    processed = process(options, found, notices)
    text = take processed.report
    (json.pretty(json.encode(processed.book)) + "\n").into_bytes()
  }) catch io.Error(e) {
    fail failed_save(file, old_contents, e)
  }

  text
}

// A save can fail after the new book is in place, and then no later run repeats its report.
fn failed_save(file: cli.File, old_contents: List<u8>?, cause: io.Error) -> Failure {
  before = old_contents else return :file_error("{cause}")
  advice = `the book may have been saved, so check what it has under "issued"`
  now = io.read(file.path()) catch _ {
    return :lost_report("{cause}, and it can't be read back: {advice}")
  }

  if now == before { :file_error("{cause}") } else { :lost_report("{cause}, but {advice}") }
}

fn run(options: Options) {
  claim if not options.save { io.update never called }
  claim before io.write_stdout(_) { not options.save or io.update returned _ }
  claim if succeeds { io.write_stdout returned _ }

  notices = if options.events is some(file) { read_notices(file) } else { [] }
  text = if options.save { save(options, notices) } else { rehearse(options, notices) }
  io.write_stdout(text) catch e { fail Failure.lost_report("the report is incomplete: {e}") }
}

fn main() -> u8 {
  options = cli.read<Options>("handover") catch e { return cli.report(e) }
  run(options) catch failure {
    return match failure {
      :bad_input(message) => report_error(1, message)
      :file_error(message) => report_error(2, message)
      :lost_report(message) => report_error(3, message)
    }
  }

  0
}

fn report_error(exit_code: u8, message: Str) -> u8 {
  io.report(exit_code, "handover: {system.unquoted_line(message)}")
}
