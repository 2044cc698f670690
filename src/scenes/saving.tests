// Rehearsals, repeated runs, runs at the same time and failing disks.
import json
import server/scenarios {
  check_all_or_nothing, check_concurrent, main_host, read_file, run_command, write_file,
}
import ../book { Book }
import ../main { example_answers, example_book, example_events, with_example }
import ./helpers { count_instructions, rehearsal }

test "a rehearsal leaves the book alone" with scenarios {
  with_example(() => {
    expect run_command("book events").stdout.ends_with(rehearsal)
    expect (read_file("book") else "").bytes == example_book
  })
}

test "the same events a second time ship and refund nothing" with scenarios {
  with_example(() => {
    expect count_instructions(run_command("book events --save").stdout) == 3
    saved = read_file("book") else panic("the book is gone")
    again = run_command("book events --save")
    expect again.exit_code == 0 and count_instructions(again.stdout) == 0
    expect read_file("book") == saved

    book = json.decode_strict<Book>(saved)
    expect book.orders.values().sum(entry => entry.issued.size) == 3
  })
}

test "events give the same book, however they're split between runs" with scenarios {
  lines = (example_events.utf8() else panic("the example is text")).lines()
  at = each(0..=8)
  with_example(() => {
    write_file("whole", example_book)
    expect run_command("whole events --save").exit_code == 0

    for part in [lines[..at], lines[at..]] {
      write_file("events", part.join("\n"))
      expect run_command("book events --save").exit_code == 0
    }

    expect read_file("book") == read_file("whole")
  })
}

test "two runs at once act as if one ran after the other" with scenarios {
  second = each("book events --save", "book --save", "book events", "book answers --save")
  with_example(() => {
    write_file("answers", example_answers)
    check_concurrent("book events --save", second)
  })
}

test "whatever fails, the book is the old one or the new one" with scenarios {
  with_example(() => check_all_or_nothing("book events --save"))
}

test "a save that fails after the book is replaced says that the report was lost" with scenarios {
  with_example(() => {
    // The new file is synced and renamed, and then the sync of its folder fails.
    main_host().edit_disk(disk => disk.syncs_before_failure = 1)
    outcome = run_command("book events --save")
    expect (read_file("book") else "").bytes != example_book
    expect outcome.exit_code == 3 and outcome.stdout == ""
    expect outcome.stderr.contains("the book may have been saved")
  })
}

test "whatever the disk does, the exit code says whether the events counted" with scenarios {
  with_example(() => {
    outcome = simulate(only: [:error], () => run_command("book events --save"))
    is_unchanged = (read_file("book") else "").bytes == example_book
    match outcome.exit_code {
      0 => expect not is_unchanged and count_instructions(outcome.stdout) == 3
      2 => expect is_unchanged and outcome.stdout == ""
      else => {
        expect outcome.exit_code == 3
        expect not is_unchanged or outcome.stderr.contains("it can't be read back")
      }
    }
  })
}
