// Files from another moment, another table or an earlier layout.
import server/scenarios { CommandResult, write_file }
import ../store { table_names }
import ./helpers {
  add_ada, attempt, attempt_on, files_in, listed, load_text, ok, sample, table_file, wide_lines,
  with_empty_table, with_sample, without_mark,
}

const wrong_copy =
  "rerate: the table is damaged: lines.pages and the journal are from different copies\n"

const stale_page =
  "rerate: the table is damaged: page 0 of lines.pages isn't the version that the journal records\n"

// A table in layout 1 (README.md): `wide_lines(20)`, and one page of a job that halves them.
const first_layout = embed "first_layout/"

// A table in layout 3: 1.01, 2.00, 3.01 and so on to 12.00, and the first of two pages of a job
// that halves them. It saved the odd amounts, and can reverse the others.
const before_cards = embed "before_cards/"

// Returns the journal from before a job, which has since rewritten 20 pages and moved many rows.
fn journal_from_before_a_job() -> List<u8> {
  load_text("payee,territory,period,amount\n" + "Ada,US,2026-11,900.01\n".repeat(20_000))
  older = table_file("journal")
  for command in ["start --scale 0.5", "run --steps 5 --pages 4"] { _ = ok(command) }
  older
}

// Puts these files in the table, expects the command to refuse it, and puts the right ones back.
fn expect_mix_refused(wrong: [(Text, List<u8>)], command: Str) {
  right = wrong.map(((name, _)) => table_file(name))
  for (name, contents) in wrong { write_file("db/{name}", contents) }
  outcome = attempt(command)
  expect outcome.exit_code == 3 and outcome.stderr.starts_with("rerate: the table is damaged: ")
  for at, (name, _) in wrong { write_file("db/{name}", right[at]) }
}

test "pages that are older than the journal aren't read as money" with scenarios {
  with_empty_table(() => {
    load_text(wide_lines(27))
    has_mark = each(true, false)
    older = if has_mark { table_file("lines.pages") } else { without_mark("lines.pages") }
    stderr = if has_mark { wrong_copy } else { stale_page }
    for command in ["start --scale 0.5", "run --pages 1"] { _ = ok(command) }
    write_file("db/lines.pages", older)
    for command in ["total", "show 1", "amend 1 --note x", "start --add 1", "check"] {
      expect attempt(command) == CommandResult { exit_code: 3, stderr }
    }
  })
}

test "every command refuses an old journal, and the right one can still be put back"
    with scenarios {
  with_empty_table(() => {
    older = journal_from_before_a_job()
    current = table_file("journal")
    write_file("db/journal", older)
    reads: List<Text> = ["total", "list", "show 19000", "status", "check"]
    changes: List<Text> = ["start --add 1", "run", "cancel", add_ada, "load in.csv", "remove 19000"]
    for command in reads + changes {
      expect attempt(command) == CommandResult { exit_code: 3, stderr: wrong_copy }
    }

    write_file("db/journal", current)
    expect ok("total") == "lines,amount\n20000,9000200.00\n" and ok("check") == "ok: 20,000 lines\n"
  })
}

test "an old journal gives no mix of amounts even if a crash has lost the marks" with scenarios {
  with_empty_table(() => {
    write_file("db/journal", journal_from_before_a_job())
    for name in ["lines.pages", "index.pages"] { write_file("db/{name}", without_mark(name)) }
    for command in ["total", "show 1", "start --add 1", "cancel", add_ada, "check"] {
      outcome = attempt(command)
      expect outcome.exit_code == 3 and outcome.stdout == ""
      expect outcome.stderr.ends_with("isn't the version that the journal records\n")
    }
  })
}

test "an old journal is still refused after a long load was refused" with scenarios {
  with_sample(() => {
    _ = ok(add_ada)
    older = table_file("journal")
    load_text(wide_lines(20))
    listing = ok("list")
    write_file("in.csv", sample + "Ada,US,2026-11,1,\n".repeat(5000) + "a mistake\n")
    expect attempt("load in.csv").exit_code == 1

    expect_mix_refused([("journal", older)], each("total", "cancel"))
    expect ok("list") == listing
  })
}

test "another table's journal doesn't cost this one its pages" with scenarios {
  with_empty_table(() => {
    load_text(wide_lines(20))
    listing = ok("list")
    for command in ["init", add_ada, add_ada] {
      expect attempt_on("other", "{command}").exit_code == 0
    }

    theirs = table_file("journal", "other")
    expect_mix_refused([("journal", theirs)], each("total", "cancel"))
    expect ok("list") == listing
  })
}

test "a cancel doesn't put a step's pages in an old lines.pages" with scenarios {
  with_empty_table(() => {
    load_text(wide_lines(27))
    older = table_file("lines.pages")
    for command in ["start --scale 0.5", "run --steps 2 --pages 1"] { _ = ok(command) }
    listing = ok("list")
    expect_mix_refused([("lines.pages", older)], "cancel")
    expect ok("list") == listing
  })
}

test "a backup of the three files can be put back over a newer table" with scenarios {
  with_sample(() => {
    (backup, listing) = (files_in("db"), ok("list"))
    for command in ["start --add 1", "run", add_ada] { _ = ok(command) }
    for at, name in table_names { write_file("db/{name}", backup[at]) }
    expect ok("list") == listing and ok(add_ada) == "added line 5\n"
  })
}

test "a table in layout 1 is read, finishes its job and gains checksums" with scenarios {
  with_empty_table(() => {
    for (name, contents) in first_layout { write_file("db/{name}", contents) }
    older = table_file("lines.pages")
    expect ok("total") == "lines,amount\n20,105.20\n" and ok("check") == "ok: 20 lines\n"

    if each(false, true) {
      _ = ok("add --payee Bo --territory US --period 2026-11 --amount 0")
    }

    expect ok("run") == "finished: 20 lines rewritten, 20 old amounts saved\n"
    expect ok("total --payee Ada") == "lines,amount\n20,105.20\n"
    write_file("db/lines.pages", older)
    expect attempt("total") == CommandResult { exit_code: 3, stderr: stale_page }
  })
}

test "a job in layout 3, from before cards, can be finished or canceled" with scenarios {
  with_empty_table(() => {
    for (name, contents) in before_cards { write_file("db/{name}", contents) }
    expect ok("status").starts_with("job 1: scale by 0.5 where territory is US\n")
    halved = "0.51 1.00 1.51 2.00 2.51 3.00 3.51 4.00 4.51 5.00 5.51 6.00"
    expect listed(4) == halved

    if each(false, true) {
      _ = ok("cancel")
      expect ok("run") == "canceled: 9 lines rewritten, 9 restored\n"
      expect listed(4) == "1.01 2.00 3.01 4.00 5.01 6.00 7.01 8.00 9.01 10.00 11.01 12.00"
    } else {
      expect ok("run") == "finished: 12 lines rewritten, 6 old amounts saved\n"
      expect listed(4) == halved
    }

    expect ok("check") == "ok: 12 lines\n"
  })
}
