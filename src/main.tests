// These tests run the real main on a simulated machine.
import file_details
import server/scenarios { CommandResult, main_host, remove_file, wait, write_file }
import ./store { table_names }
import ./commands/helpers {
  FileUser, Rival, add_ada, attempt, attempt_on, copy_table, expect_refusal, files_in, launch,
  listed, load_text, ok, run_after_waiting, run_interrupted, sample, table_file, wide_lines,
  with_empty_table, with_job_under_way, with_sample, without_mark,
}

pub fn with_no_table(scene: fn()) { scenarios.run(main, autostart: false, scene) }

test "a damaged page is reported, and no job goes past it" with scenarios {
  with_empty_table(() => {
    load_text(wide_lines(27))
    _ = ok("start --add 1")
    expect ok("check") == "ok: 27 lines\n"

    var pages = table_file("lines.pages")
    pages[page_file.page_size + 100] ^= 1
    write_file("db/lines.pages", pages)
    stderr = "rerate: the table is damaged: page 1 of lines.pages fails its checksum\n"
    for command in ["check", "total", "show 10", "run"] {
      expect attempt(command) == CommandResult { exit_code: 3, stderr }
    }
  })
}

const wrong_copy =
  "rerate: the table is damaged: lines.pages and the journal are from different copies\n"

const stale_page =
  "rerate: the table is damaged: page 0 of lines.pages isn't the version that the journal records\n"

test "pages that are older than the journal aren't read as money" with scenarios {
  with_empty_table(() => {
    load_text(wide_lines(27))
    has_mark = each(true, false)
    older = if has_mark { table_file("lines.pages") } else { without_mark("lines.pages") }
    stderr = if has_mark { wrong_copy } else { stale_page }
    for command in ["start --scale 0.5", "run --pages 1"] { _ = ok(command) }
    write_file("db/lines.pages", older)
    for command in ["total", "show 1", "amend 1 --note x", "start --add 1", "check"] {
      expect attempt(command) == CommandResult { exit_code: 3, stderr }
    }
  })
}

// Returns the journal from before a job, which has since rewritten 20 pages and moved many rows.
fn journal_from_before_a_job() -> List<u8> {
  load_text("payee,territory,period,amount\n" + "Ada,US,2026-11,900.01\n".repeat(20_000))
  older = table_file("journal")
  for command in ["start --scale 0.5", "run --steps 5 --pages 4"] { _ = ok(command) }
  older
}

test "every command refuses an old journal, and the right one can still be put back"
    with scenarios {
  with_empty_table(() => {
    older = journal_from_before_a_job()
    current = table_file("journal")
    write_file("db/journal", older)
    reads: List<Text> = ["total", "list", "show 19000", "status", "check"]
    changes: List<Text> = ["start --add 1", "run", "cancel", add_ada, "load in.csv", "remove 19000"]
    for command in reads + changes {
      expect attempt(command) == CommandResult { exit_code: 3, stderr: wrong_copy }
    }

    write_file("db/journal", current)
    expect ok("total") == "lines,amount\n20000,9000200.00\n" and ok("check") == "ok: 20,000 lines\n"
  })
}

test "an old journal gives no mix of amounts even if a crash has lost the marks" with scenarios {
  with_empty_table(() => {
    write_file("db/journal", journal_from_before_a_job())
    for name in ["lines.pages", "index.pages"] { write_file("db/{name}", without_mark(name)) }
    for command in ["total", "show 1", "start --add 1", "cancel", add_ada, "check"] {
      outcome = attempt(command)
      expect outcome.exit_code == 3 and outcome.stdout == ""
      expect outcome.stderr.ends_with("isn't the version that the journal records\n")
    }
  })
}

test "a table that has lost its journal is damaged, and not absent" with scenarios {
  with_sample(() => {
    remove_file("db/journal")
    stderr = "rerate: the table is damaged: the journal is missing\n"
    expect attempt("check") == CommandResult { exit_code: 3, stderr }
  })
}

test "a file that's missing, empty or cut short is reported, and can be put back" with scenarios {
  with_sample(() => {
    listing = ok("list")
    name = each(table_names)
    whole = table_file(name)
    if each(none, some(0), some(whole.size / 2)) is some(size) {
      write_file("db/{name}", whole[..size])
    } else {
      remove_file("db/{name}")
    }

    commands: List<Text> = ["check", "list", "show 1", "start --add 1", "run", "cancel", add_ada]
    for command in commands {
      outcome = attempt(command)
      expect outcome.exit_code == 3 and outcome.stdout == ""
    }

    expect_refusal("init", "db already has a table")
    write_file("db/{name}", whole)
    expect ok("list") == listing
  })
}

// Puts these files in the table, expects the command to refuse it, and puts the right ones back.
fn expect_mix_refused(wrong: [(Text, List<u8>)], command: Str) {
  right = wrong.map(((name, _)) => table_file(name))
  for (name, contents) in wrong { write_file("db/{name}", contents) }
  outcome = attempt(command)
  expect outcome.exit_code == 3 and outcome.stderr.starts_with("rerate: the table is damaged: ")
  for at, (name, _) in wrong { write_file("db/{name}", right[at]) }
}

test "an old journal is still refused after a long load was refused" with scenarios {
  with_sample(() => {
    _ = ok(add_ada)
    older = table_file("journal")
    load_text(wide_lines(20))
    listing = ok("list")
    write_file("in.csv", sample + "Ada,US,2026-11,1,\n".repeat(5000) + "a mistake\n")
    expect attempt("load in.csv").exit_code == 1

    expect_mix_refused([("journal", older)], each("total", "cancel"))
    expect ok("list") == listing
  })
}

test "another table's journal doesn't cost this one its pages" with scenarios {
  with_empty_table(() => {
    load_text(wide_lines(20))
    listing = ok("list")
    for command in ["init", add_ada, add_ada] {
      expect attempt_on("other", "{command}").exit_code == 0
    }

    theirs = table_file("journal", "other")
    expect_mix_refused([("journal", theirs)], each("total", "cancel"))
    expect ok("list") == listing
  })
}

test "a cancel doesn't put a step's pages in an old lines.pages" with scenarios {
  with_empty_table(() => {
    load_text(wide_lines(27))
    older = table_file("lines.pages")
    for command in ["start --scale 0.5", "run --steps 2 --pages 1"] { _ = ok(command) }
    listing = ok("list")
    expect_mix_refused([("lines.pages", older)], "cancel")
    expect ok("list") == listing
  })
}

test "a backup of the three files can be put back over a newer table" with scenarios {
  with_sample(() => {
    (backup, listing) = (files_in("db"), ok("list"))
    for command in ["start --add 1", "run", add_ada] { _ = ok(command) }
    for at, name in table_names { write_file("db/{name}", backup[at]) }
    expect ok("list") == listing and ok(add_ada) == "added line 5\n"
  })
}

// The first release saved this: `wide_lines(20)`, and one page of a job that halves them.
const first_layout = embed "first_layout/"

test "a table from the first release is read, finishes its job and gains checksums" with scenarios {
  with_empty_table(() => {
    for (name, contents) in first_layout { write_file("db/{name}", contents) }
    older = table_file("lines.pages")
    expect ok("total") == "lines,amount\n20,105.20\n" and ok("check") == "ok: 20 lines\n"

    if each(false, true) {
      _ = ok("add --payee Bo --territory US --period 2026-11 --amount 0")
    }

    expect ok("run") == "finished: 20 lines rewritten, 20 old amounts saved\n"
    expect ok("total --payee Ada") == "lines,amount\n20,105.20\n"
    write_file("db/lines.pages", older)
    expect attempt("total") == CommandResult { exit_code: 3, stderr: stale_page }
  })
}

// The last release before cards saved this: 1.01, 2.00, 3.01 and so on to 12.00, and the first of
// two pages of a job that halves them. It saved the odd amounts, and can reverse the others.
const before_cards = embed "before_cards/"

test "a job from before cards can be finished or canceled" with scenarios {
  with_empty_table(() => {
    for (name, contents) in before_cards { write_file("db/{name}", contents) }
    expect ok("status").starts_with("job 1: scale by 0.5 where territory is US\n")
    halved = "0.51 1.00 1.51 2.00 2.51 3.00 3.51 4.00 4.51 5.00 5.51 6.00"
    expect listed(4) == halved

    if each(false, true) {
      _ = ok("cancel")
      expect ok("run") == "canceled: 9 lines rewritten, 9 restored\n"
      expect listed(4) == "1.01 2.00 3.01 4.00 5.01 6.00 7.01 8.00 9.01 10.00 11.01 12.00"
    } else {
      expect ok("run") == "finished: 12 lines rewritten, 6 old amounts saved\n"
      expect listed(4) == halved
    }

    expect ok("check") == "ok: 12 lines\n"
  })
}

const file_changed = CommandResult {
  exit_code: 3,
  stderr: "rerate: in.csv: the file changed while this command was using it, so nothing was done\n",
}

test "a file that's saved again while its load waits adds nothing" with scenarios {
  with_empty_table(() => {
    header = "payee,territory,period,amount\n"
    write_file("in.csv", "{header}Bo,US,2026-10,5.00\n")
    outcome = run_after_waiting("load in.csv", () => {
      write_file("in.csv", "{header}Adele,US,2026-10,125.00\nCy,US,2026-10,7.00\n")
    })

    expect listed(4) == "" and outcome == file_changed
  })
}

type Saving = in_place | keeping_its_time | by_rename

fn save_again(how: Saving, text: Str) {
  main_host().run_function(() => {
    if how is :by_rename { return io.save("in.csv", text) }
    file = io.open_to_write("in.csv")
    modified = file.stat().modified
    file.write_at(0, text)
    file.resize(text.size)
    if how is :keeping_its_time { file_details.set_times("in.csv", modified, modified) }
  })
}

test "whenever and however a file is saved again, a command uses one version of it or does nothing"
    with scenarios {
  set_time_limit(120s)
  with_sample(() => {
    (user, how) = (each(FileUser.all), each(Saving.all))
    versions = [user.file("10.00"), user.file(each("7", "20.00", "3000.00"))]
    untouched = ok("list")
    var allowed = List<(CommandResult, Text)>()
    for at, version in versions {
      _ = attempt_on("quiet{at}", "init")
      _ = attempt_on("quiet{at}", "load -", input: sample)
      outcome = attempt_on("quiet{at}", "{user.command} -", input: version)
      expect outcome.exit_code == 0
      allowed.push((outcome, attempt_on("quiet{at}", "list").stdout))
    }

    // A rename leaves the file that's open as it was, so it's no reason to refuse.
    if how is not :by_rename { allowed.push((file_changed, untouched)) }
    write_file("in.csv", versions[0])
    operation = each(1..=80)
    (outcome, was_interrupted) =
      run_interrupted("{user.command} in.csv", operation, () => save_again(how, versions[1]))

    if operation == 80 { expect not was_interrupted }
    expect allowed.has((outcome, ok("list")))
  })
}

// Renames db to last-year, and makes a new db with one line.
fn replace_folder() {
  main_host().run_function(() => io.rename("db", "last-year"))
  for command in ["init", add_ada] { _ = ok(command) }
}

test "a load whose folder is replaced goes into the table that it opened" with scenarios {
  with_sample(() => {
    write_file("in.csv", wide_lines(1500))
    (outcome, was_interrupted) = run_interrupted("load in.csv", 40, replace_folder)
    expect was_interrupted and outcome == CommandResult { stdout: "loaded 1,500 lines\n" }
    expect ok("total") == "lines,amount\n1,12.50\n"
    expect attempt_on("last-year", "check").stdout == "ok: 1,504 lines\n"
  })
}

test "a command that's waiting for its turn stays with its table" with scenarios {
  with_sample(() => {
    outcome = run_after_waiting("amend 1 --add 1", replace_folder)
    expect outcome == CommandResult { stdout: "line 1 goes from 10.01 to 11.01\n" }
    expect ok("total") == "lines,amount\n1,12.50\n"
    expect attempt_on("last-year", "total").stdout == "lines,amount\n4,108.56\n"
  })
}

// No mark or checksum tells a table from its copy, so that's the hardest one to leave alone.
test "whenever its folder is replaced, a command does all its work on one table, or none"
    with scenarios {
  set_time_limit(120s)
  with_job_under_way(_ => {
    command =
      each("run --pages 1", "load more.csv", "amend 19 --add 1", "cancel", "total", "status")
    (is_copy, is_removed) = each((true, false), (false, false), (true, true))
    for folder in ["next", "next-quiet"] {
      copy_table(folder)
      if not is_copy { expect attempt_on(folder, "remove 1").exit_code == 0 }
    }

    copy_table("quiet")
    (first, next) = (files_in("db"), files_in("next"))
    (on_first, on_next) = (attempt_on("quiet", "{command}"), attempt_on("next-quiet", "{command}"))
    operation = each(1..=130)
    (outcome, was_interrupted) = run_interrupted(command, operation, () => {
      main_host().run_function(() => {
        if is_removed { io.remove_tree("db") } else { io.rename("db", "last-year") }
        io.rename("next", "db")
      })
    })

    if not was_interrupted { return }
    expect operation < 130
    if outcome == on_next and files_in("db") == files_in("next-quiet") {
      expect is_removed or files_in("last-year") == first
    } else if is_removed {
      expect files_in("db") == next and (outcome == on_first or outcome.exit_code == 3)
    } else {
      expect outcome == on_first
      expect files_in("db") == next and files_in("last-year") == files_in("quiet")
    }
  })
}

test "a command that's waiting for a pipe stays with its table" with scenarios {
  with_sample(() => {
    user = each(FileUser.all)
    copy_table("quiet")
    expected = attempt_on("quiet", "{user.command} -", input: user.file("7"))
    waiter = launch("{user.command} -")
    waiter.type_text(user.file("7"))
    expect waiter.wait_for_exit(1s) is none
    replace_folder()
    waiter.close_input()
    expect waiter.wait_for_exit(10s) == 0 and waiter.stdout() == expected.stdout
    expect listed(4) == "12.50" and files_in("last-year") == files_in("quiet")
  })
}

test "a watcher stays with its table" with scenarios {
  with_job_under_way(_ => {
    watcher = launch("status --watch")
    wait(1s)
    replace_folder()
    finished = attempt_on("last-year", "run").stdout
    expect watcher.wait_for_exit(2s) == 0 and watcher.stdout().ends_with(finished)
  })
}

// Like `replace_folder`, but db stays where it is, and its files move.
fn replace_files() {
  for command in ["init", add_ada] { expect attempt_on("next", "{command}").exit_code == 0 }
  main_host().run_function(() => {
    io.make_folders("last-year")
    for name in table_names {
      io.rename("db/{name}", "last-year/{name}")
      io.rename("next/{name}", "db/{name}")
    }
  })
}

test "a command stops if its table's files are moved out of the folder" with scenarios {
  with_sample(() => {
    write_file("in.csv", wide_lines(1500))
    (outcome, was_interrupted) = if each(false, true) {
      run_interrupted("load in.csv", 40, replace_files)
    } else {
      (run_after_waiting("load in.csv", replace_files), true)
    }

    stderr = "rerate: db/lines.pages: it has changed since it was read\n"
    expect was_interrupted and outcome == CommandResult { exit_code: 3, stderr }
    expect listed(4) == "12.50" and attempt_on("last-year", "check").stdout == "ok: 4 lines\n"
  })
}

test "whenever its files are moved out, a table still opens, with a change that succeeded"
    with scenarios {
  with_sample(() => {
    operation = each(1..=80)
    (outcome, was_interrupted) = run_interrupted("remove 4", operation, replace_files)
    if not was_interrupted { return }
    expect operation < 80
    checked = attempt_on("last-year", "check").stdout
    expect checked == "ok: 3 lines\n" or (outcome.exit_code != 0 and checked == "ok: 4 lines\n")
  })
}

test "check finds a page file that was cut short just after an add" with scenarios {
  with_sample(() => {
    for command in ["start --scale 0.9", add_ada] { _ = ok(command) }
    name = each("lines.pages", "index.pages")
    whole = table_file(name)
    write_file("db/{name}", whole[..each(whole.size - 100, 0)])
    stderr = "rerate: the table is damaged: page 0 of {name} is cut off\n"
    for command in ["check", "run", "cancel"] {
      expect attempt(command) == CommandResult { exit_code: 3, stderr }
    }

    // The journal has that page, so the lines can still be rescued.
    expect listed(4) == "9.01 0.05 -2.25 90.00 12.50"
  })
}

// A place in a file, as a number of pages and then of bytes. It wraps around at the file's end.
data Spot { pages: u8, bytes: i8 }

type Mishap = cut(Spot) | flip(Spot) | lose_page(Spot) | lengthen(u8) | restore_older
type TableFile = journal | lines | index
type Mishaps = List<(TableFile, Mishap)> where 1 <= it.size <= 3

fn Spot.within(self, size: Size) -> Size {
  (Int(@pages) * page_file.page_size + @bytes).floor_mod(size)
}

fn Mishap.befall(self, edit contents: List<u8>, older: [u8]) {
  size = contents.size
  if size == 0 { return }
  match self {
    :cut(spot) => contents.truncate(spot.within(size))
    :flip(spot) => contents[spot.within(size)] ^= 1
    :lose_page(spot) =>
      contents.remove_range(spot.within(size), min(spot.within(size) + page_file.page_size, size))
    :lengthen(count) => contents.grow_by(count, 0)
    :restore_older => contents = older
  }
}

test "whatever has befallen a table that check passes, no command refuses it as damaged" (
  latest: Rival,
  mishaps: Mishaps,
  next: Rival,
) with scenarios {
  set_time_limit(120s)
  with_job_under_way(_ => {
    older = files_in("db")
    expect attempt(latest.command).exit_code == 0
    for (file, mishap) in mishaps {
      name = table_names[Int(file)]
      var contents = table_file(name)
      mishap.befall(edit contents, older[Int(file)])
      write_file("db/{name}", contents)
    }

    before = files_in("db")
    checked = attempt("check")
    expect files_in("db") == before
    if checked.exit_code != 0 {
      expect checked.exit_code == 3 and checked.stderr.starts_with("rerate: the table is damaged: ")
      return
    }

    for command in [next.command, "run", "list", "check"] {
      expect attempt(command).stderr is "" | "rerate: there's no line 19\n"
    }
  })
}

test "a backup that can't be written can still be checked" with scenarios {
  with_sample(() => {
    main_host().run_function(() => {
      for name in table_names { file_details.chmod("db/{name}", 0o444) }
      file_details.chmod("db", 0o555)
    })

    expect ok("check") == "ok: 4 lines\n" and attempt("{add_ada}").exit_code == 3
  })
}

test "check refuses a small table with no job whose page file was emptied" with scenarios {
  with_sample(() => {
    expect ok(add_ada) == "added line 5\n" and ok("check") == "ok: 5 lines\n"
    write_file("db/lines.pages", "")
    stderr = "rerate: the table is damaged: page 0 of lines.pages is cut off\n"
    expect attempt("check") == CommandResult { exit_code: 3, stderr }
  })
}
