// A table that's moved, replaced or removed while a command is using it.
import io
import server/scenarios { CommandResult, main_host, wait, write_file }
import ../store { table_names }
import ./helpers {
  FileUser, add_ada, attempt_on, copy_table, files_in, launch, listed, ok, run_after_waiting,
  run_interrupted, wide_lines, with_job_under_way, with_sample,
}

// Renames db to last-year, and makes a new db with one line.
fn replace_folder() {
  main_host().run_function(() => io.rename("db", "last-year"))
  for command in ["init", add_ada] { _ = ok(command) }
}

// Like `replace_folder`, but db stays where it is, and its files move.
fn replace_files() {
  for command in ["init", add_ada] { expect attempt_on("next", "{command}").exit_code == 0 }
  main_host().run_function(() => {
    io.make_folders("last-year")
    for name in table_names {
      io.rename("db/{name}", "last-year/{name}")
      io.rename("next/{name}", "db/{name}")
    }
  })
}

test "a load whose folder is replaced goes into the table that it opened" with scenarios {
  with_sample(() => {
    write_file("in.csv", wide_lines(1500))
    (outcome, was_interrupted) = run_interrupted("load in.csv", 40, replace_folder)
    expect was_interrupted and outcome == CommandResult { stdout: "loaded 1,500 lines\n" }
    expect ok("total") == "lines,amount\n1,12.50\n"
    expect attempt_on("last-year", "check").stdout == "ok: 1,504 lines\n"
  })
}

test "a command that's waiting for its turn stays with its table" with scenarios {
  with_sample(() => {
    outcome = run_after_waiting("amend 1 --add 1", replace_folder)
    expect outcome == CommandResult { stdout: "line 1 goes from 10.01 to 11.01\n" }
    expect ok("total") == "lines,amount\n1,12.50\n"
    expect attempt_on("last-year", "total").stdout == "lines,amount\n4,108.56\n"
  })
}

test "a command that's waiting for a pipe stays with its table" with scenarios {
  with_sample(() => {
    user = each(FileUser.all)
    copy_table("quiet")
    expected = attempt_on("quiet", "{user.command} -", input: user.file("7"))
    waiter = launch("{user.command} -")
    waiter.type_text(user.file("7"))
    expect waiter.wait_for_exit(1s) is none
    replace_folder()
    waiter.close_input()
    expect waiter.wait_for_exit(10s) == 0 and waiter.stdout() == expected.stdout
    expect listed(4) == "12.50" and files_in("last-year") == files_in("quiet")
  })
}

test "a watcher stays with its table" with scenarios {
  with_job_under_way(_ => {
    watcher = launch("status --watch")
    wait(1s)
    replace_folder()
    finished = attempt_on("last-year", "run").stdout
    expect watcher.wait_for_exit(2s) == 0 and watcher.stdout().ends_with(finished)
  })
}

// No mark or checksum tells a table from its copy, so that's the hardest one to leave alone.
test "whenever its folder is replaced, a command does all its work on one table, or none"
    with scenarios {
  set_time_limit(120s)
  with_job_under_way(_ => {
    command =
      each("run --pages 1", "load more.csv", "amend 19 --add 1", "cancel", "total", "status")
    (is_copy, is_removed) = each((true, false), (false, false), (true, true))
    for folder in ["next", "next-quiet"] {
      copy_table(folder)
      if not is_copy { expect attempt_on(folder, "remove 1").exit_code == 0 }
    }

    copy_table("quiet")
    (first, next) = (files_in("db"), files_in("next"))
    (on_first, on_next) = (attempt_on("quiet", "{command}"), attempt_on("next-quiet", "{command}"))
    operation = each(1..=130)
    (outcome, was_interrupted) = run_interrupted(command, operation, () => {
      main_host().run_function(() => {
        if is_removed { io.remove_tree("db") } else { io.rename("db", "last-year") }
        io.rename("next", "db")
      })
    })

    if not was_interrupted { return }
    expect operation < 130
    if outcome == on_next and files_in("db") == files_in("next-quiet") {
      expect is_removed or files_in("last-year") == first
    } else if is_removed {
      expect files_in("db") == next and (outcome == on_first or outcome.exit_code == 3)
    } else {
      expect outcome == on_first
      expect files_in("db") == next and files_in("last-year") == files_in("quiet")
    }
  })
}

test "a command stops if its table's files are moved out of the folder" with scenarios {
  with_sample(() => {
    write_file("in.csv", wide_lines(1500))
    (outcome, was_interrupted) = if each(false, true) {
      run_interrupted("load in.csv", 40, replace_files)
    } else {
      (run_after_waiting("load in.csv", replace_files), true)
    }

    stderr = "rerate: db/lines.pages: it has changed since it was read\n"
    expect was_interrupted and outcome == CommandResult { exit_code: 3, stderr }
    expect listed(4) == "12.50" and attempt_on("last-year", "check").stdout == "ok: 4 lines\n"
  })
}

test "whenever its files are moved out, a table still opens, with a change that succeeded"
    with scenarios {
  with_sample(() => {
    operation = each(1..=80)
    (outcome, was_interrupted) = run_interrupted("remove 4", operation, replace_files)
    if not was_interrupted { return }
    expect operation < 80
    checked = attempt_on("last-year", "check").stdout
    expect checked == "ok: 3 lines\n" or (outcome.exit_code != 0 and checked == "ok: 4 lines\n")
  })
}
