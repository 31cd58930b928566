// Starting, running, watching and canceling a job, also through kills and faults.
import server/scenarios { power_loss, wait }
import ../line_csv
import ./helpers {
  add_ada, attempt, expect_all_or_nothing, expect_refusal, launch, listed, load_text, ok,
  wide_lines, with_empty_table, with_job_under_way, with_sample, without_mark,
}

test "a rule shows in every read as soon as it's recorded" with scenarios {
  with_sample(() => {
    expect ok("status") == "no job has been started\n"
    pages = without_mark("lines.pages")
    started = "job 1: scale by 1.05 where territory is US\nit takes 3 lines from 107.51 to 112.88\n"
    expect ok("start --territory US --scale 1.05") == started
    expect without_mark("lines.pages") == pages

    expect listed(4) == "10.51 0.05 -2.63 105.00"
    expect listed(0, "--min 101") == "4"
    expect ok("show 4") == "{line_csv.header}4,Cy,US,2026-12,105.00,\n"
    expect ok("total") == "lines,amount\n4,112.93\n"
    expect ok("status")
      == "{started}applying: 0 of 1 page, 0 lines rewritten, 0 old amounts saved\n"
    expect_refusal("start --add 1", "job 1 isn't over, so run it to its end first")
  })
}

test "edits during a job come after its change" with scenarios {
  with_sample(() => {
    _ = ok("start --territory US --add 1")
    for command in [
      "amend 1 --territory DE",
      "amend 2 --territory US",
      "amend 3 --amount 3",
      add_ada,
    ] {
      _ = ok(command)
    }

    expect listed(4) == "11.01 0.05 3.00 101.00 12.50"
  })
}

test "a rule that can't be carried out doesn't start" with scenarios {
  with_sample(() => {
    expect_refusal("start --payee Nobody --add 1", "no line qualifies")
    expect_refusal("start --add 92233720368547700", "the new amount of line 4 would be too large")
    for options in ["", "--add 1 --set 1", "--scale 0", "--scale 1.0000000001", "--add 0.001"] {
      expect attempt("start {options}").exit_code == 2
    }

    expect ok("status") == "no job has been started\n"
  })
}

test "a job resumes step by step, and nothing that's read changes meanwhile" with scenarios {
  with_empty_table(() => {
    expect_refusal("run", "no job has been started")
    load_text(wide_lines(27))
    _ = ok("start --scale 0.5")
    (listing, total) = (ok("list"), ok("total"))
    expect total == "lines,amount\n27,189.27\n"

    for progress in [
      "applying: 1 of 3 pages, 9 lines rewritten, 9 old amounts saved",
      "applying: 2 of 3 pages, 18 lines rewritten, 18 old amounts saved",
      "finished: 27 lines rewritten, 27 old amounts saved",
      "finished: 27 lines rewritten, 27 old amounts saved",
    ] {
      expect ok("run --steps 1 --pages 1") == "{progress}\n"
      expect ok("list") == listing and ok("total") == total
    }

    _ = ok("start --scale 2")
    expect ok("run") == "finished: 27 lines rewritten, 0 old amounts saved\n"
    expect ok("total") == "lines,amount\n27,378.54\n"
  })
}

test "progress can be watched until the job is over" with scenarios {
  with_empty_table(() => {
    load_text(wide_lines(18))
    _ = ok("start --add 1")
    watcher = launch("status --watch")
    for _ in 0..2 {
      wait(2s)
      _ = ok("run --steps 1 --pages 1")
    }

    expect watcher.wait_for_exit(2s) == 0
    expect watcher.stdout().lines()[2..].map(line => line.cut(',').0).join("; ")
      == "applying: 0 of 2 pages; applying: 1 of 2 pages; finished: 18 lines rewritten"
  })
}

test "a cancel restores every amount at once, and stays so while the pages are restored"
    with scenarios {
  with_empty_table(() => {
    load_text(wide_lines(27))
    original = ok("list")
    _ = ok("start {each("--scale 0.333", "--scale 1.07", "--add -5", "--set 1")}")
    _ = ok("run --steps 2 --pages 1")
    expect ok("list") != original

    for _ in 0..2 {
      expect ok("cancel") == "canceling: 0 of 3 pages, 18 lines rewritten, 0 restored\n"
    }

    expect_refusal("start --add 1", "job 1 isn't over, so run it to its end first")
    for _ in 0..3 {
      expect ok("list") == original
      _ = ok("run --steps 1 --pages 1")
    }

    expect ok("status").ends_with("canceled: 18 lines rewritten, 18 restored\n")
    expect ok("list") == original
  })
}

test "a job can be canceled from its start until it has finished" with scenarios {
  with_sample(() => {
    expect_refusal("cancel", "no job has been started")
    _ = ok("start --add 1")
    expect ok("cancel") == "canceled: 0 lines rewritten, 0 restored\n"
    _ = ok("start --add 2")
    _ = ok("run")
    expect_refusal("cancel", "job 2 has finished, so it's too late to cancel it")
    expect listed(4) == "12.01 2.05 -0.50 102.00"
  })
}

test "whatever fails, a job starts whole or not at all" with scenarios {
  with_sample(() => expect_all_or_nothing("start --add 1", reads: ["list", "status"]))
}

test "whatever fails while a job runs, each line is changed once" with scenarios {
  set_time_limit(120s)
  with_job_under_way(_ => {
    (listing, total) = (ok("list"), ok("total"))
    _ = simulate(() => attempt("run --pages 1"))
    expect ok("list") == listing and ok("total") == total and ok("check") == "ok: 20 lines\n"

    expect ok("run") == "finished: 20 lines rewritten, 20 old amounts saved\n"
    power_loss()
    expect ok("status").contains("finished")
    expect ok("list") == listing and ok("total") == total and ok("check") == "ok: 20 lines\n"
  })
}

test "whatever fails while a cancel runs, every amount is restored" with scenarios {
  set_time_limit(120s)
  with_job_under_way(original => {
    _ = ok("run --steps 1 --pages 1")
    _ = ok("cancel")
    _ = simulate(() => attempt("run --pages 1"))
    expect ok("list") == original and ok("check") == "ok: 20 lines\n"

    expect ok("run") == "canceled: 18 lines rewritten, 18 restored\n"
    power_loss()
    expect ok("list") == original and ok("check") == "ok: 20 lines\n"
  })
}
