// Commands that meet a job while it's under way, or run at the same time.
import tasks
import server/scenarios { wait }
import ./helpers {
  Rival, expect_all_or_nothing, expect_as_if_in_turn, launch, listed, load_text, ok, state_reads,
  wide_lines, with_empty_table, with_job_under_way,
}

test "whatever fails, a command that meets a job happens whole or not at all" with scenarios {
  set_time_limit(120s)
  rival = each(Rival.step, Rival.cancel, Rival.move, Rival.remove, Rival.load)
  with_job_under_way(_ => expect_all_or_nothing(rival.command, reads: state_reads))
}

test "whatever fails, a load that meets a cancel happens whole or not at all" with scenarios {
  with_job_under_way(_ => {
    _ = ok("cancel")
    expect_all_or_nothing(Rival.load.command, reads: state_reads)
  })
}

test "two commands at once act as if one ran after the other" (first: Rival, second: Rival)
    with scenarios {
  set_time_limit(120s)
  with_job_under_way(_ => expect_as_if_in_turn(first.command, second.command, reads: state_reads))
}

test "a load beside a worker is neither re-rated nor restored" with scenarios {
  with_job_under_way(_ => {
    if each(false, true) { _ = ok("cancel") }
    expected = "{listed(4)} 1.01 2.01 3.01 4.01 5.01 6.01 7.01 8.01"
    commands: List<Text> = ["run --pages 1", "load more.csv"]
    outputs = simulate(only: [], () => tasks.map_index(2, at => ok(commands[at])))
    expect outputs[1] == "loaded 8 lines\n"
    expect listed(4) == expected and ok("check") == "ok: 28 lines\n"
  })
}

test "two workers, an editor and a reader can all be at work together" with scenarios {
  with_job_under_way(_ => {
    total = ok("total")
    commands: List<Text> = [
      "run --pages 1",
      "run --pages 1",
      "amend 2 --note {"z".repeat(3000)}",
      "total",
    ]
    outputs = simulate(only: [], () => tasks.map_index(4, at => ok(commands[at])))
    finished = "finished: 20 lines rewritten, 20 old amounts saved\n"
    expect outputs[0] == finished and outputs[1] == finished and outputs[3] == total
    expect ok("total") == total and ok("check") == "ok: 20 lines\n"
  })
}

test "a preview beside two workers and an editor sees the whole card" with scenarios {
  with_job_under_way(pricing: "--card card.csv", _ => {
    preview = "preview --card card.csv --by row"
    expected = ok(preview)
    commands: List<Text> = [
      "run --pages 1",
      "run --pages 1",
      "amend 14 --payee Bo --note {"z".repeat(3000)}",
      preview,
    ]
    outputs = simulate(only: [], () => tasks.map_index(4, at => ok(commands[at])))
    expect outputs[3] == expected and ok(preview) == expected and ok("check") == "ok: 20 lines\n"
  })
}

test "a worker doesn't carry on into the job that replaces its own" with scenarios {
  with_empty_table(() => {
    load_text(wide_lines(60))
    _ = ok("start --min 60 --add 1")
    worker = launch("run --pages 1")
    while ok("status").contains("applying: 0 of") {}

    // The pauses put a cancel ahead of the worker in the queue, and then let a start jump it too.
    worker.signal(:stop)
    canceler = launch("cancel")
    wait(1s)
    canceler.signal(:stop)
    worker.signal(:cont)
    wait(1s)
    worker.signal(:stop)
    canceler.signal(:cont)
    expect canceler.wait_for_exit(1s) == 0
    _ = ok("start --add 5")
    worker.signal(:cont)

    expect worker.wait_for_exit(10s) == 0
    expect worker.stdout() == "job 1 is over, and job 2 has started\n"
    expect ok("cancel") == "canceled: 0 lines rewritten, 0 restored\n"
  })
}
