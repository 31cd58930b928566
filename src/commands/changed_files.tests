// A CSV file that's saved again while a command is using it.
import file_details
import io
import server/scenarios { CommandResult, main_host, write_file }
import ./helpers {
  FileUser, attempt_on, listed, ok, run_after_waiting, run_interrupted, sample, with_empty_table,
  with_sample,
}

const file_changed = CommandResult {
  exit_code: 3,
  stderr: "rerate: in.csv: the file changed while this command was using it, so nothing was done\n",
}

type Saving = in_place | keeping_its_time | by_rename

fn save_again(how: Saving, text: Str) {
  main_host().run_function(() => {
    if how is :by_rename { return io.save("in.csv", text) }
    file = io.open_to_write("in.csv")
    modified = file.stat().modified
    file.write_at(0, text)
    file.resize(text.size)
    if how is :keeping_its_time { file_details.set_times("in.csv", modified, modified) }
  })
}

test "a file that's saved again while its load waits adds nothing" with scenarios {
  with_empty_table(() => {
    header = "payee,territory,period,amount\n"
    write_file("in.csv", "{header}Bo,US,2026-10,5.00\n")
    outcome = run_after_waiting("load in.csv", () => {
      write_file("in.csv", "{header}Adele,US,2026-10,125.00\nCy,US,2026-10,7.00\n")
    })

    expect listed(4) == "" and outcome == file_changed
  })
}

test "whenever and however a file is saved again, a command uses one version of it or does nothing"
    with scenarios {
  set_time_limit(120s)
  with_sample(() => {
    (user, how) = (each(FileUser.all), each(Saving.all))
    versions = [user.file("10.00"), user.file(each("7", "20.00", "3000.00"))]
    untouched = ok("list")
    var allowed = List<(CommandResult, Text)>()
    for at, version in versions {
      _ = attempt_on("quiet{at}", "init")
      _ = attempt_on("quiet{at}", "load -", input: sample)
      outcome = attempt_on("quiet{at}", "{user.command} -", input: version)
      expect outcome.exit_code == 0
      allowed.push((outcome, attempt_on("quiet{at}", "list").stdout))
    }

    // A rename leaves the file that's open as it was, so it's no reason to refuse.
    if how is not :by_rename { allowed.push((file_changed, untouched)) }
    write_file("in.csv", versions[0])
    operation = each(1..=80)
    (outcome, was_interrupted) =
      run_interrupted("{user.command} in.csv", operation, () => save_again(how, versions[1]))

    if operation == 80 { expect not was_interrupted }
    expect allowed.has((outcome, ok("list")))
  })
}
