// What the command line accepts, and what it refuses.
import system
import server/scenarios { CommandResult }
import ./helpers {
  FileUser, add_ada, attempt, attempt_on, expect_refusal, ok, with_empty_table, with_sample,
}

test "the help says what each option takes" with scenarios {
  with_empty_table(() => {
    help = ok("start --help")
    expect help.contains("--from MONTH") and help.contains("--scale FACTOR")
  })
}

test "mistakes are refused" with scenarios {
  with_empty_table(() => {
    expect_refusal("init", "db already has a table")
    expect_refusal("show 1", "there's no line 1")
    expect_refusal(
      "{add_ada} --note {"x".repeat(7996)}",
      "a line can have at most 8000 bytes of text",
    )
    expect ok("{add_ada} --note {"x".repeat(7995)}") == "added line 1\n"
    expect attempt("{add_ada}1").exit_code == 2
    expect attempt_on("other", "show 1")
      == CommandResult { exit_code: 1, stderr: "rerate: there's no table in other\n" }
  })
}

test "text that isn't UTF-8 is refused on the command line, as it is in a file" with scenarios {
  with_sample(() => {
    latin1 = system.decode_file_name(concat(["Beyonc", [u8(0xe9)]]))
    for command in [
      add_ada.replace("Ada", latin1),
      add_ada.replace("US", latin1),
      "{add_ada} --note {latin1}",
      "amend 1 --payee {latin1}",
      "amend 1 --territory {latin1}",
      "amend 1 --note {latin1}",
      "total --payee {latin1}",
      "total --territory {latin1}",
    ] {
      outcome = attempt(command)
      expect outcome.exit_code == 2 and outcome.stderr.contains("UTF-8")
    }
  })
}

test "an option that's given twice is refused, so that neither value is ignored" with scenarios {
  with_sample(() => {
    for command in [
      "start --territory US --territory DE --scale 0.9",
      "start --add 1 --add 2",
      "total --payee Ada --payee Bo",
      "amend 1 --amount 1 --amount 2",
      "amend 1 --add 1 --add 2",
    ] {
      outcome = attempt(command)
      expect outcome.exit_code == 2 and outcome.stderr.contains("was given twice")
    }

    expect ok("total") == "lines,amount\n4,107.56\n"
  })
}

test "a missing file is reported ahead of a missing table, and a mistake in one isn't"
    with scenarios {
  with_empty_table(() => {
    user = each(FileUser.all)
    expect attempt_on("other", "{user.command} in.csv")
      == CommandResult { exit_code: 3, stderr: "rerate: in.csv: no such file or folder\n" }
    expect attempt_on("other", "{user.command} -", input: "bad\n")
      == CommandResult { exit_code: 1, stderr: "rerate: there's no table in other\n" }
  })
}
