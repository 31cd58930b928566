// These tests run the real main on a simulated machine.
import server/scenarios { CommandResult, check_all_or_nothing, run_command }

const add_ada = "add --payee Ada --territory US --period 2026-11 --amount 12.50"

// Runs a command on the table, expects it to succeed, and returns what it printed.
fn ok(command: Str) -> Text {
  outcome = run_command("db {command}")
  expect outcome.stderr == "" and outcome.exit_code == 0
  outcome.stdout
}

fn expect_refusal(command: Str, message: Str) {
  expect run_command("db {command}")
    == CommandResult { exit_code: 1, stderr: "rerate: {message}\n" }
}

fn with_empty_table(scene: fn()) {
  scenarios.run(main, autostart: false, () => {
    _ = ok("init")
    scene()
  })
}

test "a line that's added can be shown" with scenarios {
  with_empty_table(() => {
    expect ok(add_ada) == "added line 1\n"
    expect ok("add --payee 'Bo, Jr' --territory DE --period 2026-01 --amount -3 --note réfund")
      == "added line 2\n"
    expect ok("show 1") == "{line_csv.header}1,Ada,US,2026-11,12.50,\n"
    expect ok("show 2") == "{line_csv.header}2,\"Bo, Jr\",DE,2026-01,-3.00,réfund\n"
  })
}

test "mistakes are refused" with scenarios {
  with_empty_table(() => {
    expect_refusal("init", "db already has a table")
    expect_refusal("show 1", "there's no line 1")
    expect_refusal(
      "{add_ada} --note {"x".repeat(7996)}",
      "a line can have at most 8000 bytes of text",
    )
    expect ok("{add_ada} --note {"x".repeat(7995)}") == "added line 1\n"
    expect run_command("db {add_ada}1").exit_code == 2
    expect run_command("other show 1")
      == CommandResult { exit_code: 1, stderr: "rerate: there's no table in other\n" }
  })
}

test "whatever fails, a table is created whole or not at all" with scenarios {
  scenarios.run(main, autostart: false, () => check_all_or_nothing("db init", reads: ["db show 1"]))
}

test "whatever fails, a line is added whole or not at all" with scenarios {
  with_empty_table(() => {
    for _ in 0..2 { _ = ok(add_ada) }
    check_all_or_nothing("db {add_ada}", reads: ["db show 2", "db show 3", "db show 4"])
  })
}
