// What the tests of more than one subject share.
import io
import sim
import server/scenarios {
  CommandResult, HostProcess, check_all_or_nothing, check_concurrent, main_host, read_file_bytes,
  run_command, start_command, write_file,
}
import ../main { with_no_table }
import ../page_file
import ../store { table_names }

// Running a command

// A command is written without its folder. That's db, unless a test names another.
fn command_line(command: Str, folder: Str = "db") -> Text { "{folder} {command}" }

pub fn attempt_on(folder: Str, command: Str, input: [u8] = []) -> CommandResult {
  run_command(command_line(command, folder), input)
}

pub fn attempt(command: Str, input: [u8] = []) -> CommandResult {
  run_command(command_line(command), input)
}

// Starts a command, and leaves it running.
pub fn launch(command: Str) -> HostProcess { start_command(command_line(command)) }

// Runs a command, expects it to succeed, and returns what it printed.
pub fn ok(command: Str) -> Text {
  outcome = attempt(command)
  expect outcome.stderr == "" and outcome.exit_code == 0
  outcome.stdout
}

pub fn expect_refusal(command: Str, message: Str) {
  expect attempt(command) == CommandResult { exit_code: 1, stderr: "rerate: {message}\n" }
}

// Returns one column of the listing, with spaces between its cells.
pub fn listed(column: Size, options: Str = "") -> Text {
  ok("list {options}").lines()[1..].map(row => row.split(',').get(column) else "?").join(" ")
}

pub fn load_text(text: Str) {
  write_file("in.csv", text)
  _ = ok("load in.csv")
}

// Faults, rivals and interruptions

// Tries a kill, a power cut and a disk fault at each of the command's file operations.
pub fn expect_all_or_nothing(command: Str, reads: [Text]) {
  check_all_or_nothing(command_line(command), reads: reads.map(read => command_line(read)))
}

// Runs both at once, and expects what running one after the other would give.
pub fn expect_as_if_in_turn(first: Str, second: Str, reads: [Text]) {
  read_lines = reads.map(read => command_line(read))
  check_concurrent(command_line(first), command_line(second), reads: read_lines)
}

// Keeps a command waiting for its turn at the table until `meanwhile` has returned.
pub fn run_after_waiting(command: Str, meanwhile: fn()) -> CommandResult {
  held = main_host().run_function(() => {
    pages = io.open_to_write("db/lines.pages")
    pages.lock()
    pages
  })

  waiter = launch(command)
  expect waiter.wait_for_exit(1s) is none
  meanwhile()
  _ = take held
  exit_code = waiter.wait_for_exit(10s) else panic("the table is free")
  CommandResult { exit_code, stdout: waiter.stdout(), stderr: waiter.stderr() }
}

// Pauses a command before that file operation until `meanwhile` has returned. Also returns whether
// the command got that far.
pub fn run_interrupted(
  command: Str,
  operation: Int,
  meanwhile: concurrent fn(),
) -> (CommandResult, Bool) {
  (outcome, interruption) =
    sim.pause_at_file_operation(operation, 1m, () => attempt(command), _ => meanwhile())

  (outcome, interruption is not none)
}

// These print all that a command can change.
pub const state_reads: List<Text> = ["list", "status", "check"]

// A few of the commands that may meet a job that's under way.
pub table Rival | command: Str {
  step          | "run --steps 1 --pages 1"
  cancel        | "cancel"
  move          | "amend 1 --note {"z".repeat(3000)}"
  remove        | "remove 19"
  load          | "load more.csv"
  total         | "total"
  status        | "status"
}

// Sample input

pub const add_ada = "add --payee Ada --territory US --period 2026-11 --amount 12.50"

pub const largest_amount = "92233720368547758.07"

pub const sample = """
  payee,territory,period,amount,note
  Ada,US,2026-10,10.01,
  Ada,DE,2026-11,0.05,
  Bo,US,2026-11,-2.50,refund
  Cy,US,2026-12,100.00,

  """

// Returns CSV for lines that take about a tenth of a page each.
pub fn wide_lines(count: Size) -> Text {
  var text = "payee,territory,period,amount,note\n"
  for number in 1..=count { text += "Ada,US,2026-11,{number}.01,{"x".repeat(750)}\n" }
  text
}

const card_lines = """
  payee,territory,period,amount,note
  Ada,US,2026-10,10.01,
  Ada,DE,2026-11,0.05,
  Bo,US,2026-11,-2.50,refund
  Bo,US,2026-11,0.95,
  Bo,US,2026-12,20.00,
  Cy,DE,2026-11,3.33,
  Cy,JP,2026-11,7.00,

  """

// The first row shadows the fourth, and the second takes its line out of its own range.
pub const sample_card = """
  payee,territory,min,max,add,scale,set
  Ada,,,,,1.1,
  ,US,0.00,0.99,0.10,,
  ,US,,,,0.9,
  Ada,DE,,,,2,
  ,DE,,,,,3.00

  """

// The commands that read a file. Each row is a payee, this text and an amount.
pub table FileUser | command: Str     | header: Str                     | cells: Str {
  load             | "load"           | "payee,territory,period,amount" | ",US,2026-11,"
  start            | "start --card"   | "payee,set"                     | ","
  preview          | "preview --card" | "payee,set"                     | ","
}

// Returns a file that takes several reads, with Ada's amount in the first and Cy's in the last.
pub fn FileUser.file(self, amount: Str) -> Text {
  payees: List<Text> = ["Ada"] + List.filled(20, "x".repeat(700)) + ["Cy"]
  "{@header}\n{payees.map(payee => "\"{payee}\"{@cells}{amount}\n").join("")}"
}

// Tables to start from

pub fn with_empty_table(scene: fn()) {
  with_no_table(() => {
    _ = ok("init")
    scene()
  })
}

pub fn with_sample(scene: fn()) {
  with_empty_table(() => {
    load_text(sample)
    scene()
  })
}

pub fn with_sample_card(scene: fn()) {
  with_empty_table(() => {
    load_text(card_lines)
    write_file("card.csv", sample_card)
    scene()
  })
}

// The job has done the first of three pages. Halving changes each amount again if it's repeated,
// and can't be reversed for these odd amounts. Amendments have filled the second page to within
// a few bytes, so saving its old amounts pushes a row out. The scene gets the original listing,
// and can load more.csv, which fills the job's last page and starts another.
//
// With card.csv as the pricing, each full page has lines for several rows of the card, and a new
// amount often meets another row.
pub fn with_job_under_way(pricing: Str = "--scale 0.5", scene: fn(Str)) {
  with_empty_table(() => {
    load_text(wide_lines(20))
    _ = ok("amend 10 --note {"y".repeat(2020)}")
    original = ok("list")
    write_file("card.csv", "min,max,add,scale\n5,13,,0.5\n,15,10,\n,,,1.5\n")
    _ = ok("start {pricing}")
    _ = ok("run --steps 1 --pages 1")
    write_file("more.csv", wide_lines(8))
    scene(original)
  })
}

// A table's files

pub fn table_file(name: Str, folder: Str = "db") -> List<u8> {
  read_file_bytes("{folder}/{name}") else panic("the table has this file")
}

pub fn without_mark(name: Str) -> List<u8> {
  contents = table_file(name)
  copy contents[..contents.size - contents.size % page_file.page_size]
}

pub fn files_in(folder: Str) -> List<List<u8>> { table_names.map(name => table_file(name, folder)) }

pub fn copy_table(to: Str) {
  for name in table_names { write_file("{to}/{name}", table_file(name)) }
}
