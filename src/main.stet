// rerate FOLDER COMMAND: keeps royalty statement lines, and re-rates them in resumable steps.
import cli
import io
import system
import tasks
import ./card_csv
import ./groups { GroupBy }
import ./input { BadInput, FileChanged, Input }
import ./job { JobNumber, LineId }
import ./ledger { Ledger, Refusal }
import ./line { Filter, Line, Revision }
import ./line_csv
import ./options { Command, Options, Pace, Pricing, Selection, Watching }
import ./page_file { Damaged }
import ./preview { Breakdown }
import ./report
import ./rows
import ./rule { Rule }
import ./spooling
import ./store { FolderProblem, TableFolder, Unconfirmed }
import ./sweep { Sweep }

const exit_refused = 1
const exit_storage_failed = 3
const watch_interval = 500ms

// A change that failed partway is never committed. The claims on a Ledger only cover those that
// succeed.
claim before Ledger.commit(_) {
  Ledger.add never failed
    and Ledger.append never failed
    and Ledger.revise never failed
    and Ledger.remove never failed
    and Ledger.start never failed
    and Ledger.step never failed
    and Ledger.cancel never failed
}

// Pages are only changed by the methods that those claims cover.
claim never uses rows.Rows.place except [Ledger.add, Ledger.revise, Ledger.remove, Ledger.step]
claim never uses rows.Rows.rewrite except [Ledger.revise, Ledger.remove, Ledger.step]

fn add(folder: TableFolder, line: Line) {
  var lines = Ledger.open(folder, :write)
  id = lines.add(line)
  lines.commit()
  Console.print("added line {id}")
}

fn amend(folder: TableFolder, id: LineId, revision: Revision) {
  // The line is read and changed in one turn at the table, and the amounts are reported once saved.
  claim Ledger.open.calls.size == 1 and Ledger.revise.calls.size <= 1
  claim before report.adjustment_line(_, amounts) {
    Ledger.revise(_, id, revision) returned amounts and Ledger.commit returned _
  }

  var lines = Ledger.open(folder, :write)
  amended = lines.revise(id, revision)
  lines.commit()
  if revision.amount is :add(_) { Console.print(report.adjustment_line(id, amended)) }
}

fn remove(folder: TableFolder, id: LineId) {
  var lines = Ledger.open(folder, :write)
  lines.remove(id)
  lines.commit()
}

fn show(folder: TableFolder, id: LineId) {
  var text = ""
  Ledger.open(folder, :read).with_line(id, line => { text = line_csv.row_text(id, line) })
  io.with_stdout(print => print("{line_csv.header}{text}"))
}

fn load(folder: TableFolder, take source: Input) {
  var count = 0
  spooling.read_beforehand(source, next_chunk => {
    var lines = Ledger.open(folder, :write)
    line_csv.each_line(next_chunk, line => {
      lines.append(line)
      count += 1
    })

    lines.commit()
  })

  Console.print("loaded {count.with_noun("line", "lines")}")
}

fn list(folder: TableFolder, filter: Filter) {
  spooling.print_afterward(print => {
    print(line_csv.header)
    Ledger.open(folder, :read).each_line(filter, (id, line) => print(line_csv.row_text(id, line)))
  })
}

fn total(folder: TableFolder, filter: Filter, by: GroupBy?) {
  claim if succeeds {
    any Ledger.total(_, chosen, grouped) returned sums {
      chosen == filter and grouped == by and io.printed() == sums.report()
    }
  }

  sums = Ledger.open(folder, :read).total(filter, by)
  io.with_stdout(print => print(sums.report()))
}

// A card may come through a slow pipe, so this comes before the table is locked.
fn read_rule(selection: Selection, pricing: Pricing, take card: Input?) -> Rule {
  proved require (card is none) == (pricing.card is none)

  filter = selection.filter()
  if pricing.change() is some(change) { return Rule { filter, terms: :single(change) } }
  Rule { filter, terms: :card(card_csv.read(take card else never)) }
}

fn start(folder: TableFolder, rule: Rule) {
  var lines = Ledger.open(folder, :write)
  started = lines.start(rule)
  lines.commit()
  Console.print(report.rule_line(started.sweep))
  Console.print(report.scope_line(started.sweep))
  if started.idle_rates > 0 { Console.print(report.idle_line(started.idle_rates, rule)) }
}

fn print_preview(folder: TableFolder, rule: Rule, by: Breakdown?) {
  // It changes nothing, and prints what the scan that `start` relies on has found.
  claim before Ledger.open(_, access) { access is :read }
  claim Ledger.commit never called
  claim if succeeds {
    any Ledger.preview(_, chosen, split) returned outcome {
      chosen == rule and split == by and io.printed() == outcome.report()
    }
  }

  outcome = Ledger.open(folder, :read).preview(rule, by)
  io.with_stdout(print => print(outcome.report()))
}

// The table is unlocked between steps and before anything is printed, so that others can use it.
fn run(folder: TableFolder, pace: Pace) {
  // It only ever works on one job, whatever others do between its steps.
  claim before Ledger.step(lines, _) {
    every Ledger.step(earlier, _) returned _ {
      earlier.sweep?.job.number == lines.sweep?.job.number
    }
  }

  var steps = 0, own: JobNumber? = none
  loop {
    invariant every Ledger.step(earlier, _) returned _ {
      own is not none and earlier.sweep?.job.number == own
    }

    var lines = Ledger.open(folder, :write)
    found = lines.sweep?.job.number else fail Refusal.no_job
    if own is some(number) and number != found {
      _ = take lines
      Console.print(report.replaced_line(number, found))
      return
    }

    own = found
    has_stepped = lines.step(pace.pages)
    latest = lines.sweep else panic("a step keeps its job")
    if has_stepped { lines.commit() } else { _ = take lines }
    steps += 1
    if not latest.job.phase.is_active or steps == pace.steps {
      Console.print(report.progress_line(latest))
      return
    }
  }
}

fn cancel(folder: TableFolder) {
  var lines = Ledger.open(folder, :write)
  latest = lines.cancel()
  lines.commit()
  Console.print(report.progress_line(latest))
}

// Prints each change in a job's progress, until it's over.
fn watch(folder: TableFolder, first: Sweep) {
  var shown = first
  while shown.job.phase.is_active and tasks.sleep(watch_interval) is :woke {
    latest = ledger.latest_sweep(folder) else fail Refusal.no_job
    if latest.job.number != first.job.number {
      Console.print(report.replaced_line(first.job.number, latest.job.number))
      return
    }

    if latest != shown { Console.print(report.progress_line(latest)) }
    shown = latest
  }
}

fn status(folder: TableFolder, watching: Watching) {
  latest = ledger.latest_sweep(folder) else {
    Console.print(Refusal.no_job.message())
    return
  }

  Console.print(report.rule_line(latest))
  Console.print(report.scope_line(latest))
  Console.print(report.progress_line(latest))
  if watching.watch { watch(folder, latest) }
}

fn check(folder: TableFolder) {
  count = Ledger.open(folder, :check).verify()
  Console.print("ok: {count.with_noun("line", "lines")}")
}

fn perform(path: Path, command: Command) {
  // A command only succeeds if its change has been committed, all in one commit.
  claim if succeeds
      and command is :load(_) | :add(_) | :amend(_, _) | :remove(_) | :start(_, _) | :cancel {
    Ledger.commit returned _ and Ledger.commit.calls.size == 1
  }

  if command is :init { return ledger.create(path) }

  // A file that can't be opened is reported ahead of a missing table. But nothing is read from it
  // until the folder has been found, since that may be replaced while the command waits for a pipe.
  source: Input? = if command.file() is some(file) { Input.open(file.path()) } else { none }
  folder = TableFolder.find(path)
  match command {
    :init => never
    :load(_) => load(folder, take source else never)
    :add(new) => add(folder, new.line())
    :amend(id, amendment) => amend(folder, id, amendment.revision())
    :remove(id) => remove(folder, id)
    :show(id) => show(folder, id)
    :list(selection) => list(folder, selection.filter())
    :total(selection, grouping) => total(folder, selection.filter(), grouping.by)
    :start(selection, pricing) => start(folder, read_rule(selection, pricing, source))
    :preview(selection, pricing, splitting) =>
      print_preview(folder, read_rule(selection, pricing, source), splitting.by)
    :run(pace) => run(folder, pace)
    :cancel => cancel(folder)
    :status(watching) => status(folder, watching)
    :check => check(folder)
  }
}

fn complain(exit_code: u8, message: Str) -> u8 {
  io.report(exit_code, "rerate: {system.unquoted_line(message)}")
}

fn main() -> u8 {
  Options { folder, command } = cli.read<Options>("rerate", reject_repeats: true) catch e {
    return cli.report(e)
  }

  perform(folder.path(), command) catch failure {
    return match failure {
      Refusal(refusal) => complain(exit_refused, refusal.message())
      BadInput(bad) => complain(exit_refused, "line {bad.line_number} of the input: {bad.reason}")
      FolderProblem(:no_table) => complain(exit_refused, "there's no table in {folder.text()}")
      FolderProblem(:already_used) => complain(exit_refused, "{folder.text()} already has a table")
      Damaged(damage) => complain(exit_storage_failed, "the table is damaged: {damage.reason}")
      FileChanged(file) => complain(
        exit_storage_failed,
        "{file.name}: the file changed while this command was using it, so nothing was done",
      )
      Unconfirmed(commit) => complain(
        exit_storage_failed,
        "{commit.cause.unquoted()}; the change may have been saved, so look before you repeat it",
      )
      io.Error(error) => complain(exit_storage_failed, error.unquoted())
    }
  }

  0
}
