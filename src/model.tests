// Compares the engine with a model that has no pages and no cursor. The model changes every line
// when a job starts, and keeps a whole second table to go back to.
import random
import system { FakeDisk }
import time { YearMonth }
import ./card { Card, Rate }
import ./groups { GroupBy }
import ./ledger { Amended, Ledger }
import ./line { Filter, Line, Revision }
import ./preview { Breakdown }
import ./rule { Change, Rule, Terms }
import ./store { TableFolder }
import ./sweep { Scope }

with Fs, Disk, FileInfo, FileControl = FakeDisk.new()

type Territory = us | de

// These are in the order of their bytes, and are easy to mistake for each other.
table Payee | text: Str {
  prefix    | "Ad"
  plain     | "Ada"
  lower     | "ada"
}

// These are in order of time, which isn't the order of their months.
table Period | year: time.Year | month: time.Month | text: Str {
  december   | 2025            | 12                | "2025-12"
  january    | 2026            | 1                 | "2026-01"
  november   | 2026            | 11                | "2026-11"
}

fn Period.year_month(self) -> YearMonth { YearMonth { year: @year, month: @month } }

table NoteSize | bytes: Size {
  empty        | 0
  short        | 90
  medium       | 900
  long         | 3000
  longest      | 7995
}

table Arithmetic | change: Change {
  bonus          | :add(7)
  windfall       | :add(1 << 40)
  clawback       | :add(-300)
  raise          | :scale(1_050_000_000)
  halve          | :scale(500_000_000)
  slash          | :scale(3_000_000)
  flatten        | :set(1)
}

data Draft { payee: Payee, territory: Territory, period: Period, cents: i16, note: NoteSize }

type Drafts = List<Draft> where it.size <= 12

data Choice {
  payee: Payee? = none,
  territory: Territory? = none,
  from: Period? = none,
  to: Period? = none,
  least: i16? = none,
  most: i16? = none,
}

fn Choice.filter(self) -> Filter {
  Filter {
    payee: @payee?.text,
    territory: @territory?.name,
    first_period: @from?.year_month(),
    last_period: @to?.year_month(),
    min_cents: @least.map(cents => Int(cents)),
    max_cents: @most.map(cents => Int(cents)),
  }
}

data CardRow { choice: Choice, arithmetic: Arithmetic }

type CardRows = List<CardRow> where it.size <= 6
type Pricing = single(Arithmetic) | card(CardRows)

data Plan { choice: Choice, pricing: Pricing }

fn Plan.rule(self) -> Rule {
  terms: Terms = match @pricing {
    :single(arithmetic) => :single(arithmetic.change)
    :card(rows) => :card(Card.of(rows.map(row => Rate {
      filter: row.choice.filter(),
      change: row.arithmetic.change,
    })))
  }

  Rule { filter: @choice.filter(), terms }
}

// A `pick` chooses among the lines that exist.
type Action =
  | add(Draft)
  | load(Drafts)
  | set_note(pick: u8, note: NoteSize)
  | set_payee(pick: u8, payee: Payee)
  | set_territory(pick: u8, territory: Territory)
  | set_period(pick: u8, period: Period)
  | set_cents(pick: u8, cents: i16)
  | adjust(pick: u8, cents: i16, note: NoteSize?)
  | remove(pick: u8)
  | start(Plan)
  | step
  | cancel
  | query(Choice)
  | preview(Plan)

// A period is kept as text, which sorts in order of time.
data Entry { id: Int, payee: Text, territory: Text, period: Text, cents: Int, note_size: Size }

fn Entry.of(id: Int, line: Line) -> Entry {
  Entry {
    id,
    payee: line.payee,
    territory: line.territory,
    period: "{line.period}",
    cents: line.cents,
    note_size: line.note.size,
  }
}

fn Choice.includes(self, entry: Entry) -> Bool {
  (@payee?.text else entry.payee) == entry.payee
    and (@territory?.name else entry.territory) == entry.territory
    and (@from?.text else "0000") <= entry.period[..] <= (@to?.text else "9999")
    and (if @least is some(least) { least <= entry.cents } else { true })
    and (if @most is some(most) { entry.cents <= most } else { true })
}

type Model { now: List<Entry> = [], without_job: List<Entry> = [], last_id: Int = 0 }

fn changed(arithmetic: Arithmetic, cents: Int) -> Int {
  percent_tenths = match arithmetic {
    :bonus => return cents + 7
    :windfall => return cents + (1 << 40)
    :clawback => return cents - 300
    :flatten => return 1
    :raise => 1050
    :halve => 500
    :slash => 3
  }

  cents.sign() * ((cents.abs() * percent_tenths + 500) / 1000)
}

fn Plan.rows(self) -> List<CardRow> {
  match @pricing {
    :single(arithmetic) => [CardRow { choice: Choice {}, arithmetic }]
    :card(rows) => rows
  }
}

// Returns the number of the row that takes this line, and its new amount.
fn Plan.outcome(self, entry: Entry) -> (Int, Int)? {
  for at, row in @rows() {
    if @choice.includes(entry) and row.choice.includes(entry) {
      return (at + 1, changed(row.arithmetic, entry.cents))
    }
  }

  none
}

// Makes an edit in both tables, and returns the id of the line that it picked.
fn Model.amend(edit self, pick: u8, amend: fn(edit Entry)) -> Int? {
  if @now.is_empty() { return none }
  at = Int(pick) % @now.size
  amend(edit @now[at])
  amend(edit @without_job[at])
  @now[at].id
}

// Adds a line to both tables, and passes it to `store`.
fn Model.add(edit self, draft: Draft, store: fn(Line)) {
  note = "x".repeat(draft.note.bytes)
  line = Line {
    payee: draft.payee.text,
    territory: draft.territory.name,
    period: draft.period.year_month(),
    cents: draft.cents,
    note,
  }

  @last_id += 1
  @now.push(Entry.of(@last_id, line))
  @without_job.push(Entry.of(@last_id, line))
  store(line)
}

fn amount_cell(cents: Int) -> Text {
  sign = if cents < 0 { "-" } else { "" }
  "{sign}{cents.abs() / 100}.{(cents.abs() % 100).zero_pad(2)}"
}

fn total_cells(entries: [Entry]) -> Text {
  "{entries.size},{amount_cell(entries.sum(entry => entry.cents))}"
}

fn Entry.group(self, by: GroupBy) -> Text {
  match by {
    :payee => @payee
    :territory => @territory
    :period => @period
  }
}

fn expected_report(entries: [Entry], grouping: GroupBy?) -> Text {
  by = grouping else return "lines,amount\n{total_cells(entries)}\n"
  var text = "{by.name},lines,amount\n"
  for name in Set.of(entries.map(entry => entry.group(by))).keys().sorted() {
    text += "{name},{total_cells(entries.filter(entry => entry.group(by) == name))}\n"
  }

  text
}

data Taken { entry: Entry, row: Int, new_cents: Int }

fn preview_cells(taken: [Taken]) -> Text {
  before = taken.sum(each => each.entry.cents)
  after = taken.sum(each => each.new_cents)
  "{taken.size},{amount_cell(before)},{amount_cell(after)},{amount_cell(after - before)}"
}

fn expected_preview(entries: [Entry], plan: Plan, breakdown: Breakdown?) -> Text {
  taken = entries.filter_map(entry => {
    (row, new_cents) = try plan.outcome(entry)
    Taken { entry, row, new_cents }
  })

  by = breakdown else return "lines,before,after,change\n{preview_cells(taken)}\n"
  var text = "{by.name},lines,before,after,change\n"
  if GroupBy.from_name(by.name) is some(field) {
    for name in Set.of(taken.map(each => each.entry.group(field))).keys().sorted() {
      text += "{name},{preview_cells(taken.filter(each => each.entry.group(field) == name))}\n"
    }
  } else {
    for row in 1..=plan.rows().size {
      text += "{row},{preview_cells(taken.filter(each => each.row == row))}\n"
    }
  }

  text
}

fn compare_previews(plan: Plan, model: Model, engine: Ledger) {
  rule = plan.rule()
  breakdowns: List<Breakdown?> = [none, :payee, :territory, :period, :row]
  for by in breakdowns {
    expect engine.preview(rule, by).report() == expected_preview(model.now, plan, by)
  }
}

// Compares the listing and the printed totals of the lines that are chosen.
fn compare_reads(choice: Choice, model: Model, engine: Ledger, groupings: [GroupBy?]) {
  expected = model.now.filter(entry => choice.includes(entry))
  var entries = List<Entry>()
  engine.each_line(choice.filter(), (id, line) => entries.push(Entry.of(id, line)))
  expect entries == expected

  for by in groupings {
    expect engine.total(choice.filter(), by).report() == expected_report(expected, by)
  }
}

fn perform(action: Action, edit model: Model, edit engine: Ledger) {
  phase = engine.sweep?.job.phase
  match action {
    :add(draft) => {
      var id = 0
      model.add(draft, line => { id = engine.add(line) })
      expect id == model.last_id
    }
    :load(drafts) => for draft in drafts { model.add(draft, line => engine.append(line)) }
    :set_note(pick, size) => {
      id = model.amend(pick, (edit entry) => { entry.note_size = size.bytes }) else return
      note = "x".repeat(size.bytes)
      _ = engine.revise(id, Revision { note })
    }
    :set_payee(pick, payee) => {
      id = model.amend(pick, (edit entry) => { entry.payee = payee.text }) else return
      _ = engine.revise(id, Revision { payee: payee.text })
    }
    :set_territory(pick, territory) => {
      id = model.amend(pick, (edit entry) => { entry.territory = territory.name }) else return
      _ = engine.revise(id, Revision { territory: territory.name })
    }
    :set_period(pick, period) => {
      id = model.amend(pick, (edit entry) => { entry.period = period.text }) else return
      _ = engine.revise(id, Revision { period: period.year_month() })
    }
    :set_cents(pick, cents) => {
      id = model.amend(pick, (edit entry) => { entry.cents = cents }) else return
      _ = engine.revise(id, Revision { amount: :set(cents) })
    }
    :adjust(pick, cents, size) => {
      id = model.amend(pick, (edit entry) => {
        entry.cents += cents
        entry.note_size = size?.bytes else entry.note_size
      }) else return

      after = model.now.first_where(entry => entry.id == id)?.cents else panic("it was picked")
      note = size.map(given => "x".repeat(given.bytes))
      expect engine.revise(id, Revision { amount: :add(cents), note })
        == Amended { before: after - cents, after }
    }
    :remove(pick) => {
      id = model.amend(pick, (edit _) => {}) else return
      model.now.retain(entry => entry.id != id)
      model.without_job.retain(entry => entry.id != id)
      engine.remove(id)
    }
    :start(plan) => {
      compare_previews(plan, model, engine)
      rule = plan.rule()
      if phase is some(:applying | :canceling) {
        expect engine.start(rule) fails :job_is_active(_)
        return
      }

      var scope = Scope {}, used_rows = Set<Int>()
      model.without_job = model.now
      for edit entry in model.now {
        (row, cents) = plan.outcome(entry) else continue
        used_rows.add(row)
        scope.lines += 1
        scope.cents_before += entry.cents
        entry.cents = cents
        scope.cents_after += entry.cents
      }

      if scope.lines == 0 {
        expect engine.start(rule) fails :nothing_qualifies
      } else {
        started = engine.start(rule)
        expect started.sweep.scope == scope
        expect started.idle_rates == plan.rows().size - used_rows.size
      }
    }
    :preview(plan) => compare_previews(plan, model, engine)
    :step => _ = engine.step(1)
    :cancel => match phase {
      none => expect engine.cancel() fails :no_job
      some(:finished) => expect engine.cancel() fails :job_has_finished(_)
      some(:canceling | :canceled) => _ = engine.cancel()
      some(:applying) => {
        model.now = model.without_job
        _ = engine.cancel()
      }
    }
    :query(choice) => compare_reads(choice, model, engine, [none, :payee, :territory, :period])
  }
}

// Commits the action, and then reads everything back.
fn perform_and_compare(action: Action, edit model: Model) {
  folder = TableFolder.find("db")
  var writer = Ledger.open(folder, :write)
  perform(action, edit model, edit writer)
  writer.commit()

  reader = Ledger.open(folder, :read)
  compare_reads(Choice {}, model, reader, [none])
  expect reader.verify() == model.now.size
}

// Starts with a few pages of lines, and ends by running any job to its end.
fn compare_with_model(actions: [Action]) {
  ledger.create("db")
  folder = TableFolder.find("db")
  var model = Model {}, engine = Ledger.open(folder, :write)
  for number in 0..30 {
    note: NoteSize = if number % 10 == 9 { :long } else { :medium }
    draft = Draft {
      payee: Payee.all[number % 3],
      territory: Territory.all[number % 2],
      period: Period.all[number / 3 % 3],
      cents: i16(number * 37 - 200),
      note,
    }

    perform(:add(draft), edit model, edit engine)
  }

  engine.commit()
  for action in actions { perform_and_compare(action, edit model) }
  while ledger.latest_sweep(folder)?.job.phase is some(:applying | :canceling) {
    perform_and_compare(:step, edit model)
  }
}

test "any actions during a job agree with the model" (
  arithmetic: Arithmetic,
  actions: List<Action>,
) {
  plan = Plan { choice: Choice { territory: :us }, pricing: :single(arithmetic) }
  opening: List<Action> = [:start(plan), :step]
  compare_with_model(opening + actions)
}

test "any actions during a card's job agree with the model" (seed: u32, actions: List<Action>) {
  var rng = random.new(seed)
  plan = Plan { choice: Choice {}, pricing: random_card(edit rng) }
  opening: List<Action> = [:start(plan), :step]
  compare_with_model(opening + actions)
}

fn random_draft(edit rng: random.Rng) -> Draft {
  Draft {
    payee: Payee.all[rng.below(3)],
    territory: Territory.all[rng.below(2)],
    period: Period.all[rng.below(3)],
    cents: i16(rng.below(2000) - 500),
    note: NoteSize.all[rng.below(5)],
  }
}

// Each condition is given one time in four, so that most choices include some lines.
fn random_choice(edit rng: random.Rng) -> Choice {
  (low, high) = (random_draft(edit rng), random_draft(edit rng))
  var choice = Choice {}
  if rng.below(4) == 0 { choice.payee = low.payee }
  if rng.below(4) == 0 { choice.territory = low.territory }
  if rng.below(4) == 0 { choice.from = low.period }
  if rng.below(4) == 0 { choice.to = high.period }
  if rng.below(4) == 0 { choice.least = low.cents }
  if rng.below(4) == 0 { choice.most = high.cents }
  choice
}

fn random_arithmetic(edit rng: random.Rng) -> Arithmetic { Arithmetic.all[rng.below(7)] }

fn random_card(edit rng: random.Rng) -> Pricing {
  :card(List.filled_by(1 + rng.below(6), _ => CardRow {
    choice: random_choice(edit rng),
    arithmetic: random_arithmetic(edit rng),
  }))
}

fn random_plan(edit rng: random.Rng) -> Plan {
  choice = random_choice(edit rng)
  if rng.below(2) == 0 { return Plan { choice, pricing: random_card(edit rng) } }
  Plan { choice, pricing: :single(random_arithmetic(edit rng)) }
}

fn random_action(edit rng: random.Rng) -> Action {
  pick = u8(rng.below(256))
  draft = random_draft(edit rng)
  match rng.below(47) {
    0..=1 => :add(draft)
    2 => :load([draft, random_draft(edit rng), random_draft(edit rng)])
    3..=9 => :set_note(pick, draft.note)
    10..=11 => :set_payee(pick, draft.payee)
    12..=13 => :set_territory(pick, draft.territory)
    14..=15 => :set_period(pick, draft.period)
    16..=17 => :set_cents(pick, draft.cents)
    18..=21 => :remove(pick)
    22..=23 => :start(random_plan(edit rng))
    24 => :cancel
    25..=26 => :query(random_choice(edit rng))
    27..=28 => :preview(random_plan(edit rng))
    29..=32 => :adjust(pick, draft.cents, none)
    33..=34 => :adjust(pick, draft.cents, draft.note)
    else => :step
  }
}

// Generated lists are too short to take a table through one job after another.
test "long histories of many jobs agree with the model" {
  var rng = random.new(each(0..16)), actions = List<Action>()
  for _ in 0..500 { actions.push(random_action(edit rng)) }
  compare_with_model(actions)
}
