// Compares the engine with a model that has no pages and no cursor. The model changes every line
// when a job starts, and keeps a whole second table to go back to.
import random
import system { FakeDisk }
import time { YearMonth }
import ./ledger { Ledger }
import ./line { Filter, Line, Revision }
import ./rule { Change, Rule }

with Fs, Disk, FileInfo, FileControl = FakeDisk.new()

type Territory = us | de

table NoteSize | bytes: Size {
  empty        | 0
  short        | 90
  medium       | 900
  long         | 3000
  longest      | 7995
}

table Arithmetic | change: Change {
  bonus          | :add(7)
  windfall       | :add(1 << 40)
  clawback       | :add(-300)
  raise          | :scale(1_050_000_000)
  halve          | :scale(500_000_000)
  slash          | :scale(3_000_000)
  flatten        | :set(1)
}

// A `pick` chooses among the lines that exist.
type Action =
  | add(territory: Territory, cents: i16, note: NoteSize)
  | set_note(pick: u8, note: NoteSize)
  | set_territory(pick: u8, territory: Territory)
  | set_cents(pick: u8, cents: i16)
  | remove(pick: u8)
  | start(arithmetic: Arithmetic, territory: Territory?, min_cents: i16?)
  | step
  | cancel

data Entry { id: Int, territory: Text, cents: Int, note_size: Size }

type Model { now: List<Entry> = [], without_job: List<Entry> = [], last_id: Int = 0 }

fn changed(arithmetic: Arithmetic, cents: Int) -> Int {
  percent_tenths = match arithmetic {
    :bonus => return cents + 7
    :windfall => return cents + (1 << 40)
    :clawback => return cents - 300
    :flatten => return 1
    :raise => 1050
    :halve => 500
    :slash => 3
  }

  cents.sign() * ((cents.abs() * percent_tenths + 500) / 1000)
}

// Makes an edit in both tables, and returns the id of the line that it picked.
fn Model.amend(edit self, pick: u8, amend: fn(edit Entry)) -> Int? {
  if @now.is_empty() { return none }
  at = Int(pick) % @now.size
  amend(edit @now[at])
  amend(edit @without_job[at])
  @now[at].id
}

fn perform(action: Action, edit model: Model, edit engine: Ledger) {
  phase = engine.sweep?.job.phase
  match action {
    :add(territory, cents, size) => {
      model.last_id += 1
      entry = Entry { id: model.last_id, territory: territory.name, cents, note_size: size.bytes }
      model.now.push(entry)
      model.without_job.push(entry)
      (note, period) = ("x".repeat(size.bytes), YearMonth { year: 2026, month: 1 })
      id = engine.add(Line { payee: "Ada", territory: territory.name, period, cents, note })
      expect id == entry.id
    }
    :set_note(pick, size) => {
      id = model.amend(pick, (edit entry) => { entry.note_size = size.bytes }) else return
      note = "x".repeat(size.bytes)
      engine.revise(id, Revision { note })
    }
    :set_territory(pick, territory) => {
      id = model.amend(pick, (edit entry) => { entry.territory = territory.name }) else return
      engine.revise(id, Revision { territory: territory.name })
    }
    :set_cents(pick, cents) => {
      id = model.amend(pick, (edit entry) => { entry.cents = cents }) else return
      engine.revise(id, Revision { cents: Int(cents) })
    }
    :remove(pick) => {
      id = model.amend(pick, (edit _) => {}) else return
      model.now.retain(entry => entry.id != id)
      model.without_job.retain(entry => entry.id != id)
      engine.remove(id)
    }
    :start(arithmetic, territory, least) => {
      filter = Filter { territory: territory?.name, min_cents: least.map(cents => Int(cents)) }
      rule = Rule { filter, change: arithmetic.change }
      if phase is some(:applying | :canceling) {
        expect engine.start(rule) fails :job_is_active(_)
        return
      }

      var count = 0
      model.without_job = model.now
      for edit entry in model.now {
        if territory is some(only) and entry.territory != only.name { continue }
        if least is some(cents) and entry.cents < cents { continue }
        entry.cents = changed(arithmetic, entry.cents)
        count += 1
      }

      if count == 0 {
        expect engine.start(rule) fails :nothing_qualifies
      } else {
        expect engine.start(rule).scope.lines == count
      }
    }
    :step => _ = engine.step(1)
    :cancel => match phase {
      none => expect engine.cancel() fails :no_job
      some(:finished) => expect engine.cancel() fails :job_has_finished(_)
      some(:canceling | :canceled) => _ = engine.cancel()
      some(:applying) => {
        model.now = model.without_job
        _ = engine.cancel()
      }
    }
  }
}

// Commits the action, and then reads everything back.
fn perform_and_compare(action: Action, edit model: Model) {
  var writer = Ledger.open("db", :write)
  perform(action, edit model, edit writer)
  writer.commit()

  reader = Ledger.open("db", :read)
  var entries = List<Entry>(), total = 0
  reader.each_line(Filter {}, (id, line) => {
    entries.push(Entry {
      id,
      territory: line.territory,
      cents: line.cents,
      note_size: line.note.size,
    })
  })

  reader.scan(Filter {}, line => { total += line.cents })
  expect entries == model.now
  expect total == model.now.sum(entry => entry.cents)
  expect reader.verify() == model.now.size
}

// Starts with a few pages of lines, and ends by running any job to its end.
fn compare_with_model(actions: [Action]) {
  ledger.create("db")
  var model = Model {}, engine = Ledger.open("db", :write)
  for number in 0..30 {
    note: NoteSize = if number % 10 == 9 { :long } else { :medium }
    perform(:add(Territory.all[number % 2], i16(number * 37 - 200), note), edit model, edit engine)
  }

  engine.commit()
  for action in actions { perform_and_compare(action, edit model) }
  while ledger.latest_sweep("db")?.job.phase is some(:applying | :canceling) {
    perform_and_compare(:step, edit model)
  }
}

test "any actions during a job agree with the model" (
  arithmetic: Arithmetic,
  actions: List<Action>,
) {
  opening: List<Action> = [:start(arithmetic, :us, none), :step]
  compare_with_model(opening + actions)
}

fn random_action(edit rng: random.Rng) -> Action {
  pick = u8(rng.below(256))
  cents = i16(rng.below(2000) - 500)
  territory = Territory.all[rng.below(2)]
  note = NoteSize.all[rng.below(5)]
  arithmetic = Arithmetic.all[rng.below(7)]
  match rng.below(30) {
    0..=1 => :add(territory, cents, note)
    2..=8 => :set_note(pick, note)
    9..=10 => :set_territory(pick, territory)
    11..=12 => :set_cents(pick, cents)
    13..=14 => :remove(pick)
    15 => :start(arithmetic, territory, none)
    16 => :start(arithmetic, none, cents)
    17 => :cancel
    else => :step
  }
}

// Generated lists are too short to take a table through one job after another.
test "long histories of many jobs agree with the model" {
  var rng = random.new(each(0..8)), actions = List<Action>()
  for _ in 0..400 { actions.push(random_action(edit rng)) }
  compare_with_model(actions)
}
