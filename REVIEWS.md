# Reviews

## 2027-01-07, of commit 74e0b0b
Three bugs, none of which gives a wrong amount.

### What was tried
All of this ran on the built program, and went right apart from what's listed below.
- About 24,000 random commands against a separate model, with 1,000 jobs: cards, previews, edits,
  adjustments, cancels, kills, rows that move and amounts at the limits.
- 2,500 tables with one file changed, cut short, lengthened or taken from another moment. Each was
  refused or read correctly.
- Two workers, eight people adjusting one line and a cancel, all at once on five million lines.
- Odd amounts, months, text, CSV and cards; links; a table inside a table; piping it into itself;
  closed and full output; a load that's killed, can't grow its file or loses its input.
- Cards of several shapes on five million lines, and a folder that's replaced while it's in use.

### Bugs, worst first
**1. Replacing the folder during a command ruins both tables, and the command reports success.**

    awk 'BEGIN { print "payee,territory,period,amount"
      for (i = 0; i < 5000000; i++) print "Ada,US,2026-10,1.00" }' > big.csv
    rerate db init
    rerate db load big.csv &
    sleep 0.1; mv db last-year; rerate db init
    rerate db add --payee Bo --territory US --period 2027-01 --amount 5.00
    wait; rerate db total; rerate last-year total

- Right: the load goes whole into the table that it opened, or fails and changes nothing. Either
  way both tables open, and the new one has Bo's line (NOTES.md, rules 5 and 6). NOTES.md only warns
  against backing up or restoring during a change, and this is neither.
- Seen, three times out of three: `added line 1` and `loaded 5,000,000 lines`, both with exit 0.
  Then both totals exit with 3: `the table is damaged: lines.pages and the journal are from
  different copies`. Copying `db/journal` into `last-year` by hand brings that table back, but the
  new table's own journal is gone, so no command can read Bo's line again.
- Both tables are also ruined if another table is moved into place during a `run`, or while an
  `amend` waits for its turn. A rename alone is safe: the load fails, and the table is intact.

**2. A card with many rows for each payee takes minutes to run.**
- Input: five million lines, spread evenly over 10 payees, 200 territories and 25 months. The card
  has a row for each combination, 50,000 in all, such as `Label3,T017,2025-04,2025-04,0.9` under
  `payee,territory,from,to,scale`.
- Right: seconds. The ticket for cards asked for "seconds, not minutes" at this size, though with a
  row for each of 50,000 payees. README.md only warns of rows that name neither a payee nor a
  territory, and every row here names both.
- Seen: the amounts are right, but `run` took 111 s (twice). `preview`, `start` and each `total`
  before the run took about 30 s, and an `amend` waited 29 s behind one such `total`. On the same
  machine, a card of 50,000 payees took 0.3 s to start, 0.2 s to total and 2.2 s to run.

**3. `load` gives the wrong line for a mistake in a header that follows blank lines** (minor).
- Input: `printf '\n\npayee,bad\n' | rerate db load -`
- Right: `line 3 of the input`, which is where the header is, and what a card's message says.
- Seen: `line 1 of the input: unknown column "bad"`. A missing column is reported at line 1 too.

### For the owner to decide
These look deliberate, but could hurt someone.
- **A cancel can bring back a line that was adjusted to zero.** 10.00, halved to 5.00 and taken back
  in full with `amend --add -5`, is 5.00 after a cancel. Zeroed with `--amount 0`, it stays at zero.
  `cancel` doesn't say that any line was adjusted. This is the open question in NOTES.md.
- **A typed amount keeps a canceled rate.** 125.00, halved and then typed again as 62.50, stays at
  62.50 after a cancel, with no warning.
- **Input that stops early is accepted.** A pipe that ends after 999 of five million lines loads
  them with exit 0, and a card's last `1.05` that's cut to `1.` scales by 1. README.md only warns of
  a cut within the last line. Loading the whole file afterward adds those 999 lines again.
- **The limits that were settled with the ticket for cards are as README.md says.** `12` cut from
  `125.00` and `1.23E+11` both load, and `=1+1` is listed as it is. With the marks cut off both page
  files, the journal from before an `add` passes `check`, and that line is gone.

### What's called proved
In a scratch copy, every claim still proved with four slips: `load` skipping a line, `remove` taking
the wrong one, `start` saving wrong totals, and a `--scale` below 1 saving every old amount. The
program has none of them. README.md now says that those parts are only tested.

## 2027-01-07, a second review, of commit 9e399ce
Three more bugs, one of which stores a wrong amount. The code hasn't changed since the review above,
so its bugs are still open too.

### What was tried
All of this ran on the built program, and went right apart from what's listed below.
- About 2,700 errors and kills, injected into the real file calls of `amend`, `remove`, `load`,
  `cancel` and `run` during a job. Each change was whole or absent, and no message said otherwise.
- 60 tables that were handed on through builds of four earlier releases, also in the middle of a job
  or a cancel. A separate model checked about 3,700 commands on them.
- A `cancel` against up to eight workers, or three people totaling nonstop. It always came in time.
- Ctrl-C, SIGTERM and SIGHUP for a whole pipeline, and a worker that's suspended.
- 50 million lines through a job and a cancel, a journal of 1.1 GB, and 500,000 notes of 4 KB.
- An input file that's emptied, overwritten or renamed over during its load, and page files that are
  cut short just after an edit.
- Odd names for the folder and $TMPDIR, values that look like options, named pipes, a closed
  standard input, and CSV with a byte-order mark, bare CRs, stray quotes or uneven rows.

### Bugs, worst first
`big.csv` is the file of five million lines from the review above.

**1. If a file is saved again while its `load` waits, a wrong amount is stored, with exit 0.**

    h=payee,territory,period,amount
    printf "$h\nBo,US,2026-10,5.00\n" > day.csv
    printf "$h\nAdele,US,2026-10,125.00\nCy,US,2026-10,7.00\n" > fixed.csv
    rerate db init
    rerate db load big.csv & sleep 0.1    # someone else has the table
    rerate db load day.csv & sleep 0.1
    cp fixed.csv day.csv
    wait; rerate db list --min 2

- Right: Bo's line, or both Adele's and Cy's, or a refusal. `load` adds "all the lines of a CSV
  file, or none" (its help, and NOTES.md, rule 5). README.md's limit on a last line that's cut short
  doesn't cover this, since both files are whole, and the copy was over before the load's turn came.
- Seen, three times out of three: `loaded 1 line`, and then `5000001,Adele,US,2026-10,12.00,`.
  Neither file has an amount of 12.00, and Cy's line is lost.
- A file that was overwritten as it was being read (`dd conv=notrunc`) also loaded with exit 0, as
  2,841,107 old lines and 2,158,893 new ones. One that's seen to shrink is refused, and `mv` is safe.

**2. `check` passes a table that has a file cut short, though every change refuses it as damaged.**

    rerate db init; rerate db load big.csv; rerate db start --scale 0.9
    rerate db add --payee Bo --territory US --period 2027-01 --amount 5.00
    truncate -s -100 db/lines.pages    # or index.pages
    rerate db check; rerate db cancel

- Right: `check` reports the damage and exits with 3 (NOTES.md, rule 7), or else the table can still
  be changed. Someone who verifies a backup with `check` is told that this one is good.
- Seen: `ok: 5,000,001 lines`, with exit 0. But `cancel`, `run`, `amend`, `remove` and `load` all
  exit with 3: `the table is damaged: page 12812 of lines.pages is cut off`. So the job can be neither
  finished nor canceled, and `check` still says ok afterward. Reads give the right amounts.
- On a new table with two `add`s, `check` passes even if either page file is cut to no bytes at all.

**3. A folder whose name ends in `/.` can't be used** (minor).
- Input: `rerate db/. total`
- Right: the total, as for `db`, `db/./`, or `.` from inside it.
- Seen: exit 3, with `(an invalid path, such as one with a name that's empty, . or .., or contains a
  slash): the path or the operation is invalid`. `rerate new/. init` makes the folder, and fails too.

### For the owner to decide
These look deliberate, but could hurt someone.
- **A card's row for a blank payee takes everyone's lines.** `load` accepts a blank payee, and
  `total --by payee` prints it first. In a card that's made from that list, the row has no condition,
  even as `""`, and so comes ahead of every other. `--payee ''` takes only the blank payee's lines.
- **Repeating a `start` once its job has finished re-rates again,** with no warning. A script that
  does `start --scale 0.9` and `run`, and is run twice, scales by 0.81, and that can't be canceled.
- **A suspended `run` (as by Ctrl-Z) holds up everyone,** including a `cancel`, until it's resumed or
  killed. Only `status` answers.
- **The count of old amounts saved includes some that never were.** After `start --set 1` on two
  lines, removing one and typing the other's amount ends in `2 old amounts saved`, though none is.
- **A copy by hard links (`cp -al`) isn't a separate table.** After one `amend` to the copy, the
  original is refused as damaged.
