# Reviews

## 2027-01-07, of commit 74e0b0b
Three bugs, none of which gives a wrong amount.

### What was tried
All of this ran on the built program, and went right apart from what's listed below.
- About 24,000 random commands against a separate model, with 1,000 jobs: cards, previews, edits,
  adjustments, cancels, kills, rows that move and amounts at the limits.
- 2,500 tables with one file changed, cut short, lengthened or taken from another moment. Each was
  refused or read correctly.
- Two workers, eight people adjusting one line and a cancel, all at once on five million lines.
- Odd amounts, months, text, CSV and cards; links; a table inside a table; piping it into itself;
  closed and full output; a load that's killed, can't grow its file or loses its input.
- Cards of several shapes on five million lines, and a folder that's replaced while it's in use.

### Bugs, worst first
**1. Replacing the folder during a command ruins both tables, and the command reports success.**

    awk 'BEGIN { print "payee,territory,period,amount"
      for (i = 0; i < 5000000; i++) print "Ada,US,2026-10,1.00" }' > big.csv
    rerate db init
    rerate db load big.csv &
    sleep 0.1; mv db last-year; rerate db init
    rerate db add --payee Bo --territory US --period 2027-01 --amount 5.00
    wait; rerate db total; rerate last-year total

- Right: the load goes whole into the table that it opened, or fails and changes nothing. Either
  way both tables open, and the new one has Bo's line (NOTES.md, rules 5 and 6). NOTES.md only warns
  against backing up or restoring during a change, and this is neither.
- Seen, three times out of three: `added line 1` and `loaded 5,000,000 lines`, both with exit 0.
  Then both totals exit with 3: `the table is damaged: lines.pages and the journal are from
  different copies`. Copying `db/journal` into `last-year` by hand brings that table back, but the
  new table's own journal is gone, so no command can read Bo's line again.
- Both tables are also ruined if another table is moved into place during a `run`, or while an
  `amend` waits for its turn. A rename alone is safe: the load fails, and the table is intact.

**2. A card with many rows for each payee takes minutes to run.**
- Input: five million lines, spread evenly over 10 payees, 200 territories and 25 months. The card
  has a row for each combination, 50,000 in all, such as `Label3,T017,2025-04,2025-04,0.9` under
  `payee,territory,from,to,scale`.
- Right: seconds. The ticket for cards asked for "seconds, not minutes" at this size, though with a
  row for each of 50,000 payees. README.md only warns of rows that name neither a payee nor a
  territory, and every row here names both.
- Seen: the amounts are right, but `run` took 111 s (twice). `preview`, `start` and each `total`
  before the run took about 30 s, and an `amend` waited 29 s behind one such `total`. On the same
  machine, a card of 50,000 payees took 0.3 s to start, 0.2 s to total and 2.2 s to run.

**3. `load` gives the wrong line for a mistake in a header that follows blank lines** (minor).
- Input: `printf '\n\npayee,bad\n' | rerate db load -`
- Right: `line 3 of the input`, which is where the header is, and what a card's message says.
- Seen: `line 1 of the input: unknown column "bad"`. A missing column is reported at line 1 too.

### For the owner to decide
These look deliberate, but could hurt someone.
- **A cancel can bring back a line that was adjusted to zero.** 10.00, halved to 5.00 and taken back
  in full with `amend --add -5`, is 5.00 after a cancel. Zeroed with `--amount 0`, it stays at zero.
  `cancel` doesn't say that any line was adjusted. This is the open question in NOTES.md.
- **A typed amount keeps a canceled rate.** 125.00, halved and then typed again as 62.50, stays at
  62.50 after a cancel, with no warning.
- **Input that stops early is accepted.** A pipe that ends after 999 of five million lines loads
  them with exit 0, and a card's last `1.05` that's cut to `1.` scales by 1. README.md only warns of
  a cut within the last line. Loading the whole file afterward adds those 999 lines again.
- **The limits that were settled with the ticket for cards are as README.md says.** `12` cut from
  `125.00` and `1.23E+11` both load, and `=1+1` is listed as it is. With the marks cut off both page
  files, the journal from before an `add` passes `check`, and that line is gone.

### What's called proved
In a scratch copy, every claim still proved with four slips: `load` skipping a line, `remove` taking
the wrong one, `start` saving wrong totals, and a `--scale` below 1 saving every old amount. The
program has none of them. README.md now says that those parts are only tested.
