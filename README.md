# rerate

A storage engine for royalty statement lines, which re-rates millions of them in small durable
steps. The whole change appears at once, and it can be canceled partway.

Build it with `stet build -o tmp/rerate`, and put that on your PATH.

    cat > lines.csv <<END
    payee,territory,period,amount,note
    Ada,US,2026-10,10.01,
    Ada,DE,2026-11,0.05,
    Bo,US,2026-11,-2.50,refund
    END
    rerate db init
    rerate db load lines.csv
    rerate db start --territory US --scale 0.9
    rerate db total    # already 6.81, though no page has been rewritten
    rerate db run      # kill it whenever you like, and run it again
    rerate db list

| Command | What it does |
|-|-|
| `init`, `load FILE`, `add`, `amend ID`, `remove ID` | Make a table and change its lines, even during a job |
| `show ID`, `list`, `total [--by payee\|territory\|period]` | Print lines or totals as CSV |
| `start --add AMOUNT`, `--scale FACTOR` or `--set AMOUNT` | Record a rule. Every read shows it from now on |
| `run [--steps N] [--pages N]` | Work through the pages, from wherever the job stopped |
| `status [--watch]` | Print the job and its progress |
| `cancel` | Take the job back. Every read shows the original amounts from now on, and `run` restores the pages |
| `check` | Verify the pages, the index and the job |

`start`, `list` and `total` choose lines by `--payee`, `--territory`, `--from` and `--to` (months),
and `--min` and `--max` (amounts). The exit code is 1 if a command is refused, 2 for a wrong command
line, and 3 if a file is damaged or can't be read or written.

## How it works
- Rows vary in size, and live in checksummed pages of 8 KB. One that outgrows its page moves to any
  page with room, behind the cursor or ahead of it, and an index follows it (src/rows.stet).
- Each row carries the number of the last job that dealt with it. Reads apply the rule to a row that
  qualifies and lacks that stamp. A row is always brought up to date before it moves (src/job.stet).
- When a row is rewritten, the arithmetic is tried backward. Only if that misses is the old amount
  saved, in the row itself.
- A step covers 128 pages. They're committed together with the cursor, by replacing a small journal
  (src/store.stet). Other commands get their turn between steps.

On five million lines (180 MB), one machine took about 1.2 s to load them, 0.2 s to total them or
start a job, and 1.3 s to run a job that changes them all, in 10 MB of memory or less.

## What's proved, and what isn't
**Proved,** for the code that decides what happens to a row:
- However often a row is visited, the rule changes it once if the filter matches it, and otherwise
  not at all. The new amount is exact, rounded once to the nearest cent.
- Rewriting or restoring a row doesn't change what readers see of it, and a page's settled rows add
  up to what readers saw before.
- A cancel gives back the exact original line. An edit during the job doesn't spoil that, unless it
  sets the amount, and then that amount stays.
- An old amount is saved only if the arithmetic doesn't give it back, which it always does for
  `--add` and for a `--scale` of 1 or more.
- Scaling never turns a payment into a debt, and a refund still cancels the line that it refunds.

**Only tested:** which lines a filter matches, that every command goes through that code, that the
cursor reaches every row, moving rows, the formats of pages and CSV, the totals that are printed,
and all that concerns files and locks. The tests compare the engine with a plain model, and simulate
kills, power cuts, disk faults and commands that run at once. A script kills the real program as it
re-rates two million lines.

**Checked at run time:** the checksum of each page and of the journal, that no new amount is too
large (before a job starts), and that a job has rewritten as many lines as qualified (before it
finishes).
