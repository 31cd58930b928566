# rerate

`rerate` keeps a streaming service's royalty statement lines in a folder, and lets its accountants
re-rate millions of them at once. Such a change is too large to save in one go, so it's a *job* that
rewrites the table in small durable steps. Even so, everyone sees the whole change from the moment
that the job starts. The job can be killed and resumed, people can edit lines meanwhile, and until
it has finished, a cancel restores every original amount.

## Re-rating some lines
Build the program in this folder, put it on your PATH, and go to an empty folder.

    stet build -o tmp/rerate
    export PATH="$PWD/tmp:$PATH"
    cd "$(mktemp -d)"

In the examples below, you type what follows each `$`, and the other lines are what's printed. First
make a table in the folder `db`, and load 150,000 lines into it from a CSV file.

```console
$ echo payee,territory,period,amount > lines.csv
$ yes Ada,US,2026-10,10.05 | head -n 100000 >> lines.csv
$ yes Bo,DE,2026-11,2.50 | head -n 50000 >> lines.csv
$ rerate db init
$ rerate db load lines.csv
loaded 150,000 lines
$ rerate db total --by territory
territory,lines,amount
DE,50000,125000.00
US,100000,1005000.00
```

Now start a job that cuts the US lines by a tenth. `start` only records the rule, but the totals
show all of it already.

```console
$ rerate db start --territory US --scale 0.9
job 1: scale by 0.9 where territory is US
it takes 100,000 lines from 1005000.00 to 905000.00
$ rerate db total --by territory
territory,lines,amount
DE,50000,125000.00
US,100000,905000.00
```

`run` does the rewriting. Here it stops after one step, and `status` shows how far it has come. An
old amount is saved when rounding means that the arithmetic can't give it back.

```console
$ rerate db run --steps 1
applying: 128 of 361 pages, 52,556 lines rewritten, 52,556 old amounts saved
$ rerate db status
job 1: scale by 0.9 where territory is US
it takes 100,000 lines from 1005000.00 to 905000.00
applying: 128 of 361 pages, 52,556 lines rewritten, 52,556 old amounts saved
```

Suppose that the rate was wrong. After `cancel`, the original totals are back at once, and `run`
then restores the lines that were rewritten.

```console
$ rerate db cancel
canceling: 0 of 361 pages, 52,556 lines rewritten, 0 restored
$ rerate db total --by territory
territory,lines,amount
DE,50000,125000.00
US,100000,1005000.00
$ rerate db run
canceled: 52,556 lines rewritten, 52,556 restored
```

This time, use the right rate and run the job to its end. If `run` is killed, just run it again.

```console
$ rerate db start --territory US --scale 0.95
job 2: scale by 0.95 where territory is US
it takes 100,000 lines from 1005000.00 to 955000.00
$ rerate db run
finished: 100,000 lines rewritten, 0 old amounts saved
$ rerate db show 1
id,payee,territory,period,amount,note
1,Ada,US,2026-10,9.55,
$ rerate db check
ok: 150,000 lines
```

## Commands
Each command comes after the table's folder, and `--help` after one lists its options.

| Command | What it does |
|-|-|
| `init` | Makes an empty table. |
| `load FILE`, `add`, `amend ID`, `remove ID` | Change the table's lines, even during a job. |
| `amend ID --add AMOUNT` | Adjusts one line by an amount. |
| `show ID`, `list`, `total [--by payee\|territory\|period]` | Print lines or totals as CSV. |
| `start --add AMOUNT`, `--scale FACTOR` or `--set AMOUNT` | Records a rule, which every read shows from now on. |
| `start --card FILE` | Records a whole rate card as one job. |
| `preview [--by payee\|territory\|period\|row]` | Takes the options of `start`, and prints what it would do. It changes nothing. |
| `run [--steps N] [--pages N]` | Works through the pages, from wherever the job stopped. |
| `status [--watch]` | Prints the job and its progress, and with `--watch` goes on until the job is over. |
| `cancel` | Takes the job back. Every read shows the original amounts from now on, with any adjustments, and `run` restores the pages. |
| `check` | Verifies the pages, the index and the job. It changes nothing, and finds any damage that would stop a change. |

`start`, `preview`, `list` and `total` choose lines by `--payee`, `--territory`, `--from` and `--to`
(months), and `--min` and `--max` (amounts). The exit code is 1 if a command is refused, 2 for a
wrong command line, and 3 if a file is damaged, changes while it's in use or can't be read or
written. If a command can't print its message, it exits with 101, though its change has been saved.

### Rate cards
A rate card gives different lines different rates in one job. This one raises Ada's lines by a
tenth, and takes 0.10 off any other line in DE.

```console
$ printf '%s\n' payee,territory,add,scale Ada,,,1.1 ,DE,-0.10, > card.csv
$ rerate db preview --card card.csv --by payee
payee,lines,before,after,change
Ada,100000,955000.00,1051000.00,96000.00
Bo,50000,125000.00,120000.00,-5000.00
$ rerate db start --card card.csv
job 3: rate card of 2 rows
it takes 150,000 lines from 1080000.00 to 1171000.00
```

A card is CSV, from a file or `-` for standard input. Its header names any of `payee`, `territory`,
`from`, `to`, `min`, `max`, `add`, `scale` and `set`, which mean what those options do. An empty
cell is no condition, and each row fills exactly one of the last three. A line is taken by the first
row that it meets, so put exceptions first. Filters on the command line narrow the whole card.

`preview` prints `lines,before,after,change` for the lines that would be taken, as readers see them,
even during a job. `--by row` lists every row of the card, including those that take nothing.

### Adjustments
An adjustment adds to the amount that `show` would print for one line at that moment.

```console
$ rerate db amend 1 --add 1.50
line 1 goes from 10.51 to 12.01
$ rerate db list --min 12
id,payee,territory,period,amount,note
1,Ada,US,2026-10,12.01,
```

The amount may be negative or zero, and the result may be below zero. It can be given with
`--payee`, `--territory`, `--period` and `--note`, but not with `--amount`. If it's refused, none of
them changes.

If a job is canceled, an adjustment that was made during it is added to the line's original amount.
So 10.00, halved to 5.00 and adjusted to 6.50, goes to 11.50. That sum has to fit too. This holds
even if the adjustment had brought the line to zero.

## Limits in ordinary work
- **An amount that's typed during a job stays after a cancel,** even if it includes the job's rate.
- **Repeating a finished job's `start` re-rates again.** Two runs of `--scale 0.9` scale by 0.81.
- **Giving the same adjustment twice adds twice.** So if one is killed, exits with 101 or says that
  its change may have been saved, look at the line before you repeat it.
- **A card can't single out a blank payee or territory,** since an empty cell takes everyone.
- **Input that ends early is loaded as far as it goes,** and a card's is used as far as it goes. The
  last line needs no line break, so one that's cut from `125.00` to `12` is read as 12.00.
- **An exponent is read exactly,** so a number that a spreadsheet has rounded to `1.23E+11` is
  accepted as 123000000000.00.
- **Cells that look like formulas aren't escaped,** so that a listing loads again. A spreadsheet
  would run a payee, a territory or a note that starts with `=`.
- **A suspended `run`, as by Ctrl-Z, holds up other commands** until it's resumed or killed. Only
  `status` answers.
- **A large card slows each command and each step,** until the next job replaces it. So keep
  `--pages` large for one.
- **A card is slow if a thousand or more of its rows differ only in their months or amounts.** Rows
  with the same `payee` and `territory` cells, whether filled or empty, are tried one by one for
  each line that has those names.

## Rare limits, with crashes and with files that are moved or changed
- **A wrong journal just after a crash may not be noticed.** Until the next change, a crash can
  leave the page files accepting the journal from just before the last commit. A power cut in the
  middle of a change can leave them with no mark, and then a wrong journal is only noticed if a page
  differs from the one that it records. If someone puts such a journal in by hand, it's read as the
  table, and the next writer drops the later lines.
- **Some changes to a CSV file can't be noticed.** A load or a card uses one whole version of its
  file, or exits with 3 and does nothing. But a file whose writer has stopped halfway, for all the
  time from when it's opened until it has been read, passes for a whole version. Nor is a change
  noticed behind a pipe, or in a standard input that's partly read already or open for writing too.
  It's always safe to write the new version under another name, and then rename it.
- **Move a table's folder, and not its files.** A command stays with the folder that it found when
  it began, even if that's renamed or replaced. If the table is removed, or its files are moved out,
  the command exits with 3. But one that's saving just as the files are moved still puts its journal
  in the folder, over any other that's there by then.
- **A copy by hard links (`cp -al`) isn't a separate table.** Changing either one damages the other.

## How long it takes
These times are from one machine, with a table of five million lines (180 MB) that took about 1.2 s
to load.

| The job | To preview, start or total | To run |
|-|-|-|
| One rule that changes every line | 0.2 s | 1.3 s |
| A card of 50,000 payees | 1 to 5 s | 8 to 13 s |
| A card with a row for each of 10 payees, 200 territories and 25 months | 1 s | 8 s |
| A card of a thousand bands of amounts, for all lines | 6 s | about half a minute |

The first took 10 MB of memory or less, and the second under 40 MB. A card of 50,000 rows adds about
30 ms to each command and each step, and previewing one during another's job took up to 11 s.

## What's proved, and what's only tested
`stet prove` checks the proofs, which hold for every input, and `stet test --scripts` runs the
tests. In short, the arithmetic and what each change does to the table in memory are proved, while
saving it to files is only tested.

**These are proved for a whole table** (src/ledger.stet), of any size and however its rows move:
- Starting a job shows every qualifying line changed exactly once, by the first row of the card that
  it met, and no other line changed. The count and the totals that it works out are right, and no
  new amount is too large.
- A step changes no line that readers see, loses none and copies none. That includes the last step,
  so the stored amounts end up as the ones that were shown. Each step brings the job nearer its end.
- A cancel shows the exact lines from before the start, with the edits that were made since.
- Adding, loading, amending or removing a line changes that line and no other, both now and after a
  cancel. An amount that's typed during a job stays. An adjustment adds exactly its amount, both to
  what readers see and to what a cancel would leave.
- Through all of those, no line that the job has yet to rewrite or restore gets out of its reach,
  and a new job never mistakes a line for one that it has already done (src/coverage.stet).
- `total` prints the exact count and sum of the matching lines that readers see, overall or by
  group.
- `preview` prints the exact count and sums of the lines that the rule would take, overall, by group
  or by row, with the new amounts that `start` would show. It opens the table only to read, and
  never commits.

Those proofs are about one change at a time, in memory, and each leaves the table as the next one
needs it. They assume that **a page reads back as it was last written**, and that the next command
opens the pages and the job that the last one committed. They only cover a change that succeeds, and
it's proved that one that fails is never committed.

**These are proved for a row, a line or a page:**
- A filter matches just the lines that meet all its conditions, and an amendment changes just the
  fields that it gives.
- A card's index finds the same row as trying each in order, so no line gets a rate that names
  another payee or territory. It doesn't even try those rows.
- A new amount is exact, rounded once to the nearest cent. Scaling never turns a payment into a
  debt, and a refund still cancels the line that it refunds, if both are scaled by one factor.
- An old amount is saved only if running the arithmetic backward doesn't give it back. So
  `start --add` never saves one, and nor does a `--scale` of 1 or more unless the line is adjusted.
  That a `--scale` below 1 saves only those that it must is only tested.
- Two adjustments to a line, one after the other during a job, both count in full, and a cancel then
  leaves the original amount plus both.
- The rows that are packed into a page's bytes read back exactly.

It's also proved that `load`, `add`, `amend`, `remove`, `start` and `cancel` succeed only after
exactly one commit, that `amend` reads and changes its line with the table opened just once, and
that one `run` never works on two jobs.

**These are only tested:**
- The assumptions above hold, as does all that concerns files, locks, pipes, kills, power cuts and
  damage. That includes people who adjust one line at the same time, a CSV file or a folder that's
  replaced during a command, and that `check` finds whatever a change would.
- Each command hands the proved code what you gave it. For example, `load` adds every line of its
  file, and `remove` takes the line that you named.
- A valid command is accepted, `run` commits its steps, and a job keeps the count and the totals
  that it started with.
- A line is found by its id, so ids stay unique, and `list` and `show` find every line. The amounts
  that they print come from the proved code.
- Options and CSV are read correctly, including a card's. Apart from the output of `total` and
  `preview`, all that's printed is only tested too, including the counts of rows that took no line
  and of old amounts saved.

The tests compare the engine with a plain model, and simulate kills, power cuts, disk faults and
commands that run at once, including loads and adjustments during a job. They mix the files of
different copies, and open tables that earlier releases saved in the middle of a job. They save a
command's file again, or replace its folder, before each of its file operations. One script kills
the real program as it re-rates two million lines, and has eight people adjust one of them at once.
Others pipe it into itself, stall its input and output, change its files as it waits, and take five
million lines through two cards of 50,000 rows. One follows this page's examples. The tests of whole
commands are in src/commands/, by subject, and the scripts are in test/.

**The program also checks some things as it runs.** It checks each page's checksum and the
journal's, that each page is the version that the journal records, that the page files' marks name
the journal, that a page's rows fit in it, and that a job has rewritten as many lines as qualified
before it finishes.

## How it works
- Rows vary in size, and live in checksummed pages of 8 KB. One that outgrows its page moves to any
  page with room, behind the cursor or ahead of it, and an index follows it (src/rows.stet).
- Each row carries the number of the last job that dealt with it. Reads apply the rule to a row that
  qualifies and lacks that stamp. A row is always brought up to date before it moves (src/job.stet).
- When a row is rewritten, the arithmetic is tried backward. Only if that misses is the old amount
  saved, in the row itself. Otherwise the row notes which row of the card took it, so a cancel
  doesn't depend on what the line holds by then. An adjustment moves both amounts, and tries again.
- A card is kept in the journal, and indexed by territory and payee when it's read (src/card.stet).
  `start` runs a preview first (src/preview.stet).
- A total and a preview share one scan of the table (src/ledger.stet), and one way of adding up
  lines by group (src/groups.stet).
- A step covers 128 pages. They're committed together with the cursor, by replacing a small journal
  (src/store.stet). Other commands get their turn between steps.
- A CSV file is read twice, and is only used if its checksum, size and time have stayed the same
  (src/input.stet).
- The journal records each page's checksum, and each page file ends in a mark that names its
  journal, so files from different copies aren't read as one table (src/commit_mark.stet).

### Older tables
A table has been saved in four layouts. All of them still open, even in the middle of a job, and a
table's next change saves it in the latest.

| Layout | What it has | How it's read today |
|-|-|-|
| 1 | Each page holds its own checksum, but nothing ties the page files to the journal. | A writer records the checksums that the pages have now (src/page_file.stet). |
| 2 | The journal also holds each page's checksum and a count of commits, and index.pages ends in that count. | A journal with a lower count is refused, and a writer checks every page's version (src/commit_mark.stet). |
| 3 | Both page files end in a mark that names their journal, in place of the count. | Its rule, like those of layouts 1 and 2, is read as a single change (src/rule.stet). |
| 4 | A rule may hold a card, and a rewritten row says which row of the card took it. | This is today's layout. The card's first row keeps the tag that the older ones use (src/page.stet). |

The tests open real tables in layouts 1 and 3, which are beside src/commands/copies.tests, and build
one in layout 2 (src/store.tests).
