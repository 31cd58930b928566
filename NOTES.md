# Notes

## Open questions
None.

## Rules that must always hold
1. Each qualifying line is changed exactly once, and no other line is changed, even if it moves or
   the job is killed. A card changes it by the first row that it met at the start, and by no other.
2. The whole change appears at once, even for a card. Every line and every total reads the same, to
   the cent, from the moment that the job starts until after it has finished.
3. Canceling restores every original amount exactly, even if the line's payee, territory or period
   was amended meanwhile, and that appears at once too. Adjustments made meanwhile are added to it.
4. An old amount is saved only if the arithmetic can't give it back.
5. A command that changes lines happens completely or not at all, and once it has succeeded, a kill
   or a power cut doesn't undo it. A job loses at most the step that it was in.
6. No line is lost or counted twice when it grows or moves, or when people work at the same time.
7. A damaged file is reported, and never read as money. (README.md gives the one limit: a wrong
   journal that's put in just after a crash.)
8. A preview changes nothing, and gives to the cent what `start` would do to the same lines.
9. An adjustment (`amend --add`) changes its line by exactly its amount, and changes no other line.
10. Every adjustment that succeeded counts once, even if several people adjust one line at the same
    time, and whether a job then finishes or is canceled.
11. A refused adjustment changes nothing, not even the other fields that it gave.
12. A load that succeeds adds exactly the lines of one version of its file, and a card is one
    version of its file too. (README.md gives the changes that can't be noticed.)
13. A command never harms a table other than the one that it opened, and a change that succeeded is
    never lost. (README.md gives the one limit: files that are swapped singly during a commit.)
14. A table that `check` passes isn't refused as damaged by the next command, and one that was only
    left by a kill or a power cut passes.

## Other rules that a user would notice
- The whole change happens at the moment that the job starts. A line qualifies by what it held then,
  and later lines are left alone.
- A cancel undoes the rule and nothing else, so an amount that was typed during the job stays. A
  finished job can't be canceled.
- While a job can be canceled, an adjustment is also refused as too large if the amount that a
  cancel would leave doesn't fit. Rule 3 outranks the ticket there.
- An adjustment can make a job save a line's old amount, or stop needing to, and the count of old
  amounts saved follows it.
- Each line goes to the nearest cent, and a half goes away from zero.
- There's one job at a time, and a canceled one has to be run to its end before the next starts.
- `start` and `cancel` only record the decision. `run` does the work, and one that's under way
  follows a cancel, but stops if another job has started. Running or canceling again does no harm.
- An option can only be given once, so a total for two territories takes two commands, and a rule
  for two takes a card.
- `start` refuses a rule or a whole card that takes no line, since that's usually a typo. A row that
  takes none is only counted, and `preview` succeeds even if nothing is taken.
- A card's rows are numbered from 1, without the header and blank lines. A mistake is reported by
  its line in the file, and a card with no rows by its header's line. The job keeps its own copy.
- Only the row that takes a line can make its amount too large. Later rows that it meets don't
  count.
- A preview during a job starts from the amounts that readers see, for its conditions too.
- An amount has at most two decimals and fits in 64 bits of cents. A factor is more than 0 and has
  at most nine decimals. Anything else is refused, and never rounded.
- A line's payee, territory and note must be UTF-8, and can have 8,000 bytes in all, so that it
  fits in a page.
- Payees and territories match exactly, including their case. A filter on a read sees the amounts
  after the change.
- Ids count from 1 and are never reused. `load` ignores an `id` column, refuses an unknown one, and
  reads standard input for `-`. It adds at the end of the table, while `add` and moves fill gaps.
- Counts in messages have commas, and ids don't. A missing file to load, or card, exits with 3.
- A CSV file counts as changed if it's saved in place after its command has opened it and before it
  has been read, even with the same contents. If it's renamed, replaced by a rename or removed, the
  version that was opened is used.
- The last line of a CSV file needs no line break, and a number's exponent is read exactly.
- CSV output is exact, so that it loads again. Nothing is escaped for a spreadsheet.
- Readers and writers wait for each other, apart from `status`, but never for anyone's pipe. `list`
  prints only once it has read the whole listing, and `load` reads a pipe to its end before it takes
  its turn. Past 1 MB, both need that much room in $TMPDIR or /tmp. A card is read into memory
  before its command takes its turn.
- A line that's amended or removed before the job reaches it counts as rewritten.
- A saved amount stays in its row after the job has finished, until the row is next amended or
  re-rated. The files never shrink.
- Back up and restore the folder's three files together, while nothing is changing them. Every
  command refuses a mix of files from different copies, and leaves them as they are. All three from
  an earlier moment are a restored backup, and are read.
- A command finds its table as it begins, before it waits for a pipe or for its turn. The folder may
  be a symbolic link, but the three files in it may not.
- A table from an earlier release gains that check with its next change. Once this release has
  changed a table, earlier ones may not open it.
