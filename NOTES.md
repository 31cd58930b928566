# Notes

## Rules that must always hold
1. Each qualifying line is changed exactly once, and no other line is changed, even if it moves or
   the job is killed. A card changes it by the first row that it met at the start, and by no other.
2. The whole change appears at once, even for a card. Every line and every total reads the same, to
   the cent, from the moment that the job starts until after it has finished.
3. Canceling restores every original amount exactly, even if the line's payee, territory or period
   was amended meanwhile, and that appears at once too. Adjustments made meanwhile are added to it.
4. An old amount is saved only if the arithmetic can't give it back.
5. A command that changes lines happens completely or not at all, so one that's refused changes no
   field. Once it has succeeded, its change is never lost, even to a kill or a power cut. A job
   loses at most the step that it was in.
6. No line or adjustment (`amend --add`) is lost or counted twice, whether lines grow or move,
   people work at the same time, or a job finishes or is canceled. An adjustment changes its line by
   exactly its amount, and changes no other line.
7. A damaged file is reported, and never read as money. A table that `check` passes isn't refused as
   damaged by the next command, and one that was only left by a kill or a power cut passes.
8. A preview changes nothing, and gives to the cent what `start` would do to the same lines.
9. A load that succeeds adds exactly the lines of one version of its file, and a card is one version
   of its file too.
10. A command never harms a table other than the one that it opened.

README.md gives the rare limits to these: a wrong journal that's put in just after a crash (7),
changes to a CSV file that can't be noticed (9), and files that are swapped singly during a commit
(5 and 10).

## Other rules that a user would notice
### Jobs
- A line qualifies by what it held when the job started, and later lines are left alone.
- Half a cent is rounded away from zero.
- There's one job at a time, and a canceled one has to be run to its end before the next starts.
- A `run` that's under way follows a cancel, but stops if another job has started. Running or
  canceling again does no harm.
- `start` refuses a rule or a whole card that takes no line, since that's usually a typo. A row that
  takes none is only counted, and `preview` succeeds even if nothing is taken.
- While a job can be canceled, an adjustment is also refused as too large if the amount that a
  cancel would leave doesn't fit.
- A line that's amended or removed before the job reaches it counts as rewritten.
- The count of old amounts saved can include lines that were removed or retyped before the job
  reached them. An adjustment can make a job save a line's old amount, or stop needing to, and the
  count follows that.

### Cards and previews
- A card's rows are numbered from 1, without the header and blank lines. A mistake is reported by
  its line in the file, and a card with no rows by its header's line.
- Only the row that takes a line can make its amount too large. Later rows that it meets don't
  count.
- A filter on a read or a preview during a job sees the amounts after the change, and so do the
  conditions of a card that's previewed.

### What can be typed or loaded
- An option can only be given once, so a total for two territories takes two commands, and a rule
  for two takes a card.
- An amount has at most two decimals and fits in 64 bits of cents. A factor is more than 0 and has
  at most nine decimals. Anything else is refused, and never rounded.
- A line's payee, territory and note must be UTF-8, and can have 8,000 bytes in all, so that it
  fits in a page.
- Payees and territories match exactly, including their case.
- Ids count from 1 and are never reused. Counts in messages have commas, and ids don't.
- `load` ignores an `id` column, refuses an unknown one, and reads standard input for `-`. A missing
  file to load, or card, exits with 3.
- A CSV file counts as changed if it's saved in place after its command has opened it and before it
  has been read, even with the same contents. If it's renamed, replaced by a rename or removed, the
  version that was opened is used.

### Sharing a table, and its files
- Readers and writers wait for each other, apart from `status`, but never for anyone's pipe. `list`
  prints only once it has read the whole listing, and `load` reads a pipe to its end before it takes
  its turn. Past 1 MB, both need that much room in $TMPDIR or /tmp. A card is read into memory
  before its command takes its turn.
- The folder may be a symbolic link, but the three files in it may not.
- The files never shrink. `load` adds at the end of the table, while `add` and moves fill gaps. A
  saved amount stays in its row after the job has finished, until the row is next amended or
  re-rated.
- Back up and restore the folder's three files together, while nothing is changing them. Every
  command refuses a mix of files from different copies, and leaves them as they are. All three from
  an earlier moment are a restored backup, and are read. A table in layout 1 or 2 only gains that
  check with its next change.
- Once this release has changed a table, earlier ones may not open it.
