# Notes

## Open questions
- **What does a cancel do to an amount that someone typed during the job?** SPEC.md says that it
  restores every original value. We take a cancel to undo the rule and nothing else, so the typed
  amount stays, and the table is what it would have been had the job never started.
- **Does the rule cover lines that are added or edited during the job?** We take the whole change to
  happen at the moment that the job starts. A line qualifies by what it held then, and later lines
  are left alone.
- **Can a finished job be canceled?** SPEC.md only speaks of canceling partway, so it can't.
- **How is a fraction of a cent rounded?** Each line goes to the nearest cent, and a half goes away
  from zero, so a refund still cancels the line that it refunds.
- **Is a whole older table damage?** If all three files are put back together, we take it as a
  restored backup, and read it. Files from different moments are damage.
- **Must a wrong journal be noticed even just after a crash?** Until the next change, a crash can
  leave the page files accepting the journal from just before the last commit. A power cut in the
  middle of a change can leave them with no mark, and then a wrong journal is only noticed if a page
  differs from the one that it records. If someone puts such a journal in by hand, it's read as the
  table, and the next writer drops the later lines. We leave that, since closing the first case
  would take another sync in every step, and the second a new file format.
- **Should `load` distrust a file that may have been cut short or rounded?** A last line needs no
  line break, so one that's cut from `125.00` to `12` loads as 12.00. An exponent is read exactly,
  so a spreadsheet's `1.23E+11` loads too. We accept both, since many correct files have them.
- **Is CSV output meant for spreadsheets?** We keep it exact, so that it loads again. So a payee or
  a note that starts with `=` isn't escaped, and a spreadsheet would run it as a formula.

## Rules that must always hold
1. Each qualifying line is changed exactly once, and no other line is changed, even if it moves or
   the job is killed.
2. The whole change appears at once. Every line and every total reads the same, to the cent, from
   the moment that the job starts until after it has finished.
3. Canceling restores every original amount exactly, and that appears at once too.
4. An old amount is saved only if the arithmetic can't give it back.
5. A command that changes lines happens completely or not at all, and once it has succeeded, a kill
   or a power cut doesn't undo it. A job loses at most the step that it was in.
6. No line is lost or counted twice when it grows or moves, or when people work at the same time.
7. A damaged file is reported, and never read as money.

## Other rules that a user would notice
- There's one job at a time, and a canceled one has to be run to its end before the next starts.
- `start` and `cancel` only record the decision. `run` does the work, and one that's under way
  follows a cancel, but stops if another job has started. Running or canceling again does no harm.
- An option can only be given once, so a rule or a total for two territories takes two commands.
- A rule that matches no line is refused, since that's usually a typo.
- An amount has at most two decimals and fits in 64 bits of cents. A factor is more than 0 and has
  at most nine decimals. Anything else is refused, and never rounded.
- A line's payee, territory and note must be UTF-8, and can have 8,000 bytes in all, so that it
  fits in a page.
- Payees and territories match exactly, including their case. A filter on a read sees the amounts
  after the change.
- Ids count from 1 and are never reused. `load` ignores an `id` column, refuses an unknown one, and
  reads standard input for `-`. It adds at the end of the table, while `add` and moves fill gaps.
- Readers and writers wait for each other, apart from `status`, but never for anyone's pipe. `list`
  prints only once it has read the whole listing, and `load` reads a pipe to its end before it takes
  its turn. Past 1 MB, both need that much room in $TMPDIR or /tmp.
- A line that's amended or removed before the job reaches it counts as rewritten.
- A saved amount stays in its row after the job has finished, until the row is next amended or
  re-rated. The files never shrink.
- Back up and restore the folder's three files together, while nothing is changing them. Every
  command refuses a mix of files from different copies, and leaves them as they are.
- A table from an earlier release gains that check with its next change, and the first release can't
  open it after that.
