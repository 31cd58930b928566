# Notes

## Open questions
- **What does a cancel do to an amount that someone typed during the job?** SPEC.md says that it
  restores every original value. We take a cancel to undo the rule and nothing else, so the typed
  amount stays, and the table is what it would have been had the job never started.
- **Does the rule cover lines that are added or edited during the job?** We take the whole change to
  happen at the moment that the job starts. A line qualifies by what it held then, and later lines
  are left alone.
- **Can a finished job be canceled?** SPEC.md only speaks of canceling partway, so it can't.
- **How is a fraction of a cent rounded?** Each line goes to the nearest cent, and a half goes away
  from zero, so a refund still cancels the line that it refunds.

## Rules that must always hold
1. Each qualifying line is changed exactly once, and no other line is changed, even if it moves or
   the job is killed.
2. The whole change appears at once. Every line and every total reads the same, to the cent, from
   the moment that the job starts until after it has finished.
3. Canceling restores every original amount exactly, and that appears at once too.
4. An old amount is saved only if the arithmetic can't give it back.
5. A command that changes lines happens completely or not at all, and once it has succeeded, a kill
   or a power cut doesn't undo it. A job loses at most the step that it was in.
6. No line is lost or counted twice when it grows or moves, or when people work at the same time.
7. A damaged file is reported, and never read as money.
