# Notes

## Open questions about the spec

1. **Which precincts are "unconfirmed"?** It could mean only those whose figures were flagged. We
   take the safer reading: every figure is unconfirmed until a second person reports the same counts.
2. **Does a lead include unconfirmed votes?** The lead that the desk sees does. But a wrong figure
   could both pad that lead and hide votes for a rival, so "unbeatable" needs the lead in confirmed
   votes to exceed the unknown ballots too.
3. **What if a maximum is itself wrong?** We trust the editor's number. A held-out count leaves its
   precinct's maximum unknown, and no more than that, so raising a maximum can take back a mark.
4. **What do "implausible", "decisive" and "could move" mean?** The spec gives no numbers. Ours are in
   README.md, and they only steer reporters. None of them affects a total or a mark.

## What must always hold

1. A lead that's marked unbeatable can't be lost or tied, however the missing and unconfirmed
   precincts turn out.
2. A precinct counts once in a race. A correction replaces the earlier report in every total.
3. Counts above a precinct's maximum are in no total until they're resolved.
4. Nobody confirms their own figure, and a changed figure has to be confirmed again.
5. Two reporters never hold the same precinct at once.
6. An implausible or decisive figure always has a job, and so does a missing one.
7. Only the editor sets up precincts, races and reporters, and strangers see nothing.
