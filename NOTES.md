# Notes

## Open questions about the spec

1. **Which precincts are "unconfirmed"?** It could mean only those whose figures were flagged. We
   take the safer reading: every figure is unconfirmed until a second person reports the same counts.
2. **Does a lead include unconfirmed votes?** The lead that the desk sees does. But a wrong figure
   could both pad that lead and hide votes for a rival, so "unbeatable" needs the lead in confirmed
   votes to exceed the unknown ballots too.
3. **What if a maximum is itself wrong?** We trust the editor's number until a count exceeds it.
   Either could then be wrong, so all of that count's ballots are unknown. The price is that a count
   with an extra digit can hold up a mark until it's corrected. Trusting the maximum instead could
   call a race for its loser. The precinct's other races still trust the maximum, so raising one
   can take back a mark. Should a held count hold those up too?
4. **What do "implausible", "decisive" and "could move" mean?** The spec gives no numbers. Ours are in
   README.md, and they only steer reporters. None of them affects a total or a mark. A race's first
   votes aren't decisive just for putting someone ahead, since checking them would cost a second
   visit when most precincts have had none.
5. **Should a report of only some races end the claim?** It does, so a reporter who phones in one
   race at a time has to claim again, and someone else may be sent meanwhile. Keeping the claim would
   instead tie the precinct up after they've left.
6. **Should a dismissed reporter's word still count?** It does, so a mark can rest on two people who
   have both been dismissed. The alternative is to have their figures confirmed again.
7. **What if a password is lost or stolen?** None can be changed. A reporter can be dismissed and
   added under a new name, but could then confirm their own earlier figures. Starting with a new
   `EDITOR_NAME` adds an editor, but no editor can be shut out.

## What must always hold

1. A lead that's marked unbeatable can't be lost or tied, however the missing, held and unconfirmed
   precincts turn out.
2. A precinct counts once in a race. A correction replaces the earlier report in every total.
3. Counts above a precinct's maximum are in no candidate's total until they're resolved.
4. Nobody confirms their own figure, and a changed figure has to be confirmed again.
5. Two reporters never hold the same precinct at once.
6. An implausible or decisive figure always has a job, and so does a missing one.
7. Only the editor sets up precincts, races and reporters, and strangers see nothing.

## Other rules

- A race has one seat, and a ballot is a vote for at most one candidate.
- A figure is a precinct's final count. There's no way to report part of one.
- A report gives every candidate's count in each race that it names, and leaves the precinct's other
  races alone. If any part is refused, nothing is saved.
- A report has to spell each candidate's name exactly as the editor entered it.
- In a tie, `confirmed_lead` is that of whichever level candidate is listed first.
- Being held is decided race by race, so a report's other figures still count.
- A report ends its sender's claim. One on an expired claim is taken if nobody has claimed it since.
- Whoever reported or confirmed the current figure can correct it without a claim.
- A reporter may hold several claims. `POST /jobs/next` never sends someone to their own figure, and
  sends nobody to a held figure that two people agree on, which is for the editor to resolve.
- `POST /jobs/next` ranks and describes a job by just the figures that its caller can help with.
- A job's kind is `collect` if any of its races has no figure, and otherwise `confirm`. Each race
  shows the first reason in README.md's table that applies. Jobs that still tie go by precinct id.
- A disputed figure stays disputed through its reporter's own corrections.
- A mark isn't final. A correction, a held count, a withdrawal, a new maximum or an added precinct can
  take it back.
- A race that has figures keeps its candidates, in order, and the precincts that reported, until the
  editor withdraws those figures. A precinct can't be deleted while it's in a race.
- Dismissing a reporter ends their claims and sessions. Their figures stay.
- The editor chooses reporters' passwords, so "a second person" means a second account.
- An id is 1 to 40 lower-case letters, digits or hyphens, and a name is up to 200 bytes. A maximum is
  1 to 10,000,000, and a count is 0 to 1,000,000,000. A race has 2 to 30 candidates.
