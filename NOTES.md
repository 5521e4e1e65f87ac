# Notes

## What must always hold

1. A lead that's marked unbeatable can't be lost or tied, however the missing, held and unconfirmed
   precincts turn out. Each may have as many voters as its maximum, or as its largest held count in
   any race.
2. A precinct counts once in a race. A correction replaces the earlier report in every total.
3. Counts above a precinct's maximum are in no candidate's total until they're resolved.
4. Nobody confirms their own figure, before or after a new password, and a changed figure has to be
   confirmed again.
5. Two reporters never hold the same precinct at once.
6. An implausible or decisive figure always has a job, and so does a missing one.
7. Only the editor sets up precincts, races and reporters, and strangers see nothing.
8. A report never lengthens a claim, or ends someone else's.

## Other rules

- A race has one seat, and a ballot is a vote for at most one candidate.
- A figure is a precinct's final count. There's no way to report part of one.
- A report gives every candidate's count in each race that it names, and leaves the precinct's other
  races alone. If any part is refused, nothing is saved.
- A report has to spell each candidate's name exactly as the editor entered it.
- Every figure is unconfirmed until a second person reports the same counts, even one with no job.
- The lead that the desk sees includes unconfirmed votes, so a mark needs the lead in confirmed votes
  to exceed the unknown ballots too.
- In a tie, `confirmed_lead` is that of whichever level candidate is listed first.
- Being held is decided race by race, so a report's other figures still count.
- While a precinct has a held figure, its possible ballots in every race are the largest total among
  its held figures. So one typo can hold up several marks until it's corrected. The editor's maximum
  still decides what's held, `high_turnout`, the `max_ballots` shown and the order of jobs that tie.
- README.md's tests for "implausible" and "decisive", and its scores, only steer reporters. None
  affects a total or a mark. A race's first votes aren't decisive just for putting someone ahead.
- A report ends its sender's claim only if none of the precinct's races is then missing, and a held
  figure isn't missing. Otherwise the claim stays as it was, with the same expiry. So someone who
  confirms a fully reported precinct one race at a time has to claim it again for each.
- A report on an expired claim is taken if nobody has claimed the precinct since.
- Whoever reported or confirmed the current figure can correct it without a claim.
- A reporter may hold several claims. `POST /jobs/next` never sends someone to their own figure, and
  sends nobody to a held figure that two people agree on, which is for the editor to resolve.
- `POST /jobs/next` ranks and describes a job by just the figures that its caller can help with.
- A job's kind is `collect` if any of its races has no figure, and otherwise `confirm`. Each race
  shows the first reason in README.md's table that applies. Jobs that still tie go by precinct id.
- A disputed figure stays disputed through its reporter's own corrections.
- A mark isn't final. A correction, a held count, a withdrawal, a new maximum or an added precinct can
  take it back.
- A race that has figures keeps its candidates, in order, and the precincts that reported, until the
  editor withdraws those figures. A precinct can't be deleted while it's in a race.
- Dismissing a reporter ends their claims and sessions. Their figures and confirmations stay, and can
  still support a mark.
- The editor chooses reporters' passwords, so "a second person" means a second account.
- A new password for a reporter ends the old one and all of their sessions. They keep their claims
  and figures. It follows the rules for a new reporter's, which are checked first. Then an id that's
  unknown or an editor's gets 404, and a dismissed reporter's 409 `dismissed`. A refusal changes
  nothing.
- An editor's password can't be changed, and an editor can't be shut out.
- An id is 1 to 40 lower-case letters, digits or hyphens, and a name is up to 200 bytes. A maximum is
  1 to 10,000,000, and a count is 0 to 1,000,000,000. A race has 2 to 30 candidates.
