# Notes

## What must always hold

1. A lead that's marked unbeatable can't be lost or tied, however the uncounted and other unknown
   ballots fall, so long as the confirmed and banked figures stand. A precinct with neither may have as
   many voters as its maximum, or as the size of any of its held or last confirmed figures, in any race.
2. A precinct counts once in a race, and no batch counts twice. A correction replaces the earlier
   report in every total, except that a banked figure stays in the confirmed votes.
3. Counts above a precinct's maximum are in no candidate's total until they're resolved.
4. Nobody confirms their own figure, before or after a new password, and a changed figure has to be
   confirmed again.
5. Two reporters never hold the same precinct at once.
6. An implausible or decisive figure always has a job, and so does a missing or partial one.
7. Only the editor sets up precincts, races and reporters, and strangers see nothing.
8. A report or a wait never lengthens a claim, or ends someone else's.
9. A report that continues the figures it replaces never lowers anyone's confirmed votes. Nor does it
   raise any race's unknown ballots, unless it also gives a missing race a figure that's held.
10. A wait never hides a job, or changes a total, a mark or a score.
11. Mending a name changes no number on the desk, and no job.
12. A refused change leaves the race as it was.
13. An open race's leader never owes that place to one unconfirmed batch that has no job, unless it has
    the race's only votes. A batch is only what a figure adds to its bank.
14. A figure that two people agreed on stays in sight until two agree again or it's withdrawn.
15. Once a race has a figure, it loses a precinct, or part of a maximum, only when the editor says
    that's meant.

Rules 1 and 4 trust the editor to mend a name only to a spelling of the same person.

## Other rules

- A race has one seat, and a ballot is a vote for at most one candidate.
- A report's `uncounted` belongs to each figure in it, so races with different numbers left to count
  take separate reports. A figure with any is partial, whatever its status.
- A figure's size, its votes plus its uncounted ballots, decides what's held, possible ballots,
  `high_turnout` and `no_votes`. `lopsided` and `swings_lead` go by its votes.
- A report continues a figure if no count is lower and its size is no larger. That starts no dispute,
  and ends none.
- A confirmed figure that's continued is banked, until a report doesn't continue the banked figure, or
  the latest is confirmed or withdrawn. A held figure that two people agree on is banked too, and like
  any bank it's not in force while its size is over the maximum. A bank that has ended doesn't come
  back, even if a later report continues or repeats it.
- A report that ends a bank by contradicting it is `disputed`, whoever sends it.
- A figure that an older build saved has only its bank from before it, which counts as its last
  confirmed figure. No other earlier report there can start a dispute.
- A figure with a bank in force also `swings_lead` if the bank's counts in its place would change who
  leads, or make or break a tie for the lead, unless the race would then have no votes.
- A report gives every candidate's count in each race that it names, and leaves the precinct's other
  races alone. If any part is refused, nothing is saved.
- Names are shown exactly as entered.
- A report has to spell each candidate's name exactly as the editor last entered it. Otherwise the
  message of its 400 `bad_counts` quotes the first candidate who has no count, if there is one.
- Every figure is unconfirmed until a second person reports the same counts and `uncounted`, even one
  with no job.
- The lead that the desk sees includes unconfirmed votes, so a mark needs the lead in confirmed votes
  to exceed the unknown ballots too.
- In a tie, `confirmed_lead` is that of whichever level candidate is listed first.
- Being held is decided race by race, so a report's other figures still count.
- A precinct's possible ballots are the same in every race, so one typo can hold up several marks until
  it's corrected. The editor's maximum still decides what's held, `high_turnout`, the `max_ballots`
  shown and the order of jobs that tie.
- A last confirmed figure that's over the maximum makes a job in its own race alone. That shows
  `over_maximum` even if the latest figure is also disputed or partial.
- README.md's tests for "implausible" and "decisive", and its scores, only steer reporters. None
  affects a total or a mark. A race's first votes aren't decisive just for putting someone ahead.
- A report ends its sender's claim only if none of the precinct's races is then missing or partial,
  and a held figure isn't missing. Otherwise the claim stays as it was, with the same expiry. So
  someone who confirms a fully counted precinct one race at a time has to claim it again for each.
- A report or a wait on an expired claim is taken if nobody has claimed the precinct since.
- A wait ends its sender's own claim, even a wait of 0 minutes. A bad number gets its 400 before an
  unknown precinct's 404, and that comes before `not_claimed`.
- A wait ends when its time is up, at a new wait, at any saved report for the precinct, even one that
  changes no figure, or when the precinct is deleted. It outlasts a claim, a release, a withdrawal and
  its sender's dismissal.
- Whoever reported or confirmed the current figure can correct it without a claim.
- A reporter may hold several claims. `POST /jobs/next` may send anyone to a partial figure that isn't
  held. Otherwise it never sends someone to their own figure, and sends nobody to a held figure that
  two people agree on, which is for the editor to resolve. It sends nobody to a precinct with a wait.
- `POST /jobs/next` ranks and describes a job by just the figures that its caller can help with.
- Each race in a job shows the first reason in README.md's table that applies. The job's kind is
  `collect` if any shows `missing` or `partial`, so an implausible partial figure is one to `confirm`.
  Jobs that still tie go by precinct id.
- A disputed figure stays disputed through its reporter's own corrections.
- A mark isn't final. A correction, a held count, a withdrawal, a new maximum or an added precinct can
  take it back. So can a batch that narrows the lead, until it's confirmed.
- A race that has figures keeps its number of candidates, and the precincts that reported, until the
  editor withdraws those figures. A precinct can't be deleted while it's in a race.
- A precinct's maximum needs `drop_ballots` to be lowered if any of its races has a figure, in any
  precinct and of any status. A race whose figures have all been withdrawn has none. A reply leaves the
  field out.
- The editor can mend the names in a race that has figures. Each takes the place and the counts of the
  one at the same position, in last confirmed figures too. Names follow the rules for a new race's, which
  are checked before `has_figures`.
- A name that's in both the old list and the new has to keep its count in every figure and last
  confirmed figure, even a held one. Nor can it move onto different counts in a figure that was taken
  over, which is someone else's that an undisputed one continues, though the desk doesn't show that.
- For that and for `repeated`, names are compared ignoring case, spaces at either end, and invisible
  characters: Unicode's format and default-ignorable ones. Any run of spaces, of any kind, counts as one.
  A saved race that has two such names keeps them, until the editor next sends it and has to mend one.
- A change that moves a name is told to keep the order, unless it also has a list of another length or
  leaves out a precinct that has reported. Then it's told to withdraw counts.
- Dismissing a reporter ends their claims and sessions. Their figures and confirmations stay, and can
  still support a mark.
- The editor chooses reporters' passwords, so "a second person" means a second account.
- A new password for a reporter ends the old one and all of their sessions. They keep their claims
  and figures. It follows the rules for a new reporter's, which are checked first. Then an id that's
  unknown or an editor's gets 404, and a dismissed reporter's 409 `dismissed`. A refusal changes
  nothing.
- An editor's password can't be changed, and an editor can't be shut out.
- An id is 1 to 40 lower-case letters, digits or hyphens, and a name is up to 200 bytes. A maximum is
  1 to 10,000,000, and a count is 0 to 1,000,000,000. A race has 2 to 30 candidates.
