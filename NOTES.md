# Notes

## What must always hold

1. A lead that's marked unbeatable can't be lost or tied, however the uncounted and other unknown
   ballots fall, so long as the confirmed and banked figures stand. A precinct with neither may have as
   many voters as its maximum, or as the size of any of its held or last confirmed figures, in any race.
2. A precinct counts once in a race, and no batch counts twice. A correction replaces the earlier
   report in every total, except that a banked figure stays in the confirmed votes.
3. Counts above a precinct's maximum are in no candidate's total until they're resolved.
4. Nobody confirms their own figure, before or after a new password, and a changed figure has to be
   confirmed again.
5. Two reporters never hold the same precinct at once.
6. An implausible or decisive figure always has a job, and so does a missing or partial one.
7. Only the editor sets up precincts, races and reporters, and strangers see nothing.
8. A report or a wait never lengthens a claim, or ends someone else's.
9. A report that continues the figures it replaces never lowers anyone's confirmed votes. Nor does it
   raise any race's unknown ballots, unless it also gives a missing race a figure that's held.
10. A wait never hides a job, or changes a total, a mark or a score.
11. Mending a name changes no number on the desk, and no job.
12. A refused change leaves the race as it was.
13. An open race's leader never owes that place to one unconfirmed batch that has no job, unless it has
    the race's only votes. A batch is only what a figure adds to its bank.
14. A figure that two people agreed on stays in sight until two agree again or it's withdrawn.
15. Once a race has a figure, it loses a precinct, or part of a maximum, only when the editor says
    that's meant.

Rules 1 and 4 trust the editor to mend a name only to a spelling of the same person.

## Other rules

These are the ones that neither SPEC.md nor README.md gives.

### Reports and the desk

- A ballot is a vote for at most one candidate in each race.
- A report's `uncounted` belongs to each figure in it, so races with different numbers left to count take
  separate reports. Each figure is held or not by itself, but if any part is refused, nothing is saved.
- In a tie, `confirmed_lead` is that of whichever level candidate is listed first.
- A mark isn't final. A correction, a held count, a withdrawal, a new maximum or an added precinct can
  take it back. So can a batch that narrows the lead, until it's confirmed.
- A figure that an older build saved has only its bank from before it, which counts as its last
  confirmed figure. No other earlier report there can start a dispute.

### Jobs, claims and waits

- `POST /jobs/next` ranks and describes a job by just the figures that its caller can help with. Anyone
  can help with a partial figure that isn't held. Otherwise nobody is sent to their own figure, or to a
  held one that two people agree on, which is for the editor to resolve.
- A reporter may hold several claims. An expired one still lets its holder report or set a wait, if
  nobody has claimed the precinct since.
- A wait outlasts a claim, a release, a withdrawal and its sender's dismissal.
- A wait's bad number gets its 400 before an unknown precinct's 404, and that comes before `not_claimed`.

### Names

- A name is shown exactly as the editor last entered it, and a report has to spell it so. Otherwise the
  message of its 400 `bad_counts` quotes the first candidate who has no count, if there is one.
- A race can't list the same name twice, and that 400 `repeated`, like any other bad name, comes before
  `has_figures`. The invisible characters that comparisons ignore are Unicode's format and
  default-ignorable ones. Spaces at either end are ignored too, and any other run of spaces, of any kind,
  counts as one. A saved race that has two such names keeps them, until the editor next sends it and has to
  mend one.
- A name that moves has to keep its count in every figure, even a held one, and in every last confirmed
  figure. The same goes for a figure that was taken over, which is someone else's unconfirmed one that an
  undisputed figure continues, though the desk doesn't show it.
- A change that moves a name is told to keep the order, unless it also has a list of another length or
  leaves out a precinct that has reported. Then it's told to withdraw counts.

### The setup and accounts

- For `has_figures` and `drops_ballots`, a figure of any status counts, and a withdrawn one doesn't. A
  reply leaves out `drop_ballots`.
- A precinct can't be deleted while it's in a race.
- An id is 1 to 40 lower-case letters, digits or hyphens, and a name is up to 200 bytes. A race has 2 to 30
  candidates. A maximum is 1 to 10,000,000, `uncounted` is 0 to 10,000,000, and a count is 0 to
  1,000,000,000.
- The editor chooses reporters' passwords, so "a second person" means a second account.
- A reporter with a new password keeps their claims and figures. It follows the rules for a new
  reporter's, which are checked first. Then an id that's unknown or an editor's gets 404, and a dismissed
  reporter's 409 `dismissed`. A refusal changes nothing.
- Dismissing a reporter ends their claims and sessions. Their figures and confirmations stay, and can
  still support a mark.
