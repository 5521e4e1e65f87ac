# Reviews

The owner has decided cases 1 to 10 below. Cases 4 to 7 are mended, and README.md gives the rest as limits.

## 2027-01-08, at 70ae912

**No bug found.**

### What was tried

- 180,000 random steps against the built server, compared after each with a new model of the rules in
  README.md and NOTES.md: reports, banks, claims, waits, new maximums, withdrawals, mends and 363 kills.
  Small counts made ties common. The desk, the precincts and the jobs always agreed.
- Repeated and misspelled JSON fields, numbers at and past each limit, odd names, long ids and the
  README's short night. Strangers, a dismissed reporter, an editor dismissing herself or another, a
  restart with a reporter's name as `EDITOR_NAME`, and a retry with an `Idempotency-Key`. Expired claims
  were tried on a simulated clock.
- 20 stops while eight callers reported. No acknowledged report was lost, and none was half saved. A
  second server on the same data refuses to start.
- The largest night, with 200-byte names and every figure banked. No read took over 0.3 s. 24 reporters
  who asked for a job at once got 24 precincts in 3.4 s, and a report sent during such a rush waited 3.3 s.
- The data file cut in half. After a clean stop the server refuses to start. After a kill, the store
  takes it for an unfinished write, logs that, and starts with what's left (56 of 200 precincts).

### For the owner to decide

Each of these follows the written rules, but could hurt. All were seen. Counts are Ada's, then Ben's.

1. **A mend can give a mark to the loser, and leaves no trace on the desk.** North (maximum 1,000) is
   confirmed at 500-200 and West (100) is missing, so Ada is unbeatable. The editor sends the candidates
   `Ben.`, `Ada.` and then `Ben`, `Ada`. Both get 200, and Ben is unbeatable with 500 confirmed votes
   that nobody reported for him. `Cy`, `Ben` does the same for Cy in one step. Yet `Ben`, `Ada` sent
   directly gets 409 `has_figures`, though the ticket's words would take it. NOTES.md asks about both.
   Should a mend be shown on the desk, and should the direct swap stay refused?
2. **A race is called while its precinct is still counting in another race.** North (1,000) is the only
   precinct. Mayor is confirmed at 300-200 with no `uncounted`, and council at 300-200 with 400 uncounted.
   Ada is unbeatable for mayor, with a lead of 100 and 0 unknown. She stays so when two people agree on
   a held 1,500-1,200 for council. Leaving `uncounted` out means 0, so two people who forget it make a
   call. Should another race's figure hold up that mark, or make a job for mayor?
3. **A last batch can change the leader with no job, if the count before it was never confirmed.**
   North, East and West each have a maximum of 1,200. East is confirmed at 100-350, and West is missing.
   Ann reports 500-200 in North with 300 uncounted, and Ada leads by 50. She then reports 600-400, and Ben
   leads by 50. North has no job. This is the ticket's case 6 without the confirmation, so there's no bank
   to compare with. Rule 13 in NOTES.md holds only if all of 600-400 counts as one batch. Is that meant?
4. **Two reporters can disagree with no dispute.** North has a maximum of 1,000, and West (5,000) is
   missing. Ann reports 300-200 with 300 uncounted. Bob continues it with 310-200 and 290 uncounted, and
   then corrects his own figure to 100-400. Ada has lost 200 of the votes that Ann saw, and Ben leads, but
   North has no job. Should an unconfirmed figure that someone else continued be remembered?
5. **One person can erase a confirmed figure, and the desk can't see what it was.** Ann and Bob confirm
   500-200. Cy claims the precinct and reports 200-500. That's `disputed` and the mark goes, but Ben leads
   at once, and `GET /precincts/north` shows only Cy's counts. Ann's old partial report, sent again after
   the final count that she reported was confirmed, does the same. Should a dispute show both sides?

## 2027-01-08, at 2f6339a

**No bug found.** This review looked where the one above didn't.

### What was tried

- Upgrades. Nights were saved by fbbc400 and 6a8e0ea, which have the two older layouts, and opened by
  this build, directly and through both, after a kill and after a clean stop. The desk, the precincts and
  the jobs matched the same night on a new store, as did later banks and mends. Sessions, claims and
  dismissals carried over. An old build refuses the new data, and leaves it whole.
- Storage. A file that can't grow gives 507, loses nothing, and takes reports again once it can. A data
  folder that's removed, moved or replaced while in use gives 503, and one behind a link works. Each of
  80 flipped bits in the journal kept the server from starting.
- Accounts. A report whose body arrives after a dismissal, a new password or a logout gets 401 and saves
  nothing. Also tried: odd and accented account names, 60 logins at once, two people with the same
  `Idempotency-Key`, and a search of the log for passwords and tokens.
- Requests: encoded paths, a repeated `limit`, an escaped duplicate key, fractions, and text after the
  JSON. 60 callers at once got exactly 100 races and 1,000 precincts.
- The largest report with its names in `\u` escapes (1.9 MB) is taken. On the largest night, all banked,
  40 callers polled without a pause while another took jobs and reported. Every reply was a 200. The
  slowest read took 12 s, the slowest report 4.7 s, and memory peaked at 560 MiB.

### For the owner to decide

Each of these follows the written rules, but could hurt. All were seen. They're numbered on from those
above, and counts are Ada's, then Ben's.

6. **A slip in a mend can call a race.** A mend has to send the whole list of precincts again. North
   (maximum 1,000) is confirmed at 300-200. West (5,000) is missing, and Ann has claimed it. The editor
   mends Ben's name, but lists only North. That gets 200, and Ada is unbeatable at once, with 0 unknown.
   West's job is gone, and Ann's report of 100-3,000 gets 400 `unknown_race`. Typing 500 for a missing
   precinct's 5,000 can make a call in the same way. Should a change to the setup that gives a mark be
   refused until the editor says that it's meant?
7. **One person can drop ballots that two agreed on, and so call a race.** North (2,000) is confirmed at
   900-300. In West (500), Ann and Bob agree on 150-150 with 900 uncounted. That's held, with 1,200 unknown
   and no mark. Bob then reports 160-160, and forgets `uncounted`. Ada is unbeatable, with a lead of 600
   and 500 unknown. West has no job and shows no bank, so nothing is left to tell the editor that its
   maximum may be wrong. Raising it to 1,200 takes the mark back. Should a held bank keep its ballots
   unknown, or keep a job, until a second person agrees with the smaller figure?
8. **An unconfirmed typo can hide the closest race, and get no job.** For mayor, North (1,000) is confirmed
   at 405-400, East (5,000) has Ann's 400-398, and West (4,000) is missing. West is the top job, at 50,000.
   Ann mistypes East as 3,400-398. That's just short of `lopsided` and keeps the same leader, so East has
   no job. West falls to 133, and Bob is sent to a race with a lead of 500 instead, though the confirmed
   lead for mayor is 5. Should a score go by the closer of the two leads?
9. **A dismissal can't be undone.** No route brings back a reporter who was dismissed by mistake, and
   adding her name again gets 409 `taken`. She needs a second account, which counts as a second person
   for her own figures. Should the editor be able to reinstate her?
10. **`/healthz` answers 200 while nothing can be saved.** It did so while every report got 507 or 503 in
    the storage cases above. Reads still worked with the file full, so that may be wanted, but a monitor
    wouldn't notice. Should it fail then?
