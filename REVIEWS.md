# Reviews

## 2027-01-08, at 70ae912

**No bug found.**

### What was tried

- 180,000 random steps against the built server, compared after each with a new model of the rules in
  README.md and NOTES.md: reports, banks, claims, waits, new maximums, withdrawals, mends and 363 kills.
  Small counts made ties common. The desk, the precincts and the jobs always agreed.
- Repeated and misspelled JSON fields, numbers at and past each limit, odd names, long ids and the
  README's short night. Strangers, a dismissed reporter, an editor dismissing herself or another, a
  restart with a reporter's name as `EDITOR_NAME`, and a retry with an `Idempotency-Key`. Expired claims
  were tried on a simulated clock.
- 20 stops while eight callers reported. No acknowledged report was lost, and none was half saved. A
  second server on the same data refuses to start.
- The largest night, with 200-byte names and every figure banked. No read took over 0.3 s. 24 reporters
  who asked for a job at once got 24 precincts in 3.4 s, and a report sent during such a rush waited 3.3 s.
- The data file cut in half. After a clean stop the server refuses to start. After a kill, the store
  takes it for an unfinished write, logs that, and starts with what's left (56 of 200 precincts).

### For the owner to decide

Each of these follows the written rules, but could hurt. All were seen. Counts are Ada's, then Ben's.

1. **A mend can give a mark to the loser, and leaves no trace on the desk.** North (maximum 1,000) is
   confirmed at 500-200 and West (100) is missing, so Ada is unbeatable. The editor sends the candidates
   `Ben.`, `Ada.` and then `Ben`, `Ada`. Both get 200, and Ben is unbeatable with 500 confirmed votes
   that nobody reported for him. `Cy`, `Ben` does the same for Cy in one step. Yet `Ben`, `Ada` sent
   directly gets 409 `has_figures`, though the ticket's words would take it. NOTES.md asks about both.
   Should a mend be shown on the desk, and should the direct swap stay refused?
2. **A race is called while its precinct is still counting in another race.** North (1,000) is the only
   precinct. Mayor is confirmed at 300-200 with no `uncounted`, and council at 300-200 with 400 uncounted.
   Ada is unbeatable for mayor, with a lead of 100 and 0 unknown. She stays so when two people agree on
   a held 1,500-1,200 for council. Leaving `uncounted` out means 0, so two people who forget it make a
   call. Should another race's figure hold up that mark, or make a job for mayor?
3. **A last batch can change the leader with no job, if the count before it was never confirmed.**
   North, East and West each have a maximum of 1,200. East is confirmed at 100-350, and West is missing.
   Ann reports 500-200 in North with 300 uncounted, and Ada leads by 50. She then reports 600-400, and Ben
   leads by 50. North has no job. This is the ticket's case 6 without the confirmation, so there's no bank
   to compare with. Rule 13 in NOTES.md holds only if all of 600-400 counts as one batch. Is that meant?
4. **Two reporters can disagree with no dispute.** North has a maximum of 1,000, and West (5,000) is
   missing. Ann reports 300-200 with 300 uncounted. Bob continues it with 310-200 and 290 uncounted, and
   then corrects his own figure to 100-400. Ada has lost 200 of the votes that Ann saw, and Ben leads, but
   North has no job. Should an unconfirmed figure that someone else continued be remembered?
5. **One person can erase a confirmed figure, and the desk can't see what it was.** Ann and Bob confirm
   500-200. Cy claims the precinct and reports 200-500. That's `disputed` and the mark goes, but Ben leads
   at once, and `GET /precincts/north` shows only Cy's counts. Ann's old partial report, sent again after
   the final count that she reported was confirmed, does the same. Should a dispute show both sides?
