# Reviews

## 2027-01-08, at ff9fb80 (after standing down)
**No bug found.** All of this was tried over HTTP, on Postgres:
- README.md's first example and its stand-down, as written.
- 300 random seasons with 1,120 contests, against a model written for this review. They had tie-breaks
  in random orders, times on and just past each limit, withdrawals, cancellations and stand-downs.
  Every place, tie-break score, total, rank, leader and representative agreed.
- Odd names, dates, ids, JSON and paging, strangers, and repeats with and without an `idempotency-key`.
  None got a 500, and no ranking was logged.
- 120 rounds of races: a contest's close against a ballot, another close and a cancellation; a season's
  close against standing down, taking it back and a new contest; and a first ballot against a line-up.
  All were answered as if they'd come one at a time. A close and a cancellation of the same contest
  often deadlock, which is logged and delays both by a second or two, but the answers were right.
- Three contests of 50 speakers and 100 judges, with all their ballots and times sent together (1.2 s).
- Killing the server around a close, 30 times. No ballot, result or stand-down was lost. The build from
  before standing down refuses to start on the upgraded database, as README.md says.

### For the owner to decide
These follow the rules as written, but could hurt a member. I saw each one. The worst is first.

1. **The secretary alone can read a judge's whole ballot, even if every judge has replaced their
   token.** Once Juma has voted, the secretary adds made-up members, and puts them in the line-up in
   place of the other two judges, the chair and the timer. The two vote ABC and CBA, and the new chair
   closes. Each of Juma's six possible ballots gave different results. README.md's warning sign, a token
   that stops working, never appears, though the new line-up can be seen. The same change lets the
   secretary or the chair choose the majority. Should the panel be fixed once voting has begun?
2. **The chair or the secretary can have the winner disqualified, and the contest doesn't show it.** All
   three judges ranked Amina first, and Otieno timed her at 5:00. The chair made a friend the timer, who
   changed that to 7:31, and then put Otieno back and closed. Brian won, and the contest names Otieno as
   its timer, with no sign of the first time. There's no appeal. "What officials can still do" doesn't
   list this. Should a change of timer, or a corrected time, be shown?
3. **The secretary can choose the representative, for good.** They stood Amina down and closed the season
   at once, which named Brian. Her request to take it back got 409 `season_closed`. The ticket accepts
   the first step, but the table doesn't say that it wasn't her wish. Should it say who did it?
4. **A representative who can't go is still named** (NOTES.md, question 12). After the close, Brian's
   request to stand down got 409 `season_closed`.
5. **The chair can drop the favourite after every judge has voted,** if she hasn't been timed yet. Even
   if that was a slip, putting her back gets 409 `voting_has_begun`. The only cure is to cancel the
   contest, which the secretary may do to any open one, and which leaves members no record of it.
6. **In a small contest, one judge can learn the others' ballots without comparing notes.** With two
   speakers and three judges, the one who put Brian first reads "2 of 3 judges ranked Amina 1st". NOTES.md
   accepts only what a unanimous result, or all the judges but one, would give away.
7. **A contest with one speaker can decide the season.** After ABC, Chebet spoke alone, got 10 points,
   and led Amina by 16 to 10.
8. **One judge can put Brian ahead of Amina against both of the others,** as NOTES.md says. With ABCD,
   CDAB and BCDA, Brian shares 1st and Amina shares 3rd. That comes with the brief's way of counting.
9. **A judge whose token is lost after they've voted is locked out of everything** until that contest is
   over, since a new one gets 409 `ballot_cast`. That now includes taking back a stand-down in another
   season, which can close in the meantime.

### What's called proved
The claims about the count, the ranking, the leader and line-ups say what README.md said of them. But it
read as if the proofs reached as far as the SQL, and they stop sooner. In a scratch copy, `stet prove`
still passed with all of these slips, none of which is in SQL: the table counted one contest whatever the
season's number, the leader that it showed ignored stand-downs, a close changed the times before the
count, it saved everyone as 1st, and it refused a contest that was ready. README.md now says so once,
above the rules.
