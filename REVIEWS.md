# Reviews

## 2027-01-08, at ff9fb80 (after standing down)
**No bug found.** All of this was tried over HTTP, on Postgres:
- README.md's first example and its stand-down, as written.
- 300 random seasons with 1,120 contests, against a model written for this review. They had tie-breaks
  in random orders, times on and just past each limit, withdrawals, cancellations and stand-downs.
  Every place, tie-break score, total, rank, leader and representative agreed.
- Odd names, dates, ids, JSON and paging, strangers, and repeats with and without an `idempotency-key`.
  None got a 500, and no ranking was logged.
- 120 rounds of races: a contest's close against a ballot, another close and a cancellation; a season's
  close against standing down, taking it back and a new contest; and a first ballot against a line-up.
  All were answered as if they'd come one at a time. A close and a cancellation of the same contest
  often deadlock, which is logged and delays both by a second or two, but the answers were right.
- Three contests of 50 speakers and 100 judges, with all their ballots and times sent together (1.2 s).
- Killing the server around a close, 30 times. No ballot, result or stand-down was lost. The build from
  before standing down refuses to start on the upgraded database, as README.md says.

### For the owner to decide
These follow the rules as written, but could hurt a member. I saw each one. The worst is first.

1. **The secretary alone can read a judge's whole ballot, even if every judge has replaced their
   token.** Once Juma has voted, the secretary adds made-up members, and puts them in the line-up in
   place of the other two judges, the chair and the timer. The two vote ABC and CBA, and the new chair
   closes. Each of Juma's six possible ballots gave different results. README.md's warning sign, a token
   that stops working, never appears, though the new line-up can be seen. The same change lets the
   secretary or the chair choose the majority. Should the panel be fixed once voting has begun?
2. **The chair or the secretary can have the winner disqualified, and the contest doesn't show it.** All
   three judges ranked Amina first, and Otieno timed her at 5:00. The chair made a friend the timer, who
   changed that to 7:31, and then put Otieno back and closed. Brian won, and the contest names Otieno as
   its timer, with no sign of the first time. There's no appeal. "What officials can still do" doesn't
   list this. Should a change of timer, or a corrected time, be shown?
3. **The secretary can choose the representative, for good.** They stood Amina down and closed the season
   at once, which named Brian. Her request to take it back got 409 `season_closed`. The ticket accepts
   the first step, but the table doesn't say that it wasn't her wish. Should it say who did it?
4. **A representative who can't go is still named** (NOTES.md, question 12). After the close, Brian's
   request to stand down got 409 `season_closed`.
5. **The chair can drop the favourite after every judge has voted,** if she hasn't been timed yet. Even
   if that was a slip, putting her back gets 409 `voting_has_begun`. The only cure is to cancel the
   contest, which the secretary may do to any open one, and which leaves members no record of it.
6. **In a small contest, one judge can learn the others' ballots without comparing notes.** With two
   speakers and three judges, the one who put Brian first reads "2 of 3 judges ranked Amina 1st". NOTES.md
   accepts only what a unanimous result, or all the judges but one, would give away.
7. **A contest with one speaker can decide the season.** After ABC, Chebet spoke alone, got 10 points,
   and led Amina by 16 to 10.
8. **One judge can put Brian ahead of Amina against both of the others,** as NOTES.md says. With ABCD,
   CDAB and BCDA, Brian shares 1st and Amina shares 3rd. That comes with the brief's way of counting.
9. **A judge whose token is lost after they've voted is locked out of everything** until that contest is
   over, since a new one gets 409 `ballot_cast`. That now includes taking back a stand-down in another
   season, which can close in the meantime.

### What's called proved
The claims about the count, the ranking, the leader and line-ups say what README.md said of them. But it
read as if the proofs reached as far as the SQL, and they stop sooner. In a scratch copy, `stet prove`
still passed with all of these slips, none of which is in SQL: the table counted one contest whatever the
season's number, the leader that it showed ignored stand-downs, a close changed the times before the
count, it saved everyone as 1st, and it refused a contest that was ready. README.md now says so once,
above the rules.

## 2027-01-08, at cb5b6af (the same code, where the last review didn't look)
**No bug found.** This was also over HTTP, on Postgres:
- A failing database. Two copies served 60 seasons with 240 contests while their connections were cut
  about 3,000 times, and each request was retried under an `idempotency-key`. In 222 tries the outcome
  was unknown. Nothing was lost or added twice, and the places and points agreed with a model.
- Two copies at once, on tables small enough for Postgres to scan. Up to 450 ballots and times sent
  together were all accepted, as were 30 closes. Of 230 new contests for one season exactly 200 were
  taken, and 50 requests under one key added one member.
- Requests whose body was still arriving when the other copy replaced that judge, timer or chair, added
  a speaker, cancelled the contest or ended the token. Each was refused. A late repeat of a time, under
  its key, didn't undo a correction.
- Upgrading from the first build (0d61fb5) with half-voted contests, killing the new one 40 times as it
  started. Ballots were kept, and a speaker who had been dropped was listed as withdrawn. In a second
  upgrade, old results changed only by `settled_by` and the words that a7b2915 added on purpose.
- Restoring a `pg_dump` in mid-contest, and then closing it. Also 22 writes by psql that README.md says
  the database refuses, and it refused them all.
- A history of 20,000 contests. A new season took no longer, and paging listed each contest once.
- How long a close takes, which README.md says isn't compared. Over 400 closes, the median was 4.8 ms
  whether or not two judges swapped ballots.
- `stet release`, and README.md's examples on what it built, in Nairobi's time zone.

### For the owner to decide
These also follow the rules as written, and I saw each one. They're numbered on from the list above,
with the worst first.

10. **"Tell the chair before the close" doesn't save a judge's vote.** Lulu replaced her token, as
    README.md advises. Before she voted, the secretary made another and cast the deciding ballot as her.
    She got 401, which is the warning, but the chair could only hold off closing: replacing Lulu got 409
    `judge_has_voted`, and cancelling or making her a token got 403. The secretary then named a new
    chair, who closed, and Brian won by the forged ballot. Should a chair be able to void a contest?
11. **The secretary can act as the timer, with no change to the line-up.** Otieno replaced his token and
    timed Amina, every judge's first choice, at 5:00. The secretary made a new token for him and changed
    that to 7:31, which disqualified her. `ballot_cast` protects only judges, and README.md warns only
    them. Showing a change of timer, as 2 suggests, wouldn't catch this.
12. **A run-off earns full points, so it can put both speakers past someone who wasn't in it.** After ABC
    and ACB, Amina had 20, and Brian and Chebet 14. She stood down, which left no leader, so those two
    held a run-off. When she took it back, she was third: Brian 24, Chebet 22, Amina 20. Should a run-off
    only settle the tie?
13. **Coming last can win the season.** Amina and Brian each had two wins and two second places, and 28
    points. Brian then came last of three in a contest that she missed. It added no points, but the
    countback includes it, so closing the season named him. Should a tie go to whoever spoke more often?
14. **One early ballot fixes the field, and can't be taken back.** In January, Juma voted in a contest
    dated 30 November, in which nobody had been timed. After that no speaker could be added, he couldn't
    be replaced, and the season's tie-breaks couldn't be set. The only cure is to cancel the contest.
15. **A line-up that's out of date drops a speaker without warning.** The secretary added Daudi, and Juma
    voted. The chair then replaced a judge, from her earlier copy of the line-up. That got 204 and dropped
    Daudi, and putting him back got 409 `voting_has_begun`. This is 5, with nobody meaning to drop anyone.
    Daudi could then be made a judge of his former rivals, and vote.
16. **Restoring a backup brings ended tokens back.** After the backup, Amina's token was ended and Lulu
    replaced hers. After the restore both old ones worked, Lulu's new one got 401, and the one that the
    secretary had seen cast her ballot. README.md doesn't say to replace tokens after a restore.
17. **An older copy that's left running gives a wrong result, for good.** README.md warns of this, but
    nothing stops it. In a `head_to_head` season, the old copy closed BACD, DACB and CBAD with 204, and
    Amina shares Brian's win. The new copy makes her 2nd.
18. **Some slips can't be mended.** A time that's recorded for an absentee can't be cleared, and she then
    can't be dropped. Setting it to 0 keeps her from a place, but publishes "Chebet spoke for 0:00". A
    season made with `best_of` 30 for 3 keeps both that and its name, and no member can be renamed.
