# Notes

## Rules that must always hold
1. Every ballot that's counted ranks each eligible speaker exactly once, and no judge counts twice.
2. A ballot is counted only with those of judges who were on the panel when it was cast.
3. A speaker who is outside the time limits gets no place, even if most judges ranked them first, and
   costs nobody else one.
4. Each eligible speaker is placed once, by the best place at which they have a majority, and then by
   the size of that majority. A tie-break only orders those who are level on both, and changes nobody
   else's place.
5. At least three different judges vote, so one extreme judge can't move a speaker's majority place
   outside the range that the others gave them.
6. An eligible speaker who is ranked first by more than half the judges wins, alone.
7. No place or score depends on who cast which ballot, the speaking order, or anyone's name or id.
8. No member learns which judge cast which ballot, and the service logs no judge's ranking.
9. Every speaker who was on a cast ballot is in that contest's results exactly once: placed,
   disqualified or withdrawn. If one is dropped and put back, the results are as if they'd never been
   dropped.
10. Nobody speaks in a contest in which they've officiated, by recording a time or, as its chair, by
    changing the line-up.
11. No entry in a speaker's `timings` is ever changed or removed, unless the contest is cancelled, and
    the last is the time that counts.
12. Only a contest's judges vote, only its timer times and only its chair closes it. Only its current
    chair or the secretary cancels it. Once it's closed, its result never changes.
13. Every contest in a season is counted by the same tie-breaks, and they're the ones that stood when
    each of its ballots was cast.
14. Only a speaker's best few contests add to their season's points, and nobody with fewer points
    represents the club ahead of them, unless they've stood down.
15. Closing a season never names a speaker who has stood down, and standing down changes nobody's
    places, points or rank.
16. A season closes only when it has no open contest. It then takes no more contests, and its table
    and its representative never change.
17. Once the secretary or its member is told that a token is replaced or ended, it changes nothing,
    even by a request that was already on its way. Restoring a backup undoes this, as README.md says.
18. Once a judge has replaced their own token and voted, nobody else can replace their ballot.

## Other rules
### Contests
- Each member has at most one duty at a time in a contest: speaker, judge, timer or chair. They can
  change duties until they've voted or been timed.
- Any time that's accepted counts as officiating, even one that already stood or was later corrected.
  So does any change that the chair makes, even a handover or a new speaking order. A refused request
  doesn't count, nor does a line-up that's sent as it stood or with its judges in another order, nor
  does anything from before the service kept track.
- Once a ballot is cast, a judge who is dropped can't be put back.
- A withdrawn speaker is removed from the ballots as if disqualified, and the results list such
  speakers in order of id. Only a ballot that was accepted since they were last dropped makes it too
  late to put them back.
- A ballot ranks every speaker in the line-up, even one who is already out of time.
- A speech that's exactly on a time limit is in time. Lengths are whole seconds, and there's no grace
  period, so put any in the limits.
- If nobody kept to time, the contest closes with no placings.
- No tie-break score is shown or kept but those in `settled_by`.

### Seasons
- Two seasons can't share a name, but two members can. Season names are compared exactly, so case and
  spaces count.
- While a season's tie-breaks can't be replaced, even the same list is refused. Cancelling every
  contest that has a ballot frees them again, if none has closed.
- A speaker or the secretary can take back a stand-down, whichever of them made it.
- A member who tries to stand someone else down, or take that back, gets 403 even if there's no such
  season or member. One who isn't in the table gets `not_in_table` even if the season is closed.

### Tokens
- A member whose token is ended keeps their results. A read that they'd already begun may still be
  answered.

### Data from earlier versions
- A time from before the service kept `timings` is one entry, with a null `timer_id`.
- A speaker who was dropped before the service listed withdrawals is listed only if their contest was
  still open at the upgrade, and a ballot still named them.
