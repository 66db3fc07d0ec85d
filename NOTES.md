# Notes

## Open questions
SPEC.md is a short brief. These are the places where it's silent or pulls two ways, and what the
service does until the club says otherwise.

None is open.

## Rules that must always hold
1. Every ballot that's counted ranks each eligible speaker exactly once, and no judge counts twice.
2. A speaker who is outside the time limits gets no place, even if most judges ranked them first, and
   costs nobody else one.
3. Each eligible speaker is placed once, by the best place at which they have a majority, and then by
   the size of that majority, and then by the season's tie-breaks. At least three different judges
   vote, so one extreme judge can't move a speaker's majority place outside the range that the others
   gave them.
4. An eligible speaker who is ranked first by more than half the judges wins, alone.
5. No member learns which judge cast which ballot, and the service logs no judge's ranking.
6. Only a contest's judges vote, only its timer times and only its chair closes it. Only its current
   chair or the secretary cancels it. Once it's closed, its result never changes.
7. Only my best few contests add to my season's points, and nobody with fewer points represents the
   club ahead of me, unless I've stood down.
8. A season closes only when it has no open contest. It then takes no more contests, and its table
   and its representative never change.
9. Once the secretary or its member is told that a token is replaced or ended, it changes nothing,
   even by a request that was already on its way. Restoring a backup undoes this, as README.md says.
10. Once I've replaced my own token and voted, nobody else can replace my ballot.
11. Every speaker who was on a cast ballot is in that contest's results exactly once: placed,
    disqualified or withdrawn.
12. Nobody speaks in a contest in which they've recorded a time or, as its chair, changed the
    line-up.
13. A tie-break only orders speakers who are level on majority place and size. Nobody else's place
    changes.
14. Every contest in a season is counted by the same tie-breaks, and they're the ones that stood when
    each of its ballots was cast.
15. No place or score depends on who cast which ballot, the speaking order, or anyone's name or id.
16. Closing a season never names a speaker who has stood down.
17. Standing down changes nobody's places, points or rank.
18. My ballot is counted only with those of judges who were on the panel when I cast it.
19. No entry in my `timings` is ever changed or removed, unless the contest is cancelled, and the last
    is the time that counts.
20. If I'm dropped and put back, the results are as if I'd never been dropped.

## Other rules
- A speech that's exactly on a time limit is in time. Lengths are whole seconds, and there's no grace
  period, so put any in the limits.
- Each member has at most one duty at a time in a contest: speaker, judge, timer or chair.
- A member can change duties until they've voted or been timed. But one who has recorded a time, even
  if it was corrected, or changed the line-up as its chair, even just to hand over, can't speak.
- A timer who sends the time that already stands adds nothing to `timings`, but has still recorded a
  time, and so can't speak. One whose time was refused hasn't.
- A chair hasn't changed a line-up if it was refused, or if they sent it as it stood. A new speaking
  order is a change, but judges have no order. Nothing counts from before the service kept track.
- A ballot ranks every speaker in the line-up, even one who is already out of time.
- Nobody can read a ballot back, not even its judge.
- The size of each majority is shown, since it explains the placings. The club accepts that "5 of 5
  judges ranked her first" gives away everyone's first choice, and that all the judges but one could
  compare notes to learn about the last one's ballot. A contest needs three judges, because with
  fewer the result is one judge's ballot, or lets each judge read the other's.
- The club also accepts that a speaker's score is shown for each tie-break that split a group they
  were in. No other score is shown or kept.
- Speakers whom no tie-break splits share their place, and the next one is skipped (1, 1, 3).
- A season's tie-breaks can't be set, even to the same list, while any of its contests is closed or
  has a ballot. Cancelling every contest that has a ballot frees them again, if none has closed.
- A season from before there were tie-breaks has none, and a contest that had closed by then keeps
  its places and its wording.
- One judge may decide between two speakers, even against both of the others. If those rank Amina 1st
  and 3rd, and Brian 2nd and 4th, a third judge who puts Brian first and Amina last puts him ahead.
- A contest closes only once every speaker is timed and every judge has voted, and shows no results
  before that. If nobody kept to time, it closes with no placings.
- A result can't be appealed. Ballots are deleted when they're counted, so there's no recount, and a
  wrong time has to be corrected before the chair closes.
- No new speaker can be added once a ballot is cast. One can be dropped until they've been timed.
- A withdrawn speaker can be put back if no ballot has been cast or replaced since they were last
  dropped, and they haven't officiated. A ballot that was refused doesn't count.
- Once a ballot is cast, a line-up can't have any judge who isn't on the panel at that moment. A
  judge who hasn't voted can still be dropped, but can't be put back.
- A contest from before rule 18 keeps the panel that it had then. Nothing recorded whether any of its
  judges joined after a ballot.
- A speaker who is dropped after the first ballot, and not put back, is removed from the ballots as
  if disqualified. The results list them as `withdrawn`, in order of id, with no place and no points.
- A contest that closed before there was such a list has an empty one. One that was open then also
  lists those who had been dropped already, if a ballot still named them.
- A contest's season, title, date and limits can't be edited. Cancel it and set it up again.
- Places earn 10, 8, 6, 5, 4, 3 and 2 points, and any lower place earns 1. A small contest earns full
  points, so a lone speaker who keeps to time gets 10.
- Each season says how many contests count, and that's three unless it says otherwise.
- Speakers who share a place each get its full points. A disqualification earns nothing, and isn't
  in the season table, which lists only those who have been placed.
- The leader is the best of those who haven't stood down. If they're level on points, it's whoever has
  more wins, then more second places, and so on, over all of their contests that season. If that's
  level too, or nobody is left, nobody represents the club yet, and it holds another contest.
- A speaker or the secretary can take back a stand-down, whichever of them made it.
- A representative who finds that they can't go after the season has closed is still named, for good.
  Standing down or taking it back then gives 409 `season_closed`, unless it would change nothing.
- A member who tries to stand someone else down, or take that back, gets 403 even if there's no such
  season or member. One who isn't in the table gets `not_in_table` even if the season is closed.
- A member whose token is ended keeps their results. A read that they'd already begun may still be
  answered.
- A judge whose token is lost or ended after they've voted can't sign in, for any duty, until each
  contest that they've voted in is closed or cancelled. Their ballots still count.
- Two seasons can't share a name, but two members can. Season names are compared exactly, so case and
  spaces count.
- A contest has 1 to 50 speakers and 3 to 100 judges. A name or a title has up to 200 characters, and
  a length or a limit is at most a day.
- A season has up to 200 contests. It takes more, one at a time, only while nobody leads its table.
- The club needn't be able to go back to a build from before a migration.
