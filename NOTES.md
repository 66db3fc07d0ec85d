# Notes

## Open questions
SPEC.md is a short brief. These are the places where it's silent or pulls two ways, and what the
service does until the club says otherwise.

1. **What if the judges' favourite runs over time?** "Anyone ranked first by more than half the
   judges wins" and "speakers disqualified on time are removed" disagree there. Removal comes first,
   so they don't win.
2. **What if two speakers have the same majority place and the same size of majority?** They share
   the place, and the next one is skipped (1, 1, 3). The brief gives no further tie-break.
3. **How secret can a ballot be?** The results themselves say something: "5 of 5 judges ranked her
   first" gives away everyone's first choice, and all the judges but one could compare notes to
   learn about the last one's ballot. The size of each majority is shown anyway, since it explains
   the placings. A contest needs three judges, because with fewer the result is one judge's ballot,
   or lets each judge read the other's.
4. **What is a contest worth in the season, and how many are "a few"?** Places earn 10, 8, 6, 5, 4,
   3 and 2 points, and any lower place earns 1. Each season says how many contests count, and that's
   three unless it says otherwise.
5. **Who represents the club if the table is level at the top?** Whoever has more wins, then more
   second places, and so on, over all of their contests that season. If that's level too, nobody
   does yet, and the club holds another contest.

## Rules that must always hold
1. Every ballot that's counted ranks each eligible speaker exactly once, and no judge counts twice.
2. A speaker who is outside the time limits gets no place, and costs nobody else one.
3. Speakers are placed by the best place at which they have a majority, and then by the size of that
   majority. So one extreme judge can't swing a result.
4. An eligible speaker who is ranked first by more than half the judges wins, alone.
5. No member learns which judge cast which ballot.
6. Only a contest's judges vote, only its timer times and only its chair closes it. Once it's
   closed, its result never changes.
7. Only my best few contests add to my season's points, and nobody with fewer points represents the
   club ahead of me.
