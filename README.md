# Speech Contest Placings

This is an HTTP service for a speaking club that wants results which one extreme judge can't swing.
It turns judges' ranked ballots into placings by majority, and builds a season table that decides who
represents the club. It keeps its data in Postgres.

The club's secretary adds the members, starts a season and sets up its contests. In each contest some
members speak, a timer records how long they took, and at least three judges rank them in secret. The
chair then closes the contest, and every member can read the placings and the reason for each.

Please read [Limits](#limits) before your club's first real contest. NOTES.md has the finer rules, and
AGENTS.md shows a programmer around the code.

## Running it
Build the server with `stet release`, which writes it to out/. It needs an empty database on Postgres
14 or later, such as `createdb club` makes, and it creates its own tables. It listens on
127.0.0.1:8080, unless you set HOST or PORT.

Whoever holds ADMIN_TOKEN is the club's secretary, and the token must have at least 16 bytes. Run all
the commands on this page in one bash shell, with curl, jq and openssl installed. These start the
server in the background, and wait until it's up:

    export ADMIN_TOKEN=$(openssl rand -hex 16)
    DATABASE_URL=postgres://localhost/club out/main > club.log 2>&1 &
    curl -s --retry 6 --retry-connrefused 127.0.0.1:8080/healthz

If it doesn't start, club.log says why. When you've finished, `kill $!` stops it.

## A contest from start to finish
The secretary adds eight members and gets a token for each, and then starts a season and a contest.
Amina, Brian and Chebet will speak, the next three will judge, Wanjiru will chair and Otieno will time.

    as() { curl -s -H "Authorization: Bearer $1" -X "$2" "127.0.0.1:8080$3" ${4:+--json "$4"}; }
    for name in Amina Brian Chebet Juma Kamau Lulu Wanjiru Otieno; do
      id=$(as $ADMIN_TOKEN POST /members "{\"name\": \"$name\"}" | jq .id)
      token[$id]=$(as $ADMIN_TOKEN POST /members/$id/token | jq -r .token)
    done
    as $ADMIN_TOKEN POST /seasons '{"name": "2027", "best_of": 3}'
    as $ADMIN_TOKEN POST /contests '{"season_id": 1, "title": "Humour", "held_on": "2027-03-02",
      "limits": {"min_seconds": 270, "max_seconds": 450},
      "lineup": {"speaker_ids": [1, 2, 3], "judge_ids": [4, 5, 6], "chair_id": 7, "timer_id": 8}}'

The timer records each length, each judge ranks the speakers with the best first, and the chair closes.

    as ${token[8]} PUT /contests/1/times/1 '{"seconds": 402}'
    as ${token[8]} PUT /contests/1/times/2 '{"seconds": 388}'
    as ${token[8]} PUT /contests/1/times/3 '{"seconds": 451}'
    as ${token[4]} PUT /contests/1/ballot '{"ranking": [3, 2, 1]}'
    as ${token[5]} PUT /contests/1/ballot '{"ranking": [2, 3, 1]}'
    as ${token[6]} PUT /contests/1/ballot '{"ranking": [1, 3, 2]}'
    as ${token[7]} POST /contests/1/close

Any member can then read the results and the season's table.

    as ${token[1]} GET /contests/1/results | jq -r '(.placings + .disqualified + .withdrawn)[].explanation'
    as ${token[1]} GET /seasons/1/table

Brian wins, and is told: "Counting only speakers who kept to time, 2 of 3 judges ranked Brian 1st,
which is a majority."

## How speakers are placed
A speaker who is outside the contest's time limits is disqualified. They're removed from every ballot,
and those below them move up.

Each other speaker has a **majority place**, which is the best place for which more than half the
judges ranked them there or better. The number of those judges is the majority's **size**. A better
majority place comes first, and at the same majority place the larger majority does. So anyone whom
more than half the judges put first wins.

In the example, Chebet spoke a second too long. Without her, two of the three judges have Brian 1st,
so that's his majority place. Only one has Amina 1st, but all three have her 2nd or better, so her
majority place is 2nd, and its size is 3.

### Tie-breaks
Speakers who have the same majority place and size are level, and form a group. They share a place
and the next is skipped, as in 1, 1, 3, unless their season lists `tie_breaks`. We recommend all
three, in this order:

    as $ADMIN_TOKEN POST /seasons '{"name": "2028",
      "tie_breaks": ["head_to_head", "majority_sum", "later_places"]}'

Each step scores a group's members, from the ballots without anyone who was disqualified or withdrawn.

| Step | A speaker's score | Better |
|-|-|-|
| `head_to_head` | How many others in the group they beat, by being ranked above them by more than half the judges | Higher |
| `majority_sum` | The sum of their places, on just the ballots that have them at their majority place or better | Lower |
| `later_places` | How many ballots have them at a later place or better. That's the first place after their majority place at which the group's counts aren't all equal | Higher |

The first listed step whose scores aren't all equal splits the group, in order of score. Those with
equal scores form a smaller group, which starts again from the first step. Points and the season's
countback use the settled places. A placing's `settled_by` lists each `step` that split a group it was
in, with that speaker's `score`, and for `later_places` the `place`.

A group that no step splits still shares its place. That happens when the ballots are ABC, BCA and CAB,
where each letter is a speaker and the best comes first.

## The season table
Each place in a closed contest earns points. Speakers who share a place each get its full points, and
a speaker who was disqualified or withdrawn gets none.

| Place | 1st | 2nd | 3rd | 4th | 5th | 6th | 7th | Lower |
|-|-|-|-|-|-|-|-|-|
| Points | 10 | 8 | 6 | 5 | 4 | 3 | 2 | 1 |

The table lists those who have been placed, with the points from their best three contests, or from as
many as the season's `best_of` says. Speakers who are level on points are ordered by a **countback**
over all their contests that season: whoever has more wins is ahead, then whoever has more second
places, and so on.

The **leader** is whoever is ahead of all the others, leaving out any who have stood down. Once no
contest is open, the secretary closes the season, and the leader becomes the club's representative.
If the best are level, or nobody is left, there's no leader, and the club must first hold another
contest, which is called a run-off.

### Standing down
A speaker who can't represent the club stands down, and the place passes to the next speaker. The
secretary can do it for them, as when they've left. Here Brian, who leads season 1, stands down and
then takes it back:

    as ${token[2]} PUT /seasons/1/stood-down/2
    as ${token[1]} GET /seasons/1/table | jq .leader_id    # 1, who is Amina
    as ${token[2]} DELETE /seasons/1/stood-down/2

A speaker who has stood down has `stood_down` in their row. They keep the row, with its rank and
points, and may go on speaking and earning points. Standing down applies to that season alone.

## When plans change
**The chair or the secretary can change an open contest's line-up** by sending the whole of it again.
They can't drop a judge who has voted, or a speaker who has been timed. Once a ballot is cast, no judge
and no new speaker can join. Nobody may speak who has **officiated** in that contest, which means
recording a time or changing the line-up as its chair.

**A speaker who is dropped after the first ballot is withdrawn,** and the results say so. If that was a
mistake, send a line-up that has them again, before any ballot is cast or replaced. Each ballot then
counts them where its judge put them. A line-up that comes later gets 409 `voting_has_begun`, and one
for a speaker who has officiated in the meantime gets 409 `has_officiated`.

**The timer can correct a time until the close.** `GET /contests/:id` gives each speaker's `timings`,
whether the contest is open or closed. They're every time recorded for that speaker, oldest first, and
only the last counts. Sending the time that already stands adds no entry.

```json
"seconds": 451, "timings": [{"seconds": 300, "timer_id": 8}, {"seconds": 451, "timer_id": 9}]
```

**The chair or the secretary can cancel an open contest,** and the secretary can set it up again. That's
the cure for any other mistake in it, as when it needs a new judge after a ballot has been cast.

## Routes
"Anyone" is any member or the secretary.

| Route | Who | What it does |
|-|-|-|
| `GET /members`, `/seasons`, `/contests` | Anyone | Lists `items`, up to `?limit=` at a time. Pass a page's `next` as `?after=`. Contests take `?season_id=` |
| `POST /members` | Secretary | Adds a member |
| `POST /members/:id/token` | That member, or the secretary | Gives the member a new token, and ends their old one. The secretary can't while they have a ballot in an open contest |
| `DELETE /members/:id/token` | Secretary | Ends a member's token, and leaves their ballots |
| `POST /seasons` | Secretary | Starts a season, in which each speaker's `best_of` contests count. It has no `tie_breaks` unless they're given |
| `PUT /seasons/:id/tie-breaks` | Secretary | Replaces its `tie_breaks`, unless one of its contests is closed or has a ballot |
| `POST /contests` | Secretary | Sets a contest up |
| `DELETE /contests/:id` | Secretary, or its chair | Cancels an open contest. Other members get 403, but anyone gets 404 if there's no such contest |
| `GET /contests/:id` | Anyone | Shows its line-up, each speaker's time and `timings`, and who has voted |
| `PUT /contests/:id/lineup` | Secretary, or its chair | Replaces the whole `lineup` |
| `PUT /contests/:id/times/:speaker_id` | Its timer | Records or corrects a length, and adds it to the speaker's `timings` |
| `PUT /contests/:id/ballot` | Its judges | Casts or replaces a ballot, best speaker first |
| `POST /contests/:id/close` | Its chair | Counts the ballots and deletes them, once every speaker is timed and every judge has voted |
| `GET /contests/:id/results` | Anyone | Shows a closed contest's `placings`, the `disqualified` and those `withdrawn` after voting began, with explanations |
| `GET /seasons/:id/table` | Anyone | Shows the standings, who has stood down, who leads, and the season's `tie_breaks` |
| `PUT /seasons/:id/stood-down/:member_id` | That member, or the secretary | Stands them down in that season, if they're in its table |
| `DELETE /seasons/:id/stood-down/:member_id` | That member, or the secretary | Takes that back |
| `POST /seasons/:id/close` | Secretary | Makes the leader the club's representative |

A refusal is JSON with an `error`, and a `code` or a `field` where one applies. To retry adding a
member, a season or a contest safely, send an `idempotency-key` header. `GET /healthz` says whether
the server is up.

## Limits
### Sizes
- A contest has 1 to 50 speakers and 3 to 100 judges.
- A name or a title has up to 200 characters, and a length or a time limit is at most a day.
- A speaker has up to 100 `timings` in a contest. One more gets 409 `too_many_timings`.
- A season has up to 200 contests, and its `best_of` is 1 to 200. It takes more contests, one at a
  time, only while nobody leads its table.
- A list's `limit` is 1 to 100.

### What can't be undone
- A ballot can be replaced until the close, but it can't be taken back. Even one that's cast long
  before the contest's date stops any judge or new speaker from joining.
- A time can be corrected until the close, but it can't be cleared. So an absentee who is timed by
  mistake can't be dropped, though a time outside the limits keeps them from a place.
- A member's name, a season's name and its `best_of` can't be edited. Nor can a contest's season,
  title, date or time limits.
- A result can't be appealed. The ballots are deleted as they're counted, so there's no recount.
- A closed season's table and representative never change, so a speaker who can't go must stand down
  before the close. After it, standing down or taking that back gets 409 `season_closed`, unless it
  would change nothing.

### Results that may surprise you
- One judge can decide between two close speakers, even against both of the others. If those rank Amina
  1st and 3rd, and Brian 2nd and 4th, a third judge who puts Brian first and Amina last puts him ahead.
  A single ballot can also tip any tie-break.
- A run-off earns full points, so it can put both of its speakers past someone who wasn't in it. Any
  small contest earns them, and a lone speaker who keeps to time gets 10.
- An extra last place can win a countback. If two speakers are otherwise level, the one who was placed
  in one more contest is ahead, even if it added no points.

### How secret a ballot is
No reply shows a ballot, even to its judge, but the results show each majority's size and some
tie-break scores. "5 of 5 judges ranked Amina 1st" gives away everyone's first choice, and all the
judges but one could compare notes to learn about the last one's ballot. In a small contest, one judge
may learn the others' ballots from the results alone. With two speakers and three judges, the one who
put Brian first learns both from "2 of 3 judges ranked Amina 1st".

The secretary can vote with a token that its judge never replaced, or with a new one that they make
before that judge votes. By doing that for all the judges but one, they could work out the last one's
ballot from the results. These habits make that harder:
- **A judge should replace their token as soon as they get it,** with `POST /members/:id/token`. The
  secretary has never seen the new one, and can't make another while the judge has a ballot in an open
  contest.
- **A judge should check the panel before voting,** with `GET /contests/:id`, since it can be changed
  until the first ballot is cast.
- **A judge whose token stops working should tell the chair before the close,** and the chair should
  cancel the contest. A chair has no other way to remove a forged ballot. The secretary can still get
  in first, by replacing the chair or by replacing or ending the chair's token.

The price is that a judge whose token is lost or ended after they've voted can't sign in, for any duty,
until each contest that they've voted in is closed or cancelled. Their ballots still count.

Whoever runs the database can read ballots. Even deleted ones stay in its backups, and in its files
until Postgres reuses the space.

### What officials can still do
- After a ballot is cast, the chair may drop judges who haven't voted, so long as three are left, and
  replace the chair and the timer. So may the secretary.
- The chair or the secretary may cancel an open contest, even one in which every judge has voted.
  Members see no record of it.
- The secretary can make a token for the timer, and what's sent with it shows as the timer's. A
  `timer_id` only says whose token was used.
- The secretary can stand anyone down, and so pass the place to someone with fewer points. The table
  shows this to every member, though not who did it. The speaker can take it back while the season
  is open, if they can still sign in.

### Upgrades and backups
When you upgrade, stop any older copy before you start the new one, since it may ignore tie-breaks,
stand-downs and `timings`. It won't start again on the upgraded database.

**A restore brings back tokens that were ended or replaced since the backup,** and those made since
stop working. The service can't know that this has happened, and gives no warning.

The secretary should do this before anyone else can reach the service again:
1. End every member's token, with `DELETE /members/:id/token`, including those of members who've left.
2. Cancel each open contest that has a ballot, since its voters can't get a new token until then. That
   includes any that had been cancelled for a forged ballot. Set up again those that are still needed.
3. Make a new token for each current member, and tell them of the restore.

Members should then replace that token as soon as they get it, and tell the secretary if an older one
still works. Anything else that they did after the backup, such as standing down, has to be done again.

## What is proved, and what is only tested
A proof holds for every input, and a test only for those that it tries. `stet prove` checks the proofs,
and `stet test --scripts` runs the tests.

The proofs cover the rules below, for whatever the routes hand them. **The routes and their SQL are
only tested,** except where a rule says otherwise. So it's only tested that they fetch the right
ballots, times, placings, line-ups, stand-downs and season settings, that they save and show the
answers unchanged, and that a good request succeeds. A new route with SQL of its own could get around
a proof.

**These are proved of the count,** for any ballots and times that pass its run-time checks:
- Everyone who kept to time is placed exactly once, and nobody else is.
- Removing the others from a ballot keeps the judge's order, and leaves each speaker who kept to time
  on it exactly once.
- Places go by the best place at which a speaker has a majority, and then by that majority's size.
- A tie-break only orders speakers who are level on both, among the places that they'd have shared.
  Nobody else's place changes, and with no tie-breaks level speakers share.
- Level speakers are ordered as "Tie-breaks" describes. Each one's `settled_by` has exactly the steps
  that split a group they were in, in order, with their scores.
- A speaker who kept to time, and whom more than half the judges put first, wins alone.
- With three or more ballots, one judge can't move a speaker's majority place outside the range of
  places that the other judges gave them. One judge can still decide a close contest.
- The placings and scores would be the same if the judges swapped ballots. Someone who knows all the
  ballots but one may still be able to work that one out from them.
- Only closing a contest runs the count, and only after it has found as many ballots as judges.
- The close gives the count the contest's limits, and the ballots and tie-breaks just as it read them.

**These are proved of the season table:**
- A speaker's points are those of their best few contests, and a better place never earns less.
- Speakers are ranked on points, then on wins, then on second places, and so on. Those wins and places
  include the contests that weren't among their best. A speaker's rank is one more than the number
  ahead of them.
- The table is in order of rank, so nobody is listed above someone with more points.
- Of those who haven't stood down, if one is ahead of all the others, they're the leader, and
  otherwise nobody is. So anyone who has more points than the leader has stood down.
- Closing a season announces only the leader, by the table and the stand-downs that it has read, and
  never a speaker who has stood down.

**These are proved of line-ups:**
- A line-up passes the check of duties exactly when nobody is listed twice, and it then has at least
  three different judges.
- A change is found to be too late exactly when it drops a judge who has voted or a speaker who has
  been timed, has a speaker who has officiated, or, once a ballot is cast, adds a judge, or adds a
  speaker other than a withdrawn one who was found to be on every ballot. Finding those is only tested.
- The code that saves judges and speakers is never given a line-up that lists someone twice, or a
  change that was found to be too late.
- A speaker is found to be withdrawn exactly when a change drops them once a ballot is cast.

**The compiler checks** that neither casting a ballot nor closing a contest logs anything of its own,
and that the files that see a ballot can't log, print or put a value in an error's message. What the
server library and its database driver log is only tested.

**Some rules are checked as the service runs.** That each ballot has every speaker exactly once is
checked when it's cast, at each commit and before the count, which also checks that it has a ballot and
no speaker twice. Whichever route writes, the database refuses:
- a contest with under three judges, a second ballot from a judge, or a ballot that outlasts the close
- a judge who joins a contest that has a ballot
- dropping a speaker once a ballot is cast without listing them as withdrawn
- a speech by someone who is listed as withdrawn or as having officiated, or taking them off that list,
  except to put back a withdrawn speaker who is on every ballot
- a time that isn't the last of the speaker's `timings`, a change to one of those, or removing one
  unless the contest is cancelled
- any change to a closed contest, or to its judges, speeches, timings, placings or withdrawals,
  including adding or removing one
- a change to the tie-breaks of a season that has a closed contest
- a contest that's added to a closed season or moved to another season, closing a season that has an
  open contest, or any edit of a closed season
- a representative who has stood down, or any change to who has stood down in a closed season

**These are only tested:**
- who may do what, and that an ended token changes nothing
- that nobody else can replace the ballot of a judge who replaced their token and then voted
- that a speaker who is dropped and put back gets the results that they'd have had anyway
- that `timings` name the right timer, skip a repeat and stop at 100
- that a season's tie-breaks stay as they are while it has a ballot
- that no place or score depends on the speaking order or anyone's id (the count is never given a name)
- that standing down changes nobody's places, points or rank (neither the count nor the ranking is
  told of it)
- the wording of explanations, the points for each place, and a full season's run-off
- races, crashes, and the largest contest and table
- that no reply shows who cast which ballot

That last test plays one club twice with different ballots, and compares all that the officials, two
judges, a speaker and a stranger are sent by every route, including refusals. It has contests that
are partly voted, fully voted and closed, and a closed season. Another test compares the logs of
contests with different ballots. Neither compares how long a reply takes, and the results themselves
still say something, as "How secret a ballot is" explains.
