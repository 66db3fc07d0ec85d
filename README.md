# Speech Contest Placings

An HTTP service for a speaking club. It turns judges' ranked ballots into placings by majority, and
builds a season table that decides who represents the club. It keeps its data in Postgres.

## Running it
Build it with `stet release`, which writes the server to out/. It needs Postgres 14 or later, and
creates its own tables. It listens on 127.0.0.1:8080, unless you set HOST or PORT.

    export ADMIN_TOKEN=$(openssl rand -hex 16)
    DATABASE_URL=postgres://localhost/club out/main

When you upgrade, stop any older copy before you start the new one, since it may ignore tie-breaks,
stand-downs and `timings`. It won't start again on the upgraded database.

## A contest from start to finish
Whoever holds ADMIN_TOKEN is the club's secretary. They add members and hand each a token. This
uses bash, curl and jq, on an empty database.

    as() { curl -s -H "Authorization: Bearer $1" -X "$2" "127.0.0.1:8080$3" ${4:+--json "$4"}; }
    for name in Amina Brian Chebet Juma Kamau Lulu Wanjiru Otieno; do
      id=$(as $ADMIN_TOKEN POST /members "{\"name\": \"$name\"}" | jq .id)
      token[$id]=$(as $ADMIN_TOKEN POST /members/$id/token | jq -r .token)
    done
    as $ADMIN_TOKEN POST /seasons '{"name": "2027", "best_of": 3}'
    as $ADMIN_TOKEN POST /contests '{"season_id": 1, "title": "Humour", "held_on": "2027-03-02",
      "limits": {"min_seconds": 270, "max_seconds": 450},
      "lineup": {"speaker_ids": [1, 2, 3], "judge_ids": [4, 5, 6], "chair_id": 7, "timer_id": 8}}'

    as ${token[8]} PUT /contests/1/times/1 '{"seconds": 402}'
    as ${token[8]} PUT /contests/1/times/2 '{"seconds": 388}'
    as ${token[8]} PUT /contests/1/times/3 '{"seconds": 451}'
    as ${token[4]} PUT /contests/1/ballot '{"ranking": [3, 2, 1]}'
    as ${token[5]} PUT /contests/1/ballot '{"ranking": [2, 3, 1]}'
    as ${token[6]} PUT /contests/1/ballot '{"ranking": [1, 3, 2]}'
    as ${token[7]} POST /contests/1/close

    as ${token[1]} GET /contests/1/results | jq -r '(.placings + .disqualified + .withdrawn)[].explanation'
    as ${token[1]} GET /seasons/1/table

Brian wins, and is told: "Counting only speakers who kept to time, 2 of 3 judges ranked Brian 1st,
which is a majority."

## Tie-breaks
Speakers who have the same majority place and size are a group, and share a place unless their season
lists `tie_breaks`. **We recommend all three, in this order:**

    as $ADMIN_TOKEN POST /seasons '{"name": "2028",
      "tie_breaks": ["head_to_head", "majority_sum", "later_places"]}'

Each step scores a group's members, from the ballots without anyone who was disqualified or withdrawn.

| Step | A speaker's score | Better |
|-|-|-|
| `head_to_head` | How many others in the group they beat, by being ranked above them by more than half the judges | Higher |
| `majority_sum` | The sum of their places, on just the ballots that have them at their majority place or better | Lower |
| `later_places` | How many ballots have them at a later place or better. That's the first place after their majority place at which the group's counts aren't all equal | Higher |

The first listed step whose scores aren't all equal splits the group, in order of score. Those with
equal scores form a smaller group, which starts again from the first step. Points and the season's
countback use the settled places. A placing's `settled_by` lists each `step` that split a group it was
in, with that speaker's `score`, and for `later_places` the `place`.

**Some ties remain.** A group that no step splits shares its place, as when the ballots are ABC, BCA
and CAB. **And one judge can decide a tie-break,** since a single ballot can tip any of these scores.

A season's list can be replaced only while none of its contests is closed or has a ballot.

## Changed times
`GET /contests/:id` gives each speaker's `timings`, whether the contest is open or closed. They're
every time recorded for that speaker, oldest first, and only the last counts:

    "seconds": 451, "timings": [{"seconds": 300, "timer_id": 8}, {"seconds": 451, "timer_id": 9}]

Sending the time that already stands adds no entry. A speaker's 101st entry is refused, with 409
`too_many_timings`. A time from before the service kept these is one entry, with a null `timer_id`.

**`timer_id` only says whose token was used.** The secretary can make a token for the timer, and
what's sent with it shows as the timer's.

## Putting a speaker back
A speaker who is dropped after the first ballot is withdrawn. If that was a mistake, send a line-up
that has them again, **before any ballot is cast or replaced.** They're then no longer withdrawn, and
each ballot counts them where its judge put them. Any later, it gets 409 `voting_has_begun`. If
they've officiated in the meantime, it gets 409 `has_officiated`.

## Standing down
A speaker who can't represent the club stands down, and the place passes to the next speaker. The
secretary can do it for them, as when they've left. Here Brian, who leads season 1, stands down and
then takes it back:

    as ${token[2]} PUT /seasons/1/stood-down/2
    as ${token[1]} GET /seasons/1/table | jq .leader_id    # 1, who is Amina
    as ${token[2]} DELETE /seasons/1/stood-down/2

Their row has `stood_down`. They keep it, with its rank and points, and may go on speaking and earning
points. It applies to that season alone. The leader is whoever is ahead of all the others who haven't
stood down, so nobody leads if the best of those are level, or if none is left.

**Do it before the season closes.** A closed season's table and representative never change, so a
request that would change them gets 409 `season_closed`.

## What officials can still do
- After a ballot is cast, the chair may drop judges who haven't voted, so long as three are left, and
  replace the chair and the timer. So may the secretary.
- The chair or the secretary may cancel an open contest, even one in which every judge has voted.
  Members see no record of it.
- The secretary can stand anyone down, and so pass the place to someone with fewer points. The table
  shows this to every member, though not who did it. The speaker can take it back while the season
  is open, if they can still sign in.

## Keeping your ballot secret
**Judges: replace your token as soon as you get it,** with `POST /members/:id/token` for your own
id. The secretary has never seen the new one, and can't make another for you while you have a ballot
in an open contest. **If your token stops working, tell the chair before the close.**

That's because the secretary can still vote with a token that its judge never replaced, or with one
made before that judge votes. By doing that for all the judges but one, they could work out the last
one's ballot from the results.

**Chairs: if a judge warns you, cancel the contest,** with `DELETE /contests/:id`, and have it set up
again. You have no other way to remove a forged ballot. But the secretary can first replace you as
chair, or replace or end your token.

**Check the panel before you vote,** with `GET /contests/:id`. It can be changed until the first
ballot is cast, and after that no judge can join it. A contest that then needs a new judge must be
cancelled and set up again.

Whoever runs the database can read ballots. Even deleted ones stay in its backups, and in its files
until Postgres reuses the space.

## After restoring a backup
**A restore brings back tokens that were ended or replaced since the backup,** and those made since
stop working. The service can't know that this has happened, and gives no warning.

The secretary should do this before anyone else can reach the service again:
1. End every member's token, with `DELETE /members/:id/token`, including those of members who've left.
2. Cancel each open contest that has a ballot, since its voters can't get a new token until then. That
   includes any that had been cancelled for a forged ballot. Set up again those that are still needed.
3. Make a new token for each current member, and tell them of the restore.

Members should then replace that token as soon as they get it, and tell the secretary if an older one
still works. Anything else that they did after the backup, such as standing down, has to be done again.

## Routes
"Anyone" is any member or the secretary.

| Route | Who | What it does |
|-|-|-|
| `GET /members`, `/seasons`, `/contests` | Anyone | Lists `items`, a page at a time. Pass a page's `next` as `?after=`. Contests take `?season_id=` |
| `POST /members` | Secretary | Adds a member |
| `POST /members/:id/token` | That member, or the secretary | Gives the member a new token, and ends their old one. The secretary can't while they have a ballot in an open contest |
| `DELETE /members/:id/token` | Secretary | Ends a member's token, and leaves their ballots |
| `POST /seasons` | Secretary | Starts a season, in which each speaker's `best_of` contests count. It has no `tie_breaks` unless they're given |
| `PUT /seasons/:id/tie-breaks` | Secretary | Replaces its `tie_breaks`, unless one of its contests is closed or has a ballot |
| `POST /contests` | Secretary | Sets a contest up |
| `DELETE /contests/:id` | Secretary, or its chair | Cancels an open contest. Other members get 403, but anyone gets 404 if there's no such contest |
| `GET /contests/:id` | Anyone | Shows its line-up, each speaker's time and `timings`, and who has voted |
| `PUT /contests/:id/lineup` | Secretary, or its chair | Replaces the whole `lineup`, as to drop an absentee. Once a ballot is cast it can't gain a judge, or a speaker who isn't on every ballot. Nobody may speak who has officiated, by recording a time or changing the line-up as its chair |
| `PUT /contests/:id/times/:speaker_id` | Its timer | Records or corrects a length, and adds it to the speaker's `timings` |
| `PUT /contests/:id/ballot` | Its judges | Casts or replaces a ballot, best speaker first |
| `POST /contests/:id/close` | Its chair | Counts the ballots, and deletes them |
| `GET /contests/:id/results` | Anyone | Shows `placings`, the `disqualified` and those `withdrawn` after voting began, with explanations |
| `GET /seasons/:id/table` | Anyone | Shows the standings, who has stood down, who leads, and the season's `tie_breaks` |
| `PUT /seasons/:id/stood-down/:member_id` | That member, or the secretary | Stands them down in that season, if they're in its table |
| `DELETE /seasons/:id/stood-down/:member_id` | That member, or the secretary | Takes that back |
| `POST /seasons/:id/close` | Secretary | Makes the leader the club's representative |

A refusal is JSON with an `error`, and a `code` or a `field` where one applies. To retry adding a
member, a season or a contest safely, send an `idempotency-key` header. `GET /healthz` says whether
the server is up. NOTES.md has the points, the countback and the other rules.

## How sure it is
The proofs cover the rules below, for whatever the routes hand them. **The routes and their SQL are
only tested,** except where a rule says otherwise. So it's only tested that they fetch the right
ballots, times, placings, line-ups, stand-downs and season settings, that they save and show the
answers unchanged, and that a good request succeeds. A new route with SQL of its own could get around
a proof.

**Proved of the count,** for any ballots and times that pass its run-time checks:
- Everyone who kept to time is placed exactly once, and nobody else is.
- Removing the others from a ballot keeps the judge's order, and leaves each speaker who kept to time
  on it exactly once.
- Places go by the best place at which a speaker has a majority, and then by that majority's size.
- A tie-break only orders speakers who are level on both, among the places that they'd have shared.
  Nobody else's place changes, and with no tie-breaks level speakers share.
- Level speakers are ordered as "Tie-breaks" describes. Each one's `settled_by` has exactly the steps
  that split a group they were in, in order, with their scores.
- A speaker who kept to time, and whom more than half the judges put first, wins alone.
- With three or more ballots, one judge can't move a speaker's majority place outside the range of
  places that the other judges gave them. One judge can still decide a close contest.
- The placings and scores would be the same if the judges swapped ballots. Someone who knows all the
  ballots but one may still be able to work that one out from them.
- Only closing a contest runs the count, and only after it has found as many ballots as judges.
- The close gives the count the contest's limits, and the ballots and tie-breaks just as it read them.

**Proved of the season table:**
- A speaker's points are those of their best few contests, and a better place never earns less.
- Speakers are ranked on points, then on wins, then on second places, and so on. Those wins and places
  include the contests that weren't among their best. A speaker's rank is one more than the number
  ahead of them.
- The table is in order of rank, so nobody is listed above someone with more points.
- Of those who haven't stood down, if one is ahead of all the others, they're the leader, and
  otherwise nobody is. So anyone who has more points than the leader has stood down.
- Closing a season announces only the leader, by the table and the stand-downs that it has read, and
  never a speaker who has stood down.

**Proved of line-ups:**
- A line-up passes the check of duties exactly when nobody is listed twice, and it then has at least
  three different judges.
- A change is found to be too late exactly when it drops a judge who has voted or a speaker who has
  been timed, has a speaker who has officiated, or, once a ballot is cast, adds a judge, or adds a
  speaker other than a withdrawn one who was found to be on every ballot. Finding those is only tested.
- The code that saves judges and speakers is never given a line-up that lists someone twice, or a
  change that was found to be too late.
- A speaker is found to be withdrawn exactly when a change drops them once a ballot is cast.

**Checked by the compiler:** neither casting a ballot nor closing a contest logs anything of its own,
and the files that see a ballot can't log, print or put a value in an error's message. What the server
library and its database driver log is only tested.

**Checked at run time.** That each ballot has every speaker exactly once is checked when it's cast,
at each commit and before the count, which also checks that it has a ballot and no speaker twice.
Whichever route writes, the database refuses:
- a contest with under three judges, a second ballot from a judge, or a ballot that outlasts the close
- a judge who joins a contest that has a ballot
- dropping a speaker once a ballot is cast without listing them as withdrawn
- a speech by someone who is listed as withdrawn or as having officiated, or taking them off that list,
  except to put back a withdrawn speaker who is on every ballot
- a time that isn't the last of the speaker's `timings`, a change to one of those, or removing one
  unless the contest is cancelled
- any change to a closed contest, or to its judges, speeches, timings, placings or withdrawals,
  including adding or removing one
- a change to the tie-breaks of a season that has a closed contest
- a contest that's added to a closed season or moved to another season, closing a season that has an
  open contest, or any edit of a closed season
- a representative who has stood down, or any change to who has stood down in a closed season

**Also only tested:**
- who may do what, and that an ended token changes nothing
- that nobody else can replace the ballot of a judge who replaced their token and then voted
- that a speaker who is dropped and put back gets the results that they'd have had anyway
- that `timings` name the right timer, skip a repeat and stop at 100
- that a season's tie-breaks stay as they are while it has a ballot
- that no place or score depends on the speaking order or anyone's id (the count is never given a name)
- that standing down changes nobody's places, points or rank (neither the count nor the ranking is
  told of it)
- the wording of explanations, the points for each place, and a full season's run-off
- races, crashes, and the largest contest and table
- that no reply shows who cast which ballot

That last test plays one club twice with different ballots, and compares all that the officials, two
judges, a speaker and a stranger are sent by every route, including refusals. It has contests that
are partly voted, fully voted and closed, and a closed season. Another test compares the logs of
contests with different ballots. Neither compares how long a reply takes, and the results themselves
still say something (NOTES.md, "Other rules").
