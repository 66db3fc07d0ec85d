#!/usr/bin/env python3
"""Runs the built server at its limits: a contest of 50 speakers whose 100 judges vote at once, a
season of 200 contests, a contest that loses all but one of its 50 speakers, one that gets them back
and has 5,000 timings, ones in which all 50 are level, and a table of 10,000 speakers who stand down.
The results are compared with ones worked out here."""
import json
import os
import random
import subprocess
import time
import urllib.error
import urllib.request
from concurrent.futures import ThreadPoolExecutor

SECRETARY = "the-secretary's-token-for-this-script"
LIMITS = {"min_seconds": 270, "max_seconds": 450}
POINTS = [10, 8, 6, 5, 4, 3, 2]
BEST_OF = 5
MAX_SPEAKERS = 50
MAX_JUDGES = 100
STEPS = ["head_to_head", "majority_sum", "later_places"]
rng = random.Random(1)
pool = ThreadPoolExecutor(100)
tokens = {"secretary": SECRETARY}


def call(who, method, path, body=None, expected=(200, 201, 204)):
    request = urllib.request.Request(
        os.environ["URL"] + path,
        method=method,
        data=None if body is None else json.dumps(body).encode(),
        headers={"authorization": f"Bearer {tokens[who]}", "content-type": "application/json"},
    )
    try:
        reply = urllib.request.urlopen(request, timeout=60)
    except urllib.error.HTTPError as refusal:
        reply = refusal
    text = reply.read()
    assert reply.status in expected, (method, path, reply.status, text)
    return json.loads(text) if text else None


def start():
    server = subprocess.Popen([os.environ["PROGRAM"]], env={**os.environ, "ADMIN_TOKEN": SECRETARY})
    for _ in range(600):
        try:
            call("secretary", "GET", "/seasons")
            return server
        except OSError:
            time.sleep(0.1)
    server.kill()
    raise SystemExit("the server didn't start")


def psql(transaction):
    subprocess.run(["psql", "--quiet", "--command", transaction, os.environ["DATABASE_URL"]], check=True)


def add_member(n):
    member = call("secretary", "POST", "/members", {"name": f"{n} ".ljust(200, "ũ")})["id"]
    tokens[member] = call("secretary", "POST", f"/members/{member}/token")["token"]
    return member


class Club:
    """A new season with new members, by default as many as the largest contest has."""

    def __init__(self, season_name, judges=MAX_JUDGES, speakers=MAX_SPEAKERS, **settings):
        self.chair, self.timer, *others = [add_member(n) for n in range(2 + judges + speakers)]
        self.judges, self.speakers = others[:judges], others[judges:]
        self.start_season(season_name, **settings)

    def start_season(self, name, **settings):
        self.season = call("secretary", "POST", "/seasons", {"name": name, **settings})["id"]

    def lineup(self, **changes):
        everyone = dict(chair_id=self.chair, timer_id=self.timer, judge_ids=self.judges, speaker_ids=self.speakers)
        return {**everyone, **changes}

    def new_contest(self, lineup):
        return {"season_id": self.season, "title": "Final", "held_on": "2027-03-02", "limits": LIMITS, "lineup": lineup}

    def add_contest(self, lineup):
        """Returns the new contest's path."""
        return f"/contests/{call('secretary', 'POST', '/contests', self.new_contest(lineup))['id']}"

    def close(self, contest):
        """Returns the contest's results."""
        call(self.chair, "POST", f"{contest}/close")
        return call(self.speakers[0], "GET", f"{contest}/results")


def expected_places(lengths, ballots):
    eligible = [speaker for speaker, seconds in lengths.items() if 270 <= seconds <= 450]
    closed_up = [[speaker for speaker in ballot if speaker in eligible] for ballot in ballots]
    keys = {}
    for speaker in eligible:
        ranks = sorted(ballot.index(speaker) + 1 for ballot in closed_up)
        middle = ranks[len(ranks) // 2]
        keys[speaker] = (middle, -sum(rank <= middle for rank in ranks))
    return {speaker: 1 + sum(other < key for other in keys.values()) for speaker, key in keys.items()}


def hold(club, lineup):
    """Holds a contest, with its ballots and times all sent at once, and returns the places."""
    contest = club.add_contest(lineup)
    speakers = lineup["speaker_ids"]
    lengths = {speaker: rng.randint(265, 455) for speaker in speakers}
    ballots = {judge: rng.sample(speakers, len(speakers)) for judge in lineup["judge_ids"]}
    writes = [(judge, "PUT", f"{contest}/ballot", {"ranking": ballot}) for judge, ballot in ballots.items()]
    for speaker, seconds in lengths.items():
        writes.append((club.timer, "PUT", f"{contest}/times/{speaker}", {"seconds": seconds}))
    list(pool.map(lambda write: call(*write), writes))

    results = club.close(contest)
    places = {row["speaker_id"]: row["place"] for row in results["placings"]}
    assert places == expected_places(lengths, ballots.values())
    assert len(places) + len(results["disqualified"]) == len(speakers)
    return places


def play_season():
    """Fills season 1 with contests among 300 speakers, and returns the points that each should have."""
    club = Club("2027", speakers=300, best_of=BEST_OF)
    earned = {}
    for n in range(200):
        lineup = club.lineup(
            judge_ids=club.judges if n == 0 else club.judges[:3],
            speaker_ids=rng.sample(club.speakers, MAX_SPEAKERS if n < 5 else 4),
        )
        for speaker, place in hold(club, lineup).items():
            earned.setdefault(speaker, []).append(POINTS[place - 1] if place <= len(POINTS) else 1)

    assert call("secretary", "POST", "/contests", club.new_contest(lineup), [409])["code"] == "season_full"
    return {speaker: sum(sorted(points)[-BEST_OF:]) for speaker, points in earned.items()}


def withdraw_all_but_one():
    """Each judge replaces their token and votes, all at once, and the chair drops 49 speakers."""
    club = Club("2028")
    chair, timer, speakers = club.chair, club.timer, club.speakers
    contest = club.add_contest(club.lineup())

    call(timer, "PUT", f"{contest}/times/{speakers[0]}", {"seconds": 300})
    timer_speaks = club.lineup(timer_id=speakers[-1], speaker_ids=speakers[:-1] + [timer])
    assert call(chair, "PUT", f"{contest}/lineup", timer_speaks, [409])["code"] == "has_officiated"

    def vote(judge):
        tokens[judge] = call(judge, "POST", f"/members/{judge}/token")["token"]
        call(judge, "PUT", f"{contest}/ballot", {"ranking": speakers[::-1]})
        assert call("secretary", "POST", f"/members/{judge}/token", expected=[409])["code"] == "ballot_cast"

    list(pool.map(vote, club.judges))
    call(chair, "PUT", f"{contest}/lineup", club.lineup(speaker_ids=speakers[:1]))
    results = club.close(contest)
    assert [row["speaker_id"] for row in results["placings"]] == speakers[:1]
    assert [row["speaker_id"] for row in results["withdrawn"]] == speakers[1:]


def put_back_retime_and_cancel():
    """After 100 ballots, 49 speakers are dropped and put back, and each gets 100 timings."""
    club, outsider = Club("2029"), add_member("Outsider")
    chair, timer, judges, speakers = club.chair, club.timer, club.judges, club.speakers
    contest = club.add_contest(club.lineup())
    contest_id = contest.split("/")[-1]

    def vote(judge):
        call(judge, "PUT", f"{contest}/ballot", {"ranking": speakers})

    list(pool.map(vote, judges[:-1]))
    swapped = club.lineup(judge_ids=judges[:-1] + [outsider])
    assert call(chair, "PUT", f"{contest}/lineup", swapped, [409])["code"] == "voting_has_begun"
    vote(judges[-1])
    call(chair, "PUT", f"{contest}/lineup", club.lineup(speaker_ids=speakers[:1]))
    call(chair, "PUT", f"{contest}/lineup", club.lineup())

    # Sending the first 95 of each would take a quarter of a minute.
    psql(f"""
        insert into timing select contest_id, speaker_id, number, 300 + number, {timer}
        from speech, generate_series(1, 95) as number where contest_id = {contest_id};
        update speech set seconds = 395 where contest_id = {contest_id}
        """)

    def retime(speaker):
        path = f"{contest}/times/{speaker}"
        for seconds in range(396, 401):
            call(timer, "PUT", path, {"seconds": seconds})
        assert call(timer, "PUT", path, {"seconds": 401}, [409])["code"] == "too_many_timings"

    list(pool.map(retime, speakers))
    timings = [{"seconds": seconds, "timer_id": timer} for seconds in range(301, 401)]
    shown = call(outsider, "GET", contest)["speakers"]
    assert [(row["seconds"], row["timings"]) for row in shown] == [(400, timings)] * 50

    call(chair, "DELETE", contest)
    call(chair, "GET", contest, expected=[404])


# When the largest contest's ballots are rotations, each speaker has each place on two of the 100. So
# they're 25th or better on just half, and everyone's majority is at 26th.
LEVEL_PLACE = MAX_SPEAKERS // 2 + 1

# The 24 places after that make 23 pairs of neighbours. Swapping a pair changes nobody's majority.
MAX_SWAPS = MAX_SPEAKERS - LEVEL_PLACE - 1


def expected_splits(group, place, steps, ballots):
    """Returns the place and `settled_by` of each member of a group whose majorities are at LEVEL_PLACE."""
    ranks = {speaker: [ballot.index(speaker) + 1 for ballot in ballots] for speaker in group}

    def beats(speaker, other):
        return sum(a < b for a, b in zip(ranks[speaker], ranks[other])) > len(ballots) / 2

    def score(speaker, step, place=None):
        if step == "head_to_head":
            return sum(beats(speaker, other) for other in group)
        if step == "majority_sum":
            return sum(rank for rank in ranks[speaker] if rank <= LEVEL_PLACE)
        return sum(rank <= place for rank in ranks[speaker])

    later_places = [{"place": later} for later in range(LEVEL_PLACE + 1, MAX_SPEAKERS + 1)]
    for step in steps:
        for extra in later_places if step == "later_places" else [{}]:
            scores = {speaker: score(speaker, step, **extra) for speaker in group}
            if len(set(scores.values())) == 1:
                continue
            settled = {}
            for own in sorted(set(scores.values()), reverse=step != "majority_sum"):
                smaller = [speaker for speaker in group if scores[speaker] == own]
                for speaker, (last, rest) in expected_splits(smaller, place + len(settled), steps, ballots).items():
                    settled[speaker] = (last, [{"step": step, "score": own, **extra}] + rest)
            return settled
    return {speaker: (place, []) for speaker in group}


def settle_largest_ties():
    """The ballots are rotations, so all 50 speakers are level. Each swap then sets two of them apart."""
    club = Club("Level")
    speakers = club.speakers
    most_splits = 0
    for n, (steps, swaps) in enumerate([(STEPS, 0), (STEPS, MAX_SWAPS), (STEPS[::-1], MAX_SWAPS)]):
        ballots = [speakers[at % MAX_SPEAKERS :] + speakers[: at % MAX_SPEAKERS] for at in range(MAX_JUDGES)]
        for ballot, at in zip(ballots, range(LEVEL_PLACE, LEVEL_PLACE + swaps)):
            ballot[at], ballot[at + 1] = ballot[at + 1], ballot[at]

        club.start_season(f"Level {n}")
        call("secretary", "PUT", f"/seasons/{club.season}/tie-breaks", {"tie_breaks": steps})
        contest = club.add_contest(club.lineup())
        for judge, ballot in zip(club.judges, ballots):
            call(judge, "PUT", f"{contest}/ballot", {"ranking": ballot})
        for speaker in speakers:
            call(club.timer, "PUT", f"{contest}/times/{speaker}", {"seconds": 300})

        placings = club.close(contest)["placings"]
        settled = {row["speaker_id"]: (row["place"], row["settled_by"]) for row in placings}
        assert settled == expected_splits(speakers, 1, steps, ballots)
        most_splits = max(most_splits, *(len(row["settled_by"]) for row in placings))
    assert most_splits >= MAX_SWAPS


def add_largest_season():
    """Each of its 200 closed contests has 50 new speakers. Holding them would take most of a minute."""
    club = Club("Largest", judges=3, speakers=0)
    season, chair, timer, judges = club.season, club.chair, club.timer, club.judges
    held = f"(select id from contest where season_id = {season}) as held"
    set_up = f"""
        insert into contest (season_id, title, held_on, min_seconds, max_seconds, chair_id, timer_id)
        select {season}, 'Past', '2027-01-05', 270, 450, {chair}, {timer} from generate_series(1, 200);
        insert into judge select id, unnest(array{judges}) from {held};
        with added as (insert into member (name) select generate_series(1, 10000) returning id)
        insert into speech
        select (select min(id) from {held}) + id % 200, id, rank() over (partition by id % 200 order by id), 300
        from added;
        insert into timing select contest_id, speaker_id, 1, seconds, {timer} from speech join {held} on id = contest_id
        """
    close = f"""
        insert into placement select contest_id, speaker_id, turn, turn, 3 from speech join {held} on id = contest_id;
        update contest set is_closed = true where season_id = {season}
        """
    psql(set_up)
    psql(close)
    return season


def stand_down_in_largest_table():
    """All 10,000 speakers stand down, 100 at a time, and then two take it back."""
    season = add_largest_season()

    def ask(method, speaker):
        call("secretary", method, f"/seasons/{season}/stood-down/{speaker}", expected=[204])

    before = call("secretary", "GET", f"/seasons/{season}/table")["standings"]
    speakers = [row["speaker_id"] for row in before]
    assert len(before) == 10_000 and not any(row["stood_down"] for row in before)
    list(pool.map(lambda speaker: ask("PUT", speaker), speakers))
    assert call("secretary", "POST", f"/seasons/{season}/close", expected=[409])["code"] == "no_leader"

    # One was 2nd in their contest, and the other 50th.
    left = [speakers[200], speakers[-1]]
    for speaker in left:
        ask("DELETE", speaker)
    table = call("secretary", "GET", f"/seasons/{season}/table")
    assert table["standings"] == [{**row, "stood_down": row["speaker_id"] not in left} for row in before]
    assert table["leader_id"] == left[0]
    assert call("secretary", "POST", f"/seasons/{season}/close")["representative_id"] == left[0]


server = start()
try:
    totals = play_season()
    server.kill()
    server.wait()
    server = start()

    table = call("secretary", "GET", "/seasons/1/table")["standings"]
    assert {row["speaker_id"]: row["points"] for row in table} == totals
    refusal = call("secretary", "PUT", "/seasons/1/tie-breaks", {"tie_breaks": STEPS}, [409])
    assert refusal["code"] == "voting_has_begun"
    chosen = call("secretary", "POST", "/seasons/1/close")["representative_id"]
    assert totals[chosen] == max(totals.values())
    withdraw_all_but_one()
    put_back_retime_and_cancel()
    settle_largest_ties()
    stand_down_in_largest_table()
finally:
    server.kill()
    server.wait()
