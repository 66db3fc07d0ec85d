// That nothing which is shown or logged says who cast which ballot.
import server/scenarios { checkpoint, wait }
import server/test_db
import server/two_worlds
import ./helpers {
  Club, People, Person, add_contest, all_steps, club_with_steps, column, new_club, refusal,
  secretary, stored_ballots, stranger, with_server,
}

with scenarios

// ## Replies

// Returns every reply that anyone can get about a contest, before and after it's closed.
fn all_that_is_shown(club: Club, cast: Str) -> Text {
  contest = add_contest()
  club.vote(contest, cast)
  club.time(contest, "ABC")
  var shown = ""
  for is_closed in [false, true] {
    if is_closed { expect club.chair.close(contest).status() == 204 }
    for person in [secretary(), club.chair, club.judges[0], club.speakers[0]] {
      for path in ["", "/results", "/ballot"] { shown.add(person.get(contest + path).body) }
    }
  }

  shown
}

test "nothing that's shown changes if the judges swap ballots" {
  with_server(() => {
    club = new_club()
    first = all_that_is_shown(club, "ABC BCA ACB")
    second = all_that_is_shown(club, "BCA ACB ABC")
    expect first.contains(`"placings"`)
    expect first == second.replace(`{"id":2,"season_id"`, `{"id":1,"season_id"`)
  })
}

// A judge is an outsider even to their own ballot, since the secretary may have seen their token.
fn Club.outsiders(self) -> List<Person> {
  [@chair, @timer, @speakers[0], @judges[0], @judges[2], stranger(), secretary()]
}

// Tells the scene which world it's in, so that it can cast the ballots outside the secret step,
// where the replies to them are compared too.
fn Club.is_in_first_world(self, edit worlds: two_worlds.Worlds) -> Bool {
  var is_first = false
  outsiders = @outsiders().map(person => person.client)
  _ = worlds.secretly(owner: @visitor.client, outsiders: outsiders, () => {
    is_first = true
    @visitor.get("/healthz")
  })

  // two_worlds wants an owner who is sent something different, but nobody may read a ballot. So the
  // visitor stands in, and the scene looks in the database to see that the ballots do differ.
  _ = @visitor.get(if is_first { "/members" } else { "/seasons" })
  is_first
}

// Sends writes that two_worlds wouldn't make up, to a contest in which two judges have voted.
fn Club.probe_with_writes(self, cast: [Str]) {
  contest = add_contest()
  @vote(contest, cast.join(" "))

  // The second of these guesses the first, under the same key, and is right in just one world.
  juma = @judges[0]
  keyed = juma.with_key("juma-1")
  expect keyed.vote(contest, cast[0]).status() == 204
  expect keyed.vote(contest, "ABC").status() == 204
  expect juma.vote(contest, cast[0]).status() == 204
  expect test_db.rows("select key from acted_once").is_empty()

  expect refusal(juma.vote(contest, "AB")) == "400 bad_ranking"
  expect refusal(@chair.line_up(contest, People { judge_ids: [5, 6, 9] })) == "409 judge_has_voted"
  for speakers in ["AB", "ABC", "AB"] {
    expect @chair.line_up(contest, @lineup(speakers)).status() == 204
  }

  expect juma.vote(contest, cast[0].replace("C", "")).status() == 204
  expect refusal(@chair.line_up(contest, People {})) == "409 voting_has_begun"
  expect refusal(@chair.close(contest)) == "409 time_missing"
  @time(contest, "A")
  @time(contest, "B", seconds: 451)
  expect refusal(@chair.line_up(contest, People { speaker_ids: [2] })) == "409 speaker_has_spoken"
  expect refusal(@chair.close(contest)) == "409 ballots_missing"
  expect secretary().cancel(contest).status() == 204
}

// This compares all that each outsider is sent in the scene. Then they try every route, including
// any that's added later, on the contests that it leaves.
test "no reply depends on what an uncounted ballot says, or on who cast a counted one" {
  set_time_limit(10m)
  two_worlds.run(with_server, worlds => {
    club = new_club()
    expect secretary().add_season("2028").int_at("id") == 2
    expect secretary().set_steps(all_steps).status() == 204
    is_first = club.is_in_first_world(edit worlds)

    // Where a count can be had, the judges only swap ballots.
    swapped = if is_first { "ABC BCA ACB" } else { "BCA ACB ABC" }
    for season_id in [1, 2] {
      closed = add_contest(season_id: season_id)
      club.vote(closed, swapped)
      club.time(closed, "ABC")
      expect club.chair.close(closed).status() == 204
    }

    // Brian and Chebet are level, which only season 1 settles.
    expect column(secretary().results("/contests/1"), "placings", "place") == [1, 2, 3]
    expect column(secretary().results("/contests/2"), "placings", "place") == [1, 2, 2]

    ready = add_contest()
    club.vote(ready, swapped)
    club.time(ready, "AB")
    club.time(ready, "C", seconds: 451)
    expect stored_ballots()[0] == ["4", if is_first { `{1,2,3}` } else { `{2,3,1}` }]

    // Where times or a ballot are missing, they also change their minds.
    changed = if is_first { ["ABC", "BCA", "ACB"] } else { ["CBA", "ACB", "BCA"] }
    club.vote(add_contest(), changed.join(" "))
    for voters in [2, 1] {
      partly_voted = add_contest()
      club.vote(partly_voted, changed[..voters].join(" "))
      club.time(partly_voted, "ABC")
    }

    club.probe_with_writes(changed[..2])

    for outsider in club.outsiders() {
      for season_id in [1, 2] {
        _ = outsider.set_steps(`["later_places"]`, season_id)
        _ = outsider.close_season(season_id)
      }
    }

    expect secretary().season_table(2).int_at("representative_id") == 1
  })
}

// ## The log

// Each of the library's audit lines has one, as in "audit: not done 2594162904414525955.5 400".
fn without_request_id(line: Str) -> Text {
  for start in ["audit: attempt ", "audit: not done "] {
    if line.strip_prefix(start) is some(rest) and rest.cut(' ').1 is some(after_id) {
      return "{start}{after_id}"
    }
  }

  line
}

// Holds and closes a contest, in which each judge also sends a ballot that's refused and one that's
// replaced. Returns all that the server logs or prints.
fn all_that_is_logged(club: Club, cast: Str) -> List<Text> {
  contest = add_contest()
  since = checkpoint()
  for at, ballot in cast.words().list() {
    expect refusal(club.judges[at].vote(contest, ballot[..2])) == "400 bad_ranking"
  }

  club.vote(contest, cast)
  expect refusal(club.chair.close(contest)) == "409 time_missing"
  club.vote(contest, cast)
  club.time(contest, "ABC")
  expect club.chair.close(contest).status() == 204
  wait(1m)
  since.log_lines().map(line => without_request_id(line)) + [since.output()]
}

test "nothing that's logged depends on what the ballots say, or on who cast which" {
  with_server(() => {
    club = new_club()
    logged = all_that_is_logged(club, "ABC ACB BAC")
    results = secretary().results("/contests/1")
    expect column(results, "placings", "speaker_id") == [1, 2, 3]
    expect column(results, "placings", "place") == [1, 2, 3]
    expect logged.any(line => line.contains("PUT /contests/:id/ballot"))

    expect all_that_is_logged(club, "ACB BAC ABC") == logged
    expect all_that_is_logged(club, "CBA BCA CAB") == logged
  })
}

test "nothing that's logged depends on whether a tie was settled, or how" {
  with_server(() => {
    club = club_with_steps(all_steps)
    logged = all_that_is_logged(club, "ABC ABC ABC")
    for cast in ["ABC BCA ACB", "ACB CBA ABC", "ABC BCA CAB"] {
      expect all_that_is_logged(club, cast) == logged
    }
  })
}
