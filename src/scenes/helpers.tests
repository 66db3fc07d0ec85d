// What the scenes share. A helper that only one subject needs is beside that subject's tests.
import json
import sql
import tasks
import server/db { Schema }
import server/scenarios { Reply, TestClient, anonymous, as_user, wait }
import server/test_db
import /src/database
import /src/main

const admin_token: Str = "the secretary's token for tests"
pub const admin_setting: Text = "ADMIN_TOKEN={admin_token}"

// ## The server and its callers

pub fn with_server(scene: fn()) {
  test_db.run(main.main, database.Migrations.steps, settings: [admin_setting], scene)
}

// The secretary and a stranger aren't members, and have the id 0.
pub data Person { id: Int, client: TestClient }

fn with_token(name: Str, token: Str) -> TestClient {
  as_user(name).with_header("authorization", "Bearer {token}")
}

pub fn secretary() -> Person {
  Person { id: 0, client: with_token("secretary", admin_token) }
}

pub fn stranger() -> Person { Person { id: 0, client: anonymous() } }

// Returns a member, with a new token from the secretary.
pub fn sign_in(id: Int) -> Person {
  Person { id, client: anonymous() }.with_new_token(secretary().ask_for_token(id))
}

pub fn add_member(name: Str) -> Person {
  id = secretary().post("/members", named(name)).int_at("id")
  Person { id, client: with_token(name, secretary().ask_for_token(id).text_at("token")) }
}

pub fn Person.with_key(self, key: Str) -> Person {
  Person { id: @id, client: @client.with_header("idempotency-key", key) }
}

// The server sees this person's token at once, and the rest of their request `over` some time.
pub fn Person.slowly(self, over: Duration) -> Person {
  Person { id: @id, client: @client.with_slow_body(over) }
}

// Returns whoever acts in this person's name with the token that a reply gave.
pub fn Person.with_new_token(self, given: Reply) -> Person {
  expect given.status() == 201
  Person { id: @id, client: with_token("member {@id}", given.text_at("token")) }
}

// ## The club

// Its season is 1. These are its members' ids, and their duties in the usual line-up, `People {}`:
//
//   speakers   1 Amina, 2 Brian, 3 Chebet
//   judges     4 Juma, 5 Kamau, 6 Lulu
//   chair      7 Wanjiru
//   timer      8 Otieno
//   visitor    9 Zawadi, who has no duty
//
// A test that needs a fourth speaker adds Daudi, as member 10.
pub data Club {
  speakers: List<Person>,
  judges: List<Person>,
  chair: Person,
  timer: Person,
  visitor: Person,
}

pub fn new_club(best_of: Int = 2) -> Club {
  season = json.object().put("name", "2027").put("best_of", best_of).finish()
  expect secretary().post("/seasons", season).int_at("id") == 1
  Club {
    speakers: ["Amina", "Brian", "Chebet"].map(name => add_member(name)),
    judges: ["Juma", "Kamau", "Lulu"].map(name => add_member(name)),
    chair: add_member("Wanjiru"),
    timer: add_member("Otieno"),
    visitor: add_member("Zawadi"),
  }
}

// Its season 1 has these tie-breaks, and Daudi is member 10.
pub fn club_with_steps(steps: Str) -> Club {
  club = new_club()
  expect add_member("Daudi").id == 10
  expect secretary().set_steps(steps).status() == 204
  club
}

// A test writes a ballot, or any other list of speakers, by their initials, as in "BAC".
const initialled: List<(u8, Int)> = [('A', 1), ('B', 2), ('C', 3), ('D', 10), ('Z', 9)]

pub fn ids_of(initials: Str) -> List<Int> {
  ids = Map.of_pairs(initialled)
  initials.bytes.map(initial => ids[initial])
}

pub fn initials_of(ids: [Int]) -> Text {
  initials = Map.of(initialled, ((initial, id)) => (id, Char(initial)))
  ids.map(id => "{initials[id]}").join("")
}

// Makes a ballot of generated marks, which are for Amina, Brian and so on. The lowest is best.
pub fn ballot_by(marks: [u8]) -> Text {
  positions = List.filled_by(marks.size, at => at).sorted_by(at => marks[at])
  initials_of(positions.map(at => initialled[at].1))
}

// Returns the ballots of three judges who agree.
pub fn unanimous(ballot: Str) -> Text { "{ballot} {ballot} {ballot}" }

// One of the club's three judges or speakers.
pub type Seat = Int where 0 <= it <= 2

// ## Requests
// Each of a person's methods sends one request, and returns the reply for the test to check.

pub fn Person.get(self, path: Str) -> Reply { @client.get(path) }
pub fn Person.post(self, path: Str, body: Str) -> Reply { @client.post(path, body) }
pub fn Person.put(self, path: Str, body: Str) -> Reply { @client.put(path, body) }
fn Person.delete(self, path: Str) -> Reply { @client.delete(path) }

pub fn named(name: Str) -> Text { json.object().put("name", name).finish() }

pub fn Person.ask_for_token(self, member_id: Int) -> Reply {
  @post("/members/{member_id}/token", "")
}

pub fn Person.end_token(self, member_id: Int) -> Reply { @delete("/members/{member_id}/token") }

pub const all_steps: Str = `["head_to_head","majority_sum","later_places"]`

pub fn Person.add_season(self, name: Str, steps: Str? = none) -> Reply {
  listed = steps else return @post("/seasons", named(name))
  @post("/seasons", `{"name":` + json.quote(name) + `,"tie_breaks":` + listed + `}`)
}

pub fn Person.set_steps(self, steps: Str, season_id: Int = 1) -> Reply {
  @put("/seasons/{season_id}/tie-breaks", `{"tie_breaks":` + steps + `}`)
}

pub fn Person.season_table(self, season_id: Int = 1) -> Reply { @get("/seasons/{season_id}/table") }

pub type Wish = stand_down | take_back

pub fn Person.ask(self, wish: Wish, member_id: Int, season_id: Int = 1) -> Reply {
  path = "/seasons/{season_id}/stood-down/{member_id}"
  match wish {
    :stand_down => @put(path, "")
    :take_back => @delete(path)
  }
}

pub fn Person.close_season(self, season_id: Int = 1) -> Reply {
  @post("/seasons/{season_id}/close", "")
}

pub data People is json.Json {
  chair_id: Int = 7,
  timer_id: Int = 8,
  judge_ids: List<Int> = [4, 5, 6],
  speaker_ids: List<Int> = [1, 2, 3],
}

pub fn contest_body(
  people: People = People {},
  season_id: Int = 1,
  max_seconds: Int = 450,
) -> Text {
  json.object()
    .put("season_id", season_id)
    .put("title", "Humorous speeches")
    .put("held_on", "2027-03-02")
    .object("limits", json.object().put("min_seconds", 270).put("max_seconds", max_seconds))
    .put("lineup", people)
    .finish()
}

// Has the secretary set a contest up, for speeches of 270 to 450 seconds, and returns its path.
pub fn add_contest(people: People = People {}, season_id: Int = 1) -> Text {
  "/contests/{secretary().post("/contests", contest_body(people, season_id)).int_at("id")}"
}

pub fn Person.line_up(self, contest: Str, people: People) -> Reply {
  @put("{contest}/lineup", json.encode(people))
}

pub fn Person.time(self, contest: Str, speaker_id: Int, seconds: Int) -> Reply {
  @put("{contest}/times/{speaker_id}", json.object().put("seconds", seconds).finish())
}

pub fn Person.vote(self, contest: Str, ballot: Str) -> Reply {
  @put("{contest}/ballot", json.object().put("ranking", ids_of(ballot)).finish())
}

pub fn Person.close(self, contest: Str) -> Reply { @post("{contest}/close", "") }

pub fn Person.results(self, contest: Str) -> Reply { @get("{contest}/results") }
pub fn Person.cancel(self, contest: Str) -> Reply { @delete(contest) }

// ## Holding a contest
// Each of the club's methods expects all of its requests to succeed.

// Returns a line-up of these speakers, such as "ABD", with the club's judges, chair and timer.
pub fn Club.lineup(self, speakers: Str) -> People {
  People { judge_ids: @judges.map(judge => judge.id), speaker_ids: ids_of(speakers) }
}

// The judges cast ballots such as "ABC BAC", one each, from Juma on.
pub fn Club.vote(self, contest: Str, ballots: Str) {
  for at, ballot in ballots.words().list() {
    expect @judges[at].vote(contest, ballot).status() == 204
  }
}

// The timer gives each of these speakers the same length.
pub fn Club.time(self, contest: Str, speakers: Str, seconds: Int = 300) {
  for id in ids_of(speakers) { expect @timer.time(contest, id, seconds).status() == 204 }
}

// Holds a whole contest for the speakers on these ballots, who all keep to time.
pub fn Club.hold(self, ballots: Str, season_id: Int = 1) {
  speakers = initials_of(ids_of(ballots.cut(' ').0).sorted())
  contest = add_contest(@lineup(speakers), season_id)
  @vote(contest, ballots)
  @time(contest, speakers)
  expect @chair.close(contest).status() == 204
}

// ## Any of a member's writes

pub type MemberWrite = vote | time | line_up | close | cancel | stand_down | take_back

pub fn Club.whose(self, write: MemberWrite) -> Person {
  match write {
    :vote => @judges[0]
    :time => @timer
    :line_up | :close | :cancel => @chair
    :stand_down | :take_back => @speakers[0]
  }
}

// Each request has a body, even if its route needs none, so that it can be sent `slowly`.
pub fn Person.perform(self, write: MemberWrite, contest: Str) -> Reply {
  match write {
    :vote => @vote(contest, "CBA")
    :time => @time(contest, 1, 500)
    :line_up => @line_up(contest, People { speaker_ids: [3, 2, 1] })
    :close => @post("{contest}/close", `{}`)
    :cancel => @client.call("DELETE", contest, `{}`)
    :stand_down => @put("/seasons/1/stood-down/{@id}", `{}`)
    :take_back => @client.call("DELETE", "/seasons/1/stood-down/{@id}", `{}`)
  }
}

// ## Races

// Runs both at the same time, and returns their results. The test is run again for other orders.
pub fn at_once<A, B>(first: fn() -> A, second: concurrent fn() -> B) -> (A, B) {
  simulate(only: [], () => tasks.all(first, second))
}

// Sends `count` requests in the same way, and returns their statuses.
pub fn race_all(count: Int, send: concurrent fn(Int) -> Reply) -> List<Int> {
  simulate(only: [], () => tasks.map_index(count, at => send(at).status()))
}

pub fn race(first: concurrent fn() -> Reply, second: concurrent fn() -> Reply) -> List<Int> {
  race_all(2, at => if at == 0 { first() } else { second() })
}

// Makes any update of a season wait. A transaction can't sleep, so this one keeps itself busy.
fn lock_seasons(length: Duration) {
  until = Clock.monotonic() + length
  with db.Pool = db.new_pool(), db.Db = test_db.of_scene() {
    db.transaction(tx => {
      while Clock.monotonic() < until { _ = tx.execute_all<Int>("select id from season for share") }
    })
  }
}

// Runs `meanwhile` after a change to a season has made its checks, and before it can save. Returns
// the change's reply.
pub fn interrupt_season_change(
  change: concurrent fn() -> Reply,
  meanwhile: concurrent fn(),
) -> Reply {
  (_, reply, _) = tasks.all(
    () => lock_seasons(200ms),
    () => {
      wait(50ms)
      change()
    },
    () => {
      wait(100ms)
      meanwhile()
    },
  )
  reply
}

// ## Reading replies

// Returns the status of a refusal, and its code.
pub fn refusal(reply: Reply) -> Text { "{reply.status()} {reply.text_at("code")}" }

// Returns the status of a refusal, and the field that was at fault.
pub fn bad_field(reply: Reply) -> Text { "{reply.status()} {reply.text_at("field")}" }

// Returns one field of each item in a reply's list.
pub fn column(reply: Reply, list: Str, field: Str) -> List<Int> {
  List.filled_by(Size(reply.int_at("{list}.size")), at => reply.int_at("{list}.{at}.{field}"))
}

pub fn winners(contest: Str) -> List<Int> {
  results = secretary().results(contest)
  column(results, "placings", "speaker_id")
    .first_items(column(results, "placings", "place").count(place => place == 1))
    .sorted()
}

// Returns each placing's place, name and `settled_by`.
pub fn settled(results: Reply) -> List<Text> {
  places = column(results, "placings", "place")
  List.filled_by(places.size, at => {
    (name, splits) =
      (results.text_at("placings.{at}.name"), results.json_at("placings.{at}.settled_by"))
    "{places[at]} {name} {splits}"
  })
}

pub fn explanation_at(results: Reply, at: Int) -> Text {
  results.text_at("placings.{at}.explanation")
}

data Entry { seconds: Int, timer_id: Int? }
Entry is json.Json { writes_null = true }

// Checks a speaker's `timings`, given as seconds and a timer's id, and that the last is their time.
pub fn expect_timings(shown: Reply, at: Int, expected: [(Int, Int?)]) {
  entries = expected.map(((seconds, timer_id)) => Entry { seconds, timer_id })
  expect shown.json_at("speakers.{at}.timings") == json.encode(entries)
  expect shown.json_at("speakers.{at}.seconds") == json.encode(entries.last()?.seconds)
}

// Returns each row's rank, name, points and `stood_down`.
pub fn table_rows(season_id: Int = 1) -> List<Text> {
  table = secretary().season_table(season_id)
  (ranks, points) = (column(table, "standings", "rank"), column(table, "standings", "points"))
  List.filled_by(ranks.size, at => {
    name = table.text_at("standings.{at}.name")
    "{ranks[at]} {name} {points[at]} {table.json_at("standings.{at}.stood_down")}"
  })
}

pub fn leader_id(season_id: Int = 1) -> Text {
  secretary().season_table(season_id).json_at("leader_id")
}

// Returns a season's tie-breaks, on which the list of seasons and its table have to agree.
pub fn shown_steps(season_id: Int) -> Text {
  steps = secretary().season_table(season_id).json_at("tie_breaks")
  expect secretary().get("/seasons").json_at("items.{season_id - 1}.tie_breaks") == steps
  steps
}

// ## The database

pub fn stored_ballots() -> List<List<Text?>> {
  test_db.rows("select judge_id, ranking from ballot order by contest_id, judge_id")
}

pub fn stored_contests() -> List<List<Text?>> {
  stored_ballots()
    + test_db.rows("select * from contest order by id")
    + test_db.rows("select * from speech order by contest_id, speaker_id")
    + test_db.rows("select * from timing order by contest_id, speaker_id, number")
    + test_db.rows("select * from stand_down order by season_id, speaker_id")
}

// Sends these straight to the database in one transaction, as a route with a bug might. Returns the
// name of the rule that refuses them, if any does.
pub fn broken_rule(statements: [sql.Statement]) -> Text? {
  with db.Pool = db.new_pool(), db.Db = test_db.of_scene() {
    db.transaction(tx => {
      for statement in statements { tx.execute(statement) }
    }) catch e {
      reason = "{e}"
      return reason.trim_prefix("it broke the rule ")
    }
  }

  none
}

// What `broken_rule` returns for a foreign key, which has no name.
pub const broken_link: Str = "a link to another record doesn't allow this change"

// Sends each write by itself, and expects it to break the rule beside it.
pub fn expect_broken_rules(writes: [(sql.Statement, Text)]) {
  for (write, rule) in writes { expect broken_rule([write]) == rule }
}

// Adds contest 2, with none of a handler's checks.
pub fn contest_rows(season_id: Int) -> List<sql.Statement> {
  [
    "insert into contest values (2, {season_id}, 'Run-off', '2027-03-09', 270, 450, 7, 8)",
    "insert into judge values (2, 4), (2, 5), (2, 6)",
    "insert into speech values (2, 1, 1)",
  ]
}

// Pads season 1 with closed contests in which nobody was placed.
pub fn add_past_contests(count: Int) {
  expect broken_rule([
    """
      insert into contest (season_id, title, held_on, min_seconds, max_seconds, chair_id, timer_id)
      select 1, 'Past', '2027-01-05', 270, 450, 7, 8 from generate_series(1, {count}::int)
      """,
    "insert into judge select id, generate_series(4, 6) from contest where title = 'Past'",
  ]) is none
  expect broken_rule(["update contest set is_closed = true where title = 'Past'"]) is none
}
