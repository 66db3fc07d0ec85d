// Starting a season, its table, its limit of contests and its close.
import server/scenarios
import ./helpers {
  add_contest, add_member, add_past_contests, bad_field, broken_rule, column, contest_body,
  contest_rows, new_club, race, refusal, secretary, stranger, with_server,
}

with scenarios

// ## Starting

test "the secretary starts a season, in which three contests count unless they say otherwise" {
  with_server(() => {
    amina = add_member("Amina")
    expect secretary().add_season("2027").status() == 201
    expect secretary().post("/seasons", `{"name":"2028","best_of":2}`).status() == 201
    expect secretary().post("/seasons", `{"name":"2029","best_of":0}`).status() == 400
    expect refusal(secretary().add_season("2027")) == "409 name_taken"
    expect amina.add_season("2029").status() == 403

    listed = amina.get("/seasons")
    expect listed.int_at("items.size") == 2
    expect listed.int_at("items.0.best_of") == 3 and listed.int_at("items.1.best_of") == 2
  })
}

test "a season counts up to 200 of each speaker's contests" {
  with_server(() => {
    expect secretary().post("/seasons", `{"name":"2027","best_of":200}`).status() == 201
    expect bad_field(secretary().post("/seasons", `{"name":"2028","best_of":201}`)) == "400 best_of"
  })
}

test "seasons' names are compared exactly" {
  with_server(() => {
    for name in ["Spring", "spring", "Spring "] {
      expect secretary().add_season(name).status() == 201
    }
  })
}

// ## The table

test "the table adds up each speaker's best closed contests of that season" {
  with_server(() => {
    club = new_club()
    expect club.visitor.season_table().json_at("leader_id") == "null"
    club.hold("ABC ABC ABC")
    second = add_contest()
    club.vote(second, "CBA CBA CBA")
    club.time(second, "AB")
    club.time(second, "C", seconds: 451)
    expect club.chair.close(second).status() == 204
    club.hold("BCA BCA BCA")

    // Neither an open contest nor another season's counts.
    open = add_contest()
    club.vote(open, "CAB CAB CAB")
    club.time(open, "ABC")
    _ = secretary().add_season("2028")
    club.hold("CAB CAB CAB", season_id: 2)

    table = club.visitor.season_table()
    expect table.int_at("leader_id") == 2
    expect column(table, "standings", "speaker_id") == [2, 1, 3]
    expect column(table, "standings", "rank") == [1, 2, 3]
    expect column(table, "standings", "points") == [20, 18, 14]
    expect table.text_at("standings.0.name") == "Brian"
    expect column(table, "standings.0.counted", "contest_id") == [2, 3]
    expect table.json_at("standings.0.dropped") == `[{"contest_id":1,"place":2}]`
    expect table.json_at("standings.2.dropped") == "[]"
    expect club.visitor.season_table(3).status() == 404
    expect stranger().season_table().status() == 401
  })
}

// ## A full season

test "a full season that's level at the top can hold a run-off" {
  with_server(() => {
    club = new_club()
    add_past_contests(198)
    club.hold("ABC ABC ABC")
    club.hold("BAC BAC BAC")
    expect refusal(secretary().close_season()) == "409 no_leader"
    expect secretary().post("/contests", contest_body()).status() == 201
    club.vote("/contests/201", "BAC BAC ABC")
    club.time("/contests/201", "ABC")
    expect club.chair.close("/contests/201").status() == 204
    expect secretary().close_season().int_at("representative_id") == 2
  })
}

type Outcome = cancelled | nobody_in_time | tied | won

type Outcomes = List<Outcome> where it.size <= 4

type Room = Int where 0 <= it <= 2

// Each season starts with room for a few more contests, and its last contest has one winner.
test "a season takes a contest whenever it needs one to close, and otherwise keeps to its limit" (
  room: Room,
  outcomes: Outcomes,
) {
  set_time_limit(10m)
  with_server(() => {
    club = new_club()
    add_past_contests(200 - room)
    var left = Int(room)
    for outcome in outcomes + [Outcome.won] {
      needs_one = secretary().season_table().json_at("leader_id") == "null"
      added = secretary().post("/contests", contest_body())
      if left <= 0 and not needs_one {
        expect refusal(added) == "409 season_full"
        continue
      }

      expect added.status() == 201
      contest = "/contests/{added.int_at("id")}"
      left -= 1
      if left <= 0 {
        expect refusal(secretary().post("/contests", contest_body())) == "409 season_full"
      }

      if outcome is :cancelled {
        expect secretary().cancel(contest).status() == 204
        left += 1
        continue
      }

      club.vote(contest, if outcome is :tied { "ABC BCA CAB" } else { "ABC ABC ABC" })
      club.time(contest, "ABC", seconds: if outcome is :nobody_in_time { 0 } else { 300 })
      expect club.chair.close(contest).status() == 204
    }

    expect secretary().close_season().int_at("representative_id") == 1
  })
}

// ## Closing

test "closing a season names its leader as the representative, for good" {
  with_server(() => {
    club = new_club()
    expect refusal(secretary().close_season()) == "409 no_leader"
    club.hold("ABC ABC ABC")
    club.hold("BAC BAC BAC")
    expect refusal(secretary().close_season()) == "409 no_leader"

    run_off = add_contest(club.lineup("AB"))
    club.vote(run_off, "BA BA AB")
    club.time(run_off, "AB")
    expect refusal(secretary().close_season()) == "409 contest_open"
    expect club.chair.close(run_off).status() == 204
    expect club.chair.close_season().status() == 403
    expect club.visitor.season_table().json_at("representative_id") == "null"

    expect secretary().close_season().int_at("representative_id") == 2
    expect club.visitor.season_table().int_at("representative_id") == 2
    expect refusal(secretary().close_season()) == "409 season_closed"
    expect refusal(secretary().post("/contests", contest_body())) == "409 season_closed"
    expect broken_rule(["update season set representative_id = 1"]) == "representative_is_final"
  })
}

test "the database keeps contests out of a closed season, and won't close one that has an open one" {
  with_server(() => {
    new_club().hold("ABC ABC ABC")
    expect secretary().close_season().status() == 200
    expect secretary().add_season("2028").int_at("id") == 2

    expect broken_rule(contest_rows(season_id: 1)) == "closed_season_gains_no_contest"
    expect broken_rule(contest_rows(season_id: 2)) is none
    expect broken_rule(["update contest set season_id = 1, is_closed = true where id = 2"])
      == "contest_stays_in_its_season"
    expect broken_rule(["update season set representative_id = 1 where id = 2"])
      == "closed_season_has_no_open_contest"
  })
}

test "a season never closes with a contest that was added at the same time" {
  with_server(() => {
    new_club().hold("ABC ABC ABC")
    statuses =
      race(() => secretary().close_season(), () => secretary().post("/contests", contest_body()))

    expect statuses == [200, 409] or statuses == [409, 201]
  })
}
