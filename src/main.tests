// These tests run the real server beside an empty database, on a simulated network and clock.
import json
import sql
import tasks
import server/db { Schema }
import server/scenarios { anonymous, becomes_true, kill, start, wait }
import server/test_db
import ./scenes/helpers {
  Club, Fate, People, Seat, Wish, add_contest, add_member, add_past_contests, add_season, all_steps,
  ask, bad_field, broken_rule, close_season, club_after, club_with_steps, column, contest_body,
  contest_rows, explanation_at, is_refused_by_database, leader_id, lock_seasons, new_club, refusal,
  season_table, secretary, set_steps, settled, shown_steps, table_rows, winners, with_server,
}

with scenarios

// ## Starting the server

test "the server won't start without an ADMIN_TOKEN of 16 bytes, and anyone can see that it's up" {
  test_db.run(main, database.Migrations.steps, autostart: false, () => {
    unset = scenarios.run_command("")
    expect unset.exit_code == 2 and unset.stderr.contains("ADMIN_TOKEN: it isn't set")

    short = scenarios.run_command("ADMIN_TOKEN={"a".repeat(15)}")
    expect short.exit_code == 2
    expect short.stderr.contains("ADMIN_TOKEN: it's under 16 bytes, so it could be guessed")

    start(["ADMIN_TOKEN={"a".repeat(16)}"])
    expect becomes_true(10s, () => anonymous().get("/healthz").end is :status(200))
  })
}

// ## Seasons

test "the secretary starts a season, in which three contests count unless they say otherwise" {
  with_server(() => {
    amina = add_member("Amina").client
    expect secretary().post("/seasons", `{"name":"2027"}`).status() == 201
    expect secretary().post("/seasons", `{"name":"2028","best_of":2}`).status() == 201
    expect secretary().post("/seasons", `{"name":"2029","best_of":0}`).status() == 400
    expect refusal(secretary().post("/seasons", `{"name":"2027"}`)) == "409 name_taken"
    expect amina.post("/seasons", `{"name":"2029"}`).status() == 403

    listed = amina.get("/seasons")
    expect listed.int_at("items.size") == 2
    expect listed.int_at("items.0.best_of") == 3 and listed.int_at("items.1.best_of") == 2
  })
}

test "a season counts up to 200 of each speaker's contests" {
  with_server(() => {
    expect secretary().post("/seasons", `{"name":"2027","best_of":200}`).status() == 201
    expect bad_field(secretary().post("/seasons", `{"name":"2028","best_of":201}`)) == "400 best_of"
  })
}

test "seasons' names are compared exactly" {
  with_server(() => {
    for name in ["Spring", "spring", "Spring "] {
      expect secretary().post("/seasons", json.object().put("name", name).finish()).status() == 201
    }
  })
}

// ## The season table

test "the table adds up each speaker's best closed contests of that season" {
  with_server(() => {
    club = new_club()
    expect club.visitor.client.get("/seasons/1/table").json_at("leader_id") == "null"
    club.play([1, 2, 3])
    club.play([3, 2, 1], [300, 300, 451])
    club.play([2, 3, 1])

    // Neither an open contest nor another season's counts.
    club.hold(add_contest(), [[3, 1, 2], [3, 1, 2], [3, 1, 2]])
    _ = secretary().post("/seasons", `{"name":"2028"}`)
    club.play([3, 1, 2], season_id: 2)

    table = club.visitor.client.get("/seasons/1/table")
    expect table.int_at("leader_id") == 2
    expect column(table, "standings", "speaker_id") == [2, 1, 3]
    expect column(table, "standings", "rank") == [1, 2, 3]
    expect column(table, "standings", "points") == [20, 18, 14]
    expect table.text_at("standings.0.name") == "Brian"
    expect column(table, "standings.0.counted", "contest_id") == [2, 3]
    expect table.json_at("standings.0.dropped") == `[{"contest_id":1,"place":2}]`
    expect table.json_at("standings.2.dropped") == "[]"
    expect club.visitor.client.get("/seasons/3/table").status() == 404
    expect anonymous().get("/seasons/1/table").status() == 401
  })
}

test "closing a season names its leader as the representative, for good" {
  with_server(() => {
    club = new_club()
    expect refusal(close_season()) == "409 no_leader"
    club.play([1, 2, 3])
    club.play([2, 1, 3])
    expect refusal(close_season()) == "409 no_leader"

    run_off = add_contest(People { speaker_ids: [1, 2] })
    club.hold(run_off, [[2, 1], [2, 1], [1, 2]], [300, 300])
    expect refusal(close_season()) == "409 contest_open"
    expect club.chair.close(run_off).status() == 204
    expect club.chair.client.post("/seasons/1/close", "").status() == 403
    expect club.visitor.client.get("/seasons/1/table").json_at("representative_id") == "null"

    expect close_season().int_at("representative_id") == 2
    expect club.visitor.client.get("/seasons/1/table").int_at("representative_id") == 2
    expect refusal(close_season()) == "409 season_closed"
    expect refusal(secretary().post("/contests", contest_body())) == "409 season_closed"
    expect is_refused_by_database("update season set representative_id = 1")
  })
}

test "a full season that's level at the top can hold a run-off" {
  with_server(() => {
    club = new_club()
    add_past_contests(198)
    club.play([1, 2, 3])
    club.play([2, 1, 3])
    expect refusal(close_season()) == "409 no_leader"
    expect secretary().post("/contests", contest_body()).status() == 201
    club.hold("/contests/201", [[2, 1, 3], [2, 1, 3], [1, 2, 3]])
    expect club.chair.close("/contests/201").status() == 204
    expect close_season().int_at("representative_id") == 2
  })
}

type Outcome = cancelled | nobody_in_time | tied | won
type Outcomes = List<Outcome> where it.size <= 4
type Room = Int where 0 <= it <= 2

// Each season starts with room for a few more contests, and its last contest has one winner.
test "a season takes a contest whenever it needs one to close, and otherwise keeps to its limit" (
  room: Room,
  outcomes: Outcomes,
) {
  set_time_limit(10m)
  with_server(() => {
    club = new_club()
    add_past_contests(200 - room)
    var left = Int(room)
    for outcome in outcomes + [Outcome.won] {
      needs_one = secretary().get("/seasons/1/table").json_at("leader_id") == "null"
      added = secretary().post("/contests", contest_body())
      if left <= 0 and not needs_one {
        expect refusal(added) == "409 season_full"
        continue
      }

      expect added.status() == 201
      contest = "/contests/{added.int_at("id")}"
      left -= 1
      if left <= 0 {
        expect refusal(secretary().post("/contests", contest_body())) == "409 season_full"
      }

      match outcome {
        :cancelled => {
          expect secretary().delete(contest).status() == 204
          left += 1
          continue
        }
        :nobody_in_time => club.hold(contest, [[1, 2, 3], [1, 2, 3], [1, 2, 3]], [0, 0, 0])
        :tied => club.hold(contest, [[1, 2, 3], [2, 3, 1], [3, 1, 2]])
        :won => club.hold(contest, [[1, 2, 3], [1, 2, 3], [1, 2, 3]])
      }

      expect club.chair.close(contest).status() == 204
    }

    expect close_season().int_at("representative_id") == 1
  })
}

test "the database keeps contests out of a closed season, and won't close one that has an open one" {
  with_server(() => {
    new_club().play([1, 2, 3])
    expect close_season().status() == 200
    expect secretary().post("/seasons", `{"name":"2028"}`).int_at("id") == 2

    expect broken_rule(contest_rows(season_id: 1)) == "closed_season_gains_no_contest"
    expect broken_rule(contest_rows(season_id: 2)) is none
    expect broken_rule(["update contest set season_id = 1, is_closed = true where id = 2"])
      == "contest_stays_in_its_season"
    expect broken_rule(["update season set representative_id = 1 where id = 2"])
      == "closed_season_has_no_open_contest"
  })
}

test "a season never closes with a contest that was added at the same time" {
  with_server(() => {
    new_club().play([1, 2, 3])
    statuses = simulate(only: [], () => tasks.map_index(2, at => match at {
      0 => close_season().status()
      else => secretary().post("/contests", contest_body()).status()
    }))

    expect statuses == [200, 409] or statuses == [409, 201]
  })
}

// ## Choosing tie-breaks

const bad_steps: List<Text> = [
  `["coin_toss"]`,
  `["majority_sum","majority_sum"]`,
  `["head_to_head","later_places","head_to_head"]`,
  `"head_to_head"`,
  `null`,
]

test "a season has no tie-breaks unless it lists them, each once" {
  with_server(() => {
    expect secretary().post("/seasons", `{"name":"2027"}`).int_at("id") == 1
    expect add_season("2028", `["later_places","head_to_head"]`).int_at("id") == 2
    expect add_season("2029", all_steps).int_at("id") == 3
    for steps in bad_steps { expect add_season("2030", steps).status() == 400 }

    expect secretary().get("/seasons").int_at("items.size") == 3
    expect shown_steps(1) == "[]"
    expect shown_steps(2) == `["later_places","head_to_head"]`
    expect shown_steps(3) == all_steps
  })
}

test "the secretary alone replaces a season's tie-breaks, until a ballot is cast in it" {
  with_server(() => {
    (club, contest) = (new_club(), add_contest())
    expect add_season("2028", "[]").int_at("id") == 2
    club.hold(contest, [])
    expect set_steps(`["majority_sum"]`).status() == 204
    expect shown_steps(1) == `["majority_sum"]` and shown_steps(2) == "[]"

    expect club.chair.client.put("/seasons/1/tie-breaks", `{"tie_breaks":[]}`).status() == 403
    expect set_steps("[]", season_id: 3).status() == 404
    expect secretary().put("/seasons/1/tie-breaks", `{}`).status() == 400
    for steps in bad_steps { expect set_steps(steps).status() == 400 }

    club.hold(contest, [[1, 2, 3]])
    for steps in [`["majority_sum"]`, "[]"] {
      expect refusal(set_steps(steps)) == "409 voting_has_begun"
    }

    expect set_steps(all_steps, season_id: 2).status() == 204
    expect shown_steps(1) == `["majority_sum"]` and shown_steps(2) == all_steps
  })
}

test "the database keeps a season's tie-breaks once it has a closed contest" {
  with_server(() => {
    (club, contest) = (new_club(), add_contest())
    expect broken_rule(["update season set tie_breaks = array['majority_sum']"]) is none

    club.hold(contest, [[1, 2, 3], [1, 2, 3], [1, 2, 3]])
    expect club.chair.close(contest).status() == 204
    expect broken_rule(["update season set tie_breaks = array['later_places']"])
      == "tie_breaks_stay_once_counted"
  })
}

test "tie-breaks that race the first ballot don't change once that's accepted" {
  with_server(() => {
    (club, contest) = (new_club(), add_contest())
    (status, once_cast) = simulate(
      only: [],
      () => tasks.all(
        () => set_steps(all_steps).status(),
        () => {
          club.hold(contest, [[1, 2, 3]], [])
          secretary().get("/seasons").json_at("items.0.tie_breaks")
        },
      ),
    )

    expect shown_steps(1) == once_cast
    expect status == if once_cast == all_steps { 204 } else { 409 }
  })
}

test "tie-breaks are refused if the first ballot is cast between their check and their saving" {
  with_server(() => {
    (club, contest) = (new_club(), add_contest())
    _ = tasks.map_index(3, at => {
      wait(50ms * at)
      match at {
        0 => lock_seasons(200ms)
        1 => expect refusal(set_steps(all_steps)) == "409 voting_has_begun"
        else => club.hold(contest, [[1, 2, 3]], [])
      }
    })

    expect shown_steps(1) == "[]"
  })
}

// ## Settling ties

test "a tie is settled head to head, and the table has the settled places" {
  with_server(() => {
    results = club_with_steps(all_steps).results_of("BACD DACB CBAD")
    expect settled(results) == [
      `1 Brian [{"step":"head_to_head","score":1}]`,
      `2 Amina [{"step":"head_to_head","score":0}]`,
      "3 Chebet []",
      "4 Daudi []",
    ]
    expect explanation_at(results, 0).ends_with(
      "better place. It's level with Amina on both counts. Head-to-head wins: 1. So Brian is 1st."
    )
    expect explanation_at(results, 1)
      == "Counting only speakers who kept to time, 2 of 3 judges ranked Amina 2nd or better,"
        + " and there's no majority for a better place."
        + " It's level with Brian on both counts. Head-to-head wins: 0. So Amina is 2nd."
    expect explanation_at(results, 2).ends_with(" That's behind Amina, who has a majority at 2nd.")

    table = secretary().get("/seasons/1/table")
    expect column(table, "standings", "speaker_id") == [2, 1, 3, 10]
    expect column(table, "standings", "points") == [10, 8, 6, 5]
    expect table.int_at("leader_id") == 2
  })
}

test "each contest is counted by its own season's tie-breaks, in their order" {
  with_server(() => {
    club = club_with_steps(all_steps)
    expect add_season("2028", `["later_places","head_to_head"]`).int_at("id") == 2
    expect secretary().post("/seasons", `{"name":"2029"}`).int_at("id") == 3

    results = club.results_of("BACD DACB CBAD", season_id: 2)
    expect settled(results) == [
      `1 Amina [{"step":"later_places","score":3,"place":3}]`,
      `2 Brian [{"step":"later_places","score":2,"place":3}]`,
      "3 Chebet []",
      "4 Daudi []",
    ]
    expect explanation_at(results, 1)
      .ends_with(" Judges who ranked it 3rd or better: 2. So Brian is 2nd.")

    unsettled = club.results_of("BACD DACB CBAD", season_id: 3)
    expect settled(unsettled) == ["1 Amina []", "1 Brian []", "3 Chebet []", "4 Daudi []"]
    expect explanation_at(unsettled, 0)
      .ends_with("better place. It's level with Brian on both counts, so 1st place is shared.")
    expect explanation_at(unsettled, 2)
      .ends_with(" That's behind Brian, who has a majority at 2nd.")
  })
}

test "a tie is settled without a speaker who was disqualified or withdrawn" {
  daudi = each(Fate.disqualified, Fate.dropped)
  with_server(() => {
    results = club_with_steps(all_steps).results_of("DBCA CABD DBAC ADBC", daudi: daudi)
    expect settled(results) == [
      `1 Brian [{"step":"majority_sum","score":4}]`,
      `2 Amina [{"step":"majority_sum","score":5}]`,
      "3 Chebet []",
    ]
  })
}

test "a tie that one step leaves partly settled starts again from the first" {
  with_server(() => {
    results = club_with_steps(all_steps).results_of("BDAC DACB DCBA")
    expect settled(results) == [
      "1 Daudi []",
      `2 Brian [{"step":"majority_sum","score":4}]`,
      `3 Amina [{"step":"majority_sum","score":5},{"step":"head_to_head","score":1}]`,
      `4 Chebet [{"step":"majority_sum","score":5},{"step":"head_to_head","score":0}]`,
    ]
    expect explanation_at(results, 2).ends_with(
      " That's behind Daudi, who has a majority at 1st. It's level with 2 others on both counts."
        + " Sum of the places in its majority: 5. Head-to-head wins: 1. So Amina is 3rd."
    )
  })
}

test "those whose tie isn't settled by any more steps share a place and its points" {
  with_server(() => {
    results = club_with_steps(`["majority_sum"]`).results_of("BDAC DACB DCBA")
    expect column(results, "placings", "speaker_id") == [10, 2, 1, 3]
    expect column(results, "placings", "place") == [1, 2, 3, 3]
    expect explanation_at(results, 2)
      .ends_with(" Sum of the places in its majority: 5. So Amina shares 3rd place.")
    expect column(secretary().get("/seasons/1/table"), "standings", "points") == [10, 8, 6, 6]
  })
}

test "a tie is settled behind a speaker whose majority at that place is larger" {
  with_server(() => {
    results = club_with_steps(all_steps).results_of("BAC ACB CAB CBA ABC")
    expect settled(results) == [
      "1 Amina []",
      `2 Chebet [{"step":"head_to_head","score":1}]`,
      `3 Brian [{"step":"head_to_head","score":0}]`,
    ]
    expect explanation_at(results, 0)
      .ends_with(" It's ahead of Chebet, whose majority at that place is smaller (3).")
    expect explanation_at(results, 2).ends_with(
      " That's behind Amina, whose majority at that place is larger (4)."
        + " It's level with Chebet on both counts. Head-to-head wins: 0. So Brian is 3rd."
    )
  })
}

test "a tie that can't be settled leaves the season with no leader" {
  with_server(() => {
    results = club_with_steps(all_steps).results_of("ABC BCA CAB")
    expect settled(results) == ["1 Amina []", "1 Brian []", "1 Chebet []"]
    for at in 0..3 {
      expect explanation_at(results, at)
        .ends_with("place. It's level with 2 others on both counts, so 1st place is shared.")
    }

    expect refusal(close_season()) == "409 no_leader"
  })
}

test "cancelling a contest frees the tie-breaks, and one that's settled fixes them for good" {
  with_server(() => {
    (club, cancelled) = (club_with_steps(`["majority_sum"]`), add_contest())
    club.hold(cancelled, [[1, 2, 3]])
    expect secretary().delete(cancelled).status() == 204
    (contest, judges) = club.set_up("BACD DACB CBAD")
    expect set_steps(`["later_places"]`).status() == 204

    results = club.finish(contest, judges, "BACD DACB CBAD")
    expect winners(contest) == [1]
    expect refusal(set_steps("[]")) == "409 voting_has_begun"
    expect close_season().int_at("representative_id") == 1
    expect refusal(set_steps("[]")) == "409 season_closed"

    table = secretary().get("/seasons/1/table")
    kill()
    start([])
    expect secretary().get("{contest}/results").body == results.body
    expect secretary().get("/seasons/1/table").body == table.body
  })
}

// ## Standing down

test "a leader who stands down keeps their row and results, and the next speaker is named" {
  with_server(() => {
    amina = club_after("ABC").speakers[0]
    results = secretary().get("/contests/1/results").body
    expect table_rows() == ["1 Amina 10 false", "2 Brian 8 false", "3 Chebet 6 false"]
    expect leader_id() == "1"

    for _ in 0..2 { amina.stands_down() }
    expect table_rows() == ["1 Amina 10 true", "2 Brian 8 false", "3 Chebet 6 false"]
    expect leader_id() == "2"
    expect secretary().get("/contests/1/results").body == results
    expect close_season().int_at("representative_id") == 2
  })
}

test "the secretary stands down a member who has left, and a speaker who takes it back leads again" {
  with_server(() => {
    amina = club_after("ABC").speakers[0]
    amina.stands_down()
    expect secretary().delete("/members/2/token").status() == 204
    expect ask(secretary(), :stand_down, 2).status() == 204
    expect leader_id() == "3"

    for _ in 0..2 { amina.takes_back() }
    expect leader_id() == "1"
    expect table_rows() == ["1 Amina 10 false", "2 Brian 8 true", "3 Chebet 6 false"]
    expect close_season().int_at("representative_id") == 1
  })
}

test "a speaker who stands down goes on earning points, while those who are level settle it" {
  with_server(() => {
    club = club_after("ABC ACB")
    expect table_rows() == ["1 Amina 20 false", "2 Brian 14 false", "2 Chebet 14 false"]
    club.speakers[0].stands_down()
    expect leader_id() == "null"
    expect refusal(close_season()) == "409 no_leader"

    club.play([1, 3, 2])
    expect table_rows() == ["1 Amina 30 true", "2 Chebet 22 false", "3 Brian 20 false"]
    expect close_season().int_at("representative_id") == 3
  })
}

test "when the leader stands down, the countback decides among the rest" {
  with_server(() => {
    club_after("ABC ACB ABC", best_of: 1).speakers[0].stands_down()
    expect table_rows() == ["1 Amina 10 true", "2 Brian 8 false", "3 Chebet 8 false"]
    expect leader_id() == "2"
  })
}

test "if one of two who are level stands down the other leads, and if everyone does nobody leads" {
  with_server(() => {
    club = club_after("ABC BAC")
    expect leader_id() == "null"
    club.speakers[1].stands_down()
    expect table_rows() == ["1 Amina 18 false", "1 Brian 18 true", "3 Chebet 12 false"]
    expect leader_id() == "1"

    for at in [0, 2] { club.speakers[at].stands_down() }
    expect leader_id() == "null"
    expect refusal(close_season()) == "409 no_leader"
  })
}

test "standing down applies to one season, and outlasts a restart" {
  with_server(() => {
    club = club_after("ABC")
    expect add_season("2028", "[]").int_at("id") == 2
    club.play([1, 2, 3], season_id: 2)
    club.speakers[0].stands_down()
    expect ask(club.speakers[0].client, :take_back, 1, season_id: 2).status() == 204
    expect leader_id(1) == "2" and leader_id(2) == "1"
    expect table_rows(2) == ["1 Amina 10 false", "2 Brian 8 false", "3 Chebet 6 false"]

    tables = [1, 2].map(id => season_table(id).body)
    kill()
    start([])
    expect [1, 2].map(id => season_table(id).body) == tables

    for wish in Wish.all {
      expect ask(secretary(), wish, 1, season_id: 2).status() == 204
    }

    expect [1, 2].map(id => season_table(id).body) == tables
  })
}

test "a full season takes a run-off only while standing down leaves it with no leader" {
  with_server(() => {
    club = club_after("ABC ACB")
    add_past_contests(198)
    expect refusal(secretary().post("/contests", contest_body())) == "409 season_full"
    club.speakers[0].stands_down()
    club.speakers[1].stands_down()
    expect refusal(secretary().post("/contests", contest_body())) == "409 season_full"

    club.speakers[1].takes_back()
    club.play([1, 3, 2])
    expect refusal(secretary().post("/contests", contest_body())) == "409 season_full"
    expect close_season().int_at("representative_id") == 3
  })
}

test "only that member or the secretary stands them down, and only if they're in the table" {
  with_server(() => {
    club = club_after("ABC")
    (amina, others) = (club.speakers[0], [club.speakers[1], club.chair])
    for other in others {
      expect ask(other.client, :stand_down, amina.id).status() == 403
    }

    expect table_rows() == ["1 Amina 10 false", "2 Brian 8 false", "3 Chebet 6 false"]
    amina.stands_down()
    for other in others {
      expect ask(other.client, :take_back, amina.id).status() == 403
    }

    expect table_rows() == ["1 Amina 10 true", "2 Brian 8 false", "3 Chebet 6 false"]

    daudi = add_member("Daudi")
    expect club.results_of("DABC DABC DABC", daudi: :disqualified).int_at("disqualified.size") == 1
    expect add_season("2028", "[]").int_at("id") == 2
    for wish in Wish.all {
      expect ask(anonymous(), wish, amina.id).status() == 401
      expect ask(secretary(), wish, amina.id, season_id: 3).status() == 404
      expect ask(amina.client, wish, amina.id, season_id: 3).status() == 404
      expect ask(secretary(), wish, 99).status() == 404
      expect ask(amina.client, wish, 99).status() == 403
      expect refusal(ask(daudi.client, wish, daudi.id)) == "409 not_in_table"
      expect refusal(ask(amina.client, wish, amina.id, season_id: 2)) == "409 not_in_table"
    }
  })
}

test "a closed season's table doesn't change by standing down, though a repeat is accepted" {
  with_server(() => {
    club = club_after("ABC")
    (amina, brian, chebet) = (club.speakers[0], club.speakers[1], club.speakers[2])
    brian.stands_down()
    expect close_season().int_at("representative_id") == amina.id
    closed = season_table().body

    expect refusal(ask(amina.client, :stand_down, amina.id)) == "409 season_closed"
    expect refusal(ask(secretary(), :stand_down, chebet.id)) == "409 season_closed"
    expect refusal(ask(brian.client, :take_back, brian.id)) == "409 season_closed"
    expect refusal(ask(secretary(), :stand_down, club.visitor.id)) == "409 not_in_table"
    brian.stands_down()
    amina.takes_back()
    expect season_table().body == closed
  })
}

// Amina leads unless she has stood down, and then Brian does.
fn club_before(wish: Wish) -> Club {
  club = club_after("ABC")
  if wish is :take_back { club.speakers[0].stands_down() }
  club
}

test "a wish to stand down or take it back that races the close is either followed or refused" {
  wish = each(Wish.all)
  with_server(() => {
    amina = club_before(wish).speakers[0]
    (asked, closed) = simulate(
      only: [],
      () => tasks.all(() => ask(amina.client, wish, amina.id), () => close_season()),
    )

    expect asked.status() == 204 or refusal(asked) == "409 season_closed"
    has_stood_down = (wish is :stand_down) == (asked.status() == 204)
    expect table_rows()[0] == "1 Amina 10 {has_stood_down}"
    expect closed.int_at("representative_id") == if has_stood_down { 2 } else { 1 }
  })
}

test "a close follows a speaker who stands down or takes it back between its check and its saving" {
  wish = each(Wish.all)
  with_server(() => {
    amina = club_before(wish).speakers[0]
    _ = tasks.map_index(3, at => {
      wait(50ms * at)
      match at {
        0 => lock_seasons(200ms)
        1 => expect close_season().int_at("representative_id")
          == if wish is :stand_down { 2 } else { 1 }
        else => expect ask(amina.client, wish, amina.id).status() == 204
      }
    })
  })
}

test "speakers and the secretary who stand down at the same time are all accepted" {
  with_server(() => {
    club = club_after("ABC")
    statuses = simulate(only: [], () => tasks.map_index(3, at => match at {
      0 => ask(club.speakers[0].client, :stand_down, 1).status()
      1 => ask(club.speakers[1].client, :stand_down, 2).status()
      else => ask(secretary(), :stand_down, 1).status()
    }))

    expect statuses == [204, 204, 204]
    expect table_rows() == ["1 Amina 10 true", "2 Brian 8 true", "3 Chebet 6 false"]
  })
}

type SeasonStep = holds_contest(marks: [u8; 3]) | asks(Seat, Wish, is_by_secretary: Bool) | closes
type SeasonSteps = List<SeasonStep> where it.size <= 8

// The table without its `stood_down` and its leader.
fn earnings() -> Text {
  season_table().json_at("standings").replace(`"stood_down":true`, `"stood_down":false`)
}

// Each season starts with one contest, and ends with a try at closing it.
test "whoever stands down, nobody's earnings change, and only the best of the rest is named" (
  steps: SeasonSteps,
) {
  set_time_limit(5m)
  with_server(() => {
    club = club_after("ABC", best_of: 2)
    var stood_down = Set<Int>(), closed_table: Text? = none
    for step in steps + [SeasonStep.closes] {
      match step {
        :holds_contest(marks) => if closed_table is none {
          club.play([1, 2, 3].sorted_by(id => marks[id - 1]))
        }
        :asks(seat, wish, is_by_secretary) => {
          (speaker, earned) = (club.speakers[seat], earnings())
          reply = ask(if is_by_secretary { secretary() } else { speaker.client }, wish, speaker.id)
          if closed_table is not none and stood_down.has(speaker.id) != (wish is :stand_down) {
            expect refusal(reply) == "409 season_closed"
          } else {
            expect reply.status() == 204
            stood_down.retain(id => id != speaker.id)
            if wish is :stand_down { stood_down.add(speaker.id) }
          }

          expect earnings() == earned
        }
        :closes => if closed_table is none {
          (leader, reply) = (leader_id(), close_season())
          if leader == "null" {
            expect refusal(reply) == "409 no_leader"
          } else {
            expect reply.json_at("representative_id") == leader
            closed_table = season_table().body
          }
        }
      }

      table = season_table()
      if closed_table is some(body) { expect table.body == body }
      (ids, ranks) = (column(table, "standings", "speaker_id"), column(table, "standings", "rank"))
      for at, id in ids {
        expect table.json_at("standings.{at}.stood_down") == "{stood_down.has(id)}"
        rivals = [0, 1, 2].filter(other => other != at and not stood_down.has(ids[other]))
        expect (table.json_at("leader_id") == "{id}")
          == (not stood_down.has(id) and rivals.all(other => ranks[at] < ranks[other]))
      }
    }
  })
}

test "the database won't name a speaker who has stood down, or change who has once it's closed" {
  with_server(() => {
    club_after("ABC").speakers[0].stands_down()
    expect broken_rule(["update season set representative_id = 1"])
      == "representative_has_not_stood_down"

    expect close_season().int_at("representative_id") == 2
    writes: List<(sql.Statement, Text)> = [
      ("insert into stand_down values (1, 3)", "closed_season_gains_no_stand_down"),
      ("delete from stand_down", "closed_season_loses_no_stand_down"),
      ("update stand_down set speaker_id = 3", "stand_down_is_never_edited"),
    ]
    for (write, rule) in writes { expect broken_rule([write]) == rule }
  })
}
