// Searches that try every route, as every kind of caller and in any order.
import json
import sim
import server/access_test { Customer }
import server/request_search
import server/scenarios
import ./helpers { People, add_contest, add_member, all_steps, secretary, with_server }

with scenarios

// Makes a season with one closed contest, and one that's ready to close.
fn set_up_season(name: Str) -> Customer {
  speakers = List.filled_by(2, n => add_member("{name} speaker {n}"))
  judges = List.filled_by(3, n => add_member("{name} judge {n}"))
  (chair, timer) = (add_member("{name} chair"), add_member("{name} timer"))
  season_id = secretary().add_season(name, `["later_places","majority_sum"]`).int_at("id")
  expect secretary().set_steps(all_steps, season_id).status() == 204
  people = People {
    chair_id: chair.id,
    timer_id: timer.id,
    judge_ids: judges.map(judge => judge.id),
    speaker_ids: speakers.map(speaker => speaker.id),
  }

  for is_closed in [true, false] {
    contest = add_contest(people, season_id)
    expect chair.line_up(contest, people).status() == 204
    for speaker in speakers { expect timer.time(contest, speaker.id, 300).status() == 204 }

    // These speakers aren't the test club's, so they have no initials.
    ballot = json.object().put("ranking", people.speaker_ids).finish()
    for judge in judges { expect judge.put("{contest}/ballot", ballot).status() == 204 }

    if is_closed { expect chair.close(contest).status() == 204 }
  }

  for speaker in speakers {
    expect speaker.ask(:stand_down, speaker.id, season_id).status() == 204
  }

  expect speakers[1].ask(:take_back, speakers[1].id, season_id).status() == 204

  Customer {
    people: [chair.client, timer.client, judges[0].client, speakers[0].client],
    staff: [secretary().client],
    staff_only: [
      "POST /members",
      "DELETE /members/*",
      "POST PUT /seasons/* except /seasons/:id/stood-down/:member_id",
      "POST /contests",
    ],
    refused: [
      (
        speakers[0].client,
        "POST PUT DELETE /* except /members/:id/token /seasons/:id/stood-down/:member_id",
      ),
      (chair.client, "POST PUT DELETE /seasons/*"),
      (timer.client, "POST PUT DELETE /seasons/*"),
      (judges[0].client, "POST PUT DELETE /seasons/*"),
      (timer.client, "DELETE /contests/:id"),
      (judges[0].client, "DELETE /contests/:id"),
    ],
  }
}

// This finds each route by itself, including any that's added later.
test "each route refuses those whose job it isn't" {
  set_time_limit(10m)
  access_test.run(with_server, set_up_season, [:shared("/*")])
}

test "no sequence of requests breaks a rule of the database, or gets a 500" (seed: sim.Seed) {
  set_time_limit(10m)
  request_search.run(with_server, seed, set_up_season)
}
