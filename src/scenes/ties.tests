// A season's tie-breaks.
import server/scenarios { kill, start }
import ./helpers {
  Club, add_contest, add_member, all_steps, at_once, broken_rule, club_with_steps, column,
  explanation_at, interrupt_season_change, new_club, refusal, secretary, settled, shown_steps,
  winners, with_server,
}

with scenarios

// ## Choosing them

const bad_steps: List<Text> = [
  `["coin_toss"]`,
  `["majority_sum","majority_sum"]`,
  `["head_to_head","later_places","head_to_head"]`,
  `"head_to_head"`,
  `null`,
]

test "a season has no tie-breaks unless it lists them, each once" {
  with_server(() => {
    expect secretary().add_season("2027").int_at("id") == 1
    expect secretary().add_season("2028", `["later_places","head_to_head"]`).int_at("id") == 2
    expect secretary().add_season("2029", all_steps).int_at("id") == 3
    for steps in bad_steps { expect secretary().add_season("2030", steps).status() == 400 }

    expect secretary().get("/seasons").int_at("items.size") == 3
    expect shown_steps(1) == "[]"
    expect shown_steps(2) == `["later_places","head_to_head"]`
    expect shown_steps(3) == all_steps
  })
}

test "the secretary alone replaces a season's tie-breaks, until a ballot is cast in it" {
  with_server(() => {
    (club, contest) = (new_club(), add_contest())
    expect secretary().add_season("2028", "[]").int_at("id") == 2
    club.time(contest, "ABC")
    expect secretary().set_steps(`["majority_sum"]`).status() == 204
    expect shown_steps(1) == `["majority_sum"]` and shown_steps(2) == "[]"

    expect club.chair.set_steps("[]").status() == 403
    expect secretary().set_steps("[]", season_id: 3).status() == 404
    expect secretary().put("/seasons/1/tie-breaks", `{}`).status() == 400
    for steps in bad_steps { expect secretary().set_steps(steps).status() == 400 }

    club.vote(contest, "ABC")
    club.time(contest, "ABC")
    for steps in [`["majority_sum"]`, "[]"] {
      expect refusal(secretary().set_steps(steps)) == "409 voting_has_begun"
    }

    expect secretary().set_steps(all_steps, season_id: 2).status() == 204
    expect shown_steps(1) == `["majority_sum"]` and shown_steps(2) == all_steps
  })
}

test "the database keeps a season's tie-breaks once it has a closed contest" {
  with_server(() => {
    (club, contest) = (new_club(), add_contest())
    expect broken_rule(["update season set tie_breaks = array['majority_sum']"]) is none

    club.vote(contest, "ABC ABC ABC")
    club.time(contest, "ABC")
    expect club.chair.close(contest).status() == 204
    expect broken_rule(["update season set tie_breaks = array['later_places']"])
      == "tie_breaks_stay_once_counted"
  })
}

test "tie-breaks that race the first ballot don't change once that's accepted" {
  with_server(() => {
    (club, contest) = (new_club(), add_contest())
    (status, once_cast) = at_once(
      () => secretary().set_steps(all_steps).status(),
      () => {
        club.vote(contest, "ABC")
        secretary().get("/seasons").json_at("items.0.tie_breaks")
      },
    )

    expect shown_steps(1) == once_cast
    expect status == if once_cast == all_steps { 204 } else { 409 }
  })
}

test "tie-breaks are refused if the first ballot is cast between their check and their saving" {
  with_server(() => {
    (club, contest) = (new_club(), add_contest())
    reply = interrupt_season_change(
      () => secretary().set_steps(all_steps),
      () => club.vote(contest, "ABC"),
    )
    expect refusal(reply) == "409 voting_has_begun"
    expect shown_steps(1) == "[]"
  })
}

// ## Settling ties

fn Club.with_guest_judges(self, count: Size) -> Club {
  Club { ..self, judges: @judges + List.filled_by(count, _ => add_member("Guest judge")) }
}

test "a tie is settled head to head, and the table has the settled places" {
  with_server(() => {
    club_with_steps(all_steps).hold("BACD DACB CBAD")
    results = secretary().results("/contests/1")
    expect settled(results) == [
      `1 Brian [{"step":"head_to_head","score":1}]`,
      `2 Amina [{"step":"head_to_head","score":0}]`,
      "3 Chebet []",
      "4 Daudi []",
    ]
    expect explanation_at(results, 0).ends_with(
      "better place. It's level with Amina on both counts. Head-to-head wins: 1. So Brian is 1st."
    )
    expect explanation_at(results, 1)
      == "Counting only speakers who kept to time, 2 of 3 judges ranked Amina 2nd or better,"
        + " and there's no majority for a better place."
        + " It's level with Brian on both counts. Head-to-head wins: 0. So Amina is 2nd."
    expect explanation_at(results, 2).ends_with(" That's behind Amina, who has a majority at 2nd.")

    table = secretary().season_table()
    expect column(table, "standings", "speaker_id") == [2, 1, 3, 10]
    expect column(table, "standings", "points") == [10, 8, 6, 5]
    expect table.int_at("leader_id") == 2
  })
}

test "each contest is counted by its own season's tie-breaks, in their order" {
  with_server(() => {
    club = club_with_steps(all_steps)
    expect secretary().add_season("2028", `["later_places","head_to_head"]`).int_at("id") == 2
    expect secretary().add_season("2029").int_at("id") == 3

    club.hold("BACD DACB CBAD", season_id: 2)
    results = secretary().results("/contests/1")
    expect settled(results) == [
      `1 Amina [{"step":"later_places","score":3,"place":3}]`,
      `2 Brian [{"step":"later_places","score":2,"place":3}]`,
      "3 Chebet []",
      "4 Daudi []",
    ]
    expect explanation_at(results, 1)
      .ends_with(" Judges who ranked it 3rd or better: 2. So Brian is 2nd.")

    club.hold("BACD DACB CBAD", season_id: 3)
    unsettled = secretary().results("/contests/2")
    expect settled(unsettled) == ["1 Amina []", "1 Brian []", "3 Chebet []", "4 Daudi []"]
    expect explanation_at(unsettled, 0)
      .ends_with("better place. It's level with Brian on both counts, so 1st place is shared.")
    expect explanation_at(unsettled, 2)
      .ends_with(" That's behind Brian, who has a majority at 2nd.")
  })
}

test "a tie is settled without a speaker who was disqualified or withdrawn" {
  is_withdrawn = each(false, true)
  with_server(() => {
    club = club_with_steps(all_steps).with_guest_judges(1)
    contest = add_contest(club.lineup("ABCD"))
    club.vote(contest, "DBCA CABD DBAC ADBC")
    club.time(contest, "ABC")
    if is_withdrawn {
      expect club.chair.line_up(contest, club.lineup("ABC")).status() == 204
    } else {
      club.time(contest, "D", seconds: 451)
    }

    expect club.chair.close(contest).status() == 204
    expect settled(club.visitor.results(contest)) == [
      `1 Brian [{"step":"majority_sum","score":4}]`,
      `2 Amina [{"step":"majority_sum","score":5}]`,
      "3 Chebet []",
    ]
  })
}

test "a tie that one step leaves partly settled starts again from the first" {
  with_server(() => {
    club_with_steps(all_steps).hold("BDAC DACB DCBA")
    results = secretary().results("/contests/1")
    expect settled(results) == [
      "1 Daudi []",
      `2 Brian [{"step":"majority_sum","score":4}]`,
      `3 Amina [{"step":"majority_sum","score":5},{"step":"head_to_head","score":1}]`,
      `4 Chebet [{"step":"majority_sum","score":5},{"step":"head_to_head","score":0}]`,
    ]
    expect explanation_at(results, 2).ends_with(
      " That's behind Daudi, who has a majority at 1st. It's level with 2 others on both counts."
        + " Sum of the places in its majority: 5. Head-to-head wins: 1. So Amina is 3rd."
    )
  })
}

test "those whose tie isn't settled by any more steps share a place and its points" {
  with_server(() => {
    club_with_steps(`["majority_sum"]`).hold("BDAC DACB DCBA")
    results = secretary().results("/contests/1")
    expect column(results, "placings", "speaker_id") == [10, 2, 1, 3]
    expect column(results, "placings", "place") == [1, 2, 3, 3]
    expect explanation_at(results, 2)
      .ends_with(" Sum of the places in its majority: 5. So Amina shares 3rd place.")
    expect column(secretary().season_table(), "standings", "points") == [10, 8, 6, 6]
  })
}

test "a tie is settled behind a speaker whose majority at that place is larger" {
  with_server(() => {
    club_with_steps(all_steps).with_guest_judges(2).hold("BAC ACB CAB CBA ABC")
    results = secretary().results("/contests/1")
    expect settled(results) == [
      "1 Amina []",
      `2 Chebet [{"step":"head_to_head","score":1}]`,
      `3 Brian [{"step":"head_to_head","score":0}]`,
    ]
    expect explanation_at(results, 0)
      .ends_with(" It's ahead of Chebet, whose majority at that place is smaller (3).")
    expect explanation_at(results, 2).ends_with(
      " That's behind Amina, whose majority at that place is larger (4)."
        + " It's level with Chebet on both counts. Head-to-head wins: 0. So Brian is 3rd."
    )
  })
}

test "a tie that can't be settled leaves the season with no leader" {
  with_server(() => {
    club_with_steps(all_steps).hold("ABC BCA CAB")
    results = secretary().results("/contests/1")
    expect settled(results) == ["1 Amina []", "1 Brian []", "1 Chebet []"]
    for at in 0..3 {
      expect explanation_at(results, at)
        .ends_with("place. It's level with 2 others on both counts, so 1st place is shared.")
    }

    expect refusal(secretary().close_season()) == "409 no_leader"
  })
}

test "cancelling a contest frees the tie-breaks, and one that's settled fixes them for good" {
  with_server(() => {
    (club, cancelled) = (club_with_steps(`["majority_sum"]`), add_contest())
    club.vote(cancelled, "ABC")
    club.time(cancelled, "ABC")
    expect secretary().cancel(cancelled).status() == 204
    contest = add_contest(club.lineup("ABCD"))
    expect secretary().set_steps(`["later_places"]`).status() == 204

    club.vote(contest, "BACD DACB CBAD")
    club.time(contest, "ABCD")
    expect club.chair.close(contest).status() == 204
    results = club.visitor.results(contest)
    expect winners(contest) == [1]
    expect refusal(secretary().set_steps("[]")) == "409 voting_has_begun"
    expect secretary().close_season().int_at("representative_id") == 1
    expect refusal(secretary().set_steps("[]")) == "409 season_closed"

    table = secretary().season_table()
    kill()
    start([])
    expect secretary().results(contest).body == results.body
    expect secretary().season_table().body == table.body
  })
}
