// Setting a contest up, and showing it.
import server/scenarios
import ./helpers {
  People, add_contest, bad_field, broken_rule, contest_body, contest_rows, new_club, refusal,
  secretary, stranger, with_server,
}

with scenarios

test "the secretary sets a contest up, and any member can see it" {
  with_server(() => {
    club = new_club()
    expect club.chair.post("/contests", contest_body()).status() == 403
    contest = add_contest(club.lineup("CA"))

    shown = club.visitor.get(contest)
    expect shown.text_at("title") == "Humorous speeches"
    expect shown.json_at("limits") == `{"min_seconds":270,"max_seconds":450}`
    expect shown.int_at("judges.size") == 3
    expect shown.json_at("speakers")
      == `[{"id":3,"name":"Chebet","seconds":null,"timings":[]},`
        + `{"id":1,"name":"Amina","seconds":null,"timings":[]}]`

    expect club.visitor.get("/contests?season_id=1").int_at("items.size") == 1
    expect club.visitor.get("/contests?season_id=2").int_at("items.size") == 0
    expect club.visitor.get("/contests/2").status() == 404
    expect stranger().get(contest).status() == 401
  })
}

test "a contest needs a season, fair limits, three judges and one duty for each member" {
  with_server(() => {
    _ = new_club()
    for (body, expected) in [
      (contest_body(season_id: 2), "400 unknown_season"),
      (contest_body(max_seconds: 269), "400 bad_limits"),
      (contest_body(People { speaker_ids: [1, 10] }), "400 unknown_member"),
      (contest_body(People { speaker_ids: [1, 1] }), "400 two_duties"),
      (contest_body(People { judge_ids: [4, 5, 5] }), "400 two_duties"),
      (contest_body(People { judge_ids: [4, 5, 1] }), "400 two_duties"),
      (contest_body(People { timer_id: 4 }), "400 two_duties"),
      (contest_body(People { chair_id: 1 }), "400 two_duties"),
    ] {
      expect refusal(secretary().post("/contests", body)) == expected
    }

    for people in [People { judge_ids: [4, 5] }, People { speaker_ids: [] }] {
      expect secretary().post("/contests", contest_body(people)).status() == 400
    }

    expect secretary().get("/contests").int_at("items.size") == 0
  })
}

test "a contest is held on a day that exists" {
  with_server(() => {
    _ = new_club()
    body = contest_body().replace("2027-03-02", "2028-02-29")
    expect secretary().post("/contests", body).status() == 201
    expect bad_field(secretary().post("/contests", body.replace("2028", "2027"))) == "400 held_on"
  })
}

test "a contest has at most 50 speakers and 100 judges" {
  with_server(() => {
    _ = new_club()
    expect broken_rule(["insert into member (name) select generate_series(10, 160)"]) is none
    ids = List.filled_by(151, at => 10 + at)
    for (speakers, expected) in [(51, "400 lineup.speaker_ids"), (50, "400 lineup.judge_ids")] {
      people = People { speaker_ids: ids[..speakers], judge_ids: ids[speakers..] }
      expect bad_field(secretary().post("/contests", contest_body(people))) == expected
    }
  })
}

test "the database won't leave a contest with under three judges" {
  with_server(() => {
    _ = (new_club(), add_contest(People { judge_ids: [4, 5, 6, 9] }))
    expect broken_rule(["delete from judge where judge_id = 9"]) is none
    expect broken_rule(["delete from judge where judge_id = 6"]) == "contest_has_three_judges"
    expect broken_rule(contest_rows(season_id: 1)[..1]) == "contest_has_three_judges"
  })
}
