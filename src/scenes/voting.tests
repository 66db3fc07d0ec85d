// Casting a ballot.
import server/scenarios
import ./helpers {
  People, add_contest, broken_link, broken_rule, expect_broken_rules, new_club, refusal, secretary,
  stored_ballots, with_server,
}

with scenarios

test "a judge has one ballot, which ranks each speaker exactly once" {
  with_server(() => {
    (club, contest) = (new_club(), add_contest())
    juma = club.judges[0]
    expect juma.vote(contest, "ABC").status() == 204
    expect juma.vote(contest, "CAB").status() == 204

    for wrong in ["", "AB", "ABB", "ABCA", "ABCZ"] {
      expect refusal(juma.vote(contest, wrong)) == "400 bad_ranking"
    }

    expect stored_ballots() == [["4", `{3,1,2}`]]
    expect club.chair.get(contest).json_at("judges.0.has_voted") == "true"
    expect club.chair.get(contest).json_at("judges.1.has_voted") == "false"
  })
}

test "only the contest's judges vote" {
  with_server(() => {
    (club, contest) = (new_club(), add_contest())
    _ = add_contest(People { judge_ids: [4, 5, 9] })
    for person in [club.speakers[0], club.chair, club.timer, club.visitor] {
      expect person.vote(contest, "ABC").status() == 403
    }

    expect secretary().vote(contest, "ABC").status() == 403
    expect stored_ballots().is_empty()
  })
}

test "the database refuses a ballot that misses a speaker or has no judge" {
  with_server(() => {
    _ = (new_club(), add_contest())
    expect broken_rule(["insert into ballot values (1, 4, array[1, 2, 3])"]) is none
    expect_broken_rules([
      ("insert into ballot values (1, 5, array[1, 2, 2])", "ballot_ranks_each_speaker_once"),
      ("insert into ballot values (1, 9, array[1, 2, 3])", broken_link),
      ("insert into speech values (1, 9, 4)", "ballot_ranks_each_speaker_once"),
      ("delete from judge where judge_id = 4", broken_link),
    ])
  })
}
