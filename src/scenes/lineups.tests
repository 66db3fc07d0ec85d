// Changing a contest's line-up, and when it's too late to.
import server/scenarios
import ./helpers {
  People, add_contest, add_member, at_once, broken_rule, column, new_club, race, refusal, secretary,
  with_server,
}

with scenarios

test "the secretary or the chair changes a line-up" {
  with_server(() => {
    (club, contest, other) = (new_club(), add_contest(), add_contest())
    for person in [club.speakers[0], club.judges[0], club.timer, club.visitor] {
      expect person.line_up(contest, club.lineup("A")).status() == 403
    }

    expect refusal(club.chair.line_up(contest, People { speaker_ids: [1, 4] })) == "400 two_duties"
    expect club.chair.line_up(contest, club.lineup("ZCA")).status() == 204
    expect column(secretary().get(contest), "speakers", "id") == [9, 3, 1]
    expect column(secretary().get(other), "speakers", "id") == [1, 2, 3]

    swapped = People { chair_id: 4, timer_id: 9, judge_ids: [5, 6, 7] }
    expect secretary().line_up(contest, swapped).status() == 204
    expect club.chair.close(contest).status() == 403
    expect club.timer.time(contest, 1, 300).status() == 403
    expect club.judges[0].vote(contest, "ABC").status() == 403
    expect club.chair.vote(contest, "ABC").status() == 204
  })
}

test "absentees can be dropped, but no ballot or speech can, and nobody joins late" {
  with_server(() => {
    (club, contest) = (new_club(), add_contest(People { judge_ids: [4, 5, 6, 9] }))
    club.vote(contest, "CBA CBA ABC")
    club.time(contest, "AB")
    for (people, expected) in [
      (People { judge_ids: [5, 6, 9] }, "409 judge_has_voted"),
      (People { speaker_ids: [1, 3] }, "409 speaker_has_spoken"),
      (People { speaker_ids: [1, 2, 3, 9] }, "409 voting_has_begun"),
    ] {
      expect refusal(club.chair.line_up(contest, people)) == expected
    }

    expect club.chair.line_up(contest, club.lineup("AB")).status() == 204
    expect club.chair.close(contest).status() == 204
    results = secretary().results(contest)
    expect column(results, "placings", "speaker_id") == [2, 1]
    expect column(results, "placings", "majority_place") == [1, 2]
    expect refusal(club.chair.line_up(contest, People {})) == "409 contest_closed"
  })
}

test "of a first ballot and a late speaker that race, only one is accepted" {
  with_server(() => {
    (club, contest) = (new_club(), add_contest())
    statuses = race(
      () => club.judges[0].vote(contest, "ABC"),
      () => club.chair.line_up(contest, club.lineup("ABCZ")),
    )

    expect statuses == [204, 409] or statuses == [400, 204]
  })
}

// ## The panel

test "once a ballot is cast, a judge who hasn't voted can be dropped, but none added or put back" {
  with_server(() => {
    (club, contest) = (new_club(), add_contest())
    (mumbi, njeri) = (add_member("Mumbi").id, add_member("Njeri").id)
    expect club.chair.line_up(contest, People { judge_ids: [4, 5, 6, mumbi] }).status() == 204
    expect club.judges[0].vote(contest, "ABC").status() == 204

    five = People { judge_ids: [4, 5, 6, mumbi, njeri] }
    expect refusal(club.chair.line_up(contest, five)) == "409 voting_has_begun"
    expect refusal(secretary().line_up(contest, five)) == "409 voting_has_begun"
    expect refusal(club.chair.line_up(contest, People { judge_ids: [5, 6, 9, mumbi, njeri] }))
      == "409 judge_has_voted"
    expect column(secretary().get(contest), "judges", "id") == [4, 5, 6, mumbi]

    for people in [
      People { judge_ids: [4, 5, 6, njeri] },
      People { judge_ids: [4, mumbi, njeri] },
    ] {
      expect refusal(club.chair.line_up(contest, people)) == "409 voting_has_begun"
    }

    expect club.chair.line_up(contest, People {}).status() == 204
    for people in [People { judge_ids: [4, 5, 6, mumbi] }, People { judge_ids: [4, 5, mumbi] }] {
      expect refusal(club.chair.line_up(contest, people)) == "409 voting_has_begun"
    }
  })
}

test "a judge can be replaced until the first ballot, and after it only the chair and timer can" {
  with_server(() => {
    (club, contest) = (new_club(), add_contest())
    mumbi = add_member("Mumbi").id
    for_lulu = People { judge_ids: [4, 5, mumbi] }
    expect club.chair.line_up(contest, for_lulu).status() == 204
    expect club.chair.line_up(contest, People {}).status() == 204
    club.vote(contest, "ABC")

    shown = secretary().get(contest).body
    expect refusal(secretary().line_up(contest, for_lulu)) == "409 voting_has_begun"
    expect refusal(club.chair.line_up(contest, for_lulu)) == "409 voting_has_begun"
    expect refusal(club.chair.line_up(contest, People { judge_ids: [mumbi, 5, 6] }))
      == "409 judge_has_voted"
    expect secretary().get(contest).body == shown

    for people in [
      People { judge_ids: [6, 4, 5] },
      People { timer_id: mumbi },
      People { chair_id: mumbi },
    ] {
      expect club.chair.line_up(contest, people).status() == 204
    }
  })
}

test "a late judge and a late speaker get the same code, and the speaker's words come first" {
  with_server(() => {
    (club, contest) = (new_club(), add_contest())
    (mumbi, njeri) = (add_member("Mumbi").id, add_member("Njeri").id)
    club.vote(contest, "ABC")
    late_judge = People { judge_ids: [4, 5, mumbi] }
    both_late = People { ..late_judge, speaker_ids: [1, 2, 3, njeri] }
    for (people, words) in [
      (late_judge, "A judge can't join the panel once a ballot has been cast."),
      (both_late, "A speaker can't be added once a ballot has been cast."),
    ] {
      reply = club.chair.line_up(contest, people)
      expect refusal(reply) == "409 voting_has_begun" and reply.text_at("error") == words
    }
  })
}

test "the database won't add a judge to a contest that has a ballot" {
  with_server(() => {
    (club, contest, _) = (new_club(), add_contest(), add_contest())
    club.vote(contest, "ABC")
    expect broken_rule([
      "delete from judge where contest_id = 1 and judge_id = 6",
      "insert into judge values (1, 9)",
    ]) == "no_judge_joins_after_a_ballot"
    expect broken_rule(["insert into judge values (2, 9)"]) is none
  })
}

test "of a first ballot and a change of judge that race, the change is never the later" {
  with_server(() => {
    (club, contest) = (new_club(), add_contest())
    (status, once_cast) = at_once(
      () => secretary().line_up(contest, People { judge_ids: [4, 5, 9] }).status(),
      () => {
        club.vote(contest, "ABC")
        column(secretary().get(contest), "judges", "id")
      },
    )

    expect column(secretary().get(contest), "judges", "id") == once_cast
    expect status == if once_cast == [4, 5, 9] { 204 } else { 409 }
  })
}

test "the panel doesn't grow again by a line-up that races a judge's drop" {
  with_server(() => {
    (club, contest) = (new_club(), add_contest(People { judge_ids: [4, 5, 6, 9] }))
    expect club.judges[0].vote(contest, "ABC").status() == 204
    statuses = race(
      () => club.chair.line_up(contest, People {}),
      () => secretary().line_up(contest, People { judge_ids: [4, 5, 6, 9] }),
    )

    expect statuses == [204, 204] or statuses == [204, 409]
    expect column(secretary().get(contest), "judges", "id") == [4, 5, 6]
  })
}
