// Closing a contest, and its results.
import server/scenarios { becomes_true }
import ./helpers {
  People, add_contest, add_member, ballot_by, broken_link, broken_rule, column, expect_broken_rules,
  ids_of, new_club, race_all, refusal, secretary, stored_ballots, stranger, winners, with_server,
}

with scenarios

test "closing places the speakers who kept to time, and destroys that contest's ballots" {
  with_server(() => {
    (club, contest, other) = (new_club(), add_contest(), add_contest())
    club.vote(other, "ABC")
    club.time(other, "ABC")
    club.vote(contest, "CBA CBA ACB")
    club.time(contest, "A", seconds: 270)
    club.time(contest, "B", seconds: 450)
    club.time(contest, "C", seconds: 451)
    expect refusal(club.chair.results(contest)) == "409 contest_open"
    expect club.chair.close(contest).status() == 204

    results = club.visitor.results(contest)
    expect results.int_at("ballots") == 3
    expect column(results, "placings", "speaker_id") == [2, 1]
    expect column(results, "placings", "place") == [1, 2]
    expect column(results, "placings", "majority_place") == [1, 2]
    expect column(results, "placings", "majority_size") == [2, 3]
    expect column(results, "disqualified", "speaker_id") == [3]
    expect results.text_at("placings.0.explanation")
      == "Counting only speakers who kept to time, 2 of 3 judges ranked Brian 1st, which is a majority."
    expect results.text_at("disqualified.0.explanation")
      == "Chebet spoke for 7:31, which is over the maximum of 7:30."
    expect stored_ballots() == [["4", `{1,2,3}`]]
    expect stranger().results(contest).status() == 401
  })
}

test "only the chair closes, once every speech is timed and every judge has voted" {
  with_server(() => {
    (club, contest) = (new_club(), add_contest())
    club.vote(contest, "ABC ABC")
    club.time(contest, "AB")
    expect refusal(club.chair.close(contest)) == "409 time_missing"
    club.time(contest, "C")
    expect refusal(club.chair.close(contest)) == "409 ballots_missing"
    _ = club.judges[2].vote(contest, "ABC")
    for person in [club.speakers[0], club.judges[0], club.timer, club.visitor] {
      expect person.close(contest).status() == 403
    }

    expect secretary().close(contest).status() == 403
    expect club.chair.close(contest).status() == 204
    expect secretary().get(contest).json_at("judges.2.has_voted") == "true"
    expect refusal(club.chair.close(contest)) == "409 contest_closed"
    expect refusal(club.timer.time(contest, 1, 10)) == "409 contest_closed"
    expect refusal(club.judges[0].vote(contest, "CBA")) == "409 contest_closed"
  })
}

test "a contest in which nobody kept to time closes with no placings" {
  with_server(() => {
    (club, contest) = (new_club(), add_contest())
    club.vote(contest, "ABC ABC ABC")
    club.time(contest, "A", seconds: 0)
    club.time(contest, "B", seconds: 269)
    club.time(contest, "C", seconds: 451)
    expect club.chair.close(contest).status() == 204
    results = secretary().results(contest)
    expect results.int_at("placings.size") == 0 and results.int_at("disqualified.size") == 3
  })
}

test "the database refuses to change a result" {
  with_server(() => {
    (club, contest) = (new_club(), add_contest())
    club.vote(contest, "ABC ABC ABC")
    club.time(contest, "AB")
    club.time(contest, "C", seconds: 500)
    expect_broken_rules([
      ("insert into placement values (1, 1, 1, 1, 3)", "placed_once_closed_if_in_time"),
      ("update contest set is_closed = true", "placed_once_closed_if_in_time"),
    ])

    expect club.chair.close(contest).status() == 204
    expect_broken_rules([
      ("update contest set chair_id = 9", "closed_contest_is_final"),
      ("delete from contest", broken_link),
      ("update speech set seconds = 301 where speaker_id = 1", "closed_time_is_final"),
      ("update placement set place = 1", "placement_is_final"),
      ("delete from placement where speaker_id = 1", "placed_once_closed_if_in_time"),
      ("insert into placement values (1, 3, 3, 3, 3)", "placed_once_closed_if_in_time"),
      ("insert into ballot values (1, 4, array[1, 2, 3])", "no_ballot_outlasts_closing"),
    ])
  })
}

test "the database keeps a closed contest's judges, speeches and placings as they were" {
  with_server(() => {
    (club, contest) = (new_club(), add_contest(People { judge_ids: [4, 5, 6, 9] }))
    club.vote(contest, "ABC ABC ABC")
    club.time(contest, "AB")
    club.time(contest, "C", seconds: 500)
    expect club.visitor.vote(contest, "ABC").status() == 204
    expect club.chair.close(contest).status() == 204
    announced = secretary().results(contest).body

    // Members 10 and 11 are only in contest 2, which stays open.
    _ = (add_member("Baraka"), add_member("Neema"))
    _ = add_contest(People { judge_ids: [4, 5, 6, 10], speaker_ids: [1, 11] })
    expect_broken_rules([
      ("insert into judge values (1, 10)", "closed_contest_gains_no_judge"),
      ("delete from judge where judge_id = 9", "closed_contest_loses_no_judge"),
      ("update judge set judge_id = 10 where judge_id = 9", "judge_is_never_edited"),
      ("update judge set contest_id = 2 where judge_id = 9", "judge_is_never_edited"),
      ("update judge set contest_id = 1 where judge_id = 10", "judge_is_never_edited"),
      ("insert into speech values (1, 11, 4, 500)", "closed_contest_gains_no_speech"),
      ("delete from speech where speaker_id = 3", "closed_contest_loses_no_speech"),
      ("update speech set seconds = 501 where speaker_id = 3", "closed_time_is_final"),
      ("update speech set contest_id = 2 where speaker_id = 3", broken_link),
      ("update speech set contest_id = 1 where speaker_id = 11", "speech_stays_in_its_contest"),
    ])

    expect broken_rule([
      "delete from placement where speaker_id = 2",
      "insert into placement values (1, 2, 1, 1, 4)",
    ]) == "placement_stays"
    expect secretary().results(contest).body == announced

    expect broken_rule([
      "delete from judge where judge_id = 10",
      "insert into judge values (2, 9)",
      "delete from speech where speaker_id = 11",
      "insert into speech values (2, 3, 2, 500)",
      "insert into timing values (2, 3, 1, 500, 8)",
    ]) is none
  })
}

test "a ballot or a time that races the close is either counted or refused" {
  with_server(() => {
    (club, contest) = (new_club(), add_contest())
    club.vote(contest, "ABC ABC BAC")
    club.time(contest, "ABC")
    statuses = race_all(4, at => match at {
      0 => club.judges[0].vote(contest, "BAC")
      1 => club.timer.time(contest, 3, 500)
      else => club.chair.close(contest)
    })

    expect statuses.all(status => status == 204 or status == 409)
    expect statuses[2..].sorted() == [204, 409]
    expect winners(contest) == [if statuses[0] == 204 { 2 } else { 1 }]
    expect secretary().results(contest).int_at("disqualified.size") == Int(statuses[1] == 204)
    expect stored_ballots().is_empty()
  })
}

test "whatever fails during a close, the ballots aren't lost before they're counted" {
  set_time_limit(5m)
  with_server(() => {
    (club, contest) = (new_club(), add_contest())
    club.vote(contest, "BAC ABC BAC")
    club.time(contest, "ABC")
    _ = simulate(() => club.chair.close(contest))
    expect becomes_true(5m, () => club.chair.close(contest).end is :status(409))
    expect winners(contest) == [2]
    expect stored_ballots().is_empty()
  })
}

// ## Explanations

test "a winner isn't said to be the first choice of judges who put a dropped speaker first" {
  with_server(() => {
    (club, contest) = (new_club(), add_contest())
    club.vote(contest, "CBA CBA CBA")
    club.time(contest, "AB")
    expect club.chair.line_up(contest, club.lineup("AB")).status() == 204
    expect club.chair.close(contest).status() == 204
    expect secretary().results(contest).text_at("placings.0.explanation")
      == "Counting only speakers who kept to time, 3 of 3 judges ranked Brian 1st, which is a majority."
  })
}

type Fate = in_time | disqualified | dropped

// Returns the speakers whom a reader would take an explanation's places to be among.
fn speakers_meant(explanation: Str, fates: [Fate]) -> List<Int> {
  is_closed_up = explanation.contains("only speakers who kept to time")
  [1, 2, 3].filter(id => fates[id - 1] is :in_time or not is_closed_up)
}

// Each judge ranks the speakers in order of their marks.
test "what an explanation says the judges did is true of the ballots that they cast" (
  marks: [[u8; 3]; 3],
  fates: [Fate; 3],
) {
  set_time_limit(5m)
  cast = marks.map(own => ballot_by(own))
  speaker_ids = [1, 2, 3].filter(id => fates[id - 1] is not :dropped)
  if speaker_ids.is_empty() { return }  // Such a line-up is refused.
  with_server(() => {
    (club, contest) = (new_club(), add_contest())
    club.vote(contest, cast.join(" "))
    expect club.chair.line_up(contest, People { speaker_ids }).status() == 204
    for id in speaker_ids {
      seconds = if fates[id - 1] is :in_time { 300 } else { 451 }
      expect club.timer.time(contest, id, seconds).status() == 204
    }

    expect club.chair.close(contest).status() == 204
    results = secretary().results(contest)
    placed = column(results, "placings", "speaker_id")
    expect placed.sorted() == speaker_ids.filter(id => fates[id - 1] is :in_time)
    for at, speaker in placed {
      words = results.text_at("placings.{at}.explanation")
      name = results.text_at("placings.{at}.name")
      place = results.int_at("placings.{at}.majority_place")
      meant = speakers_meant(words, fates)
      judges =
        cast.count(ballot => ids_of(ballot).filter(id => meant.has(id))[..place].has(speaker))
      expect words.contains("{judges} of 3 judges ranked {name} {place}")
    }
  })
}
