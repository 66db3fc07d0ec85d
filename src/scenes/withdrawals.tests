// Speakers who are dropped once voting has begun.
import server/scenarios
import server/test_db
import ./helpers {
  People, Seat, add_contest, all_steps, ballot_by, broken_rule, club_with_steps, column,
  expect_broken_rules, ids_of, initials_of, new_club, race, refusal, secretary, settled, table_rows,
  unanimous, with_server,
}

with scenarios

// ## Withdrawing

test "the results list a speaker who was dropped after voting began, who gets no place or points" {
  with_server(() => {
    (club, contest) = (new_club(), add_contest())
    club.vote(contest, "CBA CBA CBA")
    club.time(contest, "AB")
    expect club.chair.line_up(contest, club.lineup("AB")).status() == 204
    expect club.chair.close(contest).status() == 204

    results = club.visitor.results(contest)
    expect column(results, "placings", "speaker_id") == [2, 1]
    expect column(results, "placings", "place") == [1, 2]
    expect results.json_at("disqualified") == "[]"
    expect results.json_at("withdrawn")
      == `[{"speaker_id":3,"name":"Chebet","explanation":"Chebet was withdrawn after voting began."}]`

    table = club.visitor.season_table()
    expect column(table, "standings", "speaker_id") == [2, 1]
    expect column(table, "standings", "points") == [10, 8]

    other = add_contest()
    expect club.chair.line_up(other, club.lineup("AB")).status() == 204
    club.vote(other, "BA BA BA")
    club.time(other, "AB")
    expect club.chair.close(other).status() == 204
    expect club.visitor.results(other).json_at("withdrawn") == "[]"
  })
}

// Each seat is one of the three judges or speakers. A speaker who's out of the line-up is put back.
type EveningStep =
  | votes(Seat)
  | is_timed(Seat, is_in_time: Bool)
  | drops_or_restores(Seat, is_by_secretary: Bool)

type EveningSteps = List<EveningStep> where it.size <= 8

// Steps that are refused are part of the evening too. It ends with each judge voting again.
test "every speaker who was on a cast ballot is in the results exactly once" (steps: EveningSteps) {
  set_time_limit(5m)
  with_server(() => {
    (club, contest) = (new_club(), add_contest(People { speaker_ids: [3, 2, 1] }))
    var speakers: List<Int> = [3, 2, 1], ranked = Set<Int>()
    for step in steps {
      match step {
        :votes(seat) => {
          expect club.judges[seat].vote(contest, initials_of(speakers)).status() == 204
          ranked.extend(speakers)
        }
        :is_timed(seat, is_in_time) => {
          timed = club.timer.time(contest, seat + 1, if is_in_time { 300 } else { 451 })
          expect timed.status() == if speakers.has(seat + 1) { 204 } else { 404 }
        }
        :drops_or_restores(seat, is_by_secretary) => {
          speaker_ids = [3, 2, 1].filter(id => speakers.has(id) != (id == seat + 1))
          sender = if is_by_secretary { secretary() } else { club.chair }
          if sender.line_up(contest, People { speaker_ids }).status() == 204 {
            speakers = speaker_ids
          }
        }
      }
    }

    shown = secretary().get(contest)
    for at, id in speakers {
      if shown.json_at("speakers.{at}.seconds") == "null" {
        expect club.timer.time(contest, id, 300).status() == 204
      }
    }

    club.vote(contest, unanimous(initials_of(speakers)))
    ranked.extend(speakers)
    expect club.chair.close(contest).status() == 204
    results = secretary().results(contest)
    lists = ["placings", "disqualified", "withdrawn"]
    expect lists.flat_map(list => column(results, list, "speaker_id")).sorted()
      == ranked.keys().sorted()
    expect column(results, "withdrawn", "speaker_id")
      == ranked.keys().filter(id => not speakers.has(id)).sorted()
  })
}

test "a speaker whose drop races the first ballot is withdrawn exactly if they're on that ballot" {
  with_server(() => {
    (club, contest) = (new_club(), add_contest())
    statuses = race(
      () => club.judges[0].vote(contest, "CBA"),
      () => club.chair.line_up(contest, club.lineup("AB")),
    )

    expect statuses == [204, 204] or statuses == [400, 204]
    club.vote(contest, "AB AB AB")
    club.time(contest, "AB")
    expect club.chair.close(contest).status() == 204
    expect secretary().results(contest).int_at("withdrawn.size") == Int(statuses[0] == 204)
  })
}

test "the database won't lose a speaker from the results once voting has begun" {
  with_server(() => {
    (club, contest, cancelled) = (new_club(), add_contest(), add_contest())
    for path in [contest, cancelled] {
      club.vote(path, "CBA CBA CBA")
      club.time(path, "AB")
      expect club.chair.line_up(path, club.lineup("AB")).status() == 204
    }

    expect secretary().cancel(cancelled).status() == 204
    expect_broken_rules([
      ("delete from speech where speaker_id = 2", "speaker_dropped_late_is_withdrawn"),
      ("insert into withdrawal values (1, 2)", "withdrawn_speaker_has_no_speech"),
      ("insert into speech values (1, 3, 3)", "withdrawn_speaker_has_no_speech"),
      ("update withdrawal set speaker_id = 9", "withdrawal_is_never_edited"),
      ("delete from withdrawal", "withdrawal_stays_unless_put_back"),
    ])

    expect club.chair.close(contest).status() == 204
    expect broken_rule(["insert into withdrawal values (1, 9)"])
      == "closed_contest_gains_no_withdrawal"
  })
}

// ## Putting a speaker back

test "a speaker who is dropped and put back is placed where the ballots have her" {
  with_server(() => {
    (club, contest) = (new_club(), add_contest())
    club.time(contest, "BC")
    club.vote(contest, "ABC ABC BAC")
    expect club.chair.line_up(contest, club.lineup("BC")).status() == 204
    expect club.chair.line_up(contest, club.lineup("ABC")).status() == 204
    expect refusal(club.chair.close(contest)) == "409 time_missing"
    club.time(contest, "A")
    expect club.chair.close(contest).status() == 204

    results = secretary().results(contest)
    expect settled(results) == ["1 Amina []", "2 Brian []", "3 Chebet []"]
    expect results.json_at("withdrawn") == "[]"
    expect table_rows() == ["1 Amina 10 false", "2 Brian 8 false", "3 Chebet 6 false"]
  })
}

test "a speaker can't be put back if a ballot was cast without them, though another can" {
  with_server(() => {
    club = club_with_steps("[]")
    contest = add_contest(club.lineup("ABCD"))
    club.vote(contest, "DCAB")
    expect club.chair.line_up(contest, club.lineup("ABC")).status() == 204
    expect club.judges[1].vote(contest, "CAB").status() == 204
    expect club.chair.line_up(contest, club.lineup("AB")).status() == 204
    expect refusal(club.chair.line_up(contest, club.lineup("ABCD"))) == "409 voting_has_begun"
    expect club.chair.line_up(contest, club.lineup("ABC")).status() == 204

    expect club.judges[2].vote(contest, "ABC").status() == 204
    club.time(contest, "ABC")
    expect club.chair.close(contest).status() == 204
    results = secretary().results(contest)
    expect settled(results) == ["1 Chebet []", "2 Amina []", "3 Brian []"]
    expect column(results, "withdrawn", "speaker_id") == [10]
  })
}

test "a speaker can't be put back once a ballot is replaced, or once she has officiated" {
  with_server(() => {
    (club, contest, other, spared) = (new_club(), add_contest(), add_contest(), add_contest())
    for path in [contest, other, spared] {
      club.vote(path, "ABC")
      expect club.chair.line_up(path, People { timer_id: 3, speaker_ids: [1, 2] }).status() == 204
    }

    club.vote(contest, "AB")
    expect refusal(club.chair.line_up(contest, club.lineup("ABC"))) == "409 voting_has_begun"
    expect club.speakers[2].time(other, 1, 300).status() == 204
    expect refusal(club.chair.line_up(other, club.lineup("ABC"))) == "409 has_officiated"
    expect refusal(club.judges[1].vote(spared, "ABC")) == "400 bad_ranking"
    expect secretary().line_up(spared, People {}).status() == 204
    expect test_db.rows("select contest_id from withdrawal order by contest_id") == [["1"], ["2"]]
  })
}

test "of a ballot without a speaker and a line-up that puts her back that race, only one is accepted" {
  seat = each(0, 1)
  with_server(() => {
    (club, contest) = (new_club(), add_contest())
    club.vote(contest, "ABC")
    expect club.chair.line_up(contest, club.lineup("AB")).status() == 204
    statuses = race(
      () => club.judges[seat].vote(contest, "AB"),
      () => club.chair.line_up(contest, club.lineup("ABC")),
    )

    expect statuses == [204, 409] or statuses == [400, 204]
  })
}

type FieldStep = votes(Seat, marks: [u8; 4]) | drops(Seat) | puts_back(Seat)

type FieldSteps = List<FieldStep> where it.size <= 10

// The twin gets the same ballots with everyone on them, and only drops those who are still out at
// the end. Daudi always stays. Each evening ends with a try at putting back each of the others.
test "a speaker can be put back exactly until the next ballot, and it's as if they'd never left" (
  steps: FieldSteps,
) {
  set_time_limit(5m)
  with_server(() => {
    club = club_with_steps(all_steps)
    field = ids_of("ABCD")
    (contest, twin) =
      (add_contest(People { speaker_ids: field }), add_contest(People { speaker_ids: field }))
    var out = Set<Int>(), missed_a_ballot = Set<Int>()
    first: List<FieldStep> = [:votes(0, [3, 2, 1, 4])]
    last: List<FieldStep> = [
      :puts_back(0),
      :puts_back(1),
      :puts_back(2),
      :votes(1, [1, 2, 3, 4]),
      :votes(2, [4, 1, 3, 2]),
    ]
    for step in first + steps + last {
      match step {
        :votes(seat, marks) => {
          ballot = ballot_by(marks)
          closed_up = initials_of(ids_of(ballot).filter(id => not out.has(id)))
          expect club.judges[seat].vote(twin, ballot).status() == 204
          expect club.judges[seat].vote(contest, closed_up).status() == 204
          missed_a_ballot.add_all(out)
        }
        :drops(seat) | :puts_back(seat) => {
          var wanted = out.difference(Set.of([seat + 1]))
          if step is :drops(_) { wanted.add(seat + 1) }
          speaker_ids = field.filter(id => not wanted.has(id))
          reply = club.chair.line_up(contest, People { speaker_ids })
          if wanted.has_all(missed_a_ballot) {
            expect reply.status() == 204
            out = wanted
          } else {
            expect refusal(reply) == "409 voting_has_begun"
          }
        }
      }
    }

    left = field.filter(id => not out.has(id))
    expect club.chair.line_up(twin, People { speaker_ids: left }).status() == 204
    for path in [contest, twin] {
      club.time(path, initials_of(left))
      expect club.chair.close(path).status() == 204
    }

    expect secretary().results(contest).body == secretary().results(twin).body
  })
}
