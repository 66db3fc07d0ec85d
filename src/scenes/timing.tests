// Recording how long each speaker spoke.
import server/scenarios { kill, start }
import ./helpers {
  People, Seat, add_contest, add_member, bad_field, broken_rule, column, contest_body,
  expect_broken_rules, expect_timings, initials_of, new_club, race_all, refusal, secretary, settled,
  sign_in, table_rows, unanimous, winners, with_server,
}

with scenarios

test "only the contest's timer records a length, and they can correct it" {
  with_server(() => {
    (club, contest) = (new_club(), add_contest())
    other = add_contest(People { timer_id: 9 })
    expect club.timer.time(contest, 2, 30).status() == 204
    expect club.timer.time(contest, 2, 300).status() == 204
    expect club.timer.time(contest, 2, -1).status() == 400
    expect club.timer.time(contest, 9, 300).status() == 404
    expect club.timer.time(other, 2, 300).status() == 403
    for person in [club.speakers[1], club.judges[0], club.chair, club.visitor] {
      expect person.time(contest, 2, 400).status() == 403
    }

    expect secretary().time(contest, 2, 400).status() == 403
    expect secretary().get(contest).json_at("speakers.0.seconds") == "null"
    expect secretary().get(contest).json_at("speakers.1.seconds") == "300"
    expect secretary().get(other).json_at("speakers.1.seconds") == "null"
  })
}

test "a length is at most a day, and both time limits may be the same" {
  with_server(() => {
    club = new_club()
    added = secretary().post("/contests", contest_body(max_seconds: 300).replace("270", "300"))
    expect added.status() == 201
    contest = "/contests/{added.int_at("id")}"
    expect bad_field(club.timer.time(contest, 1, 86_401)) == "400 seconds"
    club.vote(contest, "ABC ABC ABC")
    club.time(contest, "A", seconds: 86_400)
    club.time(contest, "B", seconds: 299)
    club.time(contest, "C")
    expect club.chair.close(contest).status() == 204

    results = secretary().results(contest)
    expect settled(results) == ["1 Chebet []"]
    expect table_rows() == ["1 Chebet 10 false"]
    expect results.text_at("disqualified.0.explanation")
      == "Amina spoke for 1440:00, which is over the maximum of 5:00."
    expect results.text_at("disqualified.1.explanation")
      == "Brian spoke for 4:59, which is under the minimum of 5:00."
  })
}

// ## Changed times

test "a time that another timer changed is shown with both timers, and the latest counts" {
  with_server(() => {
    (club, contest) = (new_club(), add_contest())
    (otieno, mumbi) = (club.timer, add_member("Mumbi"))
    for at in 0..3 { expect_timings(club.visitor.get(contest), at, []) }
    club.vote(contest, "ABC ABC ABC")
    club.time(contest, "ABC")
    expect otieno.time(contest, 1, 300).status() == 204

    expect club.chair.line_up(contest, People { timer_id: mumbi.id }).status() == 204
    expect mumbi.time(contest, 1, 451).status() == 204
    expect mumbi.time(contest, 2, 300).status() == 204
    expect club.chair.line_up(contest, People {}).status() == 204
    expect club.chair.close(contest).status() == 204
    expect winners(contest) == [2]
    expect secretary().results(contest).text_at("disqualified.0.explanation")
      == "Amina spoke for 7:31, which is over the maximum of 7:30."

    shown = club.visitor.get(contest)
    expect_timings(shown, 0, [(300, otieno.id), (451, mumbi.id)])
    for at in 1..3 { expect_timings(shown, at, [(300, otieno.id)]) }

    kill()
    start([])
    expect club.visitor.get(contest).body == shown.body
  })
}

test "a speaker has up to 100 timings, and the time that stands can always be sent again" {
  with_server(() => {
    (club, contest, other) = (new_club(), add_contest(), add_contest())
    otieno = club.timer
    for seconds in 301..=400 { expect otieno.time(contest, 1, seconds).status() == 204 }
    expect refusal(otieno.time(contest, 1, 401)) == "409 too_many_timings"
    expect otieno.time(contest, 1, -1).status() == 400
    expect otieno.time(contest, 1, 400).status() == 204
    expect otieno.time(other, 1, 401).status() == 204
    for seconds in [300, 310, 300] { expect otieno.time(contest, 2, seconds).status() == 204 }

    shown = club.visitor.get(contest)
    expect_timings(shown, 0, List.filled_by(100, at => (301 + at, some(otieno.id))))
    expect_timings(shown, 1, [(300, otieno.id), (310, otieno.id), (300, otieno.id)])

    // A timer who was refused hasn't officiated, but one who sent the time that stands has.
    for (seconds, timed, speaks) in [(401, 409, 204), (400, 204, 409)] {
      expect secretary().line_up(contest, People { timer_id: 9 }).status() == 204
      expect club.visitor.time(contest, 1, seconds).status() == timed
      expect secretary().line_up(contest, club.lineup("ABZ")).status() == speaks
    }
  })
}

test "timings that are sent at the same time are all kept, but a repeat only once" {
  with_server(() => {
    (club, contest) = (new_club(), add_contest())
    sent = [(1, 300), (1, 310), (2, 300), (2, 300)]
    statuses = race_all(4, at => { club.timer.time(contest, sent[at].0, sent[at].1) })

    expect statuses == [204, 204, 204, 204]
    shown = secretary().get(contest)
    (first, last) = if shown.int_at("speakers.0.seconds") == 310 { (300, 310) } else { (310, 300) }
    expect_timings(shown, 0, [(first, 8), (last, 8)])
    expect_timings(shown, 1, [(300, 8)])
  })
}

test "the database keeps a speaker's timings, and won't change their time without one" {
  with_server(() => {
    (club, contest, cancelled) = (new_club(), add_contest(), add_contest())
    for path in [contest, cancelled] { club.time(path, "A", seconds: 451) }

    expect secretary().cancel(cancelled).status() == 204
    club.time(contest, "A")
    expect_broken_rules([
      ("update speech set seconds = 451 where speaker_id = 1", "time_is_the_last_timing"),
      ("update speech set seconds = null where speaker_id = 1", "time_is_the_last_timing"),
      ("update speech set seconds = 300 where speaker_id = 2", "time_is_the_last_timing"),
      ("insert into timing values (1, 1, 3, 451, 8)", "time_is_the_last_timing"),
      ("update timing set timer_id = 9", "timing_is_never_edited"),
      ("delete from timing where number = 1", "timing_stays_unless_cancelled"),
      ("delete from speech where speaker_id = 1", "timing_stays_unless_cancelled"),
    ])

    club.vote(contest, "ABC ABC ABC")
    club.time(contest, "ABC")
    expect club.chair.close(contest).status() == 204
    expect broken_rule(["insert into timing values (1, 1, 3, 300, 9)"])
      == "closed_contest_gains_no_timing"
  })
}

// There are few of these, so that the time that stands is often sent again.
type NearLimit = Int where 449 <= it <= 451

type TimingStep =
  | records(Seat, NearLimit)
  | changes_timer
  | secretary_takes_token
  | drops_or_moves_last(Seat, is_dropped: Bool)

type TimingSteps = List<TimingStep> where it.size <= 10

// It ends with everyone being timed again, and the close.
test "a speaker's timings are each change to their time, with whose token sent it" (
  steps: TimingSteps,
) {
  set_time_limit(5m)
  with_server(() => {
    (club, contest) = (new_club(), add_contest())
    var timer = copy club.timer, spare = copy club.visitor, speakers: List<Int> = [1, 2, 3]
    var recorded: List<List<(Int, Int?)>> = [[], [], []]
    for step in steps + [0, 1, 2].map(seat => TimingStep.records(seat, 449 + seat)) {
      match step {
        :records(seat, seconds) => if speakers.has(seat + 1) {
          expect timer.time(contest, seat + 1, seconds).status() == 204
          if recorded[seat].last()?.0 != seconds { recorded[seat].push((seconds, timer.id)) }
        } else {
          expect timer.time(contest, seat + 1, seconds).status() == 404
        }
        :changes_timer => {
          swap(edit timer, edit spare)
          people = People { timer_id: timer.id, speaker_ids: speakers }
          expect club.chair.line_up(contest, people).status() == 204
        }
        :secretary_takes_token => timer = sign_in(timer.id)
        :drops_or_moves_last(seat, is_dropped) => {
          var speaker_ids = speakers.filter(id => id != seat + 1)
          if not is_dropped { speaker_ids.push(seat + 1) }
          reply = club.chair.line_up(contest, People { timer_id: timer.id, speaker_ids })
          if reply.status() == 204 { speakers = speaker_ids }
        }
      }

      shown = secretary().get(contest)
      for at, id in speakers { expect_timings(shown, at, recorded[id - 1]) }
      expect [1, 2, 3].all(id => speakers.has(id) or recorded[id - 1].is_empty())
    }

    club.vote(contest, unanimous(initials_of(speakers)))
    expect club.chair.close(contest).status() == 204
    closed = secretary().get(contest)
    for at, id in speakers { expect_timings(closed, at, recorded[id - 1]) }
    expect column(secretary().results(contest), "disqualified", "speaker_id")
      == speakers.filter(id => id == 3)
  })
}
