// Closes contests, and shows their results.
import error
import format { Flat }
import json { Json }
import sql { Row }
import server/db { Tx }
import server/http
import server/row
import server/verbs { Verbs }
import ./access { Chair, Contest, Member, Reader }
import ./ballot_box
import ./ballots { Seconds, TimedSpeech }
import ./explain { PlacedSpeaker, TimedSpeaker }
import ./tie_breaks { Split }

pub fn add_routes(edit router: http.Router<access.Caller>) {
  router.change("POST /contests/:id/close", close)
  router.query("GET /contests/:id/results", show_results)
}

// ## Closing

data Speech is Row { speaker_id: Int, seconds: Seconds? }

fn timed_speeches(edit tx: Tx, contest_id: Int) -> List<TimedSpeech> {
  speeches = tx.all<Speech>(
    "select * from {access.speeches()} where contest_id = {contest_id} order by turn"
  )
  speeches.map(speech => {
    seconds = speech.seconds
      else fail error.conflict("Speaker {speech.speaker_id} has no time yet.", code: "time_missing")
    TimedSpeech { speaker_id: speech.speaker_id, seconds }
  })
}

fn count_judges(edit tx: Tx, contest_id: Int) -> Int {
  row.required(
    tx.one<Int>("select count(*) from {access.judges()} where contest_id = {contest_id}")
  )
}

// A `placing.Placing`, as it's saved.
data PlacingRow is Row {
  contest_id: Int,
  speaker_id: Int,
  place: Int,
  majority_place: Int,
  majority_size: Int,
  settled_by: json.AsText<List<Split>>,
}

fn close(chair: Chair, edit tx: Tx) {
  // No ballot gets into the log as it's counted.
  claim never uses Log except [db.Db]

  // The box isn't opened until it has a ballot for each judge, or one or two could be read from
  // the result.
  claim before ballot_box.count_and_destroy(_, _, _) {
    any count_judges(_, judged) returned judges {
      any ballot_box.voters(_, voted_in) returned voters {
        judged == chair.contest.id and voted_in == chair.contest.id and voters.size >= judges
      }
    }
  }

  contest_id = chair.contest.id
  speeches = timed_speeches(edit tx, contest_id)
  missing = count_judges(edit tx, contest_id) - ballot_box.voters(edit tx, contest_id).size
  if missing > 0 {
    fail error.conflict("{missing} of the judges still have to vote.", code: "ballots_missing")
  }

  rows = ballot_box.count_and_destroy(edit tx, chair, speeches).map(placing => PlacingRow {
    contest_id,
    speaker_id: placing.speaker_id,
    place: placing.place,
    majority_place: placing.majority.place,
    majority_size: placing.majority.size,
    settled_by: json.AsText(placing.settled_by),
  })

  _ = tx.insert_all(chair.placings(), rows)
  tx.must_change(chair.close())
}

// ## Showing

data PlacedView is Json { placed: Flat<PlacedSpeaker>, explanation: Text }
data DisqualifiedView is Json { speaker: Flat<TimedSpeaker>, explanation: Text }
data WithdrawnView is Json { speaker_id: Int, name: Text, explanation: Text }

data ResultsView is Json {
  ballots: Int,
  placings: List<PlacedView>,
  disqualified: List<DisqualifiedView>,
  withdrawn: List<WithdrawnView>,
}

fn show_results(_: Reader, edit tx: Tx, id: Int) -> ResultsView {
  contest = access.find_contest(edit tx, id)
  if not contest.is_closed {
    fail error.conflict("There are no results until the contest is closed.", code: "contest_open")
  }

  speakers: sql.Rows<TimedSpeaker> = """
    select speaker_id, name, seconds
    from {access.speeches()} join {access.members()} as member on id = speaker_id
    where contest_id = {id} and seconds is not null
    """
  field = tx.all<PlacedSpeaker>("""
    select place, speaker_id, name, seconds, majority_place, majority_size, settled_by
    from {access.placings()} join {speakers} as speaker using (speaker_id)
    where contest_id = {id} order by place, speaker_id
    """)
  everyone = tx.all<TimedSpeaker>("select * from {speakers} as speaker order by speaker_id")
  dropped = tx.all<Member>("""
    select id, name from {access.withdrawals()} join {access.members()} as member on id = speaker_id
    where contest_id = {id} order by id
    """)
  judges = count_judges(edit tx, id)

  disqualified = everyone.filter_map(speaker => {
    explanation = try explain.disqualification(speaker, contest.limits)
    DisqualifiedView { speaker: Flat(speaker), explanation }
  })

  placings = field.map(own => {
    explanation = explain.placing(own, field, judges)
    PlacedView { placed: Flat(own), explanation }
  })

  withdrawn = dropped.map(member => {
    WithdrawnView {
      speaker_id: member.id,
      name: member.name,
      explanation: explain.withdrawal(member.name),
    }
  })

  ResultsView { ballots: judges, placings, disqualified, withdrawn }
}
