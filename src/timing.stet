// Records how long each speaker spoke.
import error
import json { Json }
import server/db { Tx }
import server/http
import server/verbs { Verbs }
import ./access { Timer }
import ./ballots { Seconds }

pub fn add_routes(edit router: http.Router<access.Caller>) {
  router.change("PUT /contests/:id/times/:speaker_id", record_time)
}

data Length is Json { seconds: Seconds }

const max_timings = 100

// The timer can correct a length until the contest is closed, and the earlier ones stay on show.
fn record_time(timer: Timer, edit tx: Tx, speaker_id: Int, length: Length) {
  recorded = tx.all<Seconds>("""
    select seconds from {access.timings()}
    where contest_id = {timer.contest.id} and speaker_id = {speaker_id} order by number
    """)
  if recorded.last() != length.seconds {
    if recorded.size >= max_timings {
      fail error.conflict(
        "A speaker can't have more than {max_timings} times recorded.",
        code: "too_many_timings",
      )
    }

    tx.must_change(timer.record(speaker_id, length.seconds))
    tx.execute(timer.add_timing(speaker_id, recorded.size + 1, length.seconds))
  }

  tx.execute(timer.add_to_officials())
}
