// Sets contests up, and cancels them.
import error
import json { Json }
import time { Date }
import server/db { Tx }
import server/http { Created }
import server/row
import server/verbs { Verbs }
import ./access { Canceller, Contest, Secretary }
import ./ballots { TimeLimits }
import ./lineup { Lineup }
import ./lineup_changes { check_lineup, save_judges_and_speakers }
import ./seasons
import ./wire { Added, Name }

pub fn add_routes(edit router: http.Router<access.Caller>) {
  router.change("POST /contests", add_contest)
  router.change("DELETE /contests/:id", cancel)
}

data NewContest is Json {
  season_id: Int,
  title: Name,
  held_on: Date,
  limits: TimeLimits,
  lineup: Lineup,
}

fn add_contest(secretary: Secretary, edit tx: Tx, new: NewContest) -> Created<Added> {
  NewContest { season_id, title, held_on, limits, lineup: people } = new
  error.check(
    limits.min_seconds <= limits.max_seconds,
    "min_seconds is over max_seconds.",
    code: "bad_limits",
  )
  check_lineup(edit tx, people)
  seasons.check_has_room(edit tx, season_id)

  contest = row.required(tx.execute_one<Contest>("""
    insert into {access.contests_for_secretary(secretary)}
      (season_id, title, held_on, min_seconds, max_seconds, chair_id, timer_id)
    values ({season_id}, {title}, {held_on}, {limits.min_seconds}, {limits.max_seconds},
      {people.chair_id}, {people.timer_id})
    returning *
    """))
  save_judges_and_speakers(edit tx, access.organizer_of(secretary, contest), people)
  Created(Added { id: contest.id })
}

// Its times and ballots go with it.
fn cancel(canceller: Canceller, edit tx: Tx) { tx.must_change(canceller.cancel()) }
