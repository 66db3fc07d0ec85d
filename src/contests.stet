// Sets contests up, times their speeches, and shows how they stand.
import error
import format
import json { Json }
import sql { Row }
import time { Date }
import server/db { Page, Tx }
import server/http { Created }
import server/row
import server/verbs { Verbs }
import ./access { Canceller, Contest, Organizer, Reader, Season, Secretary, Timer }
import ./ballot_box
import ./ballots { Seconds, TimeLimits }
import ./lineup { Lineup }
import ./seasons { max_contests }
import ./wire { Added, Name, Paging }

pub fn add_routes(edit router: http.Router<access.Caller>) {
  router.read("GET /contests", list_contests)
  router.change("POST /contests", add_contest)
  router.query("GET /contests/:id", show_contest)
  router.change("DELETE /contests/:id", cancel)
  router.change("PUT /contests/:id/lineup", change_lineup)
  router.change("PUT /contests/:id/times/:speaker_id", record_time)
}

// ## Showing

data Filter is http.Query { season_id: Int? = none }

fn list_contests(_: Reader, filter: Filter, paging: Paging) -> Page<Contest> {
  var rows = access.contests()
  if filter.season_id is some(season_id) { rows = rows.where("season_id = {season_id}") }
  db.page<Contest>(rows, "id", paging.page())
}

data JudgeView is Json, Row { id: Int, name: Text, has_voted: Bool }
data Speaker is Row { id: Int, name: Text, seconds: Seconds? }
Speaker is Json { writes_null = true }

data TimingView is Row { seconds: Seconds, timer_id: Int? }
TimingView is Json { writes_null = true }

data SpeakerTiming is Row { speaker_id: Int, timing: TimingView }
data SpeakerView is Json { speaker: format.Flat<Speaker>, timings: List<TimingView> }

data ContestView is Json {
  contest: format.Flat<Contest>,
  judges: List<JudgeView>,
  speakers: List<SpeakerView>,
}

fn show_contest(_: Reader, edit tx: Tx, id: Int) -> ContestView {
  contest = error.found(tx.find<Contest>(access.contests(), id))

  // A closed contest has no ballots left, but it could only close once every judge had voted.
  voters = ballot_box.voters(edit tx, id)
  judges = tx.all<JudgeView>("""
    select id, name, {contest.is_closed} or id = any({voters}) as has_voted
    from {access.judges()} join {access.members()} as member on id = judge_id
    where contest_id = {id} order by id
    """)
  field = tx.all<Speaker>("""
    select id, name, seconds
    from {access.speeches()} join {access.members()} as member on id = speaker_id
    where contest_id = {id} order by turn
    """)
  recorded = tx.all<SpeakerTiming>(
    "select * from {access.timings()} where contest_id = {id} order by number"
  )
  speakers = field.map(speaker => SpeakerView {
    speaker: format.Flat(speaker),
    timings: recorded.filter(entry => entry.speaker_id == speaker.id).map(entry => entry.timing),
  })

  ContestView { contest: format.Flat(contest), judges, speakers }
}

// ## Setting up

data NewContest is Json {
  season_id: Int,
  title: Name,
  held_on: Date,
  limits: TimeLimits,
  lineup: Lineup,
}

fn add_contest(secretary: Secretary, edit tx: Tx, new: NewContest) -> Created<Added> {
  NewContest { season_id, title, held_on, limits, lineup: people } = new
  error.check(
    limits.min_seconds <= limits.max_seconds,
    "min_seconds is over max_seconds.",
    code: "bad_limits",
  )
  check_lineup(edit tx, people)
  check_season_has_room(edit tx, season_id)

  contest = row.required(tx.execute_one<Contest>("""
    insert into {access.contests_for_secretary(secretary)}
      (season_id, title, held_on, min_seconds, max_seconds, chair_id, timer_id)
    values ({season_id}, {title}, {held_on}, {limits.min_seconds}, {limits.max_seconds},
      {people.chair_id}, {people.timer_id})
    returning *
    """))
  save_judges_and_speakers(edit tx, access.organizer_of(secretary, contest), people)
  Created(Added { id: contest.id })
}

fn check_season_has_room(edit tx: Tx, season_id: Int) {
  season = tx.find<Season>(access.seasons(), season_id)
    else fail error.bad_request("There's no such season.", code: "unknown_season")
  seasons.check_open(season)
  held = tx.one<Int>("select count(*) from {access.contests()} where season_id = {season.id}")
  if row.required(held) >= max_contests and not seasons.needs_run_off(edit tx, season) {
    fail error.conflict(
      "After {max_contests} contests, a season only takes a run-off that it needs.",
      code: "season_full",
    )
  }
}

fn check_lineup(edit tx: Tx, people: Lineup) {
  claim if succeeds { people.has_one_duty_each() }

  error.check(people.has_one_duty_each(), "Nobody may be in a line-up twice.", code: "two_duties")
  everyone = people.everyone()
  known = tx.all<Int>("select id from {access.members()} as member where id = any({everyone})")
  if everyone.first_where(id => not known.has(id)) is some(id) {
    fail error.bad_request("There's no member {id}.", code: "unknown_member")
  }
}

// Those who stay keep their ballots and their times.
fn save_judges_and_speakers(edit tx: Tx, organizer: Organizer, people: Lineup) {
  proved require people.has_one_duty_each()

  id = organizer.contest.id
  tx.execute("delete from {organizer.judges()} where judge_id <> all({people.judge_ids})")
  tx.execute("""
    insert into {organizer.judges()} (contest_id, judge_id)
    select {id}, judge_id from unnest({people.judge_ids}::bigint[]) as listed (judge_id)
    on conflict (contest_id, judge_id) do nothing
    """)
  tx.execute("delete from {organizer.speeches()} where speaker_id <> all({people.speaker_ids})")
  tx.execute("""
    insert into {organizer.speeches()} (contest_id, speaker_id, turn)
    select {id}, speaker_id, turn
    from unnest({people.speaker_ids}::bigint[]) with ordinality as listed (speaker_id, turn)
    on conflict (contest_id, speaker_id) do update set turn = excluded.turn
    """)
}

// ## Changing plans

fn change_lineup(organizer: Organizer, edit tx: Tx, people: Lineup) {
  // A change is never saved if it's too late for it.
  claim before save_judges_and_speakers(_, _, saved) {
    lineup.Progress.refusal(_, saved) returned none
  }

  check_lineup(edit tx, people)
  id = organizer.contest.id
  speeches = access.speeches().where("contest_id = {id}")
  speakers = tx.all<Int>("select speaker_id from {speeches} order by turn")
  judges = tx.all<Int>("select judge_id from {access.judges()} where contest_id = {id}")
  is_change = people.chair_id != organizer.contest.chair_id
    or people.timer_id != organizer.contest.timer_id
    or people.speaker_ids != speakers
    or people.judge_ids.sorted() != judges.sorted()

  // This comes before the check, so that this very change counts. A refusal rolls it back.
  if organizer.is_chair and is_change { tx.execute(organizer.add_chair_to_officials()) }

  progress = lineup.Progress {
    speakers,
    still_ranked: ballot_box.still_ranked(edit tx, id),
    judges,
    timed: tx.all<Int>("select speaker_id from {speeches} where seconds is not null"),
    voters: ballot_box.voters(edit tx, id),
    officials: tx.all<Int>("select member_id from {access.officials()} where contest_id = {id}"),
  }

  if progress.refusal(people) is some(refusal) { fail refusal_error(refusal) }

  for speaker_id in progress.withdrawn_by(people) { tx.execute(organizer.withdraw(speaker_id)) }
  tx.execute(organizer.put_back(people.speaker_ids))
  tx.must_change(organizer.appoint(people.chair_id, people.timer_id))
  save_judges_and_speakers(edit tx, organizer, people)
}

fn refusal_error(refusal: lineup.Refusal) -> error.Error {
  match refusal {
    :judge_has_voted =>
      error.conflict("A judge who has voted can't be removed.", code: "judge_has_voted")
    :speaker_has_spoken =>
      error.conflict("A speaker who has been timed can't be removed.", code: "speaker_has_spoken")
    :late_speaker => error.conflict(
      "A speaker can't be added once a ballot has been cast.",
      code: "voting_has_begun",
    )
    :late_judge => error.conflict(
      "A judge can't join the panel once a ballot has been cast.",
      code: "voting_has_begun",
    )
    :has_officiated => error.conflict(
      "Nobody may speak who has recorded a time, or changed the line-up as its chair.",
      code: "has_officiated",
    )
  }
}

// Its times and ballots go with it.
fn cancel(canceller: Canceller, edit tx: Tx) {
  access.check_open(error.found(canceller.contest))
  tx.must_change(canceller.cancel())
}

// ## Timing

data Length is Json { seconds: Seconds }

const max_timings = 100

// The timer can correct a length until the contest is closed, and the earlier ones stay on show.
fn record_time(timer: Timer, edit tx: Tx, speaker_id: Int, length: Length) {
  recorded = tx.all<Seconds>("""
    select seconds from {access.timings()}
    where contest_id = {timer.contest.id} and speaker_id = {speaker_id} order by number
    """)
  if recorded.last() != length.seconds {
    if recorded.size >= max_timings {
      fail error.conflict(
        "A speaker can't have more than {max_timings} times recorded.",
        code: "too_many_timings",
      )
    }

    tx.must_change(timer.record(speaker_id, length.seconds))
    tx.execute(timer.add_timing(speaker_id, recorded.size + 1, length.seconds))
  }

  tx.execute(timer.add_to_officials())
}
