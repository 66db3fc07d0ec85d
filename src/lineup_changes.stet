// Checks and saves a contest's line-up. lineup.stet has the rules, which need no database.
import error
import server/db { Tx }
import server/http
import server/verbs { Verbs }
import ./access { Contest, Organizer }
import ./ballot_box
import ./lineup { Lineup, Progress }

pub fn add_routes(edit router: http.Router<access.Caller>) {
  router.change("PUT /contests/:id/lineup", change_lineup)
}

// ## Any line-up, new or changed

pub fn check_lineup(edit tx: Tx, people: Lineup) {
  claim if succeeds { people.has_one_duty_each() }

  error.check(people.has_one_duty_each(), "Nobody may be in a line-up twice.", code: "two_duties")
  everyone = people.everyone()
  known = tx.all<Int>("select id from {access.members()} as member where id = any({everyone})")
  if everyone.first_where(id => not known.has(id)) is some(id) {
    fail error.bad_request("There's no member {id}.", code: "unknown_member")
  }
}

// Those who stay keep their ballots and their times.
pub fn save_judges_and_speakers(edit tx: Tx, organizer: Organizer, people: Lineup) {
  proved require people.has_one_duty_each()

  id = organizer.contest.id
  tx.execute("delete from {organizer.judges()} where judge_id <> all({people.judge_ids})")
  tx.execute("""
    insert into {organizer.judges()} (contest_id, judge_id)
    select {id}, judge_id from unnest({people.judge_ids}::bigint[]) as listed (judge_id)
    on conflict (contest_id, judge_id) do nothing
    """)
  tx.execute("delete from {organizer.speeches()} where speaker_id <> all({people.speaker_ids})")
  tx.execute("""
    insert into {organizer.speeches()} (contest_id, speaker_id, turn)
    select {id}, speaker_id, turn
    from unnest({people.speaker_ids}::bigint[]) with ordinality as listed (speaker_id, turn)
    on conflict (contest_id, speaker_id) do update set turn = excluded.turn
    """)
}

// ## Changing one

fn change_lineup(organizer: Organizer, edit tx: Tx, people: Lineup) {
  // A change is never saved if it's too late for it.
  claim before save_judges_and_speakers(_, _, saved) {
    lineup.Progress.refusal(_, saved) returned none
  }

  check_lineup(edit tx, people)
  var progress = load_progress(edit tx, organizer.contest)

  // This comes before the check, so that this very change counts. A refusal rolls it back.
  if organizer.is_chair and progress.is_changed_by(people) {
    record_chair_as_official(edit tx, organizer, edit progress)
  }

  if progress.refusal(people) is some(refusal) { fail refusal_error(refusal) }
  save_withdrawals(edit tx, organizer, progress, people)
  tx.must_change(organizer.appoint(people.chair_id, people.timer_id))
  save_judges_and_speakers(edit tx, organizer, people)
}

fn load_progress(edit tx: Tx, contest: Contest) -> Progress {
  id = contest.id
  speeches = access.speeches().where("contest_id = {id}")
  Progress {
    chair_id: contest.chair_id,
    timer_id: contest.timer_id,
    speakers: tx.all<Int>("select speaker_id from {speeches} order by turn"),
    judges: tx.all<Int>("select judge_id from {access.judges()} where contest_id = {id}"),
    withdrawn_on_every_ballot: ballot_box.withdrawn_on_every_ballot(edit tx, id),
    timed: tx.all<Int>("select speaker_id from {speeches} where seconds is not null"),
    voters: ballot_box.voters(edit tx, id),
    officials: tx.all<Int>("select member_id from {access.officials()} where contest_id = {id}"),
  }
}

fn record_chair_as_official(edit tx: Tx, organizer: Organizer, edit progress: Progress) {
  tx.execute(organizer.add_chair_to_officials())
  progress.officials.push_unique(progress.chair_id)
}

// A speaker is either withdrawn or in the line-up, so one who is put back stops being withdrawn.
fn save_withdrawals(edit tx: Tx, organizer: Organizer, progress: Progress, people: Lineup) {
  (withdrawn, put_back) = (progress.withdrawn_by(people), progress.put_back_by(people))
  if not withdrawn.is_empty() { tx.execute(organizer.withdraw(withdrawn)) }
  if not put_back.is_empty() { tx.execute(organizer.put_back(put_back)) }
}

fn refusal_error(refusal: lineup.Refusal) -> error.Error {
  match refusal {
    :judge_has_voted =>
      error.conflict("A judge who has voted can't be removed.", code: "judge_has_voted")
    :speaker_has_spoken =>
      error.conflict("A speaker who has been timed can't be removed.", code: "speaker_has_spoken")
    :late_speaker => error.conflict(
      "A speaker can't be added once a ballot has been cast.",
      code: "voting_has_begun",
    )
    :late_judge => error.conflict(
      "A judge can't join the panel once a ballot has been cast.",
      code: "voting_has_begun",
    )
    :has_officiated => error.conflict(
      "Nobody may speak who has recorded a time, or changed the line-up as its chair.",
      code: "has_officiated",
    )
  }
}
