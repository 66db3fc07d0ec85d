// The secret ballots. Their table's line is private, so no other module can reach it. Nothing here
// returns a ballot, even to its judge, since the secretary may have seen that judge's token.
import error
import json { Json }
import server/db { Tx }
import server/http
import server/row
import server/tables
import server/verbs { Verbs }
import ./access { Chair, Contest, Judge, Season }
import ./ballots { Ballot, TimedSpeech }
import ./placing { Placing }
import ./tie_breaks { Steps }

pub fn add_routes(edit router: http.Router<access.Caller>) {
  // A key would be stored with a hash of the request, from which a ballot is easy to guess.
  router.change("PUT /contests/:id/ballot", cast, key: :ignored)
}

type Ballots {}
Ballots is tables.Shared { name = "ballot" }

fn read_tie_breaks(edit tx: Tx, contest: Contest) -> Steps {
  row.required(tx.find<Season>(access.seasons(), contest.season_id)).tie_breaks
}

data NewBallot is Json { ranking: Ballot }

// A judge ranks even those who are out of time, since the timer may still correct a length. A
// second ballot replaces the first.
fn cast(judge: Judge, edit tx: Tx, new: NewBallot) {
  // A ballot never gets into the log, even by way of a file that may write there.
  claim never uses Log except [db.Db]

  contest_id = judge.contest.id
  speakers =
    tx.all<Int>("select speaker_id from {access.speeches()} where contest_id = {contest_id}")
  if not ballots.is_complete(new.ranking, speakers) {
    fail error.bad_request("Rank each speaker exactly once, and nobody else.", code: "bad_ranking")
  }

  // Reading them makes this conflict with a change to them that has already looked for ballots.
  // Otherwise that change could be saved after this ballot was accepted.
  _ = read_tie_breaks(edit tx, judge.contest)

  tx.execute("""
    insert into {Ballots.rows()} (contest_id, judge_id, ranking)
    values ({contest_id}, {judge.id}, {new.ranking}::bigint[])
    on conflict (contest_id, judge_id) do update set ranking = excluded.ranking
    """)
}

// Returns the judges whose ballots are in the box.
pub fn voters(edit tx: Tx, contest_id: Int) -> List<Int> {
  tx.all<Int>("select judge_id from {Ballots.rows()} where contest_id = {contest_id}")
}

// Returns the withdrawn speakers who are on every ballot. A ballot ranks just the speakers of its
// moment, so for these, none has been cast or replaced since they were last dropped.
pub fn withdrawn_on_every_ballot(edit tx: Tx, contest_id: Int) -> List<Int> {
  tx.all<Int>("""
    select speaker_id from {access.withdrawals()}
    where contest_id = {contest_id} and not exists (
      select 1 from {Ballots.rows()}
      where ballot.contest_id = {contest_id} and withdrawal.speaker_id <> all(ballot.ranking))
    """)
}

// Only an open contest has ballots.
pub fn has_ballot_from(edit tx: Tx, judge_id: Int) -> Bool {
  tx.one<Int>("select contest_id from {Ballots.rows()} where judge_id = {judge_id} limit 1")
    is not none
}

pub fn has_ballot_in_season(edit tx: Tx, season_id: Int) -> Bool {
  tx.one<Int>("""
    select contest_id from {Ballots.rows()} join {access.contests()} on id = contest_id
    where season_id = {season_id} limit 1
    """)
    is not none
}

// The ballots are deleted as they're counted, so that only the placings are left.
pub fn count_and_destroy(edit tx: Tx, chair: Chair, speeches: [TimedSpeech]) -> List<Placing> {
  // Every ballot that's taken from the box is counted as it is, under the contest's own limits and
  // its season's tie-breaks.
  claim before placing.decide(timed, limits, steps, counted) {
    timed == speeches
      and limits == chair.contest.limits
      and any read_tie_breaks(_, contest) returned chosen {
        contest == chair.contest and steps == chosen
      }
      and any Tx.execute_all<Ballot>(_, _) returned taken { counted == taken }
  }

  claim if succeeds {
    any placing.decide(_, _, _, _) returned placings { result == placings }
  }

  steps = read_tie_breaks(edit tx, chair.contest)
  rankings = tx.execute_all<Ballot>(
    "delete from {Ballots.rows()} where contest_id = {chair.contest.id} returning ranking"
  )
  placing.decide(speeches, chair.contest.limits, steps, rankings)
}
