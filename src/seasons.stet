// Seasons, which group the contests, and the tables that decide who represents the club.
import error
import format { Flat }
import json { Json }
import sql { Row }
import server/db { Page, Tx }
import server/http { Created }
import server/row
import server/verbs { Verbs }
import ./access { Member, Reader, Season, Secretary, SpeakerOrSecretary }
import ./ballot_box
import ./standings { Finish, Score, Standing }
import ./tie_breaks { Steps }
import ./wire { Added, Name, Paging }

pub fn add_routes(edit router: http.Router<access.Caller>) {
  router.read("GET /seasons", list_seasons)
  router.change("POST /seasons", add_season)
  router.change("PUT /seasons/:id/tie-breaks", set_tie_breaks)
  router.query("GET /seasons/:id/table", show_table)
  router.change("PUT /seasons/:id/stood-down/:member_id", stand_down)
  router.change("DELETE /seasons/:id/stood-down/:member_id", take_back)
  router.change("POST /seasons/:id/close", close)
}

const max_contests = 200

// How many of each speaker's contests count.
type BestOf = Int where 1 <= it <= max_contests

fn list_seasons(_: Reader, paging: Paging) -> Page<Season> {
  db.page<Season>(access.seasons(), "id", paging.page())
}

data NewSeason is Json { name: Name, best_of: BestOf = 3, tie_breaks: Steps = [] }

fn add_season(secretary: Secretary, edit tx: Tx, new: NewSeason) -> Created<Added> {
  added = tx.execute_one<Added>("""
    insert into {access.seasons_for_secretary(secretary)} (name, best_of, tie_breaks)
    values ({new.name}, {new.best_of}, {new.tie_breaks}::text[])
    on conflict (name) do nothing returning *
    """)
  Created(added else fail error.conflict("A season has that name already.", code: "name_taken"))
}

data NewTieBreaks is Json { tie_breaks: Steps }

fn set_tie_breaks(secretary: Secretary, edit tx: Tx, id: Int, new: NewTieBreaks) {
  check_open(access.find_season(edit tx, id))
  closed_contest =
    tx.one<Int>("select id from {access.contests()} where season_id = {id} and is_closed limit 1")
  if closed_contest is not none or ballot_box.has_ballot_in_season(edit tx, id) {
    fail error.conflict(
      "The tie-breaks can't be set once a ballot has been cast in the season.",
      code: "voting_has_begun",
    )
  }

  seasons = access.seasons_for_secretary(secretary)
  tx.must_change("update {seasons} set tie_breaks = {new.tie_breaks}::text[] where id = {id}")
}

// ## The table

data SpeakerFinish is Row { speaker_id: Int, finish: Finish }

// Only a closed contest has placings.
fn load_table(edit tx: Tx, season: Season) -> List<Standing> {
  rows = tx.all<SpeakerFinish>("""
    select speaker_id, contest_id, place
    from {access.placings()} join {access.contests()} on id = contest_id
    where season_id = {season.id} order by speaker_id, contest_id
    """)
  scores = rows.group_by(row => row.speaker_id).map((speaker_id, own) => {
    Score(speaker_id, own.map(row => row.finish), season.best_of)
  })

  standings.rank(scores)
}

fn load_stood_down(edit tx: Tx, season: Season) -> Set<Int> {
  Set.of(tx.all<Int>("select speaker_id from {access.stand_downs()} where season_id = {season.id}"))
}

data TableRow is Json {
  rank: Int,
  speaker_id: Int,
  name: Text,
  points: Int,
  stood_down: Bool,
  counted: List<Finish>,
  dropped: List<Finish>,
}

data Table { season: Flat<Season>, leader_id: Int?, standings: List<TableRow> }
Table is Json { writes_null = true }

fn show_table(_: Reader, edit tx: Tx, id: Int) -> Table {
  season = access.find_season(edit tx, id)
  table = load_table(edit tx, season)
  stood_down = load_stood_down(edit tx, season)
  ids = table.map(standing => standing.score.speaker_id)
  members = tx.all<Member>("select * from {access.members()} as member where id = any({ids})")
  names = Map.of(members, member => (member.id, member.name))

  rows = table.map(standing => {
    score = standing.score
    TableRow {
      rank: standing.rank,
      speaker_id: score.speaker_id,
      name: names.get(score.speaker_id) else panic("a foreign key makes each speaker a member"),
      points: score.points,
      stood_down: stood_down.has(score.speaker_id),
      counted: score.counted,
      dropped: score.dropped,
    }
  })

  Table { season: Flat(season), leader_id: standings.leader(table, stood_down), standings: rows }
}

// ## Standing down

fn stand_down(asker: SpeakerOrSecretary, edit tx: Tx) { set_stood_down(edit tx, asker, true) }
fn take_back(asker: SpeakerOrSecretary, edit tx: Tx) { set_stood_down(edit tx, asker, false) }

fn set_stood_down(edit tx: Tx, asker: SpeakerOrSecretary, has_stood_down: Bool) {
  (season_id, speaker_id) = (asker.season.id, asker.speaker_id)
  placed_in = tx.one<Int>("""
    select contest_id from {access.placings()} join {access.contests()} on id = contest_id
    where season_id = {season_id} and speaker_id = {speaker_id} limit 1
    """)
  if placed_in is none {
    fail error.conflict("That member isn't in the season's table.", code: "not_in_table")
  }

  stored = tx.one<Int>("""
    select speaker_id from {access.stand_downs()}
    where season_id = {season_id} and speaker_id = {speaker_id}
    """)

  // A repeat changes nothing, so even a closed season can accept it.
  if (stored is not none) == has_stood_down { return }
  check_open(asker.season)
  tx.must_change(if has_stood_down { asker.stand_down() } else { asker.take_back() })
}

// ## Closing

fn check_open(season: Season) {
  if season.representative_id is not none {
    fail error.conflict("The season is closed.", code: "season_closed")
  }
}

fn first_open_contest(edit tx: Tx, season: Season) -> Int? {
  tx.one<Int>("""
    select id from {access.contests()} where season_id = {season.id} and not is_closed
    order by id limit 1
    """)
}

fn find_leader(edit tx: Tx, season: Season) -> Int? {
  standings.leader(load_table(edit tx, season), load_stood_down(edit tx, season))
}

data Chosen is Json { representative_id: Int }

fn close(secretary: Secretary, edit tx: Tx, id: Int) -> Chosen {
  // The representative who is announced is the leader of the table, and hasn't stood down.
  claim if succeeds {
    any load_table(_, _) returned table {
      any load_stood_down(_, _) returned stood_down {
        standings.leader(table, stood_down) == some(result.representative_id)
          and not stood_down.has(result.representative_id)
      }
    }
  }

  season = access.find_season(edit tx, id)
  check_open(season)
  if first_open_contest(edit tx, season) is some(contest_id) {
    fail error.conflict("Close or cancel contest {contest_id} first.", code: "contest_open")
  }

  representative_id = find_leader(edit tx, season) else fail error.conflict(
    "Nobody is alone at the top, so hold another contest.",
    code: "no_leader",
  )
  seasons = access.seasons_for_secretary(secretary)
  tx.must_change("update {seasons} set representative_id = {representative_id} where id = {id}")
  Chosen { representative_id }
}

// ## Taking another contest

// The season can't close without another contest.
fn needs_run_off(edit tx: Tx, season: Season) -> Bool {
  first_open_contest(edit tx, season) is none and find_leader(edit tx, season) is none
}

pub fn check_has_room(edit tx: Tx, season_id: Int) {
  season = tx.find<Season>(access.seasons(), season_id)
    else fail error.bad_request("There's no such season.", code: "unknown_season")
  check_open(season)
  held = tx.one<Int>("select count(*) from {access.contests()} where season_id = {season.id}")
  if row.required(held) >= max_contests and not needs_run_off(edit tx, season) {
    fail error.conflict(
      "After {max_contests} contests, a season only takes a run-off that it needs.",
      code: "season_full",
    )
  }
}
