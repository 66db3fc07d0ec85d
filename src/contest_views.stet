// Lists contests, and shows how one stands.
import format
import json { Json }
import sql { Row }
import server/db { Page, Tx }
import server/http
import server/verbs { Verbs }
import ./access { Contest, Reader }
import ./ballot_box
import ./ballots { Seconds }
import ./wire { Paging }

pub fn add_routes(edit router: http.Router<access.Caller>) {
  router.read("GET /contests", list_contests)
  router.query("GET /contests/:id", show_contest)
}

data Filter is http.Query { season_id: Int? = none }

fn list_contests(_: Reader, filter: Filter, paging: Paging) -> Page<Contest> {
  var rows = access.contests()
  if filter.season_id is some(season_id) { rows = rows.where("season_id = {season_id}") }
  db.page<Contest>(rows, "id", paging.page())
}

data JudgeView is Json, Row { id: Int, name: Text, has_voted: Bool }

// A speaker in the line-up, who may not have been timed yet.
data ListedSpeaker is Row { id: Int, name: Text, seconds: Seconds? }
ListedSpeaker is Json { writes_null = true }

// One time that was recorded for a speaker.
data Timing is Row { seconds: Seconds, timer_id: Int? }
Timing is Json { writes_null = true }

data SpeakerTiming is Row { speaker_id: Int, timing: Timing }
data SpeakerView is Json { speaker: format.Flat<ListedSpeaker>, timings: List<Timing> }

data ContestView is Json {
  contest: format.Flat<Contest>,
  judges: List<JudgeView>,
  speakers: List<SpeakerView>,
}

fn show_contest(_: Reader, edit tx: Tx, id: Int) -> ContestView {
  contest = access.find_contest(edit tx, id)

  // A closed contest has no ballots left, but it could only close once every judge had voted.
  voters = ballot_box.voters(edit tx, id)
  judges = tx.all<JudgeView>("""
    select id, name, {contest.is_closed} or id = any({voters}) as has_voted
    from {access.judges()} join {access.members()} as member on id = judge_id
    where contest_id = {id} order by id
    """)
  field = tx.all<ListedSpeaker>("""
    select id, name, seconds
    from {access.speeches()} join {access.members()} as member on id = speaker_id
    where contest_id = {id} order by turn
    """)
  recorded = tx.all<SpeakerTiming>(
    "select * from {access.timings()} where contest_id = {id} order by number"
  )
  speakers = field.map(speaker => SpeakerView {
    speaker: format.Flat(speaker),
    timings: recorded.filter(entry => entry.speaker_id == speaker.id).map(entry => entry.timing),
  })

  ContestView { contest: format.Flat(contest), judges, speakers }
}
