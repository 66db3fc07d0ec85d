// Who is calling, and which rows they may reach. A statement takes each table from one of these
// functions, and those that allow a write ask for the caller who may make it.

import error
import json { Json }
import keys
import sql { Row }
import time { Date }
import server/auth
import server/db { Tx }
import server/http { SignedIn, Staff }
import server/tables
import server/verbs
import ./ballots { Seconds, TimeLimits }
import ./tie_breaks { Steps }

// ## Callers

// Only the library goes by this, to admit a `Secretary`. It ranks the roles by their order here.
pub type Role = member | secretary

// Who has signed in, and for a member, with which token.
pub type Caller = secretary | member(id: Int, token_hash: [u8; 32])

fn Caller.account(self) -> Text {
  match self {
    :secretary => "secretary"
    :member(id, _) => "{id}"
  }
}

// The club's secretary is whoever holds ADMIN_TOKEN. They organize things, but aren't a member.
pub type Secretary = Staff<Caller>

// A member or the secretary.
pub type Reader = SignedIn<Caller>

data TokenOwner is Row { id: Int }

// The secretary's token is a setting. A member's is stored, as its hash.
pub fn sign_in(request: http.SignInRequest, admin_token: keys.Key) -> auth.SignIn<Caller> {
  proof = auth.verify_key("ADMIN_TOKEN", request.bearer(), admin_token) catch e {
    return auth.key_unavailable(e)
  }

  if proof is not none {
    return auth.by_proof_lookup_with_id(
      proof,
      _ => :found(Caller.secretary, Int(Role.secretary)),
      Caller.account,
    )
  }

  auth.by_hash_with_id(request.bearer(), hash => {
    owner = Members.whole().find_by_token<TokenOwner>("token_hash", hash) else return :unknown
    :found(Caller.member(owner.id, hash), Int(Role.member))
  }, Caller.account)
}

// Who is calling, as `confirm_caller` found in this transaction. Every check below goes by this.
type Confirmed = secretary | member(id: Int)

fn Confirmed.is_member(self, id: Int) -> Bool { self == :member(id) }
fn Confirmed.is_secretary_or(self, id: Int) -> Bool { self is :secretary or @is_member(id) }

type Lock {}

// A member signs in before their request's body has arrived, so this checks their token again, and
// keeps it from being ended until the transaction is over.
fn confirm_caller(edit tx: Tx, by: Reader, lock: sql.Fragment<Lock> = "for share") -> Confirmed {
  :member(id, token_hash) = by.id else return :secretary
  confirmed = tx.one<Int>(
    "select id from {Members.rows()} where id = {id} and token_hash = {token_hash} {lock}"
  )
  if confirmed is none { fail error.new(401, code: "token_ended") }
  :member(id)
}

data OfMember { id: Int }

// The member whom the path names, or the secretary. Either may ask for that member's new token.
pub check TokenAsker { pub readonly member_id: Int, pub readonly is_secretary: Bool }

pub TokenAsker is verbs.Caller<Caller> {
  checks = ["secretary or that member"]
  fn admit(take by: Reader, given: OfMember, edit tx: Tx) -> TokenAsker {
    // Two requests that each shared the row, and then changed it, would deadlock.
    caller = confirm_caller(edit tx, by, lock: "for update")
    if not caller.is_secretary_or(given.id) { fail error.forbidden() }
    TokenAsker { member_id: given.id, is_secretary: caller is :secretary }
  }
}

data OfSpeaker { id: Int, member_id: Int }

// The member whom the path names, or the secretary. Either may say whether that member stands down
// in the path's season.
pub check SpeakerOrSecretary { pub readonly season: Season, pub readonly speaker_id: Int }

pub SpeakerOrSecretary is verbs.Caller<Caller> {
  checks = ["secretary or that member"]
  fn admit(take by: Reader, given: OfSpeaker, edit tx: Tx) -> SpeakerOrSecretary {
    if not confirm_caller(edit tx, by).is_secretary_or(given.member_id) {
      fail error.forbidden("Only the secretary or that member may do that.")
    }

    season = find_season(edit tx, given.id)
    speaker = error.found(tx.find<Member>(members(), given.member_id))
    SpeakerOrSecretary { season, speaker_id: speaker.id }
  }
}

// ## Duties
// Each of these callers has a duty in the contest that the path names, and can act only if it's
// open.

data InContest { id: Int }

fn check_open(contest: Contest) {
  if contest.is_closed {
    fail error.conflict("The contest is closed.", code: "contest_closed")
  }
}

// An organizer is the secretary or the chair. Either may change the line-up, or cancel the contest.
type Duty = timer | judge | chair | organizer

fn check_duty(edit tx: Tx, caller: Confirmed, duty: Duty, contest: Contest) {
  match duty {
    :timer => if not caller.is_member(contest.timer_id) {
      fail error.forbidden("Only its timer may do that.")
    }
    :judge => {
      panel = tx.all<Int>("select judge_id from {judges()} where contest_id = {contest.id}")
      if not panel.any(id => caller.is_member(id)) {
        fail error.forbidden("Only its judges may do that.")
      }
    }
    :chair => if not caller.is_member(contest.chair_id) {
      fail error.forbidden("Only its chair may do that.")
    }
    :organizer => if not caller.is_secretary_or(contest.chair_id) {
      fail error.forbidden("Only the secretary or its chair may do that.")
    }
  }
}

data OnDuty { caller: Confirmed, contest: Contest }

// Its refusals come in this order: 401, 404, 403 and 409.
fn admit_to_duty(edit tx: Tx, by: Reader, duty: Duty, given: InContest) -> OnDuty {
  caller = confirm_caller(edit tx, by)
  contest = find_contest(edit tx, given.id)
  check_duty(edit tx, caller, duty, contest)
  check_open(contest)
  OnDuty { caller, contest }
}

pub check Timer { pub readonly contest: Contest }

pub Timer is verbs.Caller<Caller> {
  checks = ["timer"]
  fn admit(take by: Reader, given: InContest, edit tx: Tx) -> Timer {
    Timer { contest: admit_to_duty(edit tx, by, :timer, given).contest }
  }
}

pub check Judge { pub readonly contest: Contest, pub readonly id: Int }

pub Judge is verbs.Caller<Caller> {
  checks = ["judge"]
  fn admit(take by: Reader, given: InContest, edit tx: Tx) -> Judge {
    OnDuty { caller, contest } = admit_to_duty(edit tx, by, :judge, given)
    :member(id) = caller else panic("only a member is on a panel")
    Judge { contest, id }
  }
}

pub check Chair { pub readonly contest: Contest }

pub Chair is verbs.Caller<Caller> {
  checks = ["chair"]
  fn admit(take by: Reader, given: InContest, edit tx: Tx) -> Chair {
    Chair { contest: admit_to_duty(edit tx, by, :chair, given).contest }
  }
}

pub check Organizer { pub readonly contest: Contest, pub readonly is_chair: Bool }

pub Organizer is verbs.Caller<Caller> {
  checks = ["secretary or chair"]
  fn admit(take by: Reader, given: InContest, edit tx: Tx) -> Organizer {
    OnDuty { caller, contest } = admit_to_duty(edit tx, by, :organizer, given)
    Organizer { contest, is_chair: caller.is_member(contest.chair_id) }
  }
}

pub fn organizer_of(_: Secretary, take contest: Contest) -> Organizer {
  check_open(contest)
  Organizer { contest, is_chair: false }
}

// An organizer whose contest may be gone. A cancellation that's repeated under its key has to be
// admitted to get the first reply, so the 404 and the 409 wait for `cancel`.
pub check Canceller { contest: Contest? }

pub Canceller is verbs.Caller<Caller> {
  checks = ["secretary or chair"]
  fn admit(take by: Reader, given: InContest, edit tx: Tx) -> Canceller {
    caller = confirm_caller(edit tx, by)
    contest = tx.find<Contest>(contests(), given.id)
    if contest is some(found) { check_duty(edit tx, caller, :organizer, found) }
    Canceller { contest }
  }
}

// Fails unless the contest exists and is open.
pub fn Canceller.cancel(self) -> sql.Statement {
  contest = error.found(@contest)
  check_open(contest)
  "delete from {Contests.rows()} where id = {contest.id}"
}

// ## Tables

pub type Members {}
Members is tables.Shared { name = "member" }

pub data Member is Json, Row { id: Int, name: Text }

pub fn members() -> sql.Rows<Member> { "select id, name from {Members.rows()}" }
pub fn members_for_secretary(_: Secretary) -> sql.Writable<Members, sql.Everyone> { Members.rows() }

pub fn TokenAsker.save(self, token_hash: [u8; 32]) -> sql.Statement {
  "update {Members.rows()} set token_hash = {token_hash} where id = {@member_id}"
}

pub type Seasons {}

Seasons is tables.Shared {
  name = "season"
  fixed = ["best_of"]
}

// A season is closed once it has a representative.
pub data Season is Row {
  id: Int,
  name: Text,
  best_of: Size,
  tie_breaks: Steps,
  representative_id: Int?,
}

pub Season is Json { writes_null = true }

pub fn seasons() -> sql.Rows<Seasons> { Seasons.rows().read_only() }
pub fn seasons_for_secretary(_: Secretary) -> sql.Writable<Seasons, sql.Everyone> { Seasons.rows() }

// Gives 404 if there's no such season.
pub fn find_season(edit tx: Tx, id: Int) -> Season { error.found(tx.find<Season>(seasons(), id)) }

pub type Contests {}

Contests is tables.Shared {
  name = "contest"
  fixed = ["season_id", "min_seconds", "max_seconds"]
}

pub data Contest is Json, Row {
  id: Int,
  season_id: Int,
  title: Text,
  held_on: Date,
  limits: TimeLimits,
  chair_id: Int,
  timer_id: Int,
  is_closed: Bool,
}

pub fn contests() -> sql.Rows<Contests> { Contests.rows().read_only() }

pub fn contests_for_secretary(_: Secretary) -> sql.Writable<Contests, sql.Everyone> {
  Contests.rows()
}

// Gives 404 if there's no such contest.
pub fn find_contest(edit tx: Tx, id: Int) -> Contest {
  error.found(tx.find<Contest>(contests(), id))
}

pub fn Organizer.appoint(self, chair_id: Int, timer_id: Int) -> sql.Statement {
  "update {Contests.rows()} set chair_id = {chair_id}, timer_id = {timer_id} where id = {@contest.id}"
}

pub fn Chair.close(self) -> sql.Statement {
  "update {Contests.rows()} set is_closed = true where id = {@contest.id}"
}

pub type Judges {}
Judges is tables.Shared { name = "judge" }

pub fn judges() -> sql.Rows<Judges> { Judges.rows().read_only() }

pub fn Organizer.judges(self) -> sql.Writable<Judges, sql.Everyone> {
  Judges.rows().restrict_to("contest_id = {@contest.id}")
}

pub type Speeches {}
Speeches is tables.Shared { name = "speech" }

pub fn speeches() -> sql.Rows<Speeches> { Speeches.rows().read_only() }

pub fn Organizer.speeches(self) -> sql.Writable<Speeches, sql.Everyone> {
  Speeches.rows().restrict_to("contest_id = {@contest.id}")
}

pub fn Timer.record(self, speaker_id: Int, seconds: Seconds) -> sql.Statement {
  """
    update {Speeches.rows()} set seconds = {seconds}
    where contest_id = {@contest.id} and speaker_id = {speaker_id}
    """
}

// Each time that's been recorded for a speaker. Their speech has the latest, which counts.
pub type Timings {}
Timings is tables.Shared { name = "timing" }

pub fn timings() -> sql.Rows<Timings> { Timings.rows().read_only() }

pub fn Timer.add_timing(self, speaker_id: Int, number: Int, seconds: Seconds) -> sql.Statement {
  """
    insert into {Timings.rows()} (contest_id, speaker_id, number, seconds, timer_id)
    values ({@contest.id}, {speaker_id}, {number}, {seconds}, {@contest.timer_id})
    """
}

// The members who have recorded a time in a contest, or changed its line-up as its chair.
pub type Officials {}
Officials is tables.Shared { name = "official" }

pub fn officials() -> sql.Rows<Officials> { Officials.rows().read_only() }

fn add_official(contest: Contest, member_id: Int) -> sql.Statement {
  """
    insert into {Officials.rows()} (contest_id, member_id) values ({contest.id}, {member_id})
    on conflict (contest_id, member_id) do nothing
    """
}

pub fn Timer.add_to_officials(self) -> sql.Statement { add_official(@contest, @contest.timer_id) }

pub fn Organizer.add_chair_to_officials(self) -> sql.Statement {
  add_official(@contest, @contest.chair_id)
}

pub type Withdrawals {}
Withdrawals is tables.Shared { name = "withdrawal" }

pub fn withdrawals() -> sql.Rows<Withdrawals> { Withdrawals.rows().read_only() }

pub fn Organizer.withdraw(self, speaker_ids: [Int]) -> sql.Statement {
  """
    insert into {Withdrawals.rows()} (contest_id, speaker_id)
    select {@contest.id}, speaker_id from unnest({speaker_ids}::bigint[]) as listed (speaker_id)
    """
}

pub fn Organizer.put_back(self, speaker_ids: [Int]) -> sql.Statement {
  """
    delete from {Withdrawals.rows()}
    where contest_id = {@contest.id} and speaker_id = any({speaker_ids})
    """
}

// The closed contests' placings, whose table has an older name.
pub type Placings {}
Placings is tables.Shared { name = "placement" }

pub fn placings() -> sql.Rows<Placings> { Placings.rows().read_only() }

pub fn Chair.placings(self) -> sql.Writable<Placings, sql.Everyone> {
  Placings.rows().restrict_to("contest_id = {@contest.id}")
}

// The speakers who have stood down in a season, and haven't taken that back.
pub type StandDowns {}
StandDowns is tables.Shared { name = "stand_down" }

pub fn stand_downs() -> sql.Rows<StandDowns> { StandDowns.rows().read_only() }

pub fn SpeakerOrSecretary.stand_down(self) -> sql.Statement {
  "insert into {StandDowns.rows()} (season_id, speaker_id) values ({@season.id}, {@speaker_id})"
}

pub fn SpeakerOrSecretary.take_back(self) -> sql.Statement {
  "delete from {StandDowns.rows()} where season_id = {@season.id} and speaker_id = {@speaker_id}"
}
