// Who is calling, and which rows they may reach. A statement takes each table from one of these
// functions, and those that allow a write ask for the caller who may make it.

import json { Json }
import keys
import sql { Row }
import time { Date }
import server/auth
import server/http { SignedIn, Staff }
import server/tables
import ./ballots { TimeLimits }

// ## Callers

// In order of rank, since the library knows a role by its number.
pub type Role = member | secretary

// The club's secretary is whoever holds ADMIN_TOKEN. They organize things, but aren't a member.
pub type Secretary = Staff<Text>

// A member or the secretary.
pub type Reader = SignedIn<Text>

data TokenOwner is Row { id: Int }

// The secretary's token is a setting. A member's is stored, as its hash.
pub fn sign_in(request: http.SignInRequest, admin_token: keys.Key) -> auth.SignIn<Text> {
  proof = auth.verify_key("ADMIN_TOKEN", request.bearer(), admin_token) catch e {
    return auth.key_unavailable(e)
  }

  if proof is not none {
    return auth.by_proof_lookup(proof, _ => :found("secretary", Int(Role.secretary)))
  }

  auth.by_hash(request.bearer(), hash => {
    owner = Members.whole().find_by_token<TokenOwner>("token_hash", hash) else return :unknown
    :found("{owner.id}", Int(Role.member))
  })
}

// Someone who may change the line-up of a contest.
pub check Organizer { pub readonly contest: Contest }

pub fn organizer_of(_: Secretary, take contest: Contest) -> Organizer { Organizer { contest } }

// ## Tables

pub type Members {}
Members is tables.Shared { name = "member" }

pub data Member is Json, Row { id: Int, name: Text }

pub fn members() -> sql.Rows<Member> { "select id, name from {Members.rows()}" }
pub fn members_for_secretary(_: Secretary) -> sql.Writable<Members, sql.Everyone> { Members.rows() }

pub type Seasons {}

Seasons is tables.Shared {
  name = "season"
  fixed = ["best_of"]
}

pub data Season is Json, Row { id: Int, name: Text, best_of: Size }

pub fn seasons() -> sql.Rows<Seasons> { Seasons.rows().read_only() }
pub fn seasons_for_secretary(_: Secretary) -> sql.Writable<Seasons, sql.Everyone> { Seasons.rows() }

pub type Contests {}

Contests is tables.Shared {
  name = "contest"
  fixed = ["season_id", "min_seconds", "max_seconds"]
}

pub data Contest is Json, Row {
  id: Int,
  season_id: Int,
  title: Text,
  held_on: Date,
  limits: TimeLimits,
  chair_id: Int,
  timer_id: Int,
  is_closed: Bool,
}

pub fn contests() -> sql.Rows<Contests> { Contests.rows().read_only() }

pub fn contests_for_secretary(_: Secretary) -> sql.Writable<Contests, sql.Everyone> {
  Contests.rows()
}

pub type Judges {}
Judges is tables.Shared { name = "judge" }

pub fn judges() -> sql.Rows<Judges> { Judges.rows().read_only() }

pub fn Organizer.judges(self) -> sql.Writable<Judges, sql.Everyone> {
  Judges.rows().restrict_to("contest_id = {@contest.id}")
}

pub type Speeches {}
Speeches is tables.Shared { name = "speech" }

pub fn speeches() -> sql.Rows<Speeches> { Speeches.rows().read_only() }

pub fn Organizer.speeches(self) -> sql.Writable<Speeches, sql.Everyone> {
  Speeches.rows().restrict_to("contest_id = {@contest.id}")
}
