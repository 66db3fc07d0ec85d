// Who is calling, and which rows they may reach. A statement takes each table from one of these
// functions, and those that allow a write ask for the caller who may make it.

import json { Json }
import keys
import sql { Row }
import server/auth
import server/http { SignedIn, Staff }
import server/tables

// ## Callers

// In order of rank, since the library knows a role by its number.
pub type Role = member | secretary

// The club's secretary is whoever holds ADMIN_TOKEN. They organize things, but aren't a member.
pub type Secretary = Staff<Text>

// A member or the secretary.
pub type Reader = SignedIn<Text>

data TokenOwner is Row { id: Int }

// The secretary's token is a setting. A member's is stored, as its hash.
pub fn sign_in(request: http.SignInRequest, admin_token: keys.Key) -> auth.SignIn<Text> {
  proof = auth.verify_key("ADMIN_TOKEN", request.bearer(), admin_token) catch e {
    return auth.key_unavailable(e)
  }

  if proof is not none {
    return auth.by_proof_lookup(proof, _ => :found("secretary", Int(Role.secretary)))
  }

  auth.by_hash(request.bearer(), hash => {
    owner = Members.whole().find_by_token<TokenOwner>("token_hash", hash) else return :unknown
    :found("{owner.id}", Int(Role.member))
  })
}

// ## Tables

pub type Members {}
Members is tables.Shared { name = "member" }

pub data Member is Json, Row { id: Int, name: Text }

pub fn members() -> sql.Rows<Member> { "select id, name from {Members.rows()}" }
pub fn members_for_secretary(_: Secretary) -> sql.Writable<Members, sql.Everyone> { Members.rows() }

pub type Seasons {}

Seasons is tables.Shared {
  name = "season"
  fixed = ["best_of"]
}

pub data Season is Json, Row { id: Int, name: Text, best_of: Size }

pub fn seasons() -> sql.Rows<Seasons> { Seasons.rows().read_only() }
pub fn seasons_for_secretary(_: Secretary) -> sql.Writable<Seasons, sql.Everyone> { Seasons.rows() }
