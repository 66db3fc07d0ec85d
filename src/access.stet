// Who is calling, and which rows they may reach. A statement takes each table from one of these
// functions, and those that allow a write ask for the caller who may make it.

import keys
import sql
import server/auth
import server/http { Staff }
import server/tables

// ## Callers

// In order of rank, since the library knows a role by its number.
pub type Role = member | secretary

// The club's secretary is whoever holds ADMIN_TOKEN. They organize things, but aren't a member.
pub type Secretary = Staff<Text>

pub fn sign_in(request: http.SignInRequest, admin_token: keys.Key) -> auth.SignIn<Text> {
  proof = auth.verify_key("ADMIN_TOKEN", request.bearer(), admin_token) catch e {
    return auth.key_unavailable(e)
  }

  auth.by_proof_lookup(proof, _ => :found("secretary", Int(Role.secretary)))
}

// ## Tables

pub type Members {}
Members is tables.Shared { name = "member" }

pub fn members_for_secretary(_: Secretary) -> sql.Writable<Members, sql.Everyone> { Members.rows() }
