// The club's members, and the tokens that they sign in with.
import error
import json { Json }
import server/auth
import server/db { Page, Tx }
import server/http { Created }
import server/row
import server/verbs { Verbs }
import ./access { Member, Reader, Secretary, TokenAsker }
import ./ballot_box
import ./wire { Added, Name, Paging }

pub fn add_routes(edit router: http.Router<access.Caller>) {
  router.read("GET /members", list_members)
  router.change("POST /members", add_member)

  // A token is never stored, so a retry can't be sent the same one. It gets a new one.
  router.change("POST /members/:id/token", replace_token, key: :ignored)
  router.change("DELETE /members/:id/token", revoke_token)
}

fn list_members(_: Reader, paging: Paging) -> Page<Member> {
  db.page<Member>(access.members(), "id", paging.page())
}

data NewMember is Json { name: Name }

fn add_member(secretary: Secretary, edit tx: Tx, new: NewMember) -> Created<Added> {
  members = access.members_for_secretary(secretary)
  added = tx.execute_one<Added>("insert into {members} (name) values ({new.name}) returning *")
  Created(row.required(added))
}

// The member's last token stops working. With a judge's token the secretary could recast their
// ballot, and so work out another judge's from the results.
fn replace_token(asker: TokenAsker, edit tx: Tx) -> http.Response {
  if asker.is_secretary and ballot_box.has_ballot_from(edit tx, asker.member_id) {
    fail error.conflict("That member has a ballot in an open contest.", code: "ballot_cast")
  }

  token = auth.new_token()
  tx.must_change(asker.save(token.hash))
  http.json_with_token(201, "token", token)
}

// For someone who has left. Their results stay.
fn revoke_token(secretary: Secretary, edit tx: Tx, id: Int) {
  members = access.members_for_secretary(secretary)
  tx.must_change("update {members} set token_hash = null where id = {id}")
}
