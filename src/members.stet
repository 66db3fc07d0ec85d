// The club's members.
import json { Json }
import sql { Row }
import unicode
import server/db { Tx }
import server/http { Created }
import server/row
import server/verbs { Verbs }
import ./access { Secretary }

pub fn add_routes(edit router: http.Router<Text>) { router.change("POST /members", add_member) }

type Name = Text
  where it.char_count() <= 200 and not unicode.trim(it).is_empty(), "must have 1 to 200 characters"

data NewMember is Json { name: Name }
data Added is Json, Row { id: Int }

fn add_member(secretary: Secretary, edit tx: Tx, new: NewMember) -> Created<Added> {
  Created(
    row.required(
      tx.execute_one<Added>(
        "insert into {access.members_for_secretary(secretary)} (name) values ({new.name}) returning *"
      )
    )
  )
}
