// Seasons, which group the contests.
import error
import json { Json }
import server/db { Page, Tx }
import server/http { Created }
import server/verbs { Verbs }
import ./access { Reader, Season, Secretary }
import ./wire { Added, Name, Paging }

pub fn add_routes(edit router: http.Router<Text>) {
  router.read("GET /seasons", list_seasons)
  router.change("POST /seasons", add_season)
}

pub const max_contests = 200

// How many of each speaker's contests count.
pub type BestOf = Int where 1 <= it <= max_contests

fn list_seasons(_: Reader, paging: Paging) -> Page<Season> {
  db.page<Season>(access.seasons(), "id", paging.page())
}

data NewSeason is Json { name: Name, best_of: BestOf = 3 }

fn add_season(secretary: Secretary, edit tx: Tx, new: NewSeason) -> Created<Added> {
  added = tx.execute_one<Added>("""
    insert into {access.seasons_for_secretary(secretary)} (name, best_of)
    values ({new.name}, {new.best_of}) on conflict (name) do nothing returning *
    """)
  Created(added else fail error.conflict("A season has that name already.", code: "name_taken"))
}
