// Speakers who can't represent the club.
import server/scenarios { kill, start }
import ./helpers {
  Club, Person, Seat, Wish, add_contest, add_member, add_past_contests, at_once, ballot_by,
  broken_rule, column, contest_body, expect_broken_rules, interrupt_season_change, leader_id,
  new_club, race_all, refusal, secretary, stranger, table_rows, unanimous, with_server,
}

with scenarios

fn Person.stands_down(self) { expect @ask(:stand_down, @id).status() == 204 }
fn Person.takes_back(self) { expect @ask(:take_back, @id).status() == 204 }

// Its season 1 has a closed contest for each of these ballots, on which the judges agreed.
fn club_after(contests: [Str], best_of: Int = 3) -> Club {
  club = new_club(best_of)
  for ballot in contests { club.hold(unanimous(ballot)) }
  club
}

test "a leader who stands down keeps their row and results, and the next speaker is named" {
  with_server(() => {
    amina = club_after(["ABC"]).speakers[0]
    results = secretary().results("/contests/1").body
    expect table_rows() == ["1 Amina 10 false", "2 Brian 8 false", "3 Chebet 6 false"]
    expect leader_id() == "1"

    for _ in 0..2 { amina.stands_down() }
    expect table_rows() == ["1 Amina 10 true", "2 Brian 8 false", "3 Chebet 6 false"]
    expect leader_id() == "2"
    expect secretary().results("/contests/1").body == results
    expect secretary().close_season().int_at("representative_id") == 2
  })
}

test "the secretary stands down a member who has left, and a speaker who takes it back leads again" {
  with_server(() => {
    amina = club_after(["ABC"]).speakers[0]
    amina.stands_down()
    expect secretary().end_token(2).status() == 204
    expect secretary().ask(:stand_down, 2).status() == 204
    expect leader_id() == "3"

    for _ in 0..2 { amina.takes_back() }
    expect leader_id() == "1"
    expect table_rows() == ["1 Amina 10 false", "2 Brian 8 true", "3 Chebet 6 false"]
    expect secretary().close_season().int_at("representative_id") == 1
  })
}

test "a speaker who stands down goes on earning points, while those who are level settle it" {
  with_server(() => {
    club = club_after(["ABC", "ACB"])
    expect table_rows() == ["1 Amina 20 false", "2 Brian 14 false", "2 Chebet 14 false"]
    club.speakers[0].stands_down()
    expect leader_id() == "null"
    expect refusal(secretary().close_season()) == "409 no_leader"

    club.hold("ACB ACB ACB")
    expect table_rows() == ["1 Amina 30 true", "2 Chebet 22 false", "3 Brian 20 false"]
    expect secretary().close_season().int_at("representative_id") == 3
  })
}

test "when the leader stands down, the countback decides among the rest" {
  with_server(() => {
    club_after(["ABC", "ACB", "ABC"], best_of: 1).speakers[0].stands_down()
    expect table_rows() == ["1 Amina 10 true", "2 Brian 8 false", "3 Chebet 8 false"]
    expect leader_id() == "2"
  })
}

test "if one of two who are level stands down the other leads, and if everyone does nobody leads" {
  with_server(() => {
    club = club_after(["ABC", "BAC"])
    expect leader_id() == "null"
    club.speakers[1].stands_down()
    expect table_rows() == ["1 Amina 18 false", "1 Brian 18 true", "3 Chebet 12 false"]
    expect leader_id() == "1"

    for at in [0, 2] { club.speakers[at].stands_down() }
    expect leader_id() == "null"
    expect refusal(secretary().close_season()) == "409 no_leader"
  })
}

test "standing down applies to one season, and outlasts a restart" {
  with_server(() => {
    club = club_after(["ABC"])
    expect secretary().add_season("2028", "[]").int_at("id") == 2
    club.hold("ABC ABC ABC", season_id: 2)
    club.speakers[0].stands_down()
    expect club.speakers[0].ask(:take_back, 1, season_id: 2).status() == 204
    expect leader_id(1) == "2" and leader_id(2) == "1"
    expect table_rows(2) == ["1 Amina 10 false", "2 Brian 8 false", "3 Chebet 6 false"]

    tables = [1, 2].map(id => secretary().season_table(id).body)
    kill()
    start([])
    expect [1, 2].map(id => secretary().season_table(id).body) == tables

    for wish in Wish.all {
      expect secretary().ask(wish, 1, season_id: 2).status() == 204
    }

    expect [1, 2].map(id => secretary().season_table(id).body) == tables
  })
}

test "a full season takes a run-off only while standing down leaves it with no leader" {
  with_server(() => {
    club = club_after(["ABC", "ACB"])
    add_past_contests(198)
    expect refusal(secretary().post("/contests", contest_body())) == "409 season_full"
    club.speakers[0].stands_down()
    club.speakers[1].stands_down()
    expect refusal(secretary().post("/contests", contest_body())) == "409 season_full"

    club.speakers[1].takes_back()
    club.hold("ACB ACB ACB")
    expect refusal(secretary().post("/contests", contest_body())) == "409 season_full"
    expect secretary().close_season().int_at("representative_id") == 3
  })
}

test "only that member or the secretary stands them down, and only if they're in the table" {
  with_server(() => {
    club = club_after(["ABC"])
    (amina, others) = (club.speakers[0], [club.speakers[1], club.chair])
    for other in others { expect other.ask(:stand_down, amina.id).status() == 403 }

    expect table_rows() == ["1 Amina 10 false", "2 Brian 8 false", "3 Chebet 6 false"]
    amina.stands_down()
    for other in others { expect other.ask(:take_back, amina.id).status() == 403 }

    expect table_rows() == ["1 Amina 10 true", "2 Brian 8 false", "3 Chebet 6 false"]

    daudi = add_member("Daudi")
    contest = add_contest(club.lineup("ABCD"))
    club.vote(contest, "DABC DABC DABC")
    club.time(contest, "ABC")
    club.time(contest, "D", seconds: 451)
    expect club.chair.close(contest).status() == 204
    expect club.visitor.results(contest).int_at("disqualified.size") == 1
    expect secretary().add_season("2028", "[]").int_at("id") == 2
    for wish in Wish.all {
      expect stranger().ask(wish, amina.id).status() == 401
      expect secretary().ask(wish, amina.id, season_id: 3).status() == 404
      expect amina.ask(wish, amina.id, season_id: 3).status() == 404
      expect secretary().ask(wish, 99).status() == 404
      expect amina.ask(wish, 99).status() == 403
      expect refusal(daudi.ask(wish, daudi.id)) == "409 not_in_table"
      expect refusal(amina.ask(wish, amina.id, season_id: 2)) == "409 not_in_table"
    }
  })
}

test "a closed season's table doesn't change by standing down, though a repeat is accepted" {
  with_server(() => {
    club = club_after(["ABC"])
    (amina, brian, chebet) = (club.speakers[0], club.speakers[1], club.speakers[2])
    brian.stands_down()
    expect secretary().close_season().int_at("representative_id") == amina.id
    closed = secretary().season_table().body

    expect refusal(amina.ask(:stand_down, amina.id)) == "409 season_closed"
    expect refusal(secretary().ask(:stand_down, chebet.id)) == "409 season_closed"
    expect refusal(brian.ask(:take_back, brian.id)) == "409 season_closed"
    expect refusal(secretary().ask(:stand_down, club.visitor.id)) == "409 not_in_table"
    brian.stands_down()
    amina.takes_back()
    expect secretary().season_table().body == closed
  })
}

// Amina leads unless she has stood down, and then Brian does.
fn club_before(wish: Wish) -> Club {
  club = club_after(["ABC"])
  if wish is :take_back { club.speakers[0].stands_down() }
  club
}

test "a wish to stand down or take it back that races the close is either followed or refused" {
  wish = each(Wish.all)
  with_server(() => {
    amina = club_before(wish).speakers[0]
    (asked, closed) = at_once(() => amina.ask(wish, amina.id), () => secretary().close_season())

    expect asked.status() == 204 or refusal(asked) == "409 season_closed"
    has_stood_down = (wish is :stand_down) == (asked.status() == 204)
    expect table_rows()[0] == "1 Amina 10 {has_stood_down}"
    expect closed.int_at("representative_id") == if has_stood_down { 2 } else { 1 }
  })
}

test "a close follows a speaker who stands down or takes it back between its check and its saving" {
  wish = each(Wish.all)
  with_server(() => {
    amina = club_before(wish).speakers[0]
    closed = interrupt_season_change(
      () => secretary().close_season(),
      () => { expect amina.ask(wish, amina.id).status() == 204 },
    )
    expect closed.int_at("representative_id") == if wish is :stand_down { 2 } else { 1 }
  })
}

test "speakers and the secretary who stand down at the same time are all accepted" {
  with_server(() => {
    club = club_after(["ABC"])
    statuses = race_all(3, at => match at {
      0 => club.speakers[0].ask(:stand_down, 1)
      1 => club.speakers[1].ask(:stand_down, 2)
      else => secretary().ask(:stand_down, 1)
    })

    expect statuses == [204, 204, 204]
    expect table_rows() == ["1 Amina 10 true", "2 Brian 8 true", "3 Chebet 6 false"]
  })
}

type SeasonStep = holds_contest(marks: [u8; 3]) | asks(Seat, Wish, is_by_secretary: Bool) | closes

type SeasonSteps = List<SeasonStep> where it.size <= 8

// The table without its `stood_down` and its leader.
fn earnings() -> Text {
  secretary().season_table().json_at("standings").replace(`"stood_down":true`, `"stood_down":false`)
}

// Each season starts with one contest, and ends with a try at closing it.
test "whoever stands down, nobody's earnings change, and only the best of the rest is named" (
  steps: SeasonSteps,
) {
  set_time_limit(5m)
  with_server(() => {
    club = club_after(["ABC"], best_of: 2)
    var stood_down = Set<Int>(), closed_table: Text? = none
    for step in steps + [SeasonStep.closes] {
      match step {
        :holds_contest(marks) => if closed_table is none { club.hold(unanimous(ballot_by(marks))) }
        :asks(seat, wish, is_by_secretary) => {
          (speaker, earned) = (club.speakers[seat], earnings())
          sender = if is_by_secretary { secretary() } else { speaker }
          reply = sender.ask(wish, speaker.id)
          if closed_table is not none and stood_down.has(speaker.id) != (wish is :stand_down) {
            expect refusal(reply) == "409 season_closed"
          } else {
            expect reply.status() == 204
            stood_down.retain(id => id != speaker.id)
            if wish is :stand_down { stood_down.add(speaker.id) }
          }

          expect earnings() == earned
        }
        :closes => if closed_table is none {
          (leader, reply) = (leader_id(), secretary().close_season())
          if leader == "null" {
            expect refusal(reply) == "409 no_leader"
          } else {
            expect reply.json_at("representative_id") == leader
            closed_table = secretary().season_table().body
          }
        }
      }

      table = secretary().season_table()
      if closed_table is some(body) { expect table.body == body }
      (ids, ranks) = (column(table, "standings", "speaker_id"), column(table, "standings", "rank"))
      for at, id in ids {
        expect table.json_at("standings.{at}.stood_down") == "{stood_down.has(id)}"
        rivals = [0, 1, 2].filter(other => other != at and not stood_down.has(ids[other]))
        expect (table.json_at("leader_id") == "{id}")
          == (not stood_down.has(id) and rivals.all(other => ranks[at] < ranks[other]))
      }
    }
  })
}

test "the database won't name a speaker who has stood down, or change who has once it's closed" {
  with_server(() => {
    club_after(["ABC"]).speakers[0].stands_down()
    expect broken_rule(["update season set representative_id = 1"])
      == "representative_has_not_stood_down"

    expect secretary().close_season().int_at("representative_id") == 2
    expect_broken_rules([
      ("insert into stand_down values (1, 3)", "closed_season_gains_no_stand_down"),
      ("delete from stand_down", "closed_season_loses_no_stand_down"),
      ("update stand_down set speaker_id = 3", "stand_down_is_never_edited"),
    ])
  })
}
