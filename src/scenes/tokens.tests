// The tokens that members sign in with: who may make one, and what an ended one can still do.
import tasks
import server/scenarios { wait }
import ./helpers {
  MemberWrite, Person, add_contest, add_member, at_once, named, new_club, race, refusal, secretary,
  sign_in, stored_ballots, stored_contests, stranger, with_server,
}

with scenarios

// ## Signing in

fn Person.is_signed_in(self) -> Bool {
  status = @get("/members").status()
  expect status == 200 or status == 401
  status == 200
}

test "a member signs in with their latest token, until it's revoked" {
  with_server(() => {
    amina = add_member("Amina")
    expect amina.get("/members").json_at("items") == `[{"id":1,"name":"Amina"}]`
    expect stranger().get("/members").status() == 401
    expect amina.post("/members", named("Brian")).status() == 403
    expect amina.ask_for_token(2).status() == 403
    expect amina.end_token(1).status() == 403
    expect secretary().ask_for_token(2).status() == 404

    renewed = sign_in(amina.id)
    expect amina.get("/members").status() == 401
    expect renewed.get("/members").status() == 200
    expect secretary().end_token(1).status() == 204
    expect renewed.get("/members").status() == 401
  })
}

test "a member replaces their own token at any time, and nobody else's" {
  with_server(() => {
    (club, contest) = (new_club(), add_contest())
    first = club.judges[0]
    second = first.with_new_token(first.ask_for_token(first.id))
    expect not first.is_signed_in()
    expect second.vote(contest, "ABC").status() == 204

    third = second.with_new_token(second.ask_for_token(second.id))
    expect not second.is_signed_in()
    expect third.vote(contest, "CBA").status() == 204
    expect stored_ballots() == [["4", `{3,2,1}`]]

    for id in [5, 99] { expect third.ask_for_token(id).status() == 403 }

    expect club.judges[1].is_signed_in()
  })
}

// Otherwise whoever had seen the old token could get one that outlives it.
test "of two requests to replace a token by that same token, only one is accepted" {
  slowness = each(500ms, 0s)
  with_server(() => {
    juma = add_member("Juma")
    (first, second) = at_once(
      () => juma.slowly(slowness).post("/members/1/token", `{}`),
      () => {
        wait(slowness / 2)
        juma.ask_for_token(juma.id)
      },
    )

    replies = [first, second]
    expect replies.map(reply => reply.status()).sorted() == [201, 401]
    for given in replies.filter(reply => reply.status() == 201) {
      expect juma.with_new_token(given).is_signed_in()
    }
  })
}

// ## Ending a token

test "a ballot that's on its way when its token is replaced doesn't replace the judge's own" {
  with_server(() => {
    (club, contest) = (new_club(), add_contest())
    thief = club.judges[0].slowly(1s)
    statuses = tasks.map_index(2, at => {
      if at == 0 { return thief.vote(contest, "CBA").status() }
      wait(200ms)
      juma = sign_in(4)
      juma.vote(contest, "ABC").status()
    })

    expect stored_ballots() == [["4", `{1,2,3}`]]
    expect statuses == [401, 204]
  })
}

type Ending = replaced_by_secretary | replaced_by_member | revoked

// The write either races the token's end, or is still arriving then.
test "once the secretary or a member is told that a token has ended, it changes nothing" {
  set_time_limit(10m)
  (write, slowness, ending) = (each(MemberWrite.all), each(500ms, 0s), each(Ending.all))

  // The secretary can only replace a judge's token before they vote, which has its own tests.
  if write is :vote and ending is :replaced_by_secretary { return }
  with_server(() => {
    (club, contest) = (new_club(), add_contest())
    club.vote(contest, "ABC ABC ABC")
    club.time(contest, "ABC")
    if write is :stand_down | :take_back { club.hold("ABC ABC ABC") }
    if write is :take_back { expect club.speakers[0].ask(:stand_down, 1).status() == 204 }
    (person, at_first) = (club.whose(write).slowly(slowness), stored_contests())
    (status, once_ended) = at_once(
      () => person.perform(write, contest).status(),
      () => {
        wait(slowness / 2)
        ended = match ending {
          :replaced_by_secretary => secretary().ask_for_token(person.id)
          :replaced_by_member => club.whose(write).ask_for_token(person.id)
          :revoked => secretary().end_token(person.id)
        }

        expect ended.status() == if ending is :revoked { 204 } else { 201 }
        stored_contests()
      },
    )

    expect stored_contests() == once_ended
    expect status == if once_ended == at_first { 401 } else { 204 }
  })
}

// ## Keeping a ballot from the secretary

test "the secretary can end the token of a judge who has voted, but can't make them another" {
  with_server(() => {
    (club, contest) = (new_club(), add_contest())
    (juma, kamau, lulu) = (club.judges[0], club.judges[1], club.judges[2])
    expect juma.vote(contest, "ABC").status() == 204
    expect refusal(secretary().ask_for_token(juma.id)) == "409 ballot_cast"
    expect juma.is_signed_in()
    kamau_again = sign_in(kamau.id)

    expect secretary().end_token(juma.id).status() == 204
    expect not juma.is_signed_in()
    expect refusal(secretary().ask_for_token(juma.id)) == "409 ballot_cast"
    expect secretary().get(contest).json_at("judges.0.has_voted") == "true"

    for judge in [kamau_again, lulu] { expect judge.vote(contest, "ABC").status() == 204 }
    club.time(contest, "ABC")
    expect club.chair.close(contest).status() == 204
    expect secretary().results(contest).int_at("ballots") == 3
    expect secretary().ask_for_token(juma.id).status() == 201
  })
}

test "the secretary can't make a judge's token until each contest that they've voted in is over" {
  with_server(() => {
    (club, contest, other) = (new_club(), add_contest(), add_contest())
    club.vote(contest, "ABC ABC ABC")
    club.time(contest, "ABC")
    club.vote(other, "ABC")
    club.time(other, "ABC")
    expect club.chair.close(contest).status() == 204
    expect refusal(secretary().ask_for_token(4)) == "409 ballot_cast"
    expect secretary().cancel(other).status() == 204
    expect secretary().ask_for_token(4).status() == 201
  })
}

// One of two open contests.
type Which = Int where 0 <= it <= 1

// The secretary keeps each token that they get, and may also hand it to the judge.
type TokenStep =
  | judge_replaces_token_and_votes(Which)
  | secretary_asks(is_handed_over: Bool)
  | secretary_asks_as_judge
  | secretary_ends_token
  | secretary_votes(Which)
  | secretary_cancels(Which)

type TokenSteps = List<TokenStep> where it.size <= 10

test "once a judge has replaced their token and voted, nobody else can replace that ballot" (
  steps: TokenSteps,
) {
  set_time_limit(5m)
  with_server(() => {
    club = new_club()
    var paths = [add_contest(), add_contest()]
    var juma = club.judges[0], impostor = club.judges[0]
    var has_ballot = [false, false], is_jumas = [false, false]
    for step in steps {
      match step {
        :judge_replaces_token_and_votes(at) => if juma.is_signed_in() {
          juma = juma.with_new_token(juma.ask_for_token(juma.id))
          expect juma.vote(paths[at], "ABC").status() == 204
          has_ballot[at] = true
          is_jumas[at] = true
        }
        :secretary_asks(is_handed_over) => {
          given = secretary().ask_for_token(juma.id)
          expect given.status() == if has_ballot.has(true) { 409 } else { 201 }
          if given.status() == 201 {
            impostor = impostor.with_new_token(given)
            if is_handed_over { juma = impostor }
          }
        }
        :secretary_asks_as_judge => if impostor.is_signed_in() {
          impostor = impostor.with_new_token(impostor.ask_for_token(impostor.id))
        } else {
          expect impostor.ask_for_token(impostor.id).status() == 401
        }
        :secretary_ends_token => expect secretary().end_token(4).status() == 204
        :secretary_votes(at) => if impostor.vote(paths[at], "CBA").status() == 204 {
          expect not is_jumas[at]
          has_ballot[at] = true
        }
        :secretary_cancels(at) => {
          expect secretary().cancel(paths[at]).status() == 204
          paths[at] = add_contest()
          has_ballot[at] = false
          is_jumas[at] = false
        }
      }

      expect stored_ballots().count(row => row == ["4", `{1,2,3}`]) == is_jumas.count(own => own)
    }
  })
}

test "of a judge's ballot and the secretary's new token for them that race, only one is accepted" {
  with_server(() => {
    (club, contest) = (new_club(), add_contest())
    statuses = race(() => club.judges[0].vote(contest, "ABC"), () => secretary().ask_for_token(4))

    expect statuses == [204, 409] or statuses == [401, 201]
    expect stored_ballots().size == Int(statuses[0] == 204)
  })
}
