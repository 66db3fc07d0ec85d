// Cancelling a contest.
import server/scenarios
import ./helpers {
  People, add_contest, add_member, new_club, race, refusal, secretary, sign_in, stored_ballots,
  stored_contests, stranger, with_server,
}

with scenarios

test "the secretary cancels a contest, unless it's closed" {
  with_server(() => {
    (club, contest, closed) = (new_club(), add_contest(), add_contest())
    for path in [contest, closed] {
      club.vote(path, "ABC ABC ABC")
      club.time(path, "ABC")
    }

    expect club.chair.close(closed).status() == 204
    expect refusal(secretary().cancel(closed)) == "409 contest_closed"
    expect club.timer.cancel(contest).status() == 403
    expect secretary().cancel(contest).status() == 204
    expect secretary().get(contest).status() == 404
    expect stored_ballots().is_empty()
  })
}

test "a chair who is told of a forged ballot can cancel the contest, and no other member can" {
  with_server(() => {
    (club, contest, _) = (new_club(), add_contest(), add_contest(People { chair_id: 9 }))
    (juma, lulu) = (club.judges[0], club.judges[2])
    club.vote(contest, "ABC")
    club.time(contest, "ABC")
    forger = sign_in(lulu.id)
    expect forger.vote(contest, "BAC").status() == 204
    for person in [club.speakers[0], juma, club.timer, club.visitor] {
      expect person.cancel(contest).status() == 403
    }

    expect club.chair.cancel(contest).status() == 204
    expect secretary().get(contest).status() == 404
    for person in [club.chair, juma] { expect person.cancel(contest).status() == 404 }
    expect secretary().ask_for_token(juma.id).status() == 201
  })
}

test "a chair can't cancel once they've handed over, or closed the contest" {
  with_server(() => {
    (club, contest, closed) = (new_club(), add_contest(), add_contest())
    mumbi = add_member("Mumbi")
    expect club.chair.line_up(contest, People { chair_id: mumbi.id }).status() == 204
    expect club.chair.cancel(contest).status() == 403
    expect mumbi.cancel(contest).status() == 204

    club.vote(closed, "ABC ABC ABC")
    club.time(closed, "ABC")
    expect club.chair.close(closed).status() == 204
    expect refusal(club.chair.cancel(closed)) == "409 contest_closed"
    expect mumbi.cancel(closed).status() == 403
    expect stranger().cancel(contest).status() == 401
  })
}

test "a cancellation that's repeated under its key gets the first reply" {
  with_server(() => {
    club = new_club()
    for sender in [secretary(), club.chair] {
      (contest, keyed) = (add_contest(), sender.with_key("cancel-1"))
      for _ in 0..2 { expect keyed.cancel(contest).status() == 204 }
      expect sender.cancel(contest).status() == 404
    }
  })
}

test "a cancellation's key is looked at before whether its contest exists or is open" {
  with_server(() => {
    new_club().hold("ABC ABC ABC")
    keyed = secretary().with_key("cancel-1")
    expect keyed.cancel(add_contest()).status() == 204
    for contest in ["/contests/1", "/contests/99"] {
      expect refusal(keyed.cancel(contest)) == "409 key_reused"
    }
  })
}

test "of a chair's cancellation and a close or a new chair that race, only one is accepted" {
  is_closing = each(true, false)
  with_server(() => {
    (club, contest) = (new_club(), add_contest())
    club.vote(contest, "ABC ABC ABC")
    club.time(contest, "ABC")
    statuses = race(
      () => club.chair.cancel(contest),
      () => if is_closing {
        club.chair.close(contest)
      } else {
        secretary().line_up(contest, People { chair_id: 9 })
      },
    )

    expect statuses == [204, 404] or statuses == [if is_closing { 409 } else { 403 }, 204]
    expect secretary().get(contest).status() == if statuses[0] == 204 { 404 } else { 200 }
  })
}

type Vote = not_cast | honest | forged

// The club has another open contest, with the same people, which has to stay as it is.
test "however far an open contest has got, its current chair alone can cancel it, leaving nothing" (
  votes: [Vote; 3],
  are_timed: [Bool; 3],
  is_handed_over: Bool,
) {
  set_time_limit(5m)
  with_server(() => {
    club = new_club()
    club.time(add_contest(), "ABC")
    (without_it, contest) = (stored_contests(), add_contest())
    for at, judge in club.judges {
      if are_timed[at] { expect club.timer.time(contest, at + 1, 300).status() == 204 }
      voter = match votes[at] {
        :not_cast => continue
        :honest => copy judge
        :forged => sign_in(judge.id)
      }

      expect voter.vote(contest, "BAC").status() == 204
      expect voter.cancel(contest).status() == 403
    }

    (chair, other) = if is_handed_over {
      (club.visitor, club.chair)
    } else {
      (club.chair, club.visitor)
    }

    expect club.chair.line_up(contest, People { chair_id: chair.id }).status() == 204
    for person in [other, club.timer, club.speakers[0]] {
      expect person.cancel(contest).status() == 403
    }

    expect chair.cancel(contest).status() == 204
    expect stored_contests() == without_it
  })
}
