// Keeping those who have officiated in a contest from speaking in it.
import server/scenarios
import ./helpers {
  MemberWrite, People, Person, add_contest, add_member, column, expect_broken_rules, new_club, race,
  refusal, secretary, with_server,
}

with scenarios

test "a timer who has recorded a time can't become a speaker, even once it's corrected" {
  with_server(() => {
    (club, contest, other) = (new_club(), add_contest(), add_contest())
    mumbi = add_member("Mumbi")
    club.time(contest, "A", seconds: 451)
    expect secretary().line_up(contest, People { timer_id: mumbi.id }).status() == 204
    expect mumbi.time(contest, 1, 400).status() == 204

    otieno_speaks = People { timer_id: mumbi.id, speaker_ids: [1, 2, 3, club.timer.id] }
    shown = secretary().get(contest).body
    expect refusal(club.chair.line_up(contest, otieno_speaks)) == "409 has_officiated"
    expect refusal(secretary().line_up(contest, otieno_speaks)) == "409 has_officiated"
    expect secretary().get(contest).body == shown
    expect club.chair.line_up(other, otieno_speaks).status() == 204
  })
}

test "a chair who has changed the line-up can't become a speaker, even by that very change" {
  with_server(() => {
    (club, contest, other) = (new_club(), add_contest(), add_contest())
    mumbi = add_member("Mumbi")
    wanjiru_speaks = People { chair_id: mumbi.id, speaker_ids: [1, 2, 3, club.chair.id] }
    expect refusal(club.chair.line_up(contest, wanjiru_speaks)) == "409 has_officiated"
    expect secretary().line_up(contest, wanjiru_speaks).status() == 204

    expect club.chair.line_up(other, People { chair_id: mumbi.id }).status() == 204
    expect refusal(mumbi.line_up(other, wanjiru_speaks)) == "409 has_officiated"
  })
}

test "any change of the chair's counts, even to the speaking order, but judges have no order" {
  with_server(() => {
    club = new_club()
    wanjiru_speaks = People { chair_id: 9, speaker_ids: [1, 2, 3, club.chair.id] }
    for (people, expected) in [
      (People { timer_id: 9 }, 409),
      (People { judge_ids: [4, 5, 9] }, 409),
      (People { speaker_ids: [3, 2, 1] }, 409),
      (People { judge_ids: [6, 5, 4] }, 204),
      (People {}, 204),
    ] {
      contest = add_contest()
      expect club.chair.line_up(contest, people).status() == 204
      expect secretary().line_up(contest, wanjiru_speaks).status() == expected
    }
  })
}

test "a line-up's other refusals come before the one for an official who speaks" {
  with_server(() => {
    (club, contest) = (new_club(), add_contest())
    club.time(contest, "A")
    otieno_speaks = People { timer_id: 9, speaker_ids: [1, 8] }
    for (people, expected) in [
      (People { speaker_ids: [1, 8] }, "400 two_duties"),
      (People { timer_id: 99, speaker_ids: [1, 8] }, "400 unknown_member"),
      (People { timer_id: 9, speaker_ids: [8] }, "409 speaker_has_spoken"),
      (otieno_speaks, "409 has_officiated"),
    ] {
      expect refusal(club.chair.line_up(contest, people)) == expected
    }

    club.vote(contest, "ABC")
    expect refusal(club.chair.line_up(contest, otieno_speaks)) == "409 voting_has_begun"
  })
}

test "the database won't give an official a speech, or forget that they were one" {
  with_server(() => {
    (club, contest) = (new_club(), add_contest())
    club.time(contest, "A")
    expect_broken_rules([
      ("insert into speech values (1, 8, 4)", "official_has_no_speech"),
      ("update speech set speaker_id = 8 where speaker_id = 3", "official_has_no_speech"),
      ("insert into official values (1, 2)", "official_has_no_speech"),
      ("update official set member_id = 9", "official_is_never_edited"),
      ("delete from official", "official_stays_unless_cancelled"),
    ])

    expect secretary().cancel(contest).status() == 204
  })
}

// The chair, the timer, a speaker, a judge and a member with no duty, in that order.
type Post = Int where 0 <= it <= 4

fn people_in(posts: [Person]) -> People {
  People {
    chair_id: posts[0].id,
    timer_id: posts[1].id,
    speaker_ids: [1, posts[2].id],
    judge_ids: [5, 6, posts[3].id],
  }
}

// To swap a post with itself is to send the line-up as it stands, which doesn't change it.
type DutyStep = swaps(Post, Post, is_by_secretary: Bool) | times_a_speaker | times_a_stranger

type DutySteps = List<DutyStep> where it.size <= 10

// It ends with the secretary trying each of the other four as the speaker.
test "a member may speak exactly if they've neither recorded a time nor changed the line-up" (
  steps: DutySteps,
) {
  set_time_limit(5m)
  with_server(() => {
    club = new_club()
    var posts: List<Person> = [
      club.chair,
      club.timer,
      club.speakers[1],
      club.judges[0],
      club.visitor,
    ]
    contest = add_contest(people_in(posts))
    var have_acted = Set<Int>()
    for step in steps + [0, 1, 3, 4].map(post => DutyStep.swaps(2, post, true)) {
      match step {
        :swaps(first, second, is_by_secretary) => {
          var swapped = copy posts, would_have_acted = copy have_acted
          swapped.swap(first, second)
          if first != second and not is_by_secretary { would_have_acted.add(posts[0].id) }
          sender = if is_by_secretary { secretary() } else { posts[0] }
          reply = sender.line_up(contest, people_in(swapped))
          if would_have_acted.has(swapped[2].id) {
            expect refusal(reply) == "409 has_officiated"
          } else {
            expect reply.status() == 204
            posts = swapped
            have_acted = would_have_acted
          }
        }
        :times_a_speaker => {
          expect posts[1].time(contest, 1, 451).status() == 204
          have_acted.add(posts[1].id)
        }
        :times_a_stranger => expect posts[1].time(contest, 99, 451).status() == 404
      }

      speakers = column(secretary().get(contest), "speakers", "id")
      expect speakers == people_in(posts).speaker_ids
      expect not speakers.any(id => have_acted.has(id))
    }
  })
}

test "of an official's first act and a line-up that has them speak that race, only one is accepted" {
  write = each(MemberWrite.time, MemberWrite.line_up)
  with_server(() => {
    (club, contest) = (new_club(), add_contest())
    (official, mumbi) = (club.whose(write), add_member("Mumbi"))
    people = People { chair_id: mumbi.id, timer_id: 9, speaker_ids: [1, 2, 3, official.id] }
    statuses =
      race(() => official.perform(write, contest), () => secretary().line_up(contest, people))

    expect statuses == [204, 409] or statuses == [403, 204]
  })
}
