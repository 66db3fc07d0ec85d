// Starting the server on a database that an earlier version wrote.
import sql
import server/db { Schema }
import server/scenarios
import server/test_db
import /src/database
import /src/main
import ./helpers {
  People, admin_setting, all_steps, column, expect_timings, explanation_at, leader_id, refusal,
  secretary, settled, shown_steps, sign_in, table_rows, winners,
}

with scenarios

// Each earlier version had run this many migrations. Beside it is the first one that it lacked.
table Version                     | migration_count: Int {
  before_withdrawals              | 27  // index_ballot_by_judge
  before_tie_breaks               | 39  // add_tie_breaks
  before_standing_down            | 42  // create_stand_down
  before_timings_and_putting_back | 47  // no_judge_joins_after_a_ballot
}

const old_club: Sql = """
  insert into member (name) values
    ('Amina'), ('Brian'), ('Chebet'), ('Juma'), ('Kamau'), ('Lulu'), ('Wanjiru'), ('Otieno'),
    ('Zawadi'), ('Daudi');
  insert into season (name, best_of) values ('2027', 3)
  """

// Adds an open contest to the latest season, with the usual judges, chair and timer.
const old_contest: Sql = """
  with added as (
    insert into contest (season_id, title, held_on, min_seconds, max_seconds, chair_id, timer_id)
    select max(id), 'Past', '2027-01-05', 270, 450, 7, 8 from season returning id)
  insert into judge select id, generate_series(4, 6) from added
  """

// Starts today's server on that version's database, which has the test club and then these rows.
fn upgrade_from(version: Version, rows: [Sql], scene: fn()) {
  migrations = database.Migrations.steps[..version.migration_count]
  test_db.run(main.main, migrations, settings: [admin_setting], inserts: [old_club] + rows, scene)
}

test "an upgrade lists those already dropped from an open contest, and none for a closed one" {
  // Chebet was dropped from both contests after voting began. The first is open, the second closed.
  rows: Sql = """
    insert into speech select id, turn, turn, 300 from contest, generate_series(1, 2) as turn;
    insert into ballot values (1, 4, array[3, 2, 1]), (1, 5, array[3, 2, 1]), (1, 6, array[2, 1]);
    with placed as (insert into placement values (2, 2, 1, 1, 3), (2, 1, 2, 2, 3))
    update contest set is_closed = true where id = 2
    """
  upgrade_from(:before_withdrawals, [old_contest, old_contest, rows], () => {
    wanjiru = sign_in(7)
    expect wanjiru.close("/contests/1").status() == 204
    expect column(secretary().results("/contests/1"), "withdrawn", "speaker_id") == [3]
    expect secretary().results("/contests/2").json_at("withdrawn") == "[]"
    for contest in ["/contests/1", "/contests/2"] { expect winners(contest) == [2] }
  })
}

test "after an upgrade, an old season has no tie-breaks and no old tie is settled" {
  // Amina and Brian shared 1st in contest 2. Contest 1 is open, and they're level in that too.
  rows: Sql = """
    insert into speech select id, turn, turn, 300 from contest, unnest(array[1, 2, 3, 10]) as turn;
    insert into ballot values
      (1, 4, array[2, 1, 3, 10]), (1, 5, array[10, 1, 3, 2]), (1, 6, array[3, 2, 1, 10]);
    with placed as (
      insert into placement values (2, 1, 1, 2, 2), (2, 2, 1, 2, 2), (2, 3, 3, 3, 3), (2, 10, 4, 4, 3))
    update contest set is_closed = true where id = 2
    """
  upgrade_from(:before_tie_breaks, [old_contest, old_contest, rows], () => {
    expect shown_steps(1) == "[]"
    expect refusal(secretary().set_steps(all_steps)) == "409 voting_has_begun"
    wanjiru = sign_in(7)
    expect wanjiru.close("/contests/1").status() == 204
    for contest in ["/contests/1", "/contests/2"] {
      old_results = secretary().results(contest)
      expect settled(old_results) == ["1 Amina []", "1 Brian []", "3 Chebet []", "4 Daudi []"]
      expect explanation_at(old_results, 0)
        .ends_with("place. It's level with Brian on both counts, so 1st place is shared.")
    }
  })
}

test "after an upgrade nobody has stood down, and a speaker can in a season that's still open" {
  // Amina won the only contest of each season. The first season is closed, and the second is open.
  next_season: Sql = "insert into season (name, best_of) values ('2028', 3)"
  rows: Sql = """
    insert into speech select id, turn, turn, 300 from contest, generate_series(1, 2) as turn;
    with placed as (insert into placement select contest_id, speaker_id, turn, turn, 3 from speech)
    update contest set is_closed = true;
    update season set representative_id = 1 where id = 1
    """
  upgrade_from(:before_standing_down, [old_contest, next_season, old_contest, rows], () => {
    for id in [1, 2] {
      expect table_rows(id) == ["1 Amina 10 false", "2 Brian 8 false"]
    }

    expect refusal(secretary().ask(:stand_down, 1, season_id: 1)) == "409 season_closed"
    expect secretary().ask(:stand_down, 1, season_id: 2).status() == 204
    expect leader_id(1) == "1" and leader_id(2) == "2"
  })
}

test "after an upgrade, an old time is the first of a speaker's timings, and has no timer" {
  // Contest 1 is open, and Brian has no time in it. Contest 2 is closed.
  rows: Sql = """
    insert into speech values (1, 1, 1, 300), (1, 2, 2, null), (2, 1, 1, 320);
    with placed as (insert into placement values (2, 1, 1, 1, 3))
    update contest set is_closed = true where id = 2
    """
  upgrade_from(:before_timings_and_putting_back, [old_contest, old_contest, rows], () => {
    shown = secretary().get("/contests/1")
    expect_timings(shown, 0, [(300, none)])
    expect_timings(shown, 1, [])
    expect_timings(secretary().get("/contests/2"), 0, [(320, none)])

    otieno = sign_in(8)
    for seconds in [300, 310] {
      expect otieno.time("/contests/1", 1, seconds).status() == 204
    }

    expect_timings(secretary().get("/contests/1"), 0, [(300, none), (310, otieno.id)])
  })
}

test "a speaker who was dropped before an upgrade can be put back by the same rule" {
  // Juma voted, Chebet was dropped, Kamau voted, and Brian was dropped.
  rows: Sql = """
    insert into speech values (1, 1, 1);
    insert into ballot values (1, 4, array[3, 2, 1]), (1, 5, array[2, 1]);
    insert into withdrawal values (1, 2), (1, 3)
    """
  upgrade_from(:before_timings_and_putting_back, [old_contest, rows], () => {
    expect refusal(secretary().line_up("/contests/1", People {})) == "409 voting_has_begun"
    expect secretary().line_up("/contests/1", People { speaker_ids: [1, 2] }).status() == 204
  })
}
