// Starting the server on a database that an earlier version wrote.
import sql
import server/db { Schema }
import server/scenarios
import server/test_db
import /src/database
import /src/main
import ./helpers {
  People, admin_setting, all_steps, column, expect_timings, explanation_at, leader_id, refusal,
  secretary, settled, shown_steps, sign_in, table_rows, winners,
}

with scenarios

// Chebet was dropped from both contests after voting began. The first is open, the second closed.
const rows_before_withdrawals: Sql = """
  insert into member (name) values
    ('Amina'), ('Brian'), ('Chebet'), ('Juma'), ('Kamau'), ('Lulu'), ('Wanjiru'), ('Otieno');
  insert into season (name, best_of) values ('2027', 3);
  with added as (
    insert into contest (season_id, title, held_on, min_seconds, max_seconds, chair_id, timer_id)
    select 1, 'Past', '2027-01-05', 270, 450, 7, 8 from generate_series(1, 2) returning id)
  insert into judge select id, generate_series(4, 6) from added;
  insert into speech select id, turn, turn, 300 from contest, generate_series(1, 2) as turn;
  insert into ballot values (1, 4, array[3, 2, 1]), (1, 5, array[3, 2, 1]), (1, 6, array[2, 1]);
  with placed as (insert into placement values (2, 2, 1, 1, 3), (2, 1, 2, 2, 3))
  update contest set is_closed = true where id = 2
  """

test "an upgrade lists those already dropped from an open contest, and none for a closed one" {
  old_steps = database.Migrations.steps[..27]
  test_db.run(
    main.main,
    old_steps,
    settings: [admin_setting],
    inserts: [rows_before_withdrawals],
    () => {
      wanjiru = sign_in(7)
      expect wanjiru.close("/contests/1").status() == 204
      expect column(secretary().results("/contests/1"), "withdrawn", "speaker_id") == [3]
      expect secretary().results("/contests/2").json_at("withdrawn") == "[]"
      for contest in ["/contests/1", "/contests/2"] { expect winners(contest) == [2] }
    },
  )
}

// Amina and Brian shared 1st in contest 2. Contest 1 is open, and they're level in that too.
const rows_before_tie_breaks: Sql = """
  insert into member (name) values
    ('Amina'), ('Brian'), ('Chebet'), ('Juma'), ('Kamau'), ('Lulu'), ('Wanjiru'), ('Otieno'),
    ('Daudi');
  insert into season (name, best_of) values ('2027', 3);
  with added as (
    insert into contest (season_id, title, held_on, min_seconds, max_seconds, chair_id, timer_id)
    select 1, 'Past', '2027-01-05', 270, 450, 7, 8 from generate_series(1, 2) returning id)
  insert into judge select id, generate_series(4, 6) from added;
  insert into speech select id, turn, turn, 300 from contest, unnest(array[1, 2, 3, 9]) as turn;
  insert into ballot values
    (1, 4, array[2, 1, 3, 9]), (1, 5, array[9, 1, 3, 2]), (1, 6, array[3, 2, 1, 9]);
  with placed as (
    insert into placement values (2, 1, 1, 2, 2), (2, 2, 1, 2, 2), (2, 3, 3, 3, 3), (2, 9, 4, 4, 3))
  update contest set is_closed = true where id = 2
  """

test "after an upgrade, an old season has no tie-breaks and no old tie is settled" {
  old_steps = database.Migrations.steps[..39]
  test_db.run(
    main.main,
    old_steps,
    settings: [admin_setting],
    inserts: [rows_before_tie_breaks],
    () => {
      expect shown_steps(1) == "[]"
      expect refusal(secretary().set_steps(all_steps)) == "409 voting_has_begun"
      wanjiru = sign_in(7)
      expect wanjiru.close("/contests/1").status() == 204
      for contest in ["/contests/1", "/contests/2"] {
        old_results = secretary().results(contest)
        expect settled(old_results) == ["1 Amina []", "1 Brian []", "3 Chebet []", "4 Daudi []"]
        expect explanation_at(old_results, 0)
          .ends_with("place. It's level with Brian on both counts, so 1st place is shared.")
      }
    },
  )
}

// Amina won the only contest of each season. The first season is closed, and the second is open.
const rows_before_standing_down: Sql = """
  insert into member (name) values
    ('Amina'), ('Brian'), ('Chebet'), ('Juma'), ('Kamau'), ('Lulu'), ('Wanjiru'), ('Otieno');
  insert into season (name, best_of) values ('2026', 3), ('2027', 3);
  with added as (
    insert into contest (season_id, title, held_on, min_seconds, max_seconds, chair_id, timer_id)
    select id, 'Past', '2027-01-05', 270, 450, 7, 8 from season returning id)
  insert into judge select id, generate_series(4, 6) from added;
  insert into speech select id, turn, turn, 300 from contest, generate_series(1, 2) as turn;
  with placed as (insert into placement select contest_id, speaker_id, turn, turn, 3 from speech)
  update contest set is_closed = true;
  update season set representative_id = 1 where id = 1
  """

test "after an upgrade nobody has stood down, and a speaker can in a season that's still open" {
  old_steps = database.Migrations.steps[..42]
  test_db.run(
    main.main,
    old_steps,
    settings: [admin_setting],
    inserts: [rows_before_standing_down],
    () => {
      for id in [1, 2] {
        expect table_rows(id) == ["1 Amina 10 false", "2 Brian 8 false"]
      }

      expect refusal(secretary().ask(:stand_down, 1, season_id: 1)) == "409 season_closed"
      expect secretary().ask(:stand_down, 1, season_id: 2).status() == 204
      expect leader_id(1) == "1" and leader_id(2) == "2"
    },
  )
}

// Contest 1 is open, and Brian has no time in it. Contest 2 is closed.
const rows_before_timings: Sql = """
  insert into member (name) values
    ('Amina'), ('Brian'), ('Chebet'), ('Juma'), ('Kamau'), ('Lulu'), ('Wanjiru'), ('Otieno');
  insert into season (name, best_of) values ('2027', 3);
  with added as (
    insert into contest (season_id, title, held_on, min_seconds, max_seconds, chair_id, timer_id)
    select 1, 'Past', '2027-01-05', 270, 450, 7, 8 from generate_series(1, 2) returning id)
  insert into judge select id, generate_series(4, 6) from added;
  insert into speech values (1, 1, 1, 300), (1, 2, 2, null), (2, 1, 1, 320);
  with placed as (insert into placement values (2, 1, 1, 1, 3))
  update contest set is_closed = true where id = 2
  """

test "after an upgrade, an old time is the first of a speaker's timings, and has no timer" {
  old_steps = database.Migrations.steps[..47]
  test_db.run(
    main.main,
    old_steps,
    settings: [admin_setting],
    inserts: [rows_before_timings],
    () => {
      shown = secretary().get("/contests/1")
      expect_timings(shown, 0, [(300, none)])
      expect_timings(shown, 1, [])
      expect_timings(secretary().get("/contests/2"), 0, [(320, none)])

      otieno = sign_in(8)
      for seconds in [300, 310] {
        expect otieno.time("/contests/1", 1, seconds).status() == 204
      }

      expect_timings(secretary().get("/contests/1"), 0, [(300, none), (310, otieno.id)])
    },
  )
}

// Juma voted, Chebet was dropped, Kamau voted, and Brian was dropped.
const rows_before_putting_back: Sql = """
  insert into member (name) values
    ('Amina'), ('Brian'), ('Chebet'), ('Juma'), ('Kamau'), ('Lulu'), ('Wanjiru'), ('Otieno');
  insert into season (name, best_of) values ('2027', 3);
  with added as (
    insert into contest (season_id, title, held_on, min_seconds, max_seconds, chair_id, timer_id)
    values (1, 'Past', '2027-01-05', 270, 450, 7, 8) returning id)
  insert into judge select id, generate_series(4, 6) from added;
  insert into speech values (1, 1, 1);
  insert into ballot values (1, 4, array[3, 2, 1]), (1, 5, array[2, 1]);
  insert into withdrawal values (1, 2), (1, 3)
  """

test "a speaker who was dropped before an upgrade can be put back by the same rule" {
  old_steps = database.Migrations.steps[..47]
  test_db.run(
    main.main,
    old_steps,
    settings: [admin_setting],
    inserts: [rows_before_putting_back],
    () => {
      expect refusal(secretary().line_up("/contests/1", People {})) == "409 voting_has_begun"
      expect secretary().line_up("/contests/1", People { speaker_ids: [1, 2] }).status() == 204
    },
  )
}
