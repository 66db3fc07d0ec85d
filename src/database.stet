// The tables, and the rules that the database keeps whichever route writes to it.
import server/db
import server/db_rules
import server/idempotency_sql

pub type Migrations {}

// At startup the server runs any of these that it hasn't run before. To change a table, add a step
// at the end, and never edit one that has run.
pub Migrations is db.Schema {
  steps = [
    // Another app has another id, so neither starts on the other's database.
    db.app_id("4029e4f5ce4d73ec"),
    idempotency_sql.create_table,
    db.step(
      "create_member",
      "create table member (id bigserial primary key, name text not null, token_hash bytea unique)",
    ),
    db.step(
      "create_season",
      """
        create table season (
          id bigserial primary key,
          name text not null unique,
          best_of integer not null check (best_of >= 1))
        """,
    ),
    db.step(
      "create_contest",
      """
        create table contest (
          id bigserial primary key,
          season_id bigint not null references season,
          title text not null,
          held_on date not null,
          min_seconds integer not null,
          max_seconds integer not null,
          chair_id bigint not null references member,
          timer_id bigint not null references member,
          is_closed boolean not null default false,
          check (0 <= min_seconds and min_seconds <= max_seconds));
        create index contest_by_season on contest (season_id, id);
        create table judge (
          contest_id bigint not null references contest on delete cascade,
          judge_id bigint not null references member,
          primary key (contest_id, judge_id));
        create table speech (
          contest_id bigint not null references contest on delete cascade,
          speaker_id bigint not null references member,
          turn integer not null,
          seconds integer check (seconds >= 0),
          primary key (contest_id, speaker_id))
        """,
    ),
    db.step(
      "create_ballot",
      """
        create table ballot (
          contest_id bigint not null references contest on delete cascade,
          judge_id bigint not null,
          ranking bigint[] not null,
          primary key (contest_id, judge_id),
          foreign key (contest_id, judge_id) references judge deferrable initially deferred)
        """,
    ),
    db_rules.always(
      "ballot_ranks_each_speaker_once",
      "ballot",
      """
        not exists (
          select 1 from speech where speech.contest_id = ballot.contest_id
            and cardinality(array_positions(ballot.ranking, speech.speaker_id)) <> 1)
        """,
    ),
    db.step(
      "create_placement",
      """
        create table placement (
          contest_id bigint not null,
          speaker_id bigint not null,
          place integer not null check (place >= 1),
          majority_place integer not null,
          majority_size integer not null,
          primary key (contest_id, speaker_id),
          foreign key (contest_id, speaker_id) references speech)
        """,
    ),
    db_rules.on_update("closed_contest_is_final", "contest", "not old.is_closed"),
    db_rules.on_delete("closed_contest_stays", "contest", "not old.is_closed"),
    db_rules.on_update("placement_is_final", "placement", "false"),
    db_rules.on_update(
      "closed_time_is_final",
      "speech",
      """
        exists (select 1 from contest where id = old.contest_id and not is_closed)
        """,
    ),
    db_rules.always(
      "placed_once_closed_if_in_time",
      "speech",
      """
        exists (
          select 1 from placement
          where contest_id = speech.contest_id and speaker_id = speech.speaker_id)
        = exists (
          select 1 from contest
          where id = speech.contest_id and is_closed
            and speech.seconds between min_seconds and max_seconds)
        """,
    ),
    db_rules.always(
      "no_ballot_outlasts_closing",
      "ballot",
      """
        exists (select 1 from contest where id = ballot.contest_id and not is_closed)
        """,
    ),
    db.step(
      "add_representative",
      "alter table season add column representative_id bigint references member",
    ),
    db_rules.on_update("representative_is_final", "season", "old.representative_id is null"),
    // Results are read afresh from a contest's judges and speeches, so those are final too. The
    // rules ask that the contest isn't closed, and not that it's open, since a cancelled one is
    // gone.
    db_rules.on_insert(
      "closed_contest_gains_no_judge",
      "judge",
      "not exists (select 1 from contest where id = new.contest_id and is_closed)",
    ),
    db_rules.on_delete(
      "closed_contest_loses_no_judge",
      "judge",
      "not exists (select 1 from contest where id = old.contest_id and is_closed)",
    ),
    db_rules.on_update("judge_is_never_edited", "judge", "false"),
    db_rules.on_insert(
      "closed_contest_gains_no_speech",
      "speech",
      "not exists (select 1 from contest where id = new.contest_id and is_closed)",
    ),
    db_rules.on_delete(
      "closed_contest_loses_no_speech",
      "speech",
      "not exists (select 1 from contest where id = old.contest_id and is_closed)",
    ),
    db_rules.on_update("speech_stays_in_its_contest", "speech", "new.contest_id = old.contest_id"),
    // Otherwise a placing could be changed by deleting it and adding another.
    db_rules.on_delete("placement_stays", "placement", "false"),
    // A season's table is read afresh too, so these keep it as it was when the season closed.
    db_rules.on_insert(
      "closed_season_gains_no_contest",
      "contest",
      "exists (select 1 from season where id = new.season_id and representative_id is null)",
    ),
    db_rules.on_update("contest_stays_in_its_season", "contest", "new.season_id = old.season_id"),
    db_rules.always(
      "closed_season_has_no_open_contest",
      "season",
      """
        representative_id is null
          or not exists (select 1 from contest where season_id = season.id and not is_closed)
        """,
    ),
    db_rules.always(
      "contest_has_three_judges",
      "contest",
      "(select count(*) from judge where contest_id = contest.id) >= 3",
    ),
    db.step(
      "index_ballot_by_judge",
      "create index concurrently if not exists ballot_by_judge on ballot (judge_id)",
    ),
    // The speakers who were dropped after their contest's first ballot.
    db.step(
      "create_withdrawal",
      """
        create table withdrawal (
          contest_id bigint not null references contest on delete cascade,
          speaker_id bigint not null references member,
          primary key (contest_id, speaker_id))
        """,
    ),
    db_rules.on_delete(
      "speaker_dropped_late_is_withdrawn",
      "speech",
      """
        not exists (select 1 from ballot where contest_id = old.contest_id)
          or exists (
            select 1 from withdrawal
            where contest_id = old.contest_id and speaker_id = old.speaker_id)
        """,
    ),
    // An open contest's ballots still name those who were dropped before there was such a table.
    db.step(
      "fill_withdrawal",
      """
        insert into withdrawal (contest_id, speaker_id)
        select contest_id, unnest(ranking) from ballot
        except select contest_id, speaker_id from speech
        """,
    ),
    db_rules.always(
      "withdrawn_speaker_has_no_speech",
      "withdrawal",
      """
        not exists (
          select 1 from speech
          where contest_id = withdrawal.contest_id and speaker_id = withdrawal.speaker_id)
        """,
    ),
    db_rules.on_insert(
      "closed_contest_gains_no_withdrawal",
      "withdrawal",
      "not exists (select 1 from contest where id = new.contest_id and is_closed)",
    ),
    db_rules.on_update("withdrawal_is_never_edited", "withdrawal", "false"),
    db_rules.on_delete(
      "withdrawal_stays_unless_cancelled",
      "withdrawal",
      "not exists (select 1 from contest where id = old.contest_id)",
    ),
    // Those who have recorded a time in a contest, or changed its line-up as its chair.
    db.step(
      "create_official",
      """
        create table official (
          contest_id bigint not null references contest on delete cascade,
          member_id bigint not null references member,
          primary key (contest_id, member_id))
        """,
    ),
    db_rules.always(
      "official_has_no_speech",
      "official",
      """
        not exists (
          select 1 from speech
          where contest_id = official.contest_id and speaker_id = official.member_id)
        """,
    ),
    db_rules.on_update("official_is_never_edited", "official", "false"),
    db_rules.on_delete(
      "official_stays_unless_cancelled",
      "official",
      "not exists (select 1 from contest where id = old.contest_id)",
    ),
    // An older build would count a contest without its season's tie-breaks, so it must not start.
    db.step(
      "add_tie_breaks",
      "alter table season add column tie_breaks text[] not null default array[]::text[]",
    ).block_rollback(),
    // The route also looks for ballots. A rule that did would make all of the club's ballots take
    // turns, since a ballot doesn't name its season.
    db_rules.on_update(
      "tie_breaks_stay_once_counted",
      "season",
      """
        new.tie_breaks = old.tie_breaks
          or not exists (select 1 from contest where season_id = old.id and is_closed)
        """,
    ),
    db.step(
      "add_settled_by",
      "alter table placement add column settled_by jsonb not null default '[]'",
    ),
    // An older build would take a speaker who has stood down for the leader, so it must not start.
    db.step(
      "create_stand_down",
      """
        create table stand_down (
          season_id bigint not null references season,
          speaker_id bigint not null references member,
          primary key (season_id, speaker_id))
        """,
    ).block_rollback(),
    db_rules.always(
      "representative_has_not_stood_down",
      "stand_down",
      """
        not exists (
          select 1 from season
          where id = stand_down.season_id and representative_id = stand_down.speaker_id)
        """,
    ),
    // A closed season's table shows who stood down, so that's final too.
    db_rules.on_insert(
      "closed_season_gains_no_stand_down",
      "stand_down",
      "exists (select 1 from season where id = new.season_id and representative_id is null)",
    ),
    db_rules.on_delete(
      "closed_season_loses_no_stand_down",
      "stand_down",
      "exists (select 1 from season where id = old.season_id and representative_id is null)",
    ),
    db_rules.on_update("stand_down_is_never_edited", "stand_down", "false"),
    // Whoever chose the other judges after a ballot was cast could read it from the results.
    db_rules.on_insert(
      "no_judge_joins_after_a_ballot",
      "judge",
      "not exists (select 1 from ballot where contest_id = new.contest_id)",
    ),
    // Each time that's been recorded for a speaker, numbered from 1. One from before there was such
    // a table has no timer. An older build would change a time unseen, so it must not start.
    db.step(
      "create_timing",
      """
        create table timing (
          contest_id bigint not null,
          speaker_id bigint not null,
          number integer not null,
          seconds integer not null,
          timer_id bigint references member,
          primary key (contest_id, speaker_id, number),
          foreign key (contest_id, speaker_id) references speech on delete cascade);
        insert into timing (contest_id, speaker_id, number, seconds)
        select contest_id, speaker_id, 1, seconds from speech where seconds is not null
        """,
    ).block_rollback(),
    db_rules.always(
      "time_is_the_last_timing",
      "speech",
      """
        speech.seconds is not distinct from (
          select seconds from timing
          where contest_id = speech.contest_id and speaker_id = speech.speaker_id
          order by number desc limit 1)
        """,
    ),
    db_rules.on_insert(
      "closed_contest_gains_no_timing",
      "timing",
      "not exists (select 1 from contest where id = new.contest_id and is_closed)",
    ),
    db_rules.on_update("timing_is_never_edited", "timing", "false"),
    db_rules.on_delete(
      "timing_stays_unless_cancelled",
      "timing",
      "not exists (select 1 from contest where id = old.contest_id)",
    ),
    // A speaker can be put back only if every ballot ranks them, by ballot_ranks_each_speaker_once.
    db_rules.on_delete(
      "withdrawal_stays_unless_put_back",
      "withdrawal",
      """
        not exists (select 1 from contest where id = old.contest_id)
          or exists (
            select 1 from speech
            where contest_id = old.contest_id and speaker_id = old.speaker_id)
        """,
    ),
    db_rules.drop("withdrawal_stays_unless_cancelled"),
  ]
}
