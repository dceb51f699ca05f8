// The tables. Every statement in the program is checked against them.
import server/db
import server/db_rules
import server/idempotency_sql

pub type Migrations {}

// At startup the server runs any of these that it hasn't run before. To change a table, add a step
// at the end, and never edit one that has run.
pub Migrations is db.Schema {
  steps = [
    // Another app has another id, so neither starts on the other's database.
    db.app_id("ba2a45a399fbf363"),
    idempotency_sql.create_table,
    db.step(
      "create_account",
      """
        create table account (
          id bigserial primary key,
          name text not null,
          role text not null,
          coach_id bigint references account,
          token_hash bytea unique,
          constraint skater_has_coach check ((role = 'skater') = (coach_id is not null)));
        create index account_by_coach on account (coach_id, id);
        insert into account (name, role) values ('admin', 'admin')
        """,
    ),
    db.step(
      "create_phrase",
      """
        create table phrase (
          id bigserial primary key,
          coach_id bigint not null references account,
          revision bigint not null default 1,
          name text not null,
          is_link boolean not null,
          steps jsonb not null);
        create unique index phrase_by_coach on phrase (coach_id, id);
        create sequence phrase_step_id
        """,
    ),
    db.step(
      "create_program",
      """
        create table program (
          id bigserial primary key,
          coach_id bigint not null references account,
          revision bigint not null default 1,
          name text not null,
          draft jsonb not null);
        create unique index program_by_coach on program (coach_id, id);
        create table phrase_use (
          coach_id bigint not null,
          program_id bigint not null,
          phrase_id bigint not null,
          primary key (coach_id, program_id, phrase_id),
          foreign key (coach_id, program_id) references program (coach_id, id) on delete cascade,
          foreign key (coach_id, phrase_id) references phrase (coach_id, id));
        create index phrase_use_by_phrase on phrase_use (coach_id, phrase_id)
        """,
    ),
    db.step(
      "create_version",
      """
        alter table program
          add status text not null default 'unfinished',
          add latest_version bigint;
        create table version (
          program_id bigint not null references program on delete cascade,
          number bigint not null,
          approved_at timestamptz not null default now(),
          steps jsonb not null,
          primary key (program_id, number))
        """,
    ),
    db_rules.on_update("version_is_final", "version", "false"),
    db.step(
      "add_program_skaters",
      """
        alter table account add unique (coach_id, id);
        drop index account_by_coach;
        alter table program
          add lead_id bigint,
          add follow_id bigint,
          add foreign key (coach_id, lead_id) references account (coach_id, id),
          add foreign key (coach_id, follow_id) references account (coach_id, id),
          add constraint partners_differ check (lead_id <> follow_id);
        create index program_by_lead on program (lead_id, id);
        create index program_by_follow on program (follow_id, id)
        """,
    ),
    db.step(
      "create_feedback",
      """
        create table feedback (
          id bigserial primary key,
          program_id bigint not null references program on delete cascade,
          author_id bigint not null references account,
          created_at timestamptz not null default now(),
          partner text not null,
          step_id bigint not null,
          written_for jsonb not null,
          text text not null);
        create index feedback_by_program on feedback (program_id, id)
        """,
    ),
    db.step("add_version_accents", "alter table version add accents jsonb not null default '[]'"),
    db.step(
      "add_program_learned",
      "alter table program add lead_learned bigint, add follow_learned bigint",
    ),
    // A skater who seems to know more than they do wouldn't be told what to learn.
    db.step(
      "learned_is_approved",
      """
        alter table program add constraint learned_is_approved check (
          greatest(lead_learned, follow_learned, 0) <= coalesce(latest_version, 0))
        """,
    ),
    db_rules.on_update(
      "new_skater_has_learned_nothing",
      "program",
      """
        (new.lead_id is not distinct from old.lead_id or new.lead_learned is null)
          and (new.follow_id is not distinct from old.follow_id or new.follow_learned is null)
        """,
    ),
    db_rules.on_delete(
      "version_goes_with_its_program",
      "version",
      "not exists (select 1 from program where id = old.program_id)",
    ),
  ]
}
