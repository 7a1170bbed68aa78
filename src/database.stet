// The tables.
import server/db
import server/idempotency_sql

pub type Migrations {}

// At startup the server runs any of these that it hasn't run before. To change a table, add a step
// at the end, and never edit one that has run.
pub Migrations is db.Schema {
  steps = [
    // Another app has another id, so neither starts on the other's database.
    db.app_id("3b700d9f491f0ed3"),
    idempotency_sql.create_table,
    db.step(
      "create_account",
      """
        create table account (
          id bigserial primary key,
          name text not null,
          role text not null check (role in ('client', 'adviser')),
          token_hash bytea unique);
        insert into account (name, role) values ('admin', 'adviser')
        """,
    ),
    // Dates are ISO text here and below, since Postgres has no year 0 and no "1921-03".
    db.step(
      "create_country",
      """
        create table country (code text collate "C" primary key, name text not null);
        create table rule (
          country text collate "C" not null references country on delete cascade,
          name text not null,
          starts_on text collate "C",
          birthright boolean not null,
          passes_through text[] not null,
          adopted_before_age integer,
          max_generations_abroad integer,
          lost_by text[] not null,
          primary key (country, name),
          unique (country, starts_on))
        """,
    ),
    db.step(
      "add_sample_countries",
      """
        insert into country values
          ('arvenia', 'Arvenia (fictional)'),
          ('kestria', 'Kestria (fictional)'),
          ('tolmark', 'Tolmark (fictional)');
        insert into rule values
          ('arvenia', 'civil-code', null, true, array['father'], null, null,
            array['foreign_naturalization', 'renunciation']),
          ('arvenia', 'constitution', '1948-01-01', true, array['mother', 'father'], null, null,
            array['foreign_naturalization', 'renunciation']),
          ('arvenia', 'dual-act', '1992-08-16', false, array['mother', 'father'], 18, null,
            array['renunciation']),
          ('kestria', 'charter', null, true, array['mother', 'father'], 21, 2,
            array['renunciation']),
          ('kestria', 'reform', '2005-01-01', false, array['mother', 'father'], 18, 1,
            array['renunciation']),
          ('tolmark', 'crown-law', null, true, array['father'], null, 1,
            array['foreign_naturalization']),
          ('tolmark', 'republic', '1975-01-01', true, array['mother', 'father'], 16, 3,
            array['foreign_naturalization', 'renunciation'])
        """,
    ),
    // The keys within a case are deferred, so that a person can be replaced by a delete and an
    // insert.
    db.step(
      "create_case",
      """
        create table client_case (
          id bigserial primary key,
          client_id bigint not null references account,
          opened_at timestamptz not null);
        create index on client_case (client_id, id);
        create table person (
          case_id bigint not null references client_case on delete cascade,
          handle text collate "C" not null,
          name text not null,
          born text not null,
          born_in text not null,
          primary key (case_id, handle));
        create table parentage (
          case_id bigint not null references client_case on delete cascade,
          child text collate "C" not null,
          parent text collate "C" not null,
          role text not null check (role in ('mother', 'father')),
          adopted text,
          primary key (case_id, child, parent),
          foreign key (case_id, child) references person initially deferred,
          foreign key (case_id, parent) references person initially deferred);
        create table event (
          case_id bigint not null references client_case on delete cascade,
          person text collate "C" not null,
          handle text collate "C" not null,
          kind text not null check (kind in ('naturalization', 'renunciation')),
          country text not null,
          date text not null,
          primary key (case_id, person, handle),
          foreign key (case_id, person) references person initially deferred);
        create table record (
          case_id bigint not null references client_case on delete cascade,
          handle text collate "C" not null,
          kind text not null check (kind in ('birth', 'adoption', 'naturalization', 'renunciation')),
          person text collate "C" not null,
          parent text collate "C",
          event text collate "C",
          description text not null,
          primary key (case_id, handle),
          foreign key (case_id, person) references person initially deferred,
          foreign key (case_id, person, parent) references parentage initially deferred,
          foreign key (case_id, person, event) references event initially deferred)
        """,
    ),
    db.step(
      "add_lived_in",
      "alter table person add column lived_in text[] not null default array[]::text[]",
    ),
    db.step(
      "create_search",
      """
        create table search (
          case_id bigint not null references client_case on delete cascade,
          handle text collate "C" not null,
          person text collate "C" not null,
          kind text not null check (kind in ('naturalization', 'renunciation')),
          country text not null,
          description text not null,
          covers text not null,
          primary key (case_id, handle),
          foreign key (case_id, person) references person initially deferred)
        """,
    ),
    // These two find a person's birth on record in other cases.
    db.step(
      "index_person_by_name",
      "create index concurrently if not exists person_by_name on person (name)",
    ),
    db.step(
      "index_record_by_person",
      "create index concurrently if not exists record_by_person on record (case_id, person, kind)",
    ),
  ]
}
