// The tables, and the rules that the database keeps whichever route writes to them.
import server/db
import server/idempotency_sql

pub type Migrations {}

// At startup the server runs any of these that it hasn't run before. To change a table, add a step
// at the end, and never edit one that has run.
pub Migrations is db.Schema {
  steps = [
    // Another app has another id, so neither starts on the other's database.
    db.app_id("d3f7460d3e0e687a"),
    idempotency_sql.create_table,
    db.step(
      "create_account",
      """
        create table account (
          id bigserial primary key,
          name text not null,
          role text not null,
          token_hash bytea unique);
        insert into account (name, role) values ('admin', 'chief')
        """,
    ),
    db.step(
      "create_passage",
      "create table passage (id bigserial primary key, title text not null, text text not null)",
    ),
    db.step(
      "create_question",
      """
        create table question (
          id bigserial primary key,
          passage_id bigint references passage,
          stem text not null,
          choices text[] not null,
          key bigint not null,
          constraint key_is_a_choice check (key between 1 and cardinality(choices)));
        create index question_by_passage on question (passage_id, id)
        """,
    ),
  ]
}
