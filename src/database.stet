// The tables, and the rules that the database itself keeps.
import server/db
import server/idempotency_sql

pub type Migrations {}

// At startup the server runs any of these that it hasn't run before. To change a table, add a step
// at the end, and never edit one that has run.
pub Migrations is db.Schema {
  steps = [
    db.app_id("5326ec140222d43c"),
    idempotency_sql.create_table,
    db.step(
      "create_household",
      """
        create table household (
          id bigserial primary key,
          name text not null,
          neighborhood text not null,
          contact text not null,
          has_room boolean not null)
        """,
    ),
    db.step(
      "create_member",
      """
        create table member (
          id bigserial primary key,
          household_id bigint not null references household,
          name text not null,
          is_expert boolean not null,
          token_hash bytea unique);
        create index member_by_household on member (household_id, id)
        """,
    ),
  ]
}
