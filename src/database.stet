// The tables.
import server/db
import server/idempotency_sql

pub type Migrations {}

// At startup the server runs any of these that it hasn't run before. To change a table, add a step
// at the end, and never edit one that has run.
pub Migrations is db.Schema {
  steps = [
    db.app_id("c6a4499ca7d1bff3"),
    idempotency_sql.create_table,
    db.step(
      "create_move",
      """
        create table move (
          id bigserial primary key,
          name text not null,
          name_key text not null unique,
          start_hold text not null,
          start_foot text not null check (start_foot in ('left', 'right')),
          end_hold text not null,
          end_foot text not null check (end_foot in ('left', 'right')),
          beats int not null check (beats between 1 and 256))
        """,
    ),
    db.step(
      "create_account",
      """
        create table account (
          id bigserial primary key,
          name text not null,
          role text not null check (role in ('student', 'teacher')),
          token_hash bytea unique);
        insert into account (name, role) values ('admin', 'teacher')
        """,
    ),
    db.step(
      "create_mark",
      """
        create table mark (
          account_id bigint not null references account on delete cascade,
          move_id bigint not null references move on delete cascade,
          level text not null check (level in ('known', 'shaky')),
          primary key (account_id, move_id));
        create index mark_by_move on mark (move_id)
        """,
    ),
    // Spaces outside ASCII used to be kept between words. Two names that differ only by those keep
    // their keys, since a key is unique.
    db.step(
      "tidy_move_spaces",
      """
        with spaces as (select '[ \\u00a0\\u1680\\u2000-\\u200a\\u202f\\u205f\\u3000]+' as run)
        update move set
          start_hold = regexp_replace(start_hold, run, ' ', 'g'),
          end_hold = regexp_replace(end_hold, run, ' ', 'g'),
          name_key = case
            when exists (
              select 1 from move other where other.id <> move.id
                and regexp_replace(other.name_key, run, ' ', 'g') = regexp_replace(move.name_key, run, ' ', 'g'))
            then name_key else regexp_replace(name_key, run, ' ', 'g') end
        from spaces where name_key || start_hold || end_hold ~ '[^ -~]'
        """,
    ),
  ]
}
