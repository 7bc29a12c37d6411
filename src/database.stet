// The tables.
import server/db
import server/idempotency_sql

pub type Migrations {}

// At startup the server runs any of these that it hasn't run before. To change a table, add a step
// at the end, and never edit one that has run.
pub Migrations is db.Schema {
  steps = [
    db.app_id("c6a4499ca7d1bff3"),
    idempotency_sql.create_table,
    db.step(
      "create_move",
      """
        create table move (
          id bigserial primary key,
          name text not null,
          name_key text not null unique,
          start_hold text not null,
          start_foot text not null check (start_foot in ('left', 'right')),
          end_hold text not null,
          end_foot text not null check (end_foot in ('left', 'right')),
          beats int not null check (beats between 1 and 256))
        """,
    ),
    db.step(
      "create_account",
      """
        create table account (
          id bigserial primary key,
          name text not null,
          role text not null check (role in ('student', 'teacher')),
          token_hash bytea unique);
        insert into account (name, role) values ('admin', 'teacher')
        """,
    ),
    db.step(
      "create_mark",
      """
        create table mark (
          account_id bigint not null references account on delete cascade,
          move_id bigint not null references move on delete cascade,
          level text not null check (level in ('known', 'shaky')),
          primary key (account_id, move_id));
        create index mark_by_move on mark (move_id)
        """,
    ),
    // Spaces outside ASCII used to be kept between words. Two names that differ only by those keep
    // their keys, since a key is unique.
    db.step(
      "tidy_move_spaces",
      """
        with spaces as (select '[ \\u00a0\\u1680\\u2000-\\u200a\\u202f\\u205f\\u3000]+' as run)
        update move set
          start_hold = regexp_replace(start_hold, run, ' ', 'g'),
          end_hold = regexp_replace(end_hold, run, ' ', 'g'),
          name_key = case
            when exists (
              select 1 from move other where other.id <> move.id
                and regexp_replace(other.name_key, run, ' ', 'g') = regexp_replace(move.name_key, run, ' ', 'g'))
            then name_key else regexp_replace(name_key, run, ' ', 'g') end
        from spaces where name_key || start_hold || end_hold ~ '[^ -~]'
        """,
    ),
    // Invisible characters used to be kept too. A hold or a name that has nothing else is left as
    // it is, and so is a name's key if another move has the tidy one or is ahead of it to get it.
    db.step(
      "drop_invisible_from_moves",
      """
        with invisible as (
          select '[\\u00ad\\u034f\\u061c\\u115f\\u1160\\u17b4\\u17b5\\u180b-\\u180f\\u200b-\\u200f'
            || '\\u202a-\\u202e\\u2060-\\u206f\\u3164\\ufe00-\\ufe0f\\ufeff\\uffa0\\ufff0-\\ufff8'
            || '\\U0001bca0-\\U0001bca3\\U0001d173-\\U0001d17a\\U000e0000-\\U000e0fff]' as one),
        saved as (select unnest(array[name_key, start_hold, end_hold]) as was from move),
        tidied as (
          select distinct was,
            nullif(normalize(trim(regexp_replace(regexp_replace(was, one, '', 'g'), ' +', ' ', 'g'))), '') as tidy
          from saved, invisible where was ~ one),
        new_keys as (
          select min(id) as id, tidy from move join tidied on was = name_key
          where not exists (select 1 from move other where other.name_key = tidy) group by tidy)
        update move set
          start_hold = coalesce((select tidy from tidied where was = start_hold), start_hold),
          end_hold = coalesce((select tidy from tidied where was = end_hold), end_hold),
          name_key = coalesce((select tidy from new_keys where new_keys.id = move.id), name_key)
        from invisible where name_key || start_hold || end_hold ~ one
        """,
    ),
    // Each kind of apostrophe, quotation mark and dash used to be kept, and a name's key is left as
    // above. The check stops an older build that's still serving from saving another such hold.
    db.step(
      "plain_punctuation_in_moves",
      """
        alter table move add constraint plain_holds check (
          start_hold || end_hold !~ '[\\u2018\\u2019\\u02bc\\u0060\\u00b4\\u201c-\\u201e\\u2010-\\u2015\\u2212]'
        ) not valid;
        with saved as (select unnest(array[name_key, start_hold, end_hold]) as was from move),
        tidied as (
          select distinct was, translate(was,
            U&'\\2018\\2019\\02bc\\0060\\00b4\\201c\\201d\\201e\\2010\\2011\\2012\\2013\\2014\\2015\\2212',
            repeat('''', 5) || repeat('"', 3) || repeat('-', 7)) as tidy
          from saved),
        new_keys as (
          select min(id) as id, tidy from move join tidied on was = name_key
          where not exists (select 1 from move other where other.name_key = tidy) group by tidy)
        update move set
          start_hold = (select tidy from tidied where was = start_hold),
          end_hold = (select tidy from tidied where was = end_hold),
          name_key = coalesce((select tidy from new_keys where new_keys.id = move.id), name_key);
        alter table move validate constraint plain_holds
        """,
    ),
    // The blank braille cell used not to be a space. What's left as it is follows the rules for
    // invisible characters, above.
    db.step(
      "blank_braille_in_moves",
      """
        with saved as (select unnest(array[name_key, start_hold, end_hold]) as was from move),
        tidied as (
          select distinct was, nullif(trim(regexp_replace(was, '[ \\u2800]+', ' ', 'g')), '') as tidy
          from saved),
        new_keys as (
          select min(id) as id, tidy from move join tidied on was = name_key
          where not exists (select 1 from move other where other.name_key = tidy) group by tidy)
        update move set
          start_hold = coalesce((select tidy from tidied where was = start_hold), start_hold),
          end_hold = coalesce((select tidy from tidied where was = end_hold), end_hold),
          name_key = coalesce((select tidy from new_keys where new_keys.id = move.id), name_key)
        where name_key || start_hold || end_hold ~ '\\u2800'
        """,
    ),
  ]
}
