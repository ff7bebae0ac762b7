// The tables, and the rules that the database itself keeps.
import server/db
import server/db_rules
import server/idempotency_sql

pub type Migrations {}

// At startup the server runs any of these that it hasn't run before. To change a table, add a step
// at the end, and never edit one that has run.
pub Migrations is db.Schema {
  steps = [
    db.app_id("5326ec140222d43c"),
    idempotency_sql.create_table,
    db.step(
      "create_household",
      """
        create table household (
          id bigserial primary key,
          name text not null,
          neighborhood text not null,
          contact text not null,
          has_room boolean not null)
        """,
    ),
    db.step(
      "create_member",
      """
        create table member (
          id bigserial primary key,
          household_id bigint not null references household,
          name text not null,
          is_expert boolean not null,
          token_hash bytea unique);
        create index member_by_household on member (household_id, id)
        """,
    ),

    // A line's id is that of its founder. The constraints give a cutting or a division its
    // parent's line, and make every other plant a founder, whichever statement writes the row.
    db.step(
      "create_plant",
      """
        create table plant (
          id bigserial primary key,
          household_id bigint not null references household,
          label text not null,
          variety text,
          origin text not null check (origin in ('acquired', 'cutting', 'division', 'sowing')),
          parent_id bigint references plant check (parent_id <> id),
          started_on date,
          can_spare boolean not null,
          inherited_line_id bigint check (inherited_line_id <> id),
          line_id bigint not null generated always as (coalesce(inherited_line_id, id)) stored,
          unique (id, line_id),
          constraint parent_fits_origin check (
            origin = 'sowing' or (origin = 'acquired') = (parent_id is null)),
          constraint only_copies_inherit check (
            (origin in ('cutting', 'division')) = (inherited_line_id is not null)),
          constraint line_is_the_parents foreign key (parent_id, inherited_line_id)
            references plant (id, line_id));
        create index plant_by_household on plant (household_id, id);
        create index plant_by_parent on plant (parent_id);
        create index plant_by_line on plant (line_id, id)
        """,
    ),
    db.step(
      "add_deaths",
      """
        alter table plant
          add status text not null default 'alive',
          add died_on date,
          add constraint death_has_a_day check ((status = 'dead') = (died_on is not null)),
          add constraint dies_after_it_starts check (died_on >= started_on),
          add constraint only_the_living_are_spared check (status = 'alive' or not can_spare)
        """,
    ),
    db.step(
      "create_identification",
      """
        create table identification (
          id bigserial primary key,
          plant_id bigint not null references plant,
          expert_id bigint not null references member,
          name text not null,
          note text,
          made_at timestamptz not null,
          unique (plant_id, expert_id))
        """,
    ),

    // When a plant's origin is corrected, the copies below it follow it into its new line.
    db.step(
      "cascade_lines",
      """
        alter table plant
          drop constraint line_is_the_parents,
          add constraint line_is_the_parents foreign key (parent_id, inherited_line_id)
            references plant (id, line_id) on update cascade
        """,
    ),
    db_rules.on_update(
      "no_plant_is_its_own_ancestor",
      "plant",
      """
        new.parent_id is not distinct from old.parent_id or not exists (
          with recursive ancestor (id) as (
            select new.parent_id
            union
            select plant.parent_id from plant join ancestor on plant.id = ancestor.id)
          select from ancestor where ancestor.id = new.id)
        """,
    ),
    db.step(
      "add_departures",
      """
        alter table household
          add has_left boolean not null default false,
          add constraint no_room_after_leaving check (not (has_left and has_room))
        """,
    ),
    db.step(
      "check_statuses",
      """
        alter table plant
          add constraint status_is_known check (status in ('alive', 'dead', 'departed')) not valid
        """,
    ),
    db.step("validate_statuses", "alter table plant validate constraint status_is_known"),

    // Safety and replacements go by a plant's status alone, and never look at its household.
    db_rules.always(
      "plants_leave_with_their_household",
      "plant",
      """
        status = 'dead'
          or (status = 'departed') = (select has_left from household where id = plant.household_id)
        """,
    ),

    // `no_plant_is_its_own_ancestor` only sees updates, and one insert could add a whole cycle.
    db_rules.on_insert(
      "parent_is_recorded_first",
      "plant",
      "new.parent_id is null or new.parent_id < new.id",
    ),
    db.step(
      "index_identifications_by_expert",
      "create index concurrently if not exists identification_by_expert on identification (expert_id)",
    ),

    // `has_rooted` outlasts a death or a departure, so that undoing one can't root a piece. An
    // older build can't read a rooting plant, so it must not start.
    db.step(
      "add_rooting",
      """
        alter table plant
          add has_rooted boolean not null default true,
          add constraint only_the_rooted_are_alive check (
            status <> case when has_rooted then 'rooting' else 'alive' end) not valid,
          drop constraint status_is_known,
          add constraint status_is_known check (
            status in ('rooting', 'alive', 'dead', 'departed')) not valid
        """,
    ).block_rollback(),
    db.step(
      "validate_rooting",
      """
        alter table plant
          validate constraint only_the_rooted_are_alive,
          validate constraint status_is_known
        """,
    ),
    db.step(
      "create_request",
      """
        create table request (
          id bigserial primary key,
          plant_id bigint not null references plant,
          giver_id bigint not null references household,
          asker_id bigint not null references household check (asker_id <> giver_id),
          label text not null,
          origin text not null check (origin in ('cutting', 'division')),
          status text not null default 'asked' check (
            status in ('asked', 'promised', 'declined', 'cancelled', 'received', 'lapsed')),
          is_open boolean not null generated always as (status in ('asked', 'promised')) stored,
          new_plant_id bigint unique references plant,
          constraint only_receiving_makes_a_plant check (
            (status = 'received') = (new_plant_id is not null)));
        create unique index one_open_request on request (plant_id, asker_id) where is_open;
        create index request_by_plant on request (plant_id, id);
        create index request_by_giver on request (giver_id, id);
        create index request_by_asker on request (asker_id, id)
        """,
    ),

    // Only a promise can be received, and a closed request never changes.
    db_rules.on_insert(
      "request_starts_unpromised",
      "request",
      "new.status not in ('promised', 'received')",
    ),
    db_rules.on_update(
      "request_moves_forward",
      "request",
      """
        (old.status = 'asked' and new.status <> 'received')
          or (old.status = 'promised' and new.status <> 'asked')
        """,
    ),
    db_rules.always(
      "requests_lapse_with_a_departure",
      "request",
      """
        not is_open or not (
          (select has_left from household where id = request.giver_id)
            or (select has_left from household where id = request.asker_id))
        """,
    ),
    db.step("add_replaces_id", "alter table request add replaces_id bigint references plant"),
    db.step(
      "index_requests_by_lost_plant",
      """
        create index concurrently if not exists request_by_lost_plant on request (replaces_id)
        where replaces_id is not null
        """,
    ),
  ]
}
