// The tables.
import server/db
import server/db_rules
import server/idempotency_sql

pub type Migrations {}

// At startup the server runs any of these that it hasn't run before. To change a table, add a step
// at the end, and never edit one that has run.
pub Migrations is db.Schema {
  steps = [
    db.app_id("33a0d61f87bb066b"),
    idempotency_sql.create_table,
    db.step(
      "create_account",
      """
        create table account (
          id bigserial primary key,
          name text not null,
          role text not null,
          token_hash bytea unique);
        insert into account (name, role) values ('admin', 'admin')
        """,
    ),
    db.step(
      "create_network",
      "create table network (id bigserial primary key, name text not null unique)",
    ),
    // Ids sort by their bytes, so that lists come in the same order on every database.
    db.step(
      "create_layout",
      """
        create table node (
          network_id bigint not null references network,
          id text collate "C" not null,
          is_reservoir boolean not null,
          primary key (network_id, id));
        create table main (
          network_id bigint not null,
          id text collate "C" not null,
          from_node text collate "C" not null,
          to_node text collate "C" not null check (to_node <> from_node),
          primary key (network_id, id),
          foreign key (network_id, from_node) references node,
          foreign key (network_id, to_node) references node);
        create index main_by_from_node on main (network_id, from_node);
        create index main_by_to_node on main (network_id, to_node);
        create table valve (
          network_id bigint not null,
          id text collate "C" not null,
          main text collate "C" not null,
          node text collate "C" not null,
          primary key (network_id, id),
          unique (network_id, main, node),
          foreign key (network_id, main) references main);
        create table customer (
          network_id bigint not null references network,
          id text collate "C" not null,
          kind text not null check (kind in ('household', 'priority_site')),
          mains text[] not null,
          primary key (network_id, id))
        """,
    ),
    // A repair's main and valves have no foreign keys, since a finished one outlasts its layout.
    db.step(
      "create_repair",
      """
        create table repair (
          id bigserial primary key,
          network_id bigint not null references network,
          main text not null,
          status text not null check (status in ('enclosed', 'cannot_isolate', 'finished')),
          valves text[] not null,
          reported_at timestamptz not null default now(),
          finished_at timestamptz check ((finished_at is not null) = (status = 'finished')));
        create index repair_by_network on repair (network_id, id);
        create index active_repair on repair (network_id, id) where status <> 'finished'
        """,
    ),
    db_rules.on_update("finished_repair_is_final", "repair", "old.status <> 'finished'"),
    db.step(
      "add_valve_condition",
      """
        alter table valve add condition text not null default 'working'
          check (condition in ('working', 'stuck_open', 'stuck_closed'));
        create index stuck_valve on valve (network_id) where condition <> 'working'
        """,
    ),
    // A repair only lets go of a valve that's stuck open.
    db_rules.on_update(
      "repair_keeps_its_valves",
      "repair",
      """
        not exists (
          select 1 from valve
          where valve.network_id = old.network_id and valve.id = any(old.valves)
            and valve.id <> all(new.valves) and valve.condition <> 'stuck_open')
        """,
    ),
    // That rule let a repair drop a valve that had left the network. This one doesn't, so it also
    // refuses a replacement that leaves one out. A rule on deleting valves would be more direct,
    // but it slows the replacement of a city by several seconds.
    db_rules.on_update(
      "repair_only_drops_stuck_valves",
      "repair",
      """
        not exists (
          select unnest(old.valves)
          except select unnest(new.valves)
          except select valve.id from valve
            where valve.network_id = old.network_id and valve.condition = 'stuck_open')
        """,
    ),
    db_rules.drop("repair_keeps_its_valves"),
    db_rules.on_update(
      "stuck_valve_is_on_no_list",
      "valve",
      """
        new.condition <> 'stuck_open' or not exists (
          select 1 from repair
          where repair.network_id = new.network_id and repair.status <> 'finished'
            and new.id = any(repair.valves))
        """,
    ),
    // An active repair's main stays in its network. The key is deferred, since a replacement
    // deletes every main first.
    db.step(
      "active_repair_has_its_main",
      """
        alter table repair
          add active_main text collate "C"
            generated always as (case when status <> 'finished' then main end) stored,
          add constraint active_repair_has_its_main foreign key (network_id, active_main)
            references main deferrable initially deferred;
        create index repair_by_active_main on repair (network_id, active_main)
        """,
    ),
    // Postgres checks a foreign key row by row. For a network that its statistics don't have, any
    // index that begins with network_id looks as good as the right one, and with the wrong one each
    // check reads the whole network. So these keys go, and `main` keeps just one index. A layout is
    // only saved whole, and is proved to be valid.
    db.step(
      "drop_main_foreign_keys",
      """
        alter table main
          drop constraint main_network_id_from_node_fkey,
          drop constraint main_network_id_to_node_fkey;
        drop index main_by_from_node, main_by_to_node
        """,
    ),
    db.step(
      "drop_valve_foreign_key",
      "alter table valve drop constraint valve_network_id_main_fkey",
    ),
    // This does the job of those keys. A write that could break a network puts it in
    // `unchecked_network`, and the commit checks it once, and takes it out again. A rule from
    // db_rules would run for each row that's written, which doubles the time to replace a city.
    //
    // The check has no join, so no plan can read the network again for each row. It updates the
    // network's row so that writers take turns, and one whose snapshot is out of date is refused.
    db.step(
      "network_is_whole",
      """
        create table unchecked_network (id bigint primary key);

        create function check_network() returns trigger
        language plpgsql set enable_seqscan = off as $$
        begin
          update network set name = name where id = new.id;
          if exists (
            select unnest(array[from_node, to_node]) from main where network_id = new.id
            except select id from node where network_id = new.id
          ) or exists (
            select valve.main from valve where network_id = new.id
            except select id from main where network_id = new.id
          ) then
            raise foreign_key_violation using message = format(
              'network %s (%s) has a main without a node, or a valve without its main',
              new.id, (select name from network where id = new.id));
          end if;

          delete from unchecked_network where id = new.id;
          return null;
        end $$;

        create constraint trigger network_is_whole after insert on unchecked_network
          deferrable initially deferred for each row execute function check_network();

        create function mark_unchecked() returns trigger language plpgsql as $$
        declare
          ids bigint[];
        begin
          if tg_op = 'UPDATE' then
            ids := array[old.network_id, new.network_id];
          elsif tg_op = 'TRUNCATE' then
            ids := array(select network_id from main union select network_id from valve);
          else
            ids := array(select distinct network_id from changed);
          end if;

          insert into unchecked_network select unnest(ids) on conflict do nothing;
          return null;
        end $$
        """,
    ),
    db.step(
      "watch_nodes",
      """
        create trigger watch_deletes after delete on node
          referencing old table as changed execute function mark_unchecked();
        create trigger watch_updates after update of network_id, id on node
          for each row execute function mark_unchecked();
        create trigger watch_truncates after truncate on node execute function mark_unchecked()
        """,
    ),
    db.step(
      "watch_mains",
      """
        create trigger watch_inserts after insert on main
          referencing new table as changed execute function mark_unchecked();
        create trigger watch_deletes after delete on main
          referencing old table as changed execute function mark_unchecked();
        create trigger watch_updates after update on main
          for each row execute function mark_unchecked();
        create trigger watch_truncates after truncate on main execute function mark_unchecked()
        """,
    ),
    db.step(
      "watch_valves",
      """
        create trigger watch_inserts after insert on valve
          referencing new table as changed execute function mark_unchecked();
        create trigger watch_updates after update of network_id, main on valve
          for each row execute function mark_unchecked()
        """,
    ),
    // The server mustn't start on a network that was broken before those triggers were there.
    db.step(
      "check_saved_networks",
      "set constraints all immediate; insert into unchecked_network select id from network",
    ),
    // Nobody confirmed the valves that repairs already hold. An older build mustn't start after
    // this, since its crews would open valves that stay `closed` here.
    db.step(
      "add_valve_position",
      """
        alter table valve add position text not null default 'open'
          check (position in ('open', 'closed', 'unknown'));
        create index turned_valve on valve (network_id) where position <> 'open';
        set local enable_nestloop = off;
        update valve set position = 'unknown' where (network_id, id) in (
          select network_id, unnest(valves) from repair where status <> 'finished');
        update valve set position = 'closed' where condition = 'stuck_closed'
        """,
    ).block_rollback(),
  ]
}
