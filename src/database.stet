// The tables, as the steps that made them. Later steps drop some of what earlier ones add, so these
// are the checks in force today, beside the tables' own keys and `check` clauses:
//
// - finished_repair_is_final: a finished repair never changes.
// - stuck_valve_is_on_no_list: no valve is marked as stuck open while an active repair lists it.
// - active_repair_has_its_main: an active repair's main stays in its network.
// - network_is_whole: every main has its nodes, and every valve has its main. It takes the place
//   of the foreign keys that create_layout gave `main` and `valve`.
// - repair_only_drops_spare_valves: a repair only lets go of a valve that's in its network, and
//   then only if that's stuck open or the repair has narrowed.
//
// repair_keeps_its_valves and repair_only_drops_stuck_valves were earlier forms of the last one,
// and have been dropped. Keep this list true when you add a step.
import server/db
import server/db_rules
import server/idempotency_sql

pub type Migrations {}

// At startup the server runs any of these that it hasn't run before. To change a table, add a step
// at the end, and never edit one that has run.
pub Migrations is db.Schema {
  steps = [
    db.app_id("33a0d61f87bb066b"),
    idempotency_sql.create_table,
    db.step(
      "create_account",
      """
        create table account (
          id bigserial primary key,
          name text not null,
          role text not null,
          token_hash bytea unique);
        insert into account (name, role) values ('admin', 'admin')
        """,
    ),
    db.step(
      "create_network",
      "create table network (id bigserial primary key, name text not null unique)",
    ),
    // Ids sort by their bytes, so that lists come in the same order on every database. The foreign
    // keys of `main` and `valve`, and main's indexes by node, are dropped below.
    db.step(
      "create_layout",
      """
        create table node (
          network_id bigint not null references network,
          id text collate "C" not null,
          is_reservoir boolean not null,
          primary key (network_id, id));
        create table main (
          network_id bigint not null,
          id text collate "C" not null,
          from_node text collate "C" not null,
          to_node text collate "C" not null check (to_node <> from_node),
          primary key (network_id, id),
          foreign key (network_id, from_node) references node,
          foreign key (network_id, to_node) references node);
        create index main_by_from_node on main (network_id, from_node);
        create index main_by_to_node on main (network_id, to_node);
        create table valve (
          network_id bigint not null,
          id text collate "C" not null,
          main text collate "C" not null,
          node text collate "C" not null,
          primary key (network_id, id),
          unique (network_id, main, node),
          foreign key (network_id, main) references main);
        create table customer (
          network_id bigint not null references network,
          id text collate "C" not null,
          kind text not null check (kind in ('household', 'priority_site')),
          mains text[] not null,
          primary key (network_id, id))
        """,
    ),
    // A repair's main and valves have no foreign keys, since a finished one outlasts its layout.
    db.step(
      "create_repair",
      """
        create table repair (
          id bigserial primary key,
          network_id bigint not null references network,
          main text not null,
          status text not null check (status in ('enclosed', 'cannot_isolate', 'finished')),
          valves text[] not null,
          reported_at timestamptz not null default now(),
          finished_at timestamptz check ((finished_at is not null) = (status = 'finished')));
        create index repair_by_network on repair (network_id, id);
        create index active_repair on repair (network_id, id) where status <> 'finished'
        """,
    ),
    db_rules.on_update("finished_repair_is_final", "repair", "old.status <> 'finished'"),
    db.step(
      "add_valve_condition",
      """
        alter table valve add condition text not null default 'working'
          check (condition in ('working', 'stuck_open', 'stuck_closed'));
        create index stuck_valve on valve (network_id) where condition <> 'working'
        """,
    ),
    // No longer in force. It stopped a repair from dropping a valve that could be closed, but
    // missed one that had left the network.
    db_rules.on_update(
      "repair_keeps_its_valves",
      "repair",
      """
        not exists (
          select 1 from valve
          where valve.network_id = old.network_id and valve.id = any(old.valves)
            and valve.id <> all(new.valves) and valve.condition <> 'stuck_open')
        """,
    ),
    // No longer in force. It only let a repair drop a valve that was stuck open, so none could
    // narrow.
    db_rules.on_update(
      "repair_only_drops_stuck_valves",
      "repair",
      """
        not exists (
          select unnest(old.valves)
          except select unnest(new.valves)
          except select valve.id from valve
            where valve.network_id = old.network_id and valve.condition = 'stuck_open')
        """,
    ),
    db_rules.drop("repair_keeps_its_valves"),
    db_rules.on_update(
      "stuck_valve_is_on_no_list",
      "valve",
      """
        new.condition <> 'stuck_open' or not exists (
          select 1 from repair
          where repair.network_id = new.network_id and repair.status <> 'finished'
            and new.id = any(repair.valves))
        """,
    ),
    // An active repair's main stays in its network. The key is deferred, since a replacement
    // deletes every main first.
    db.step(
      "active_repair_has_its_main",
      """
        alter table repair
          add active_main text collate "C"
            generated always as (case when status <> 'finished' then main end) stored,
          add constraint active_repair_has_its_main foreign key (network_id, active_main)
            references main deferrable initially deferred;
        create index repair_by_active_main on repair (network_id, active_main)
        """,
    ),
    // Postgres checks a foreign key row by row. For a network that its statistics don't have, any
    // index that begins with network_id looks as good as the right one, and with the wrong one each
    // check reads the whole network. So the foreign keys of `main` and `valve` go, and `main` keeps
    // just one index. network_is_whole checks the same references.
    db.step(
      "drop_main_foreign_keys",
      """
        alter table main
          drop constraint main_network_id_from_node_fkey,
          drop constraint main_network_id_to_node_fkey;
        drop index main_by_from_node, main_by_to_node
        """,
    ),
    db.step(
      "drop_valve_foreign_key",
      "alter table valve drop constraint valve_network_id_main_fkey",
    ),
    // Every main has its nodes, and every valve has its main. A write that could break a network
    // puts it in `unchecked_network`, by the triggers of the three watch_ steps, and the commit
    // checks it once, and takes it out again. A rule from db_rules would run for each row that's
    // written, which doubles the time to replace a city.
    //
    // The check has no join, so no plan can read the network again for each row. It updates the
    // network's row so that writers take turns, and one whose snapshot is out of date is refused.
    db.step(
      "network_is_whole",
      """
        create table unchecked_network (id bigint primary key);

        create function check_network() returns trigger
        language plpgsql set enable_seqscan = off as $$
        begin
          update network set name = name where id = new.id;
          if exists (
            select unnest(array[from_node, to_node]) from main where network_id = new.id
            except select id from node where network_id = new.id
          ) or exists (
            select valve.main from valve where network_id = new.id
            except select id from main where network_id = new.id
          ) then
            raise foreign_key_violation using message = format(
              'network %s (%s) has a main without a node, or a valve without its main',
              new.id, (select name from network where id = new.id));
          end if;

          delete from unchecked_network where id = new.id;
          return null;
        end $$;

        create constraint trigger network_is_whole after insert on unchecked_network
          deferrable initially deferred for each row execute function check_network();

        create function mark_unchecked() returns trigger language plpgsql as $$
        declare
          ids bigint[];
        begin
          if tg_op = 'UPDATE' then
            ids := array[old.network_id, new.network_id];
          elsif tg_op = 'TRUNCATE' then
            ids := array(select network_id from main union select network_id from valve);
          else
            ids := array(select distinct network_id from changed);
          end if;

          insert into unchecked_network select unnest(ids) on conflict do nothing;
          return null;
        end $$
        """,
    ),
    db.step(
      "watch_nodes",
      """
        create trigger watch_deletes after delete on node
          referencing old table as changed execute function mark_unchecked();
        create trigger watch_updates after update of network_id, id on node
          for each row execute function mark_unchecked();
        create trigger watch_truncates after truncate on node execute function mark_unchecked()
        """,
    ),
    db.step(
      "watch_mains",
      """
        create trigger watch_inserts after insert on main
          referencing new table as changed execute function mark_unchecked();
        create trigger watch_deletes after delete on main
          referencing old table as changed execute function mark_unchecked();
        create trigger watch_updates after update on main
          for each row execute function mark_unchecked();
        create trigger watch_truncates after truncate on main execute function mark_unchecked()
        """,
    ),
    db.step(
      "watch_valves",
      """
        create trigger watch_inserts after insert on valve
          referencing new table as changed execute function mark_unchecked();
        create trigger watch_updates after update of network_id, main on valve
          for each row execute function mark_unchecked()
        """,
    ),
    // The server mustn't start on a network that was broken before network_is_whole was added.
    db.step(
      "check_saved_networks",
      "set constraints all immediate; insert into unchecked_network select id from network",
    ),
    // Nobody confirmed the valves that repairs already hold. An older build mustn't start after
    // this, since its crews would open valves that stay `closed` here.
    db.step(
      "add_valve_position",
      """
        alter table valve add position text not null default 'open'
          check (position in ('open', 'closed', 'unknown'));
        create index turned_valve on valve (network_id) where position <> 'open';
        set local enable_nestloop = off;
        update valve set position = 'unknown' where (network_id, id) in (
          select network_id, unnest(valves) from repair where status <> 'finished');
        update valve set position = 'closed' where condition = 'stuck_closed'
        """,
    ).block_rollback(),
    // The mains and nodes in each leak's zone, as isolation.stet defines it. A zone is searched
    // once, and is named for the first of its leaks. The search looks its joints up in a jsonb
    // object, since no index finds a node's mains.
    db.step(
      "create_zones_of",
      """
        create function zones_of(network bigint, leaks text[]) returns table (zone text, place text)
        language plpgsql as $$
        declare
          outlets jsonb;
          places text[];
        begin
          with open_end (main, node) as (
            select id, unnest(array[from_node, to_node]) from main where network_id = network
            except select main, node from valve
              where network_id = network and condition <> 'stuck_open')
          select jsonb_object_agg(here, beyond) into outlets from (
            select 'main ' || main, array_agg('node ' || node) from open_end group by main
            union all
            select 'node ' || node, array_agg('main ' || main) from open_end group by node
          ) outlet (here, beyond);

          while cardinality(leaks) > 0 loop
            places := array(
              with recursive reached (here) as (
                select leaks[1] union select jsonb_array_elements_text(outlets -> here) from reached)
              select here from reached);
            return query select leaks[1], unnest(places);
            leaks := array(select unnest(leaks) except select unnest(places));
          end loop;
        end $$
        """,
    ),
    // Whether each of the repairs in `ids` is enclosed, and holds just its nearest valves, all
    // closed. `held` is worked out first, so that no plan can copy a zone's list for each of its
    // places.
    db.step(
      "create_are_narrowed",
      """
        create function are_narrowed(network bigint, ids bigint[]) returns boolean
        language sql as $$
          with leak as (
            select id, 'main ' || main as place, status, valves from repair where id = any(ids)
          ), inside as (
            select * from zones_of(network, array(select place from leak))
          ), held as materialized (
            select zone, status, valves from leak join inside using (place)
          ), nearest as (
            select zone, id as valve, position from inside join (
              select id, position, unnest(array['main ' || main, 'node ' || node]) as place
              from valve where network_id = network) side using (place)
            group by zone, id, position having count(*) = 1
          ), enclosure as (
            select zone, array_agg(valve order by valve) as valves from nearest group by zone)
          select not exists (select from nearest where position <> 'closed')
            and not exists (
              select place from inside
              intersect select 'node ' || id from node where network_id = network and is_reservoir)
            and not exists (
              select from held left join enclosure using (zone)
              where status <> 'enclosed' or coalesce(enclosure.valves, array[]::text[])
                <> array(select unnest(held.valves) collate "C" order by 1))
        $$
        """,
    ),
    // A repair may drop a valve of its network if that's stuck open, or by narrowing. It isn't
    // enough that those it keeps are closed, since that would let a crew in the trench lose any of
    // its valves. As with network_is_whole, the commit checks each network once, however many of
    // its repairs changed.
    //
    // This also refuses a replacement that leaves out a repair's valve. A rule on deleting valves
    // would be more direct, but it slows the replacement of a city by several seconds.
    db.step(
      "repair_only_drops_spare_valves",
      """
        create table unchecked_drop (
          network_id bigint not null, repair_id bigint not null, valves text[] not null);

        create function mark_drop() returns trigger language plpgsql as $$
        begin
          insert into unchecked_drop select old.network_id, old.id, array_agg(id)
          from (select unnest(old.valves) except select unnest(new.valves)) dropped (id)
          having count(*) > 0;
          return null;
        end $$;

        create trigger watch_drops after update of valves on repair
          for each row execute function mark_drop();

        create function check_drops() returns trigger
        language plpgsql set enable_seqscan = off set enable_nestloop = off set jit = off as $$
        declare
          ids bigint[];
          is_any_gone boolean;
        begin
          if not exists (select from unchecked_drop where network_id = new.network_id) then
            return null;
          end if;

          with taken as (delete from unchecked_drop where network_id = new.network_id returning *)
          select array_agg(distinct repair_id), bool_or(valve.id is null) into ids, is_any_gone
          from (select repair_id, unnest(valves) as id from taken) dropped
            left join valve on valve.network_id = new.network_id and valve.id = dropped.id
          where valve.condition is distinct from 'stuck_open';

          if ids is null then return null; end if;
          if is_any_gone or not are_narrowed(new.network_id, ids) then
            raise check_violation using message = format(
              'one of the repairs %s has dropped a valve that it has to keep', ids);
          end if;

          return null;
        end $$;

        create constraint trigger repair_only_drops_spare_valves after insert on unchecked_drop
          deferrable initially deferred for each row execute function check_drops()
        """,
    ),
    db_rules.drop("repair_only_drops_stuck_valves"),
    // A position that was sent before this can't be taken back. An older build mustn't start after
    // this, since it would change a valve and leave an `undo_to` that's out of date.
    db.step(
      "add_valve_undo_to",
      "alter table valve add undo_to text check (undo_to in ('open', 'closed', 'unknown'))",
    ).block_rollback(),
  ]
}
