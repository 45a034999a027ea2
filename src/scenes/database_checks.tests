// What the database refuses, when a test writes to it behind the server's back.
import server/db
import server/test_db
import /src/clients { finish, report_leak, set_up_town, start_repair }
import /src/gardens { set_up_wide_repair }
import /src/hand_edits
import /src/main { with_server }
import /src/sample

with main

fn remove_main(id: Text) {
  db.transaction(tx => {
    tx.execute("delete from valve where main = {id}")
    tx.execute("delete from main where id = {id}")
  })
}

// ## Repairs

test "the database refuses to let an active repair drop a working valve, or to restart one" {
  with_server(() => {
    crew = set_up_town()
    _ = report_leak(crew, "ab")
    _ = finish(crew, start_repair(crew, "bc"), "bc")
    with db.Pool = db.new_pool(), db.Db = test_db.of_scene() {
      expect db.execute("update repair set valves = array['ab-a'] where main = 'ab'") fails _
      expect db.execute(
        "update repair set status = 'enclosed', finished_at = null where main = 'bc'"
      ) fails _
      _ = db.execute("update repair set valves = array['ab-a', 'ab-b', 'bc-c'] where main = 'ab'")
    }
  })
}

test "the database keeps an active repair's main in its network" {
  with_server(() => {
    crew = set_up_town()
    id = start_repair(crew, "cd")
    with db.Pool = db.new_pool(), db.Db = test_db.of_scene() {
      expect remove_main("cd") fails _
      _ = finish(crew, id, "cd")
      expect remove_main("cd") succeeds
    }
  })
}

test "the database has a repair drop a valve that's stuck open, but not one that's been removed" {
  with_server(() => {
    _ = report_leak(set_up_town(), "ab")
    with db.Pool = db.new_pool(), db.Db = test_db.of_scene() {
      expect db.transaction(tx => {
        tx.execute("delete from valve where id = 'ab-b'")
        tx.execute("update repair set valves = array['ab-a', 'bc-c']")
      }) fails _

      expect db.execute("update valve set condition = 'stuck_open' where id = 'ab-b'") fails _
      expect db.transaction(tx => {
        tx.execute("update valve set condition = 'stuck_open' where id = 'ab-b'")
        tx.execute("update repair set valves = array['ab-a', 'bc-c']")
      }) succeeds
    }
  })
}

test "the database lets a repair narrow to its nearest valves once they're closed, and no further" {
  with_server(() => {
    _ = set_up_wide_repair()
    with db.Pool = db.new_pool(), db.Db = test_db.of_scene() {
      expect db.execute("update repair set valves = array['v1', 'v2']") fails _
      expect db.execute("update repair set valves = array['v1', 'v3']") fails _
      expect db.execute("update repair set valves = array[]::text[]") fails _

      _ = db.execute("update valve set position = 'unknown' where id = 'v2'")
      expect db.execute("update repair set valves = array['v1', 'v2']") fails _

      _ = db.execute("update valve set position = 'closed' where id = 'v2'")
      expect db.execute("update repair set valves = array['v1']") fails _
      expect db.execute("update repair set valves = array['v1', 'v3']") fails _
      expect db.execute(
        "update repair set valves = array['v1', 'v2'], status = 'cannot_isolate'"
      ) fails _
      expect db.transaction(tx => {
        tx.execute("delete from valve where id = 'v3'")
        tx.execute("update repair set valves = array['v1', 'v2']")
      }) fails _

      // v2 is then the only valve on the zone's edge, but the reservoir is inside it.
      expect db.transaction(tx => {
        tx.execute("update valve set condition = 'stuck_open' where id = 'v1'")
        tx.execute("update repair set valves = array['v2']")
      }) fails _

      expect db.execute("update repair set valves = array['v2', 'v1']") succeeds
    }
  })
}

// ## Keeping a saved network whole

test "the database refuses to leave a main without a node, or a valve without its main" {
  with_server(() => {
    crew = set_up_town(sample.gardens())
    with db.Pool = db.new_pool(), db.Db = test_db.of_scene() {
      expect db.execute("delete from main where id = 'mill'") fails _
      expect db.execute("delete from node where id = 'molteno'") fails _
      expect db.execute("update main set to_node = 'nowhere' where id = 'orange'") fails _
      expect db.execute("""
        insert into valve (network_id, id, main, node) select id, 'v4', 'nowhere', 'a' from network
        """) fails _
    }

    leak = report_leak(crew, "kloof")
    expect leak.json_at("closing_list") == `["v1","v2"]`
    expect leak.json_at("affected")
      == `{"household_count":1,"households":["12-kloof"],"tanker_sites":[]}`
  })
}

test "the database commits just the edits that leave every network whole" {
  set_time_limit(2m)
  with_server(() => {
    with db.Pool = db.new_pool(), db.Db = test_db.of_scene() {
      hand_edits.play(u64(each(0..8)), transactions: 60)
    }
  })
}

test "a main or a valve can't be left in a network that isn't there" {
  with_server(() => {
    _ = set_up_town(sample.gardens())
    with db.Pool = db.new_pool(), db.Db = test_db.of_scene() {
      expect db.execute("insert into main values (0, 'stray', 'a', 'b')") fails _
      expect db.execute("update valve set network_id = 0 where id = 'v3'") fails _
      expect db.execute("truncate network cascade") fails _
      expect db.transaction(tx => {
        tx.execute("delete from customer")
        tx.execute("delete from node")
        tx.execute("delete from network")
      }) fails _
    }
  })
}
