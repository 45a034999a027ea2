// Edits saved networks at random behind the server's back. The database has to commit just those
// transactions that leave every main with its nodes, and every valve with its main.
import json
import random { Rng }
import sql
import server/db { Tx }
import ./clients { admin }
import ./layout { Main, Valve }
import ./sample

// Only the second has a spur and a spare node, so those rows can change networks with no clash.
fn enter_networks() {
  var gardens = sample.gardens()
  expect admin().put("/networks/first", json.encode(gardens)).status() is 200 | 201

  gardens.junctions.append(["c", "spare"])
  gardens.mains.push(Main { id: "spur", from: "b", to: "c" })
  gardens.valves.push(Valve { id: "spur-b", main: "spur", at: "b" })
  expect admin().put("/networks/second", json.encode(gardens)).status() is 200 | 201
}

fn pick<T: Copy>(edit rng: Rng, choices: [T]) -> T { choices[rng.below(choices.size)] }

// Returns a write that's within the tables' own keys and checks. `fresh` is an id that's not in
// use.
fn draw_edit(edit rng: Rng, networks: [Int], fresh: Str) -> sql.Statement {
  network = pick(edit rng, networks)
  node = pick<Str>(edit rng, ["molteno", "a", "b", "spare", "nowhere"])
  main = pick<Str>(edit rng, ["kloof", "orange", "mill", "nowhere"])
  match rng.below(15) {
    0 => "insert into node values ({network}, {node}, false) on conflict do nothing"
    1 => "delete from node where network_id = {network} and id = {node}"
    2 => "update node set id = {fresh} where network_id = {network} and id = {node}"
    3 => "update node set network_id = {network} where id = 'spare'"
    4 => """
      insert into main select {network}, {main}, 'a', {node} where {node} <> 'a'
      on conflict do nothing
      """
    5 => "delete from main where network_id = {network} and id = {main}"
    6 => "update main set id = {fresh} where network_id = {network} and id = {main}"
    7 => "update main set from_node = {node} where id = {main} and to_node <> {node}"
    8 => "update main set to_node = {node} where id = {main} and from_node <> {node}"
    9 => "update main set network_id = {network} where id = 'spur'"
    10 => "insert into valve values ({network}, {fresh}, {main}, 'a') on conflict do nothing"
    11 => "delete from valve where network_id = {network}"
    12 => "update valve set main = {main} where network_id = {network} and id = 'v3'"
    13 => "update valve set network_id = {network} where id = 'spur-b'"
    else => "update node set network_id = {network} where id = 'c'"
  }
}

// Postgres won't truncate a table whose checks are waiting for the commit, so that comes first.
fn draw_transaction(edit rng: Rng, networks: [Int]) -> List<sql.Statement> {
  var edits = List<sql.Statement>()
  if rng.below(12) == 0 { edits.push("truncate node") }
  if rng.below(12) == 0 { edits.push("truncate main, repair") }
  if rng.below(12) == 0 { edits.push("truncate valve") }
  for n in 0..=rng.below(3) { edits.push(draw_edit(edit rng, networks, "fresh{n}")) }

  edits
}

fn is_whole(edit tx: Tx) -> Bool {
  loose_mains = tx.all<Text>("""
    select id from main
    where 2 <> (
      select count(*) from node
      where node.network_id = main.network_id and node.id in (main.from_node, main.to_node))
    """)
  loose_valves = tx.all<Text>(
    "select id from valve where (network_id, main) not in (select network_id, id from main)"
  )
  loose_mains.is_empty() and loose_valves.is_empty()
}

data RolledBack { was_whole: Bool }

fn would_leave_whole(edits: [sql.Statement]) -> Bool {
  db.transaction(tx => {
    for statement in edits { tx.execute(statement) }
    fail RolledBack { was_whole: is_whole(edit tx) }
  }) catch RolledBack(trial) {
    trial.was_whole
  }
}

fn commit(edits: [sql.Statement]) {
  db.transaction(tx => for statement in edits { tx.execute(statement) })
}

pub fn play(seed: u64, transactions: Int) {
  var rng = random.new(seed), outcomes = Set<Bool>()
  enter_networks()
  networks = db.all<Int>("select id from network order by id")
  for _ in 0..transactions {
    edits = draw_transaction(edit rng, networks)
    should_commit = would_leave_whole(edits)
    outcomes.add(should_commit)
    if should_commit {
      expect commit(edits) succeeds
      enter_networks()
    } else {
      expect commit(edits) fails _
    }
  }

  expect outcomes.size == 2
}
