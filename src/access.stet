// Who is calling, and which rows they may reach. A statement takes each table from one of these
// functions, and those that allow a write ask for a caller whose role may make it.

import error
import json { Json }
import keys
import sql { Row }
import server/auth
import server/db { Tx }
import server/http { SignedIn, Staff }
import server/tables
import server/verbs

// ## Callers

// In order of rank: each role may do all that those before it may. A planner only reads.
pub type Role = planner | crew | engineer | admin
pub Role is Json
pub Role is Row

const crew_rank = 1
const engineer_rank = 2
expect crew_rank == Int(Role.crew) and engineer_rank == Int(Role.engineer)

// A caller who has that role, or a higher one.
pub type Crew = verbs.HasRole<Text, crew_rank>
pub type Engineer = verbs.HasRole<Text, engineer_rank>

// The first migration adds this account, which is an admin.
const admin_id: Str = "1"

data TokenOwner is Row { id: Int, role: Role }

// The admin's token is a setting. Every other is stored, as its hash.
pub fn sign_in(request: http.SignInRequest, admin_token: keys.Key) -> auth.SignIn<Text> {
  proof = auth.verify_key("ADMIN_TOKEN", request.bearer(), admin_token) catch e {
    return auth.key_unavailable(e)
  }

  if proof is not none {
    return auth.by_proof_lookup(proof, _ => :found(copy admin_id, Int(Role.admin)))
  }

  auth.by_hash(request.bearer(), hash => {
    owner = Accounts.whole().find_by_token<TokenOwner>("token_hash", hash) else return :unknown
    :found("{owner.id}", Int(owner.role))
  })
}

// ## Tables
// Everyone works for one utility, so only an account has an owner.

pub type Accounts {}

Accounts is tables.OfMember {
  name = "account"
  member_column = "id"
}

pub fn accounts_for_staff(staff: Staff<Text>) -> sql.Writable<Accounts, sql.Everyone> {
  Accounts.whole().for_staff(staff)
}

pub type Networks {}
Networks is tables.Shared { name = "network" }

pub fn networks(_: SignedIn<Text>) -> sql.Rows<Networks> { Networks.rows().read_only() }

// ## One network
// Every change to a network starts by locking its row, so changes take turns, and each one sees all
// that came before it. Only a Locked gives rows that can be written.

pub check Network { pub readonly id: Int }
pub check Locked { pub readonly network: Network }

data NamedNetwork { id: Int, name: Text }
NamedNetwork is Row { keyed_by = ["name"] }

pub fn find_network(edit tx: Tx, _: SignedIn<Text>, name: Str) -> Network {
  Network { id: error.found(tx.find<NamedNetwork>(Networks.rows(), name)).id }
}

pub fn lock_network(edit tx: Tx, _: Crew, name: Str) -> Locked { lock(edit tx, name) }

// Adds the network if it's new, and returns whether it was.
pub fn lock_or_add_network(edit tx: Tx, _: Engineer, name: Str) -> (Locked, Bool) {
  added = tx.execute_and_count(
    "insert into {Networks.rows()} (name) values ({name}) on conflict (name) do nothing"
  )
  (lock(edit tx, name), added == 1)
}

fn lock(edit tx: Tx, name: Str) -> Locked {
  found = error.found(tx.find_for_update<NamedNetwork>(Networks.rows(), name))
  Locked { network: Network { id: found.id } }
}

// The tables whose rows belong to a network.
pub type Nodes {}
pub type Mains {}
pub type Valves {}
pub type Customers {}
pub type Repairs {}

Nodes is tables.Shared { name = "node" }
Mains is tables.Shared { name = "main" }
Valves is tables.Shared { name = "valve" }
Customers is tables.Shared { name = "customer" }
Repairs is tables.Shared { name = "repair" }

fn Network.rows<T: tables.Shared>(self) -> sql.Rows<T> {
  T.rows().where("network_id = {@id}").read_only()
}

pub fn Network.nodes(self) -> sql.Rows<Nodes> { @rows<Nodes>() }
pub fn Network.mains(self) -> sql.Rows<Mains> { @rows<Mains>() }
pub fn Network.valves(self) -> sql.Rows<Valves> { @rows<Valves>() }
pub fn Network.customers(self) -> sql.Rows<Customers> { @rows<Customers>() }
pub fn Network.repairs(self) -> sql.Rows<Repairs> { @rows<Repairs>() }

type Writable<T> = sql.Writable<T, sql.Everyone>

fn Locked.rows<T: tables.Shared>(self) -> Writable<T> {
  T.rows().restrict_to("network_id = {@network.id}")
}

pub fn Locked.nodes(self) -> Writable<Nodes> { @rows<Nodes>() }
pub fn Locked.mains(self) -> Writable<Mains> { @rows<Mains>() }
pub fn Locked.valves(self) -> Writable<Valves> { @rows<Valves>() }
pub fn Locked.customers(self) -> Writable<Customers> { @rows<Customers>() }
pub fn Locked.repairs(self) -> Writable<Repairs> { @rows<Repairs>() }
