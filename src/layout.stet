// A network as an engineer enters it. Reservoirs and junctions are its nodes. A main joins two
// nodes, a valve sits at one end of a main, and a customer draws water from the middle of one.
import error
import json { Json }
import sql { Row }

const letters_and_digits = ascii_set_where(c => c is 'a'..='z' | 'A'..='Z' | '0'..='9')
const punctuation = ascii_set("-_.")

// A name can go in a URL's path as it is.
fn is_name(text: Str) -> Bool {
  1 <= text.size <= 64
    and letters_and_digits.has(text[0])
    and text.bytes.all(c => letters_and_digits.has(c) or punctuation.has(c))
}

pub type Name = Text
  where is_name(it),
    "must be 1 to 64 letters, digits, '-', '_' or '.', and begin with a letter or digit"

pub data Main is Json { id: Name, from: Name, to: Name }

pub Main is Row {
  from as "from_node"
  to as "to_node"
}

// `at` is the node at whose end of the main the valve sits.
pub data Valve is Json { id: Name, main: Name, at: Name }
pub Valve is Row { at as "node" }

// A priority site, such as a clinic, needs a tanker when it's dry.
pub type CustomerKind = household | priority_site
pub CustomerKind is Json
pub CustomerKind is Row

type Connections = List<Name> where 1 <= it.size <= 8, "must have 1 to 8 mains"

// A customer has water as long as any one of their mains does.
pub data Customer is Json, Row { id: Name, kind: CustomerKind, mains: Connections }

type Reservoirs = List<Name> where 1 <= it.size <= 1_000, "must have 1 to 1,000 items"
type Junctions = List<Name> where it.size <= 50_000, "must have at most 50,000 items"
type Mains = List<Main> where it.size <= 50_000, "must have at most 50,000 items"
type Valves = List<Valve> where it.size <= 100_000, "must have at most 100,000 items"
type Customers = List<Customer> where it.size <= 200_000, "must have at most 200,000 items"

pub data Layout is Json {
  reservoirs: Reservoirs,
  junctions: Junctions,
  mains: Mains,
  valves: Valves,
  customers: Customers,
}

// Fails with 400, naming the field, unless every name is unique and every reference makes sense.
pub fn Layout.validate(self) {
  var nodes = Set<Text>()
  for i, id in @reservoirs {
    if not nodes.add(id) { fail invalid("reservoirs[{i}]", "another node has that id") }
  }

  for i, id in @junctions {
    if not nodes.add(id) { fail invalid("junctions[{i}]", "another node has that id") }
  }

  mains = validate_mains(@mains, nodes)
  validate_valves(@valves, mains)
  validate_customers(@customers, mains)
}

// Returns the mains by their ids.
fn validate_mains(mains: [Main], nodes: Set<Text>) -> Map<Text, Main> {
  var by_id = Map<Text, Main>()
  for i, main in mains {
    if by_id.has(main.id) { fail invalid("mains[{i}].id", "another main has that id") }
    if not nodes.has(main.from) { fail invalid("mains[{i}].from", "there's no such node") }
    if not nodes.has(main.to) { fail invalid("mains[{i}].to", "there's no such node") }
    if main.from == main.to {
      fail invalid("mains[{i}].to", "a main joins two different nodes")
    }

    by_id[main.id] = main
  }

  by_id
}

fn validate_valves(valves: [Valve], mains: Map<Text, Main>) {
  var ids = Set<Text>(), places = Set<(Text, Text)>()
  for i, valve in valves {
    if not ids.add(valve.id) { fail invalid("valves[{i}].id", "another valve has that id") }
    main = mains.get(valve.main) else fail invalid("valves[{i}].main", "there's no such main")
    if valve.at != main.from and valve.at != main.to {
      fail invalid("valves[{i}].at", "that isn't an end of the valve's main")
    }

    if not places.put((valve.main, valve.at)) {
      fail invalid("valves[{i}].at", "that end of the main already has a valve")
    }
  }
}

fn validate_customers(customers: [Customer], mains: Map<Text, Main>) {
  var ids = Set<Text>()
  for i, customer in customers {
    if not ids.add(customer.id) {
      fail invalid("customers[{i}].id", "another customer has that id")
    }

    for j, main in customer.mains {
      if not mains.has(main) {
        fail invalid("customers[{i}].mains[{j}]", "there's no such main")
      }

      if customer.mains[..j].has(main) {
        fail invalid("customers[{i}].mains[{j}]", "that main is listed twice")
      }
    }
  }
}

pub fn invalid(field: Str, take reason: error.Sentence) -> error.Error {
  error.with_field(error.bad_request(reason, code: "invalid_network"), field)
}
