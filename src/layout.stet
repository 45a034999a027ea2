// A network as an engineer enters it. Reservoirs and junctions are its nodes. A main joins two
// nodes, a valve sits at one end of a main, and a customer draws water from the middle of one.
import error
import json { Json }
import sql { Row }

const letters_and_digits = ascii_set_where(c => c is 'a'..='z' | 'A'..='Z' | '0'..='9')
const punctuation = ascii_set("-_.")

// A name can go in a URL's path as it is.
fn is_name(text: Str) -> Bool {
  1 <= text.size <= 64
    and letters_and_digits.has(text[0])
    and text.bytes.all(c => letters_and_digits.has(c) or punctuation.has(c))
}

pub type Name = Text
  where is_name(it),
    "must be 1 to 64 letters, digits, '-', '_' or '.', and begin with a letter or digit"

pub data Main is Json { id: Name, from: Name, to: Name }

pub Main is Row {
  from as "from_node"
  to as "to_node"
}

// `at` is the node at whose end of the main the valve sits.
pub data Valve is Json { id: Name, main: Name, at: Name }
pub Valve is Row { at as "node" }

// A priority site, such as a clinic, needs a tanker when it's dry.
pub type CustomerKind = household | priority_site
pub CustomerKind is Json
pub CustomerKind is Row

type Connections = List<Name> where 1 <= it.size <= 8, "must have 1 to 8 mains"

// A customer has water as long as any one of their mains does.
pub data Customer is Json, Row { id: Name, kind: CustomerKind, mains: Connections }

type Reservoirs = List<Name> where 1 <= it.size <= 1_000, "must have 1 to 1,000 items"
type Junctions = List<Name> where it.size <= 50_000, "must have at most 50,000 items"
type Mains = List<Main> where it.size <= 50_000, "must have at most 50,000 items"
type Valves = List<Valve> where it.size <= 100_000, "must have at most 100,000 items"
type Customers = List<Customer> where it.size <= 200_000, "must have at most 200,000 items"

pub data Layout is Json {
  reservoirs: Reservoirs,
  junctions: Junctions,
  mains: Mains,
  valves: Valves,
  customers: Customers,
}

pub spec fn Main.ends_at(self, node: Text) -> Bool { @from == node or @to == node }

// Water flows both ways, so it doesn't matter which end is `from`.
pub spec fn Main.is_same_pipe(self, other: Main) -> Bool {
  @id == other.id
    and @ends_at(other.from)
    and @ends_at(other.to)
    and other.ends_at(@from)
    and other.ends_at(@to)
}

pub spec fn Valve.sits_at(self, main: Text, node: Text) -> Bool { @main == main and @at == node }

spec fn Layout.has_node(self, id: Text) -> Bool {
  (any reservoir in @reservoirs { reservoir == id })
    or any junction in @junctions { junction == id }
}

pub spec fn Layout.has_main(self, id: Text) -> Bool {
  any main in @mains { main.id == id }
}

pub spec fn Layout.has_valve(self, id: Text) -> Bool {
  any valve in @valves { valve.id == id }
}

// Whether a main with that id has an end at the node.
pub spec fn Layout.has_end(self, id: Text, node: Text) -> Bool {
  any main in @mains { main.id == id and main.ends_at(node) }
}

spec fn are_distinct_nodes(reservoirs: [Name], junctions: [Name]) -> Bool {
  (every i in 0..reservoirs.size {
    every j in 0..i { reservoirs[i] != reservoirs[j] }
  })
    and (every i in 0..junctions.size {
      every j in 0..i { junctions[i] != junctions[j] }
    })
    and every junction in junctions {
      every reservoir in reservoirs { junction != reservoir }
    }
}

// Whether no two valves share an id, or an end of a main.
pub spec fn are_distinct_valves(valves: [Valve]) -> Bool {
  every i in 0..valves.size {
    every j in 0..i {
      valves[i].id != valves[j].id
        and (valves[i].main != valves[j].main or valves[i].at != valves[j].at)
    }
  }
}

spec fn Customer.has_distinct_mains(self) -> Bool {
  every i in 0..@mains.size {
    every j in 0..i { @mains[i] != @mains[j] }
  }
}

// Whether every name is unique and every reference makes sense.
pub spec fn Layout.is_valid(self) -> Bool {
  opaque
  are_distinct_nodes(@reservoirs, @junctions)
    and (every i in 0..@mains.size {
      every j in 0..i { @mains[i].id != @mains[j].id }
    })
    and (every main in @mains {
      @has_node(main.from) and @has_node(main.to) and main.from != main.to
    })
    and are_distinct_valves(@valves)
    and (every valve in @valves { @has_end(valve.main, valve.at) })
    and (every i in 0..@customers.size {
      every j in 0..i { @customers[i].id != @customers[j].id }
    })
    and every customer in @customers {
      customer.has_distinct_mains() and every main in customer.mains { @has_main(main) }
    }
}

// Fails with 400, naming the field.
pub fn Layout.validate(self) {
  claim succeeds == @is_valid()

  nodes = validate_nodes(@reservoirs, @junctions)
  mains = validate_mains(@mains, nodes)
  validate_valves(@valves, mains)
  validate_customers(@customers, mains)
}

fn validate_nodes(reservoirs: [Name], junctions: [Name]) -> Set<Text> {
  claim succeeds == are_distinct_nodes(reservoirs, junctions)
  claim if succeeds {
    every id: Text {
      result.has(id)
        == ((any reservoir in reservoirs { reservoir == id })
          or any junction in junctions { junction == id })
    }
  }

  var nodes = Set<Text>()
  for i, id in reservoirs {
    invariant every node: Text {
      nodes.has(node) == any j in 0..i { reservoirs[j] == node }
    }

    invariant every j in 0..i {
      every k in 0..j { reservoirs[j] != reservoirs[k] }
    }

    if not nodes.add(id) { fail invalid("reservoirs[{i}]", "another node has that id") }
  }

  for i, id in junctions {
    invariant every node: Text {
      nodes.has(node)
        == ((any reservoir in reservoirs { reservoir == node })
          or any j in 0..i { junctions[j] == node })
    }

    invariant are_distinct_nodes(reservoirs, junctions[..i])

    if not nodes.add(id) { fail invalid("junctions[{i}]", "another node has that id") }
  }

  nodes
}

// Returns the mains by their ids.
fn validate_mains(mains: [Main], nodes: Set<Text>) -> Map<Text, Main> {
  claim succeeds
    == ((every i in 0..mains.size {
      every j in 0..i { mains[i].id != mains[j].id }
    })
      and every main in mains {
        nodes.has(main.from) and nodes.has(main.to) and main.from != main.to
      })

  claim if succeeds {
    every main in mains { result.get(main.id) == some(main) }
  }

  claim if succeeds {
    every id, main in result { main.id == id and mains.has(main) }
  }

  var by_id = Map<Text, Main>()
  for i, main in mains {
    invariant every j in 0..i { by_id.get(mains[j].id) == some(mains[j]) }
    invariant every id, done in by_id {
      done.id == id and any j in 0..i { mains[j] == done }
    }

    if by_id.has(main.id) { fail invalid("mains[{i}].id", "another main has that id") }
    if not nodes.has(main.from) { fail invalid("mains[{i}].from", "there's no such node") }
    if not nodes.has(main.to) { fail invalid("mains[{i}].to", "there's no such node") }
    if main.from == main.to {
      fail invalid("mains[{i}].to", "a main joins two different nodes")
    }

    by_id[main.id] = main
  }

  by_id
}

fn validate_valves(valves: [Valve], mains: Map<Text, Main>) {
  claim succeeds
    == (are_distinct_valves(valves) and every valve in valves {
      mains.get(valve.main) is some(main) and main.ends_at(valve.at)
    })

  var ids = Set<Text>(), places = Set<(Text, Text)>()
  for i, valve in valves {
    invariant every id: Text {
      ids.has(id) == any j in 0..i { valves[j].id == id }
    }

    invariant every place: (Text, Text) {
      places.has(place) == any j in 0..i { valves[j].main == place.0 and valves[j].at == place.1 }
    }

    invariant are_distinct_valves(valves[..i])

    if not ids.add(valve.id) { fail invalid("valves[{i}].id", "another valve has that id") }
    main = mains.get(valve.main) else fail invalid("valves[{i}].main", "there's no such main")
    if valve.at != main.from and valve.at != main.to {
      fail invalid("valves[{i}].at", "that isn't an end of the valve's main")
    }

    if not places.put((valve.main, valve.at)) {
      fail invalid("valves[{i}].at", "that end of the main already has a valve")
    }
  }
}

fn validate_customers(customers: [Customer], mains: Map<Text, Main>) {
  claim succeeds
    == ((every i in 0..customers.size {
      every j in 0..i { customers[i].id != customers[j].id }
    })
      and every customer in customers {
        customer.has_distinct_mains() and every main in customer.mains { mains.has(main) }
      })

  var ids = Set<Text>()
  for i, customer in customers {
    invariant every id: Text {
      ids.has(id) == any j in 0..i { customers[j].id == id }
    }

    invariant every j in 0..i {
      every k in 0..j { customers[j].id != customers[k].id }
    }

    if not ids.add(customer.id) {
      fail invalid("customers[{i}].id", "another customer has that id")
    }

    for j, main in customer.mains {
      if not mains.has(main) {
        fail invalid("customers[{i}].mains[{j}]", "there's no such main")
      }

      if customer.mains[..j].has(main) {
        fail invalid("customers[{i}].mains[{j}]", "that main is listed twice")
      }
    }
  }
}

pub fn invalid(field: Str, take reason: error.Sentence) -> error.Error {
  error.with_field(error.bad_request(reason, code: "invalid_network"), field)
}
