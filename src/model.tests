// A slow, plain picture of a town, written from SPEC.md and using none of the service's code.
// Nodes and mains go by their numbers.
import json { Json }

pub data Pipe { from: Int, to: Int, from_valve: Text?, to_valve: Text? }

// Each main has one household. The clinic draws from the first main and the second.
pub data Town { node_count: Int, reservoirs: List<Int>, pipes: List<Pipe> }

data End { main: Int, node: Int, valve: Text? }

fn Town.ends(self) -> List<End> {
  var ends = List<End>()
  for main, pipe in @pipes {
    ends.push(End { main, node: pipe.from, valve: pipe.from_valve })
    ends.push(End { main, node: pipe.to, valve: pipe.to_valve })
  }

  ends
}

pub fn Town.valves(self) -> List<Text> { @ends().filter_map(end => copy end.valve) }

// The valves that both towns have, but on different mains or at different nodes.
pub fn Town.valves_moved_since(self, earlier: Town) -> Set<Text> {
  moved = @ends().filter(end => earlier.ends().any(was => was.valve == end.valve and was != end))
  Set.of(moved.filter_map(end => copy end.valve))
}

// The nodes that a main joins, or none if the town doesn't have it.
pub fn Town.street(self, main: Int) -> Set<Int> {
  Set.of(@ends().filter(end => end.main == main).map(end => end.node))
}

data Water { nodes: Set<Int>, mains: Set<Int> }

// Lets water through each open end, over and over, for as long as it could go any further.
fn Town.pour(self, take water: Water, closed: Set<Text>) -> Water {
  ends = @ends()
  for _ in ends {
    for end in ends {
      if end.valve is some(valve) and closed.has(valve) { continue }
      if water.nodes.has(end.node) { water.mains.add(end.main) }
      if water.mains.has(end.main) { water.nodes.add(end.node) }
    }
  }

  water
}

pub fn Town.wet_mains(self, closed: Set<Text>) -> Set<Int> {
  @pour(Water { nodes: Set.of(@reservoirs), mains: Set() }, closed).mains
}

// Where dye would go, if it were poured in at the leak.
fn Town.dye(self, leak: Int, closable: Set<Text>) -> Water {
  @pour(Water { nodes: Set(), mains: Set.of([leak]) }, closable)
}

// The valves that would have dye on just one side.
pub fn Town.nearest_valves(self, leak: Int, closable: Set<Text>) -> Set<Text> {
  dye = @dye(leak, closable)
  edge = @ends().filter(end => dye.mains.has(end.main) != dye.nodes.has(end.node))
  Set.of(edge.filter_map(end => copy end.valve))
}

pub fn Town.valves_passed(self, leak: Int, closable: Set<Text>) -> Set<Text> {
  dye = @dye(leak, closable)
  inside = @ends().filter(end => dye.mains.has(end.main) and dye.nodes.has(end.node))
  Set.of(inside.filter_map(end => copy end.valve)).difference(closable)
}

pub fn Town.reservoirs_reached(self, leak: Int, closable: Set<Text>) -> Set<Text> {
  dye = @dye(leak, closable)
  Set.of(@reservoirs.filter(node => dye.nodes.has(node)).map(node => "{node}"))
}

pub fn Town.dry_customers(self, closed: Set<Text>) -> Set<Text> {
  wet = @wet_mains(closed)
  var dry = Set<Text>()
  for main in 0..@pipes.size {
    if not wet.has(main) { dry.add("h{main}") }
  }

  if not wet.has(0) and not wet.has(1) { dry.add("clinic") }
  dry
}

data MainBody { id: Text, from: Text, to: Text }
data ValveBody { id: Text, main: Text, at: Text }
data CustomerBody { id: Text, kind: Text, mains: List<Text> }

data Body is Json {
  reservoirs: List<Text>,
  junctions: List<Text>,
  mains: List<MainBody>,
  valves: List<ValveBody>,
  customers: List<CustomerBody>,
}

// Nodes and mains both get plain numbers as ids, so that mixing the two up would show.
pub fn Town.body(self) -> Text {
  var body = Body { reservoirs: [], junctions: [], mains: [], valves: [], customers: [] }
  for node in 0..@node_count {
    if @reservoirs.has(node) {
      body.reservoirs.push("{node}")
    } else {
      body.junctions.push("{node}")
    }
  }

  for main, pipe in @pipes {
    body.mains.push(MainBody { id: "{main}", from: "{pipe.from}", to: "{pipe.to}" })
    body.customers.push(CustomerBody { id: "h{main}", kind: "household", mains: ["{main}"] })
  }

  for end in @ends() {
    if end.valve is some(id) {
      body.valves.push(ValveBody { id, main: "{end.main}", at: "{end.node}" })
    }
  }

  body.customers.push(CustomerBody { id: "clinic", kind: "priority_site", mains: ["0", "1"] })
  json.encode(body)
}
