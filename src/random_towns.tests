// Makes up towns, and changes them as an engineer might.
import random { Rng }
import ./model { Pipe, Town }

fn new_valve(edit rng: Rng) -> Text { "v{rng.below(1 << 48).hex(12)}" }

fn new_pipe(edit rng: Rng, from: Int, to: Int) -> Pipe {
  var pipe = Pipe { from, to, from_valve: none, to_valve: none }
  if rng.below(4) > 0 { pipe.from_valve = new_valve(edit rng) }
  if rng.below(4) > 0 { pipe.to_valve = new_valve(edit rng) }
  pipe
}

fn other_node(edit rng: Rng, town: Town, node: Int) -> Int {
  (node + 1 + rng.below(town.node_count - 1)) % town.node_count
}

fn add_loop(edit rng: Rng, edit town: Town) {
  from = rng.below(town.node_count)
  to = other_node(edit rng, town, from)
  town.pipes.push(new_pipe(edit rng, from, to))
}

pub fn new_town(edit rng: Rng) -> Town {
  var town = Town { node_count: 3 + rng.below(6), reservoirs: [0], pipes: [] }
  if rng.below(2) == 0 { town.reservoirs.push(town.node_count - 1) }
  for node in 1..town.node_count {
    earlier = rng.below(node)
    town.pipes.push(new_pipe(edit rng, earlier, node))
  }

  for _ in 0..rng.below(5) { add_loop(edit rng, edit town) }

  town
}

// Puts the valve, or none, at some end of a main, and returns what was there.
fn fit_somewhere(edit rng: Rng, edit town: Town, take valve: Text?) -> Text? {
  main = rng.below(town.pipes.size)
  edit pipe = town.pipes[main]
  if rng.below(2) == 0 {
    replace(edit pipe.from_valve, valve)
  } else {
    replace(edit pipe.to_valve, valve)
  }
}

fn turned_around(pipe: Pipe) -> Pipe {
  Pipe { from: pipe.to, to: pipe.from, from_valve: pipe.to_valve, to_valve: pipe.from_valve }
}

// The first half keeps the main's number, and gets a valve at the new junction.
fn split(edit rng: Rng, edit town: Town, main: Int) {
  (whole, middle) = (town.pipes[main], town.node_count)
  town.node_count += 1
  town.pipes[main] = Pipe { ..whole, to: middle, to_valve: new_valve(edit rng) }
  town.pipes.push(Pipe { ..whole, from: middle, from_valve: none })
}

// The change may be one that the server has to refuse.
pub fn alter(edit rng: Rng, edit town: Town) {
  (main, other) = (rng.below(town.pipes.size), rng.below(town.pipes.size))
  match rng.below(15) {
    0..=2 => add_loop(edit rng, edit town)
    // A valve is added to an old main, or takes the place of another.
    3..=4 => {
      valve = new_valve(edit rng)
      _ = fit_somewhere(edit rng, edit town, valve)
    }
    5..=6 => _ = fit_somewhere(edit rng, edit town, none)
    // A valve moves, or two change places.
    7..=8 => {
      moved = town.pipes[main].from_valve.take()
      town.pipes[main].from_valve = replace(edit town.pipes[other].to_valve, moved)
    }
    9 => town.pipes[main].to = other_node(edit rng, town, town.pipes[main].from)
    // The first two mains stay, for the clinic.
    10 => town.pipes.truncate(max(town.pipes.size - 1, 2))
    11 => town.pipes[main].from = other_node(edit rng, town, town.pipes[main].to)
    12 => town.pipes[main] = turned_around(town.pipes[main])
    13 => split(edit rng, edit town, main)
    // The second reservoir is built, moved or given up.
    else => town.reservoirs = [0, rng.below(town.node_count)]
  }
}
