// Where water goes in a network as its engineer entered it. The rules in NOTES.md are claimed in
// these terms, which use none of the code that they judge.
import ./layout { Customer, Layout }

pub type Place = node(Text) | main(Text)

pub spec data Path { places: List<Place> }

// Whether the main ends at the node, and no valve there is closed.
pub spec fn is_open_end(layout: Layout, closed: Set<Text>, main: Text, node: Text) -> Bool {
  layout.has_end(main, node) and every valve in layout.valves {
    if valve.sits_at(main, node) { not closed.has(valve.id) }
  }
}

// Whether water can pass straight from one place to the other.
pub spec fn flows(layout: Layout, closed: Set<Text>, from: Place, to: Place) -> Bool {
  (from is :main(main) and to is :node(node) and is_open_end(layout, closed, main, node))
    or (from is :node(node) and to is :main(main) and is_open_end(layout, closed, main, node))
}

pub spec fn is_open_path(
  layout: Layout,
  closed: Set<Text>,
  path: Path,
  from: Place,
  to: Place,
) -> Bool {
  places = path.places
  places.size > 0
    and places[0] == from
    and places[places.size - 1] == to
    and every i in 1..places.size { flows(layout, closed, places[i - 1], places[i]) }
}

pub spec fn has_open_path(layout: Layout, closed: Set<Text>, from: Place, to: Place) -> Bool {
  any path: Path { is_open_path(layout, closed, path, from, to) }
}

// Whether any reservoir has an open path to the place.
pub spec fn is_fed(layout: Layout, closed: Set<Text>, place: Place) -> Bool {
  any reservoir in layout.reservoirs { has_open_path(layout, closed, :node(reservoir), place) }
}

// Whether no reservoir has an open path to any of the customer's mains.
pub spec fn is_dry(layout: Layout, closed: Set<Text>, customer: Customer) -> Bool {
  every main in customer.mains { not is_fed(layout, closed, :main(main)) }
}

// Whether closing `valves` leaves water in every place that any `other` way of isolating the leak
// would. That's so even if some of the `other` valves are closed anyway, as for another repair.
pub spec fn spares_most(
  layout: Layout,
  closable: Set<Text>,
  leak: Text,
  valves: Set<Text>,
) -> Bool {
  every other: Set<Text>, closed: Set<Text>, place: Place {
    if (every valve in other { closable.has(valve) })
        and (every valve in closed { valves.has(valve) or other.has(valve) })
        and not is_fed(layout, other, :main(leak))
        and is_fed(layout, other, place) {
      is_fed(layout, closed, place)
    }
  }
}

// Whether the leak has an open path to just one side of the valve, with all that can be closed.
pub spec fn is_nearest(layout: Layout, closable: Set<Text>, leak: Text, id: Text) -> Bool {
  any valve in layout.valves {
    valve.id == id
      and has_open_path(layout, closable, :main(leak), :main(valve.main))
        != has_open_path(layout, closable, :main(leak), :node(valve.at))
  }
}

// Whether `found` is a right answer to which of the `closable` valves to close around the leak.
pub spec fn is_enclosure(
  layout: Layout,
  closable: Set<Text>,
  leak: Text,
  found: Set<Text>?,
) -> Bool {
  valves = found else return is_fed(layout, closable, :main(leak))
  (every valve in valves { closable.has(valve) })
    and not is_fed(layout, valves, :main(leak))
    and spares_most(layout, closable, leak, valves)
    and every valve: Text {
      valves.has(valve) == is_nearest(layout, closable, leak, valve)
    }
}

// Opening valves leaves no place dry that was fed.
pub proof fn stays_fed(layout: Layout, more: Set<Text>, fewer: Set<Text>) {
  require every valve in fewer { more.has(valve) }
  claim every place: Place {
    if is_fed(layout, more, place) { is_fed(layout, fewer, place) }
  }

  prove every from: Place, to: Place {
    if flows(layout, more, from, to) { flows(layout, fewer, from, to) }
  }
}
