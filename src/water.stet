// Where water goes in a network as its engineer entered it. The rules in NOTES.md are claimed in
// these terms, which use none of the code that they judge.
import ./layout { Layout }

pub type Place = node(Text) | main(Text)

pub spec data Path { places: List<Place> }

// Whether the main ends at the node, and no valve there is closed.
pub spec fn is_open_end(layout: Layout, closed: Set<Text>, main: Text, node: Text) -> Bool {
  layout.has_end(main, node) and every valve in layout.valves {
    if valve.sits_at(main, node) { not closed.has(valve.id) }
  }
}

// Whether water can pass straight from one place to the other.
pub spec fn flows(layout: Layout, closed: Set<Text>, from: Place, to: Place) -> Bool {
  (from is :main(main) and to is :node(node) and is_open_end(layout, closed, main, node))
    or (from is :node(node) and to is :main(main) and is_open_end(layout, closed, main, node))
}

pub spec fn is_open_path(
  layout: Layout,
  closed: Set<Text>,
  path: Path,
  from: Place,
  to: Place,
) -> Bool {
  places = path.places
  places.size > 0
    and places[0] == from
    and places[places.size - 1] == to
    and every i in 1..places.size { flows(layout, closed, places[i - 1], places[i]) }
}

pub spec fn has_open_path(layout: Layout, closed: Set<Text>, from: Place, to: Place) -> Bool {
  any path: Path { is_open_path(layout, closed, path, from, to) }
}

// Whether any reservoir has an open path to the place.
pub spec fn is_fed(layout: Layout, closed: Set<Text>, place: Place) -> Bool {
  any reservoir in layout.reservoirs { has_open_path(layout, closed, :node(reservoir), place) }
}
