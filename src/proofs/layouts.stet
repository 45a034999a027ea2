// Lemmas that tie a graph to its layout.
part of pipework

proof fn keeps_valves_apart(pipework: Pipework, layout: Layout) {
  require layout.is_valid(), pipework.is_graph_of(layout)
  claim pipework.has_unique_valves()
}

pub proof fn has_same_valves(pipework: Pipework, layout: Layout) {
  require layout.is_valid(), pipework.is_graph_of(layout)
  claim every valve in layout.valves {
    pipework.joins(:main(valve.main), :node(valve.at), some(valve.id))
      and pipework.joins(:node(valve.at), :main(valve.main), some(valve.id))
  }

  claim every from: Place, to: Place, id: Text {
    if pipework.joins(from, to, some(id)) {
      any valve in layout.valves {
        valve.id == id
          and ((from == :main(valve.main) and to == :node(valve.at))
            or (from == :node(valve.at) and to == :main(valve.main)))
      }
    }
  }
}

proof fn has_same_end(
  pipework: Pipework,
  layout: Layout,
  closed: Set<Text>,
  main: Text,
  node: Text,
) {
  require layout.is_valid(), pipework.is_graph_of(layout)
  claim pipework.flows(closed, :main(main), :node(node))
    == water.is_open_end(layout, closed, main, node)
  claim pipework.flows(closed, :node(node), :main(main))
    == water.is_open_end(layout, closed, main, node)

  // A joint has room for one valve, so the two only agree because an end has no more than that.
  prove every one in layout.valves {
    every other in layout.valves {
      if one.sits_at(main, node) and other.sits_at(main, node) { one == other }
    }
  }

  prove pipework.joins(:main(main), :node(node), none) == has_joint(layout, main, node, none)
  prove every valve in layout.valves {
    if layout.has_end(main, node) and valve.sits_at(main, node) {
      pipework.joins(:main(main), :node(node), some(valve.id))
    }
  }
}

proof fn has_same_flow(
  pipework: Pipework,
  layout: Layout,
  closed: Set<Text>,
  from: Place,
  to: Place,
) {
  require layout.is_valid(), pipework.is_graph_of(layout)
  claim pipework.flows(closed, from, to) == water.flows(layout, closed, from, to)

  if from is :main(main) and to is :node(node) {
    has_same_end(pipework, layout, closed, main, node)
  }

  if from is :node(node) and to is :main(main) {
    has_same_end(pipework, layout, closed, main, node)
  }
}

proof fn has_same_paths(pipework: Pipework, layout: Layout) {
  require layout.is_valid(), pipework.is_graph_of(layout)
  claim pipework.flows_like(layout)

  prove every closed: Set<Text>, from: Place, to: Place {
    pipework.flows(closed, from, to) == water.flows(layout, closed, from, to)
  } by {
    has_same_flow(pipework, layout, closed, from, to)
  }

  prove every closed: Set<Text>, from: Place, to: Place {
    pipework.has_open_path(closed, from, to) == water.has_open_path(layout, closed, from, to)
  }
}
