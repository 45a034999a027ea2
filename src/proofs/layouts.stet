// Lemmas that tie a graph to its layout.
part of pipework

proof fn keeps_valves_apart(pipework: Pipework, layout: Layout) {
  require layout.is_valid(), pipework.is_graph_of(layout)
  claim pipework.has_unique_valves()

  prove every one in layout.valves {
    every other in layout.valves {
      if one.id == other.id { one == other }
    }
  }
}
