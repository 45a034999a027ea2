# Which Valves to Close

An HTTP service on Postgres that finds the valves enclosing a leak in a water network, widens the
shutdown around stuck ones, and says who loses supply. SPEC.md has the brief.
