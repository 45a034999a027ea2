// A small network that many tests share: a ring of four mains, fed through a trunk, with a spur.
// Each valve is named for its main and the node that it's beside.
//
//                      b
//               ab  /     \  bc
//     dam ------- a         c ------ e
//         trunk     \     /    spur
//               da     d     cd
import ./layout { Customer, Layout, Main, Valve }

fn valve(main: Str, at: Str) -> Valve { Valve { id: "{main}-{at}", main, at } }

fn household(id: Str, main: Str) -> Customer { Customer { id, kind: :household, mains: [main] } }

pub fn ring() -> Layout {
  Layout {
    reservoirs: ["dam"],
    junctions: ["a", "b", "c", "d", "e"],
    mains: [
      Main { id: "ab", from: "a", to: "b" },
      Main { id: "bc", from: "b", to: "c" },
      Main { id: "cd", from: "c", to: "d" },
      Main { id: "da", from: "d", to: "a" },
      Main { id: "spur", from: "c", to: "e" },
      Main { id: "trunk", from: "dam", to: "a" },
    ],
    valves: [
      valve("ab", "a"),
      valve("ab", "b"),
      valve("bc", "c"),
      valve("cd", "c"),
      valve("cd", "d"),
      valve("da", "a"),
      valve("spur", "c"),
      valve("trunk", "dam"),
    ],
    customers: [
      household("abrahams", "ab"),
      household("botha", "bc"),
      Customer { id: "clinic", kind: :priority_site, mains: ["spur"] },
      household("dlamini", "da"),
      household("essop", "spur"),
      Customer { id: "hospital", kind: :priority_site, mains: ["ab", "da"] },
    ],
  }
}

// README.md's network.
pub fn gardens() -> Layout {
  Layout {
    reservoirs: ["molteno"],
    junctions: ["a", "b"],
    mains: [
      Main { id: "kloof", from: "molteno", to: "a" },
      Main { id: "orange", from: "molteno", to: "b" },
      Main { id: "mill", from: "a", to: "b" },
    ],
    valves: [
      Valve { id: "v1", main: "kloof", at: "molteno" },
      Valve { id: "v2", main: "kloof", at: "a" },
      Valve { id: "v3", main: "mill", at: "b" },
    ],
    customers: [
      household("12-kloof", "kloof"),
      Customer { id: "clinic", kind: :priority_site, mains: ["mill"] },
    ],
  }
}
