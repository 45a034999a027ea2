import ./sample

fn closing_list(leak: Text, stuck_open: List<Text> = []) -> List<Text>? {
  ring = sample.ring()
  closable = Set.of<Text>(ring.valves.map(valve => valve.id)).difference(Set.of(stuck_open))
  enclose(Pipework.of(ring), closable, leak).map(valves => valves.keys().sorted())
}

fn is_list(found: List<Text>?, wanted: List<Text>) -> Bool { found == wanted }

test "the nearest valves enclose a leak, even if they're on other mains" {
  expect is_list(closing_list("ab"), ["ab-a", "ab-b"])
  expect is_list(closing_list("bc"), ["ab-b", "bc-c"])
  expect is_list(closing_list("spur"), ["spur-c"])
  expect is_list(closing_list("trunk"), ["ab-a", "da-a", "trunk-dam"])
}

test "the shutdown widens past a stuck valve" {
  expect is_list(closing_list("ab", ["ab-b"]), ["ab-a", "bc-c"])
  expect is_list(closing_list("ab", ["ab-b", "bc-c"]), ["ab-a", "cd-c", "spur-c"])
}

test "a valve that has the leak's zone on both sides isn't listed" {
  expect is_list(closing_list("ab", ["ab-a", "bc-c", "cd-c", "cd-d", "da-a"]), [
    "spur-c", "trunk-dam",
  ])
}

test "a leak can't be enclosed if a reservoir comes before a valve" {
  expect closing_list("trunk", ["trunk-dam"]) is none
  expect closing_list("ab", ["ab-a", "trunk-dam"]) is none
}
