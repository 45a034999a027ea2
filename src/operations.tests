import ./sample

fn repair_of(main: Text, valves: List<Text> = []) -> Repair {
  Repair { id: 1, main, status: :enclosed, valves: Set.of(valves) }
}

fn update(repair: Repair, stuck: List<(Text, Condition)>) -> Repair {
  Operations { active: [repair], stuck: Map.of_pairs(stuck), positions: Map() }.updated(
    sample.ring()
  )[0]
}

test "a list drops a valve that's stuck open, and doesn't shrink just because that's mended" {
  wider = update(repair_of("ab", ["ab-a", "ab-b"]), [("ab-b", :stuck_open)])
  expect wider == repair_of("ab", ["ab-a", "bc-c"])
  expect update(wider, []) == repair_of("ab", ["ab-a", "ab-b", "bc-c"])
}

test "a valve that's stuck closed still encloses a leak" {
  expect update(repair_of("ab"), [("ab-b", :stuck_closed)]) == repair_of("ab", ["ab-a", "ab-b"])
}

test "a leak that can no longer be isolated keeps its other valves, until it can be again" {
  before = update(repair_of("trunk"), [])
  open = update(before, [("trunk-dam", :stuck_open)])
  expect open == Repair { ..repair_of("trunk", ["ab-a", "da-a"]), status: :cannot_isolate }
  expect update(open, []) == before
}

test "a valve isn't reopened if it's stuck, or another repair needs it" {
  operations = Operations {
    active: [repair_of("bc", ["ab-b", "bc-c"])],
    stuck: Map.of_pairs([("cd-c", Condition.stuck_closed), ("cd-d", :stuck_open)]),
    positions: Map(),
  }

  expect operations.keep_closed().keys().sorted() == ["ab-b", "bc-c", "cd-c"]
  expect operations.may_reopen(Set.of<Text>(["ab-a", "ab-b", "cd-c", "cd-d"])).keys() == ["ab-a"]
}
