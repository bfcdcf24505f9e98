fn loads(alder: Meters, birch: Meters, cedar: Meters) -> Map<Text, Meters> {
  var by_library = Map<Text, Meters>()
  by_library["alder"] = alder
  by_library["birch"] = birch
  by_library["cedar"] = cedar
  by_library
}

fn need(journal_id: Str, length: SetLength, missing: Size = 1) -> Need {
  Need { journal_id, length, missing, holders: ["alder", "birch", "cedar"] }
}

test "the lightest holders are suggested, and no more than are needed" {
  expect plan([need("Mind", 1, missing: 2)], loads(9, 10, 2))["Mind"] == ["cedar", "alder"]
  expect plan([need("Mind", 1, missing: 5)], loads(0, 0, 0))["Mind"] == ["alder", "birch", "cedar"]
  expect plan([need("Mind", 1, missing: 0)], loads(0, 0, 0))["Mind"].is_empty()
}

test "the lightest library gets the longest set, and isn't asked for everything" {
  suggested = plan([need("Isis", 1), need("Mind", 4), need("Nature", 30)], loads(0, 5, 7))
  expect suggested["Nature"] == ["alder"]
  expect suggested["Mind"] == ["birch"] and suggested["Isis"] == ["cedar"]
}

test "a library that has the only set of one title is spared another" {
  only_at_alder = Need { ..need("Isis", 3), holders: ["alder"] }
  suggested = plan([need("Mind", 4), only_at_alder], loads(0, 2, 9))
  expect suggested["Isis"] == ["alder"] and suggested["Mind"] == ["birch"]
}
