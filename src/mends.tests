test "two saved names that look the same can be told apart, but not swapped" {
  var state = State {}
  state.figures.put(("mayor", "north"), Figure { counts: [5, 3], reported_by: "ann" })
  twins = Race {
    name: "Mayor",
    candidates: ["Ada Lee", "Ada  Lee"],
    precincts: Set<Text>.of(["north"]),
  }

  (first, second, is_taken) =
    each(("Ada Lee", "Ben", true), ("Ben", "Ada  Lee", true), ("Ada  Lee", "Ben", false))
  mended = Race { ..twins, candidates: [first, second] }
  expect (obstacle(state, "mayor", twins, mended) is none) == is_taken
}
