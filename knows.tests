// Ann sees the first of two coins, and Bo sees the second.
fn two_coins(actual: Str) -> Situation<Text> {
  var coins = Situation<Text>.new(["HH", "HT", "TH", "TT"], actual)
  coins.add_agent("Ann", world => world[0])
  coins.add_agent("Bo", world => world[1])
  coins
}

test "an agent considers possible the worlds that look like the actual one" {
  coins = two_coins("HT")
  expect coins.actual_world() == "HT"
  expect coins.remaining() == ["HH", "HT", "TH", "TT"]
  expect coins.possible_for("Ann") == ["HH", "HT"]
  expect coins.possible_for("Bo") == ["HT", "TT"]
  expect coins.groups_for("Bo") == [["HH", "TH"], ["HT", "TT"]]
}

test "the actual world has to be one of the worlds" {
  expect two_coins("on edge") fails :actual_not_listed
  expect Situation<Int>.new([], 0) fails :actual_not_listed
}

test "an agent can't be added twice, or used before it's added" {
  var coins = two_coins("HT")
  expect coins.add_agent("Ann", _ => 0) fails :name_taken("Ann")
  expect coins.possible_for("Ann") == ["HH", "HT"]
  expect coins.possible_for("Cy") fails :agent("Cy")
  expect coins.groups_for("Cy") fails :agent("Cy")
}
