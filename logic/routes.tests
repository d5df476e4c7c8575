import ./partition { Partition }

test "each version gets a shortest route to a false one, unless it's cut off from them all" {
  // The first agent links versions 0-1 and 2-3, and the second links 1-2 and 0-4. Version 5 is
  // alone.
  agent_groups = [
    Members.new(Partition.of([0, 0, 1, 1, 2, 3])),
    Members.new(Partition.of([0, 1, 1, 2, 0, 3])),
  ]

  routes = routes_to_false(agent_groups, [true, true, true, false, false, true])
  expect routes.map(route => route?.length) == [1, 2, 1, 0, 0, none]
  expect routes[0] == Route { length: 1, first: Hop { agent: 1, to: 4 } }
  expect routes[2] == Route { length: 1, first: Hop { agent: 0, to: 3 } }
}
