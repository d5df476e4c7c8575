// The invariants and lemmas that the search's claims are proved from.

part of search

// Whether each node is reached by its steps, of which there are `depth`.
spec fn Problem.is_level(self, nodes: [Node], depth: Int) -> Bool {
  every node in nodes {
    node.steps.size == depth
      and @outcome(node.steps) == node.worlds
      and node.worlds.size + depth <= @start.size
      and @model.has_worlds(node.worlds)
      and node.worlds.has(@actual)
  }
}

// Whether `visited` has every state that the search is holding, and none where the goal is true.
spec fn Problem.is_tracked(
  self,
  visited: [List<World>],
  seen: Set<List<World>>,
  nodes: [Node],
) -> Bool {
  (every state in visited { not holds(@model, state, @goal, @actual) })
    and (every state in seen { visited.has(state) })
    and every node in nodes { visited.has(node.worlds) }
}

// Whether every series of at most `depth` announcements ends in one of the states.
spec fn Problem.covers(self, states: [List<World>], depth: Int) -> Bool {
  states.has(@start) and every steps: List<Size> {
    if steps.size <= depth and @outcome(steps) is some(left) { states.has(left) }
  }
}

spec fn Problem.is_expanded(self, state: [World], states: [List<World>]) -> Bool {
  every said in @offers { @leads_into(state, said, states) }
}

spec fn Problem.leads_into(self, state: [World], said: Statement, states: [List<World>]) -> Bool {
  if holds(@model, state, said, @actual) {
    states.has(survivors(@model, state, said))
  } else {
    true
  }
}

spec fn is_in(state: [World], nodes: [Node]) -> Bool {
  any node in nodes { node.worlds == state }
}

proof fn Problem.one_step_further(self, earlier: [List<World>], later: [List<World>], depth: Size) {
  require @covers(earlier, depth) and earlier.is_prefix_of(later)
  require every state in earlier { @is_expanded(state, later) }

  claim @covers(later, depth + 1)
}

proof fn Problem.stays_within(self, states: [List<World>], steps: [Size]) {
  require states.has(@start) and every state in states { @is_expanded(state, states) }

  claim if @outcome(steps) is some(left) { states.has(left) }

  if not steps.is_empty() { @stays_within(states, steps[..steps.size - 1]) }
}
