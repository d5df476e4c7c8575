// The invariants and lemmas that the search's claims are proved from.

part of search

// Whether each node is reached by its steps, of which there are `depth`.
spec fn Problem.is_level(self, nodes: [Node], depth: Int) -> Bool {
  every node in nodes {
    node.steps.size == depth
      and @outcome(node.steps) == node.worlds
      and node.worlds.size + depth <= @start.size
      and @model.has_worlds(node.worlds)
      and node.worlds.has(@actual)
  }
}

// Whether `visited` has every state that the search is holding, and none where the goal is true.
spec fn Problem.is_tracked(
  self,
  visited: [List<World>],
  seen: Set<List<World>>,
  nodes: [Node],
) -> Bool {
  (every state in visited { not holds(@model, state, @goal, @actual) })
    and (every state in seen { visited.has(state) })
    and every node in nodes { visited.has(node.worlds) }
}

// Whether every series of at most `depth` announcements ends in one of the states.
spec fn Problem.covers(self, states: [List<World>], depth: Int) -> Bool {
  states.has(@start) and every steps: List<Size> {
    if steps.size <= depth and @outcome(steps) is some(left) { states.has(left) }
  }
}

spec fn Problem.is_expanded(self, state: [World], states: [List<World>]) -> Bool {
  every said in @offers { @leads_into(state, said, states) }
}

spec fn Problem.leads_into(self, state: [World], said: Statement, states: [List<World>]) -> Bool {
  if holds(@model, state, said, @actual) {
    states.has(survivors(@model, state, said))
  } else {
    true
  }
}

spec fn is_in(state: [World], nodes: [Node]) -> Bool {
  any node in nodes { node.worlds == state }
}

// Whether `seen` still has every visited state that's small enough to come up again.
spec fn remembers(seen: Set<List<World>>, visited: [List<World>], max_size: Int) -> Bool {
  every state in visited { state.size >= max_size or seen.has(state) }
}

spec fn fit_in(nodes: [Node], max_size: Int) -> Bool {
  max_size >= 0 and every node in nodes { node.worlds.size <= max_size }
}

// Whether these are different states, the start first, that are each reached within `length` steps.
spec fn Problem.lists_states(self, states: [[World]], length: Int) -> Bool {
  states.first() == @start
    and states.all_distinct(state => state)
    and every state in states { @reaches(state, length) }
}

spec fn is_counted(visited: [List<World>], count: Int, max_states: Size?) -> Bool {
  count == visited.size - 1 and count <= (max_states else count)
}

proof fn Problem.counts_states(self, visited: States, length: Int, count: Int) {
  require @lists_states(visited.states, length) and visited.states.size - 1 > count

  claim @has_more_states_than(count, length)

  others = States { states: visited.states[1..] }
  prove @are_new_states(others.states, length)
}

proof fn Problem.has_no_more_states(self, visited: States, length: Int) {
  require @covers(visited.states, length) and visited.states.first() == @start

  claim every found: States {
    if @are_new_states(found.states, length) { found.states.size < visited.states.size }
  } by {
    prove every state in found.states { visited.states[1..].has(state) }
    pigeonhole(found.states, state => state, visited.states[1..])
  }
}

proof fn Problem.one_step_further(self, earlier: [List<World>], later: [List<World>], depth: Size) {
  require @covers(earlier, depth) and earlier.is_prefix_of(later)
  require every state in earlier { @is_expanded(state, later) }

  claim @covers(later, depth + 1)
}

proof fn Problem.stays_within(self, states: [List<World>], steps: [Size]) {
  require states.has(@start) and every state in states { @is_expanded(state, states) }

  claim if @outcome(steps) is some(left) { states.has(left) }

  if not steps.is_empty() { @stays_within(states, steps[..steps.size - 1]) }
}
