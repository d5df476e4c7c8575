// The invariants and lemmas that the search's claims are proved from.

part of search

// Whether each node is reached by its steps, of which there are `depth`.
spec fn Problem.is_level(self, nodes: [Node], depth: Int) -> Bool {
  every node in nodes {
    node.steps.size == depth
      and @outcome(node.steps) == node.state
      and uncertainty(@model, node.state) + depth <= uncertainty(@model, @start)
      and node.state.listeners == @start.listeners
      and node.state.fits(@model)
      and node.state.versions.has(@actual)
  }
}

// Whether `visited` has every state that the search is holding, and none where the goal is true.
spec fn Problem.is_tracked(self, visited: [State], seen: Set<State>, nodes: [Node]) -> Bool {
  (every state in visited { not holds(@model, state, @goal, @actual) })
    and (every state in seen { visited.has(state) })
    and every node in nodes { visited.has(node.state) }
}

// Whether every series of at most `depth` offers ends in one of the states.
spec fn Problem.covers(self, states: [State], depth: Int) -> Bool {
  states.has(@start) and every steps: List<Size> {
    if steps.size <= depth and @outcome(steps) is some(left) { states.has(left) }
  }
}

spec fn Problem.is_expanded(self, state: State, states: [State]) -> Bool {
  every offer in @offers { @leads_into(state, offer, states) }
}

spec fn Problem.leads_into(self, state: State, offer: Offer, states: [State]) -> Bool {
  if is_allowed(@model, state, offer, @actual) {
    states.has(next_state(@model, state, offer))
  } else {
    true
  }
}

spec fn is_in(state: State, nodes: [Node]) -> Bool {
  any node in nodes { node.state == state }
}

// Whether `seen` still has every visited state that's small enough to come up again.
spec fn remembers(seen: Set<State>, visited: [State], max_size: Int) -> Bool {
  every state in visited { state.versions.size >= max_size or seen.has(state) }
}

spec fn fit_in(nodes: [Node], max_size: Int) -> Bool {
  max_size >= 0 and every node in nodes { node.state.versions.size <= max_size }
}

// Whether these are different states, the start first, that are each reached within `length` steps.
spec fn Problem.lists_states(self, states: [State], length: Int) -> Bool {
  states.first() == @start
    and states.all_distinct(state => state)
    and every state in states { @reaches(state, length) }
}

spec fn is_counted(visited: [State], count: Int, max_states: Size?) -> Bool {
  count == visited.size - 1 and count <= (max_states else count)
}

spec fn are_in_order(nodes: [Node]) -> Bool {
  every at, node in nodes {
    every before in 0..at { precedes(nodes[before].steps, node.steps) }
  }
}

// Whether each node has the earliest series that leads to its state.
spec fn Problem.are_earliest(self, nodes: [Node]) -> Bool {
  every node in nodes {
    every other: List<Size> {
      if @outcome(other) == node.state { not precedes(other, node.steps) }
    }
  }
}

// Whether each node's series precedes `steps` followed by `step`.
spec fn come_before(nodes: [Node], steps: [Size], step: Size) -> Bool {
  every node in nodes { precedes(node.steps, steps + [step]) }
}

// Every series before the one that the search is trying ends in a state that it has visited.
proof fn Problem.skips_nothing(
  self,
  earlier: States,
  visited: States,
  frontier: [Node],
  at: Size,
  step: Size,
  other: [Size],
) {
  require at < frontier.size and step <= @offers.size
  require are_in_order(frontier) and @are_earliest(frontier)
  require @covers(earlier.states, frontier[at].steps.size)
    and earlier.states.is_prefix_of(visited.states)
  require every state in earlier.states {
    is_in(state, frontier) or @is_expanded(state, earlier.states)
  }

  require every done in 0..at { @is_expanded(frontier[done].state, visited.states) }
  require every done in 0..step {
    @leads_into(frontier[at].state, @offers[done], visited.states)
  }

  require precedes(other, frontier[at].steps + [step])

  claim if @outcome(other) is some(left) { visited.states.has(left) }

  steps = frontier[at].steps
  if other.size > steps.size and other.last() is some(last) and @outcome(other) is some(left) {
    start = other[..other.size - 1]
    if @outcome(start) is some(state) {
      prove earlier.states.has(state)
      if frontier.find_where(node => node.state == state) is some(found) {
        precedes_is_transitive(start, steps, frontier[found].steps)

        // The search has already tried `last` from that node.
        prove found < at or (found == at and last < step)
      }
    }
  }
}

proof fn precedes_is_transitive(a: [Size], b: [Size], c: [Size]) {
  claim if precedes(a, b) and precedes(b, c) { precedes(a, c) }
}

proof fn Problem.counts_states(self, visited: States, length: Int, count: Int) {
  require @lists_states(visited.states, length) and visited.states.size - 1 > count

  claim @has_more_states_than(count, length)

  others = States { states: visited.states[1..] }
  prove @are_new_states(others.states, length)
}

proof fn Problem.has_no_more_states(self, visited: States, length: Int) {
  require @covers(visited.states, length) and visited.states.first() == @start

  claim every found: States {
    if @are_new_states(found.states, length) { found.states.size < visited.states.size }
  } by {
    pigeonhole(found.states, state => state, visited.states[1..])
  }
}

proof fn Problem.one_step_further(self, earlier: [State], later: [State], depth: Size) {
  require @covers(earlier, depth) and earlier.is_prefix_of(later)
  require every state in earlier { @is_expanded(state, later) }

  claim @covers(later, depth + 1)
}

proof fn Problem.stays_within(self, states: [State], steps: [Size]) {
  require states.has(@start) and every state in states { @is_expanded(state, states) }

  claim if @outcome(steps) is some(left) { states.has(left) }

  if not steps.is_empty() { @stays_within(states, steps[..steps.size - 1]) }
}

proof fn Problem.keeps_listeners(self, steps: [Size]) {
  require @is_well_formed()

  claim if @outcome(steps) is some(state) {
    state.listeners == @start.listeners and state.fits(@model)
  }

  if steps.last() is some(last) {
    @keeps_listeners(steps[..steps.size - 1])
    if @outcome(steps[..steps.size - 1]) is some(before) and @offers.get(last) is some(offer) {
      next_state_follows(@model, before, offer)
    }
  }
}
