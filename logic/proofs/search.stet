// The invariants and lemmas that the search's claims are proved from.

part of search

// All that's true when the search is about to try the offer `step` from the frontier's node `at`.
spec fn Problem.has_got_to(self, search: Search, at: Size, step: Size, max_states: Size?) -> Bool {
  visited = search.seen.all
  @is_level(search.frontier, search.depth, search.seen)
    and @is_level(search.next, search.depth + 1, search.seen)
    and @lists_states(visited, search.depth + 1)
    and @covers(visited, search.depth)
    and search.seen.count <= (max_states else search.seen.count)
    and (every state in visited { not holds(@model, state, @goal, @actual) })
    and (every state in visited {
      is_in(state, search.frontier) or is_in(state, search.next) or @is_expanded(state, visited)
    })
    and every place, node in search.frontier {
      if place < at {
        @is_expanded(node.state, visited)
      } else if place == at {
        come_before(search.next, node.steps, step) and every done, offer in @offers {
          if done < step { @leads_into(node.state, offer, visited) }
        }
      } else {
        come_before(search.next, node.steps, 0)
      }
    }
}

// Whether these nodes are in order, and each has the earliest series that leads to its state.
spec fn Problem.is_level(self, nodes: [Node], depth: Int, seen: Seen) -> Bool {
  are_in_order(nodes)
    and @are_earliest(nodes)
    and every node in nodes { @is_node(node, depth, seen) }
}

// Whether the node's `depth` steps lead to its state, which has been seen, and can be followed up.
spec fn Problem.is_node(self, node: Node, depth: Int, seen: Seen) -> Bool {
  node.steps.size == depth
    and @outcome(node.steps) == node.state
    and uncertainty(@model, node.state) + depth <= uncertainty(@model, @start)
    and node.state.listeners == @start.listeners
    and node.state.fits(@model)
    and node.state.versions.has(@actual)
    and seen.all.has(node.state)
    and max_size_after(node.state) <= seen.max_size
}

// Whether every series of at most `depth` offers ends in one of the states.
spec fn Problem.covers(self, states: [State], depth: Int) -> Bool {
  states.has(@start) and every steps: List<Size> {
    if steps.size <= depth and @outcome(steps) is some(left) { states.has(left) }
  }
}

spec fn Problem.is_expanded(self, state: State, states: [State]) -> Bool {
  every offer in @offers { @leads_into(state, offer, states) }
}

spec fn Problem.leads_into(self, state: State, offer: Offer, states: [State]) -> Bool {
  if is_allowed(@model, state, offer, @actual) {
    states.has(next_state(@model, state, offer))
  } else {
    true
  }
}

spec fn is_in(state: State, nodes: [Node]) -> Bool {
  any node in nodes { node.state == state }
}

// Whether these are different states, the start first, that are each reached within `length` steps.
spec fn Problem.lists_states(self, states: [State], length: Int) -> Bool {
  states.first() == @start
    and states.all_distinct(state => state)
    and every state in states { @reaches(state, length) }
}

spec fn are_in_order(nodes: [Node]) -> Bool {
  every at, node in nodes {
    every before in 0..at { precedes(nodes[before].steps, node.steps) }
  }
}

// Whether each node has the earliest series that leads to its state.
spec fn Problem.are_earliest(self, nodes: [Node]) -> Bool {
  every node in nodes {
    every other: List<Size> {
      if @outcome(other) == node.state { not precedes(other, node.steps) }
    }
  }
}

// Whether each node's series precedes `steps` followed by `step`.
spec fn come_before(nodes: [Node], steps: [Size], step: Size) -> Bool {
  every node in nodes { precedes(node.steps, steps + [step]) }
}

// Whether the offer `step` leads from the frontier's node `at` to `found`, which hasn't been seen.
spec fn Problem.has_found(self, search: Search, at: Size, step: Size, found: Node) -> Bool {
  search.frontier.get(at) is some(node)
    and step < @offers.size
    and found.steps == node.steps + [step]
    and @outcome(found.steps) == found.state
    and not search.seen.all.has(found.state)
}

// At a new state, the search may give up if it's at its limit, or return if the goal is true there.
proof fn Problem.may_stop_at(
  self,
  search: Search,
  at: Size,
  step: Size,
  max_states: Size?,
  found: Node,
) {
  require @has_got_to(search, at, step, max_states) and @has_found(search, at, step, found)

  claim if max_states is some(limit) and search.seen.count >= limit {
    @is_right_to_give_up(GaveUp { max_states: limit, steps_ruled_out: search.depth }, max_states)
  }

  claim if holds(@model, found.state, @goal, @actual) { @is_right_answer(found.steps, max_states) }

  visited = search.seen.all
  @is_first_way(search, at, step, max_states, found)
  @counts_states(States { states: visited + [found.state] }, search.depth + 1, search.seen.count)
  @has_no_more_states(States { states: visited }, search.depth)
}

// Otherwise it adds the state to those that it has seen, and goes on to the next offer.
proof fn Problem.may_go_on(
  self,
  search: Search,
  at: Size,
  step: Size,
  max_states: Size?,
  after: Search,
) {
  require not after.next.is_empty()

  spec found = after.next[after.next.size - 1]

  require @has_got_to(search, at, step, max_states) and @has_found(search, at, step, found)
  require @is_node(found, search.depth + 1, after.seen)
    and not holds(@model, found.state, @goal, @actual)
  require after.seen.all == search.seen.all + [found.state]
    and after.seen.max_size == search.seen.max_size
  require after.seen.count <= (max_states else after.seen.count)
  require after.depth == search.depth
    and after.frontier == search.frontier
    and after.next == search.next + [found]

  claim @has_got_to(after, at, step + 1, max_states)

  @is_first_way(search, at, step, max_states, found)
  prove precedes(found.steps, search.frontier[at].steps + [step + 1])
  prove every later in at + 1..search.frontier.size {
    precedes(found.steps, search.frontier[later].steps + [0])
  }

  prove every node in search.next {
    precedes(node.steps, search.frontier[at].steps + [step + 1])
  } by {
    precedes_is_transitive(node.steps, found.steps, search.frontier[at].steps + [step + 1])
  }
}

// No earlier series leads to a new state, or to any other that hasn't been seen.
proof fn Problem.is_first_way(
  self,
  search: Search,
  at: Size,
  step: Size,
  max_states: Size?,
  found: Node,
) {
  require @has_got_to(search, at, step, max_states) and @has_found(search, at, step, found)

  claim @lists_states(search.seen.all + [found.state], search.depth + 1)
  claim every other: List<Size> {
    if precedes(other, found.steps) and @outcome(other) is some(state) {
      search.seen.all.has(state)
    }
  } by {
    @skips_nothing(search, at, step, max_states, other)
  }
}

// Every series before the one that the search is trying ends in a state that it has seen.
proof fn Problem.skips_nothing(
  self,
  search: Search,
  at: Size,
  step: Size,
  max_states: Size?,
  other: [Size],
) {
  require @has_got_to(search, at, step, max_states)
  require at < search.frontier.size and precedes(other, search.frontier[at].steps + [step])

  claim if @outcome(other) is some(left) { search.seen.all.has(left) }

  frontier = search.frontier
  steps = frontier[at].steps
  if other.size > steps.size and other.last() is some(last) and @outcome(other) is some(left) {
    start = other[..other.size - 1]
    if @outcome(start) is some(state) {
      prove search.seen.all.has(state) and not is_in(state, search.next)
      if frontier.find_where(node => node.state == state) is some(found) {
        precedes_is_transitive(start, steps, frontier[found].steps)

        // The search has already tried `last` from that node.
        prove found < at or (found == at and last < step)
      }
    }
  }
}

proof fn precedes_is_transitive(a: [Size], b: [Size], c: [Size]) {
  claim if precedes(a, b) and precedes(b, c) { precedes(a, c) }
}

proof fn Problem.counts_states(self, visited: States, length: Int, count: Int) {
  require @lists_states(visited.states, length) and visited.states.size - 1 > count

  claim @has_more_states_than(count, length)

  others = States { states: visited.states[1..] }
  prove @are_new_states(others.states, length)
}

proof fn Problem.has_no_more_states(self, visited: States, length: Int) {
  require @covers(visited.states, length) and visited.states.first() == @start

  claim every found: States {
    if @are_new_states(found.states, length) { found.states.size < visited.states.size }
  } by {
    pigeonhole(found.states, state => state, visited.states[1..])
  }
}

// Once the whole frontier has been tried, so has every series that's one step longer.
proof fn Problem.covers_one_more_step(self, search: Search, max_states: Size?) {
  require @has_got_to(search, search.frontier.size, 0, max_states)

  claim @covers(search.seen.all, search.depth + 1)

  prove every steps: List<Size> {
    if steps.size <= search.depth and @outcome(steps) is some(state) {
      not is_in(state, search.next) and @is_expanded(state, search.seen.all)
    }
  }
}

// With no states left to follow up, every series ends in one that has been seen.
proof fn Problem.has_no_plan(self, search: Search, max_states: Size?) {
  require @has_got_to(search, 0, 0, max_states)
  require search.frontier.is_empty() and search.next.is_empty()

  claim @is_right_answer(none, max_states)

  visited = search.seen.all
  prove every steps: List<Size> {
    if @outcome(steps) is some(left) { visited.has(left) }
  } by {
    @stays_within(visited, steps)
  }

  prove every length: Size { not @has_more_states_than(search.seen.count, length) } by {
    @has_no_more_states(States { states: visited }, length)
  }
}

proof fn Problem.stays_within(self, states: [State], steps: [Size]) {
  require states.has(@start) and every state in states { @is_expanded(state, states) }

  claim if @outcome(steps) is some(left) { states.has(left) }

  if not steps.is_empty() { @stays_within(states, steps[..steps.size - 1]) }
}

proof fn Problem.keeps_listeners(self, steps: [Size]) {
  require @is_well_formed()

  claim if @outcome(steps) is some(state) {
    state.listeners == @start.listeners and state.fits(@model)
  }

  if steps.last() is some(last) {
    @keeps_listeners(steps[..steps.size - 1])
    if @outcome(steps[..steps.size - 1]) is some(before) and @offers.get(last) is some(offer) {
      next_state_follows(@model, before, offer)
    }
  }
}
