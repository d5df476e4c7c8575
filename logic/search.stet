// A breadth-first search for announcements and tellings that make a goal true. The different
// orders that lead to one state are only followed up once.

part proofs/search

import ./meaning { follows_offer, holds, is_allowed }
import ./model { Model }
import ./offer { Offer }
import ./state {
  State, are_same, next_state, next_state_follows, same_states_are_equal, uncertainty,
}
import ./statement { Statement }
import ./truth { after_offer, is_true_at }
import ./versions { Version }

pub data Problem {
  model: read Model,
  start: State,
  actual: Version,
  offers: [Offer],
  goal: read Statement,
}

// The search reached the caller's limit. Any plan has more steps than `steps_ruled_out`.
pub data GaveUp { max_states: Size, steps_ruled_out: Size }

GaveUp is Shown {
  fn text(self) -> Text {
    "the search gave up at max_states = {@max_states}, and any plan has more than "
      + @steps_ruled_out.with_noun("step", "steps")
  }
}

// A state, and the offers that lead to it from the start.
data Node { state: State, steps: List<Size> }

// Returns the positions in `offers` of a shortest series that reaches the goal, if any does.
pub fn Problem.shortest_plan(self, max_states: Size?) -> List<Size>? fails GaveUp {
  proved require @is_well_formed()

  claim if succeeds { @is_right_answer(result, max_states) }
  claim if fails GaveUp(gave_up) { @is_right_to_give_up(gave_up, max_states) }

  if is_true_at(@model, @start, @goal, @actual) { return [] }

  var frontier: List<Node> = [Node { state: @start, steps: [] }]
  var seen = Set<State>(), state_count = 0, depth: Size = 0

  // A telling can change a state without removing a version, but only if there are listeners.
  can_regroup = not @start.listeners.is_empty()
  if can_regroup { seen.add(@start) }

  spec var visited: List<State> = [@start]
  spec var max_size: Int = @start.versions.size  // No state in the frontier is larger.
  while not frontier.is_empty() {
    invariant @is_level(frontier, depth) and @is_tracked(visited, seen, frontier)
    invariant every state in visited { is_in(state, frontier) or @is_expanded(state, visited) }
    invariant remembers(seen, visited, max_size + Int(can_regroup)) and fit_in(frontier, max_size)
    invariant @lists_states(visited, depth) and is_counted(visited, state_count, max_states)
    invariant are_in_order(frontier) and @are_earliest(frontier)
    decreases uncertainty(@model, @start) - depth

    // Every series this short has been accounted for, so the next one to succeed is a shortest.
    invariant @covers(visited, depth)

    var next = List<Node>()
    spec earlier = visited
    for at, node in frontier {
      invariant @is_level(next, depth + 1) and @is_tracked(visited, seen, next)
      invariant earlier.is_prefix_of(visited)
      invariant every state in visited { earlier.has(state) or is_in(state, next) }
      invariant remembers(seen, visited, max_size + Int(can_regroup)) and fit_in(next, max_size)
      invariant @lists_states(visited, depth + 1) and is_counted(visited, state_count, max_states)
      invariant are_in_order(next) and @are_earliest(next)
      invariant every later in at..frontier.size { come_before(next, frontier[later].steps, 0) }

      for step, offer in @offers {
        invariant @is_level(next, depth + 1) and @is_tracked(visited, seen, next)
        invariant every done in 0..at { @is_expanded(frontier[done].state, visited) }
        invariant every done in 0..step { @leads_into(node.state, @offers[done], visited) }
        invariant remembers(seen, visited, max_size + Int(can_regroup)) and fit_in(next, max_size)
        invariant @lists_states(visited, depth + 1) and is_counted(visited, state_count, max_states)
        invariant are_in_order(next) and @are_earliest(next) and come_before(next, node.steps, step)
        invariant every later in at + 1..frontier.size {
          come_before(next, frontier[later].steps, 0)
        }

        left = after_offer(@model, node.state, offer, @actual) else continue
        if left.versions.size == node.state.versions.size and not can_regroup { continue }
        if seen.has(left) { continue }

        steps = node.steps + [step]

        // The state is new, since it's smaller than any that `seen` has dropped.
        prove not visited.has(left)
        prove @outcome(steps) == left
        prove @reaches(left, depth + 1)
        prove @lists_states(visited + [left], depth + 1)
        state_count += 1
        if max_states is some(limit) and state_count > limit {
          proof @counts_states(States { states: visited + [left] }, depth + 1, limit)
          fail GaveUp { max_states: limit, steps_ruled_out: depth }
        }

        // No earlier series reaches this state, or the goal.
        prove every other: List<Size> {
          if precedes(other, steps) and @outcome(other) is some(state) { visited.has(state) }
        } by {
          @skips_nothing(
            States { states: earlier },
            States { states: visited },
            frontier,
            at,
            step,
            other,
          )
        }

        if is_true_at(@model, left, @goal, @actual) {
          proof @has_no_more_states(States { states: visited }, depth)
          return steps
        }

        spec visited = visited + [left]
        seen.add(left)
        next.push(Node { state: left, steps })
      }
    }

    proof @one_step_further(earlier, visited, depth)

    // States never grow, so those that are too large to come up again needn't be kept.
    largest = next.map(node => node.state.versions.size).max() else 0
    prove largest <= max_size  // So none that was dropped earlier is needed again.
    seen.retain(state => state.versions.size < largest + Int(can_regroup))
    spec max_size = largest
    frontier = next
    depth += 1
  }

  prove every plan: List<Size> { not @is_solved_by(plan) } by { @stays_within(visited, plan) }
  prove every length: Size { not @has_more_states_than(state_count, length) } by {
    prove every steps: List<Size> {
      if @outcome(steps) is some(left) { visited.has(left) }
    } by {
      @stays_within(visited, steps)
    }

    @has_no_more_states(States { states: visited }, length)
  }

  none
}

// What a search promises if it returns. It gives the first of the shortest plans, or none if
// there's no plan at all, and it never goes past the limit to rule out a length of plan.
pub spec fn Problem.is_right_answer(self, answer: List<Size>?, max_states: Size?) -> Bool {
  is_best = if answer is some(plan) {
    @is_solved_by(plan) and @has_no_plan_before(plan) and every other: List<Size> {
      if @is_solved_by(other) { other.size >= plan.size }
    }
  } else {
    every plan: List<Size> { not @is_solved_by(plan) }
  }

  limit = max_states else return is_best
  is_best and every length: Size {
    if @has_more_states_than(limit, length) { answer is some(plan) and plan.size <= length }
  }
}

// What a search promises if it gives up. It was given a limit, it has really ruled out as many
// steps as it says, and the limit is too small for series of one step more.
pub spec fn Problem.is_right_to_give_up(self, gave_up: GaveUp, max_states: Size?) -> Bool {
  max_states == gave_up.max_states
    and (every plan: List<Size> {
      if @is_solved_by(plan) { plan.size > gave_up.steps_ruled_out }
    })
    and @has_more_states_than(gave_up.max_states, gave_up.steps_ruled_out + 1)
}

// The state after these offers are carried out in turn, or none if one isn't on offer, or is an
// announcement that's false when its turn comes.
pub spec fn Problem.outcome(self, steps: [Size]) -> State? {
  last = steps.last() else return @start
  before = try @outcome(steps[..steps.size - 1])
  offer = try @offers.get(last)
  if is_allowed(@model, before, offer, @actual) { next_state(@model, before, offer) } else { none }
}

pub spec fn Problem.is_solved_by(self, steps: [Size]) -> Bool {
  @outcome(steps) is some(left) and holds(@model, left, @goal, @actual)
}

pub spec fn Problem.has_no_plan_before(self, plan: [Size]) -> Bool {
  every other: List<Size> {
    if precedes(other, plan) { not @is_solved_by(other) }
  }
}

// Whether `a` is shorter than `b`, or is as long and has the earlier offer where they first differ.
pub spec fn precedes(a: [Size], b: [Size]) -> Bool {
  if a.size != b.size { return a.size < b.size }
  any at in 0..a.size {
    a[at] < b[at] and every same in 0..at { a[same] == b[same] }
  }
}

// Whether series of at most `length` offers lead to more than `count` different states, not
// counting the start.
pub spec fn Problem.has_more_states_than(self, count: Int, length: Int) -> Bool {
  any found: States {
    found.states.size > count and @are_new_states(found.states, length)
  }
}

// Unlike a list in code, this one has no limit on its size.
pub spec data States { states: List<State> }

pub spec fn Problem.are_new_states(self, states: [State], length: Int) -> Bool {
  states.all_distinct(state => state)
    and every state in states { state != @start and @reaches(state, length) }
}

pub spec fn Problem.reaches(self, state: State, length: Int) -> Bool {
  any steps: List<Size> { steps.size <= length and @outcome(steps) == state }
}

pub spec fn Problem.is_well_formed(self) -> Bool {
  @start.fits(@model)
    and @start.versions.has(@actual)
    and @model.defines(@goal)
    and every offer in @offers { @start.is_ready_for(@model, offer) }
}

// If a series can be carried out, then so can its first few steps.
pub proof fn Problem.starts_well(self, steps: [Size], count: Size) {
  require @outcome(steps) is not none and count <= steps.size

  claim @outcome(steps[..count]) is not none

  if count < steps.size { @starts_well(steps[..steps.size - 1], count) }
}

// Each step of a series does just what the rules say of its announcement or telling.
pub proof fn Problem.follows_rules(self, steps: [Size], step: Size) {
  require @is_well_formed() and step < @offers.size

  claim if @outcome(steps) is some(before) {
    (@outcome(steps + [step]) is not none) == is_allowed(@model, before, @offers[step], @actual)
  }

  claim if @outcome(steps) is some(before) and @outcome(steps + [step]) is some(after) {
    follows_offer(@model, before, @offers[step], after)
  }

  @keeps_listeners(steps)
  if @outcome(steps) is some(before) { next_state_follows(@model, before, @offers[step]) }
}

// Two states are equal exactly when the same versions remain, and every agent groups them alike.
pub proof fn Problem.states_are_sets(self, a: [Size], b: [Size]) {
  require @is_well_formed()

  claim if @outcome(a) is some(one) and @outcome(b) is some(other) {
    (one == other) == are_same(@model, one, other)
  }

  @keeps_listeners(a)
  if @outcome(a) is some(one) and @outcome(b) is some(other) and are_same(@model, one, other) {
    same_states_are_equal(@model, one, other)
  }
}

// Any two series can be compared, so only one plan has none before it.
pub proof fn one_precedes(a: [Size], b: [Size]) {
  claim a == b or precedes(a, b) or precedes(b, a)

  if a.size == b.size and a.last() is some(a_last) and b.last() is some(b_last) {
    a_start = a[..a.size - 1]
    b_start = b[..b.size - 1]
    one_precedes(a_start, b_start)
  }
}
