// A breadth-first search for announcements and tellings that make a goal true. The different
// orders that lead to one state are only followed up once.

part proofs/search

import ./meaning { follows_offer, holds, is_allowed }
import ./model { Model }
import ./offer { Offer }
import ./seen { Seen, max_size_after }
import ./state {
  State, are_same, next_state, next_state_follows, same_states_are_equal, uncertainty,
}
import ./statement { Statement }
import ./truth { after_offer, is_true_at }
import ./versions { Version }

pub data Problem {
  model: read Model,
  start: State,
  actual: Version,
  offers: [Offer],
  goal: read Statement,
}

// The search reached the caller's limit. Any plan has more steps than `steps_ruled_out`.
pub data GaveUp { max_states: Size, steps_ruled_out: Size }

GaveUp is Shown {
  fn text(self) -> Text {
    "the search gave up at max_states = {@max_states}, and any plan has more than "
      + @steps_ruled_out.with_noun("step", "steps")
  }
}

// A state, and the offers that lead to it from the start.
data Node { state: State, steps: List<Size> }

// `frontier` has the new states that `depth` steps lead to, and `next` has those that one more step
// has led to so far.
data Search { depth: Size = 0, frontier: List<Node>, next: List<Node> = [], seen: Seen }

// Returns the positions in `offers` of a shortest series that reaches the goal, if any does.
pub fn Problem.shortest_plan(self, max_states: Size?) -> List<Size>? fails GaveUp {
  proved require @is_well_formed()

  claim if succeeds { @is_right_answer(result, max_states) }
  claim if fails GaveUp(gave_up) { @is_right_to_give_up(gave_up, max_states) }

  if is_true_at(@model, @start, @goal, @actual) { return [] }

  var search = Search { frontier: [Node { state: @start, steps: [] }], seen: Seen.new(@start) }
  while not search.frontier.is_empty() {
    invariant @has_got_to(search, 0, 0, max_states) and search.next.is_empty()
    decreases uncertainty(@model, @start) - search.depth

    for at, node in search.frontier {
      invariant @has_got_to(search, at, 0, max_states)

      for step, offer in @offers {
        invariant @has_got_to(search, at, step, max_states)

        state = after_offer(@model, node.state, offer, @actual) else continue
        if not search.seen.is_new(state, from: node.state) { continue }

        found = Node { state, steps: node.steps + [step] }
        proof @may_stop_at(search, at, step, max_states, found)
        if max_states is some(limit) and search.seen.count >= limit {
          fail GaveUp { max_states: limit, steps_ruled_out: search.depth }
        }

        if is_true_at(@model, found.state, @goal, @actual) { return take found.steps }

        spec before = search
        search.seen.add(found.state)
        search.next.push(found)
        proof @may_go_on(before, at, step, max_states, search)
      }
    }

    proof @covers_one_more_step(search, max_states)
    search.go_deeper()
  }

  proof @has_no_plan(search, max_states)
  none
}

fn Search.go_deeper(edit self) {
  proved require every node in @next { max_size_after(node.state) <= @seen.max_size }

  largest = @next.map(node => max_size_after(node.state)).max()
  if largest is some(size) { @seen.forget_larger_than(size) }
  @frontier = replace(edit @next, [])
  @depth += 1
}

// What a search promises if it returns. It gives the first of the shortest plans, or none if
// there's no plan at all, and it never goes past the limit to rule out a length of plan.
pub spec fn Problem.is_right_answer(self, answer: List<Size>?, max_states: Size?) -> Bool {
  is_best = if answer is some(plan) {
    @is_solved_by(plan) and @has_no_plan_before(plan) and every other: List<Size> {
      if @is_solved_by(other) { other.size >= plan.size }
    }
  } else {
    every plan: List<Size> { not @is_solved_by(plan) }
  }

  limit = max_states else return is_best
  is_best and every length: Size {
    if @has_more_states_than(limit, length) { answer is some(plan) and plan.size <= length }
  }
}

// What a search promises if it gives up. It was given a limit, it has really ruled out as many
// steps as it says, and the limit is too small for series of one step more.
pub spec fn Problem.is_right_to_give_up(self, gave_up: GaveUp, max_states: Size?) -> Bool {
  max_states == gave_up.max_states
    and (every plan: List<Size> {
      if @is_solved_by(plan) { plan.size > gave_up.steps_ruled_out }
    })
    and @has_more_states_than(gave_up.max_states, gave_up.steps_ruled_out + 1)
}

// The state after these offers are carried out in turn, or none if one isn't on offer, or is an
// announcement that's false when its turn comes.
pub spec fn Problem.outcome(self, steps: [Size]) -> State? {
  last = steps.last() else return @start
  before = try @outcome(steps[..steps.size - 1])
  offer = try @offers.get(last)
  if is_allowed(@model, before, offer, @actual) { next_state(@model, before, offer) } else { none }
}

pub spec fn Problem.is_solved_by(self, steps: [Size]) -> Bool {
  @outcome(steps) is some(left) and holds(@model, left, @goal, @actual)
}

pub spec fn Problem.has_no_plan_before(self, plan: [Size]) -> Bool {
  every other: List<Size> {
    if precedes(other, plan) { not @is_solved_by(other) }
  }
}

// Whether `a` is shorter than `b`, or is as long and has the earlier offer where they first differ.
pub spec fn precedes(a: [Size], b: [Size]) -> Bool {
  if a.size != b.size { return a.size < b.size }
  any at in 0..a.size {
    a[at] < b[at] and every same in 0..at { a[same] == b[same] }
  }
}

// Whether series of at most `length` offers lead to more than `count` different states, not
// counting the start.
pub spec fn Problem.has_more_states_than(self, count: Int, length: Int) -> Bool {
  any found: States {
    found.states.size > count and @are_new_states(found.states, length)
  }
}

// Unlike a list in code, this one has no limit on its size.
pub spec data States { states: List<State> }

pub spec fn Problem.are_new_states(self, states: [State], length: Int) -> Bool {
  states.all_distinct(state => state)
    and every state in states { state != @start and @reaches(state, length) }
}

pub spec fn Problem.reaches(self, state: State, length: Int) -> Bool {
  any steps: List<Size> { steps.size <= length and @outcome(steps) == state }
}

pub spec fn Problem.is_well_formed(self) -> Bool {
  @start.fits(@model)
    and @start.versions.has(@actual)
    and @model.defines(@goal)
    and every offer in @offers { @start.is_ready_for(@model, offer) }
}

// If a series can be carried out, then so can its first few steps.
pub proof fn Problem.starts_well(self, steps: [Size], count: Size) {
  require @outcome(steps) is not none and count <= steps.size

  claim @outcome(steps[..count]) is not none

  if count < steps.size { @starts_well(steps[..steps.size - 1], count) }
}

// Each step of a series does just what the rules say of its announcement or telling.
pub proof fn Problem.follows_rules(self, steps: [Size], step: Size) {
  require @is_well_formed() and step < @offers.size

  claim if @outcome(steps) is some(before) {
    (@outcome(steps + [step]) is not none) == is_allowed(@model, before, @offers[step], @actual)
  }

  claim if @outcome(steps) is some(before) and @outcome(steps + [step]) is some(after) {
    follows_offer(@model, before, @offers[step], after)
  }

  @keeps_listeners(steps)
  if @outcome(steps) is some(before) { next_state_follows(@model, before, @offers[step]) }
}

// Two states are equal exactly when the same versions remain, and every agent groups them alike.
pub proof fn Problem.states_are_sets(self, a: [Size], b: [Size]) {
  require @is_well_formed()

  claim if @outcome(a) is some(one) and @outcome(b) is some(other) {
    (one == other) == are_same(@model, one, other)
  }

  @keeps_listeners(a)
  if @outcome(a) is some(one) and @outcome(b) is some(other) and are_same(@model, one, other) {
    same_states_are_equal(@model, one, other)
  }
}

// Any two series can be compared, so only one plan has none before it.
pub proof fn one_precedes(a: [Size], b: [Size]) {
  claim a == b or precedes(a, b) or precedes(b, a)

  if a.size == b.size and a.last() is some(a_last) and b.last() is some(b_last) {
    a_start = a[..a.size - 1]
    b_start = b[..b.size - 1]
    one_precedes(a_start, b_start)
  }
}
