// The states that a search has reached, so that it follows up each of them only once.
//
// It doesn't keep them all. No offer brings a version back, so a state can't come up again once
// it's larger than any that the search could still find.

import ./state { State }

pub type Seen {
  pub readonly count: Int,  // This leaves out the starting state.

  // Just the states that have at most `max_size` versions are kept.
  kept: Set<State>,
  pub readonly max_size: Int,
  pub readonly all: ProofOnly<List<State>>,
}
  claim @count == @all.size - 1
  claim every state in @kept { @all.has(state) }
  claim every state in @all { state.versions.size > @max_size or @kept.has(state) }

// The most versions that can remain once an offer has changed this state. If it has listeners, a
// telling may only regroup them. Otherwise the only way to change it is to remove a version.
pub fn max_size_after(state: State) -> Int {
  if state.listeners.is_empty() { state.versions.size - 1 } else { state.versions.size }
}

pub fn Seen.new(start: State) -> Seen {
  claim result.all == [start] and result.max_size == max_size_after(start)

  max_size = max_size_after(start)
  var kept = Set<State>()
  if start.versions.size <= max_size { kept.add(start) }

  Seen { count: 0, kept, max_size, all: proof_only([start]) }
}

// Takes the state that an offer leads to from one that has been seen.
pub fn Seen.is_new(self, state: State, from: State) -> Bool {
  proved require @all.has(from) and max_size_after(from) <= @max_size
  proved require state == from or state.versions.size <= max_size_after(from)

  claim result == not @all.has(state)

  // If it's too large to be a change, then it's `from` again, and needn't be looked up.
  state.versions.size <= max_size_after(from) and not @kept.has(state)
}

pub fn Seen.add(edit self, state: State) {
  claim @all == old @all + [state] and @max_size == old @max_size

  @kept.add(state)
  @count += 1
  @all = proof_only(@all + [state])
}

pub fn Seen.forget_larger_than(edit self, max_size: Int) {
  proved require max_size <= @max_size

  claim @all == old @all and @max_size == max_size

  @kept.retain(state => state.versions.size <= max_size)
  @max_size = max_size
}
