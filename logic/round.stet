// Says the same things round after round, until that tells nobody anything.

import ./model { Model }
import ./partition { World }
import ./state { State }
import ./statement { Statement }
import ./truth { after_saying }

// Returns the state that a round no longer changes, and how many rounds removed something on the
// way there. Returns none if a statement is false at its turn.
pub fn after_repeating(
  model: Model,
  start: State,
  round: [Statement],
  actual: World,
) -> (State, Size)? {
  proved require start.fits(model) and start.worlds.has(actual)
  proved require every said in round { model.defines(said) }

  var state = copy start, count: Size = 0
  loop {
    size_before = state.worlds.size
    for said in round { state = try after_saying(model, state, said, actual) }
    if state.worlds.size == size_before { return (state, count) }
    count += 1
  }
}
