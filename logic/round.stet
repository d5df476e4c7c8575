// Says the same things round after round, until that tells nobody anything.

part proofs/round

import ./meaning {
  after_round, after_rounds, are_all_news, follows_announcement, holds, is_old_news, would_remove,
}
import ./model { Model }
import ./state { State, next_state, next_state_follows, one_state_follows, same_states_are_equal }
import ./statement { Statement }
import ./truth { after_saying }
import ./versions { Version }

// Returns the state that a round no longer changes, and how many rounds removed something on the
// way there. Returns none if a statement is false at its turn.
pub fn after_repeating(
  model: Model,
  start: State,
  round: [Statement],
  actual: Version,
) -> (State, Size)? {
  proved require start.fits(model) and start.versions.has(actual)
  proved require every said in round { model.defines(said) }

  claim (result is none) == would_remove(model, start, round, actual)
  claim if result is some((left, rounds)) {
    left == after_rounds(model, start, round, rounds)
      and are_all_news(model, start, round, rounds)
      and is_old_news(model, left, round)
  }

  claim if result is some((left, _)) { left.fits(model) and left.versions.has(actual) }

  var state = copy start, count: Size = 0
  loop {
    invariant state == after_rounds(model, start, round, count)
    invariant count + state.versions.size <= start.versions.size
    decreases state.versions.size

    spec before = state
    size_before = state.versions.size
    prove after_rounds(model, start, round, count + 1) == after_round(model, before, round)
    proof round_only_removes(model, before, round)
    for done, said in round {
      invariant state == after_round(model, before, round[..done])

      spec heard = state
      proof next_state_follows(model, heard, :announce(said))
      proof stays_removed(model, before, round, done + 1, actual)
      state = try after_saying(model, state, said, actual)
      proof is_next_state(model, heard, said, state)
    }

    if state.versions.size == size_before {
      proof never_removes(model, start, round, count, actual)
      return (state, count)
    }

    count += 1
  }
}
