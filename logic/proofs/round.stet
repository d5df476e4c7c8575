// Why a round that leaves as many versions is old news, and why no later one would remove any.

part of round

proof fn is_next_state(model: Model, before: State, said: Statement, after: State) {
  require before.fits(model) and model.defines(said) and after.listeners == before.listeners
  require follows_announcement(model, before, said, after)

  claim after == next_state(model, before, :announce(said))

  next_state_follows(model, before, :announce(said))
  one_state_follows(
    model,
    before,
    :announce(said),
    after,
    next_state(model, before, :announce(said)),
  )
  same_states_are_equal(model, after, next_state(model, before, :announce(said)))
}

// A round either leaves fewer versions, or was old news and changes nothing.
proof fn round_only_removes(model: Model, state: State, round: [Statement]) {
  require state.fits(model) and every said in round { model.defines(said) }

  spec after = after_round(model, state, round)
  claim after.fits(model) and every version in after.versions { state.versions.has(version) }
  claim after.versions.size < state.versions.size
    or (after == state and is_old_news(model, state, round))

  if round.last() is some(last) {
    earlier = round[..round.size - 1]
    heard = after_round(model, state, earlier)
    round_only_removes(model, state, earlier)
    next_state_follows(model, heard, :announce(last))
    if after.versions.size == heard.versions.size { same_states_are_equal(model, after, heard) }
  }
}

// What the start of a round removes, the rest of it doesn't bring back.
proof fn stays_removed(
  model: Model,
  state: State,
  round: [Statement],
  done: Size,
  version: Version,
) {
  require state.fits(model) and done <= round.size and every said in round { model.defines(said) }

  claim if after_round(model, state, round).versions.has(version) {
    after_round(model, state, round[..done]).versions.has(version)
  }

  if done < round.size {
    earlier = round[..round.size - 1]
    stays_removed(model, state, earlier, done, version)
  }
}

// A version that's still there when a round changes nothing is there after any number of rounds.
proof fn never_removes(
  model: Model,
  state: State,
  round: [Statement],
  count: Size,
  version: Version,
) {
  require state.fits(model) and every said in round { model.defines(said) }

  spec last = after_rounds(model, state, round, count)

  require after_round(model, last, round) == last and last.versions.has(version)

  claim not would_remove(model, state, round, version)

  // Fewer rounds leave at least as much, and more leave just the same state.
  prove every other: Size {
    after_rounds(model, state, round, other).versions.has(version)
  } by {
    if other <= count { rounds_only_remove(model, state, round, other, count) }
  }
}

proof fn rounds_only_remove(
  model: Model,
  state: State,
  round: [Statement],
  fewer: Size,
  more: Size,
) {
  require state.fits(model) and fewer <= more and every said in round { model.defines(said) }

  spec after = after_rounds(model, state, round, more)
  claim after.fits(model)
  claim every version in after.versions {
    after_rounds(model, state, round, fewer).versions.has(version)
  }

  decreases more

  if more > 0 {
    rounds_only_remove(model, state, round, min(fewer, more - 1), more - 1)
    round_only_removes(model, after_rounds(model, state, round, more - 1), round)
  }
}
