// Why a state holds just what matters, and why offers can't go on changing one forever.

part of state

// States that are the same are equal, if they have groups for the same listeners.
pub proof fn same_states_are_equal(model: Model, one: State, other: State) {
  require one.fits(model) and one.listeners == other.listeners and are_same(model, one, other)

  claim one == other

  prove every at in 0..one.listener_groups.size {
    one.listener_groups[at] == other.listener_groups[at]
  } by {
    labels_are_groups(model, one, at)
    tidy_labels_are_equal(one.listener_groups[at], other.listener_groups[at])
  }
}

pub proof fn labels_are_groups(model: Model, state: State, listener: Size) {
  require state.fits(model) and listener < state.listeners.size

  claim every a, one in state.versions {
    every b, other in state.versions {
      (state.listener_groups[listener].labels[a] == state.listener_groups[listener].labels[b])
        == confuses(model, state, state.listeners[listener], one, other)
    }
  }
}

// The state that the search's claims speak of is the one that the rules describe.
pub proof fn next_state_follows(model: Model, state: State, offer: Offer) {
  require state.fits(model) and state.is_ready_for(model, offer)

  spec after = next_state(model, state, offer)
  claim follows_offer(model, state, offer, after)
  claim after.listeners == state.listeners and after.fits(model)

  match offer {
    :announce(said) => announced_follows(model, state, said)
    :tell(listeners, topics) => told_follows(model, state, listeners, topics)
  }
}

proof fn announced_follows(model: Model, state: State, said: Statement) {
  require state.fits(model)

  spec after = announced(model, state, said)
  claim follows_announcement(model, state, said, after) and after.listeners == state.listeners
}

proof fn told_follows(model: Model, state: State, listeners: [Text], topics: [Topic]) {
  require state.fits(model) and model.defines_telling(listeners, topics)
  require every agent in listeners { state.listeners.has(agent) }

  spec after = told(model, state, listeners, topics)
  claim follows_telling(model, state, listeners, topics, after)
    and after.listeners == state.listeners
}

// No statement can tell apart two states that are the same.
pub proof fn holds_in_both(model: Model, one: State, other: State, statement: Statement) {
  require are_same(model, one, other)

  claim every here in one.versions {
    holds(model, one, statement, here) == holds(model, other, statement, here)
  }

  match statement {
    :fact(_) | :knows_value(_, _) => {}
    :not(inner) | :knows(_, inner) | :knows_whether(_, inner) =>
      holds_in_both(model, one, other, inner)
    :all(parts) | :any(parts) => {
      prove every part in parts {
        every here in one.versions {
          holds(model, one, part, here) == holds(model, other, part, here)
        }
      } by {
        holds_in_both(model, one, other, part)
      }
    }
    :common_knowledge(agents, inner) => {
      holds_in_both(model, one, other, inner)
      prove every hops: Size {
        every from in one.versions {
          every to in one.versions {
            is_within(model, one, agents, hops, from, to)
              == is_within(model, other, agents, hops, from, to)
          }
        }
      } by {
        is_within_in_both(model, one, other, agents, hops)
      }
    }
  }
}

proof fn is_within_in_both(model: Model, one: State, other: State, agents: [Text], hops: Size) {
  require are_same(model, one, other)

  claim every from in one.versions {
    every to in one.versions {
      is_within(model, one, agents, hops, from, to)
        == is_within(model, other, agents, hops, from, to)
    }
  }

  decreases hops

  if hops > 0 { is_within_in_both(model, one, other, agents, hops - 1) }
}

// An offer does the same to two states that are the same.
pub proof fn follows_from_both(model: Model, one: State, other: State, offer: Offer, after: State) {
  require are_same(model, one, other) and follows_offer(model, one, offer, after)

  claim follows_offer(model, other, offer, after)

  match offer {
    :announce(said) => {
      holds_in_both(model, one, other, said)
      prove survivors(model, one, said) == survivors(model, other, said)
    }
    :tell(_, topics) => {
      prove every topic in topics {
        every a in one.versions {
          every b in one.versions {
            has_same_answer(model, one, topic, a, b) == has_same_answer(model, other, topic, a, b)
          }
        }
      } by {
        if topic is :whether(statement) { holds_in_both(model, one, other, statement) }
      }
    }
  }
}

pub proof fn one_state_follows(
  model: Model,
  before: State,
  offer: Offer,
  one: State,
  other: State,
) {
  require follows_offer(model, before, offer, one) and follows_offer(model, before, offer, other)

  claim are_same(model, one, other)
}

// How many versions remain, and how many pairs of them each listener confuses.
pub spec fn uncertainty(model: Model, state: State) -> Int {
  opaque

  claim result >= 0

  state.versions.size + state.listeners.sum(agent => confused_pairs(model, state, agent))
}

spec fn confused_pairs(model: Model, state: State, agent: Str) -> Int {
  claim result >= 0

  range_list(0, model.version_count).sum(a => confused_with(model, state, agent, a))
}

spec fn confused_with(model: Model, state: State, agent: Str, a: Int) -> Int {
  claim result >= 0

  range_list(0, model.version_count).sum(b => Int(is_confused(model, state, agent, a, b)))
}

spec fn is_confused(model: Model, state: State, agent: Str, a: Int, b: Int) -> Bool {
  any one in state.versions {
    any other in state.versions {
      one == a and other == b and confuses(model, state, agent, one, other)
    }
  }
}

// An offer that changes anything leaves less uncertainty, which is why a search ends.
pub proof fn offers_make_progress(model: Model, before: State, offer: Offer, after: State) {
  require before.fits(model) and after.listeners == before.listeners
  require follows_offer(model, before, offer, after)

  claim after.versions.size <= before.versions.size
  claim after == before or uncertainty(model, after) < uncertainty(model, before)
  claim if before.listeners.is_empty() and after.versions.size == before.versions.size {
    after == before
  }

  // Offers only remove versions and split groups, so no count goes up.
  prove is_clearer(model, before, after)
  prove every agent in before.listeners {
    confused_pairs(model, after, agent) <= confused_pairs(model, before, agent)
      and (confused_pairs(model, after, agent) < confused_pairs(model, before, agent)
        or is_as_confused(model, before, after, agent))
  } by {
    confuses_fewer(model, before, after, agent)
  }

  if after.versions == before.versions
      and every agent in before.listeners { is_as_confused(model, before, after, agent) } {
    same_states_are_equal(model, before, after)
  }
}

// Whether no version has come back, and nobody confuses two versions that they could tell apart.
spec fn is_clearer(model: Model, before: State, after: State) -> Bool {
  (every version in after.versions { before.versions.has(version) }) and every agent: Text {
    every a in after.versions {
      every b in after.versions {
        if confuses(model, after, agent, a, b) { confuses(model, before, agent, a, b) }
      }
    }
  }
}

spec fn is_as_confused(model: Model, before: State, after: State, agent: Str) -> Bool {
  every a in after.versions {
    every b in after.versions {
      confuses(model, after, agent, a, b) == confuses(model, before, agent, a, b)
    }
  }
}

proof fn confuses_fewer(model: Model, before: State, after: State, agent: Text) {
  require before.fits(model) and is_clearer(model, before, after)

  claim confused_pairs(model, after, agent) <= confused_pairs(model, before, agent)
  claim confused_pairs(model, after, agent) < confused_pairs(model, before, agent)
    or is_as_confused(model, before, after, agent)

  all = range_list(0, model.version_count)
  prove every a in all {
    confused_with(model, after, agent, a) <= confused_with(model, before, agent, a)
      and (confused_with(model, after, agent, a) < confused_with(model, before, agent, a)
        or every b in all {
          is_confused(model, after, agent, a, b) == is_confused(model, before, agent, a, b)
        })
  } by {
    smaller_sum(
      all,
      b => Int(is_confused(model, after, agent, a, b)),
      b => Int(is_confused(model, before, agent, a, b)),
    )
  }

  smaller_sum(
    all,
    a => confused_with(model, after, agent, a),
    a => confused_with(model, before, agent, a),
  )
  prove every version in after.versions { all[version] == version }
}

proof fn smaller_sum<T: Exact>(items: [T], less: fn(T) -> Int, more: fn(T) -> Int) {
  require every item in items { less(item) <= more(item) }

  claim items.sum(less) <= items.sum(more)
  claim items.sum(less) < items.sum(more) or every item in items { less(item) == more(item) }

  if not items.is_empty() { smaller_sum(items[..items.size - 1], less, more) }
}
