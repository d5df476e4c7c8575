// What a statement means. These definitions are never run. The code is proved to agree with them,
// so they're the part to review.

import ./model { Model }
import ./offer { Offer }
import ./partition { Partition }
import ./showing { Choice }
import ./state { State, next_state }
import ./statement { Statement, Topic }
import ./versions { Version }

// Whether the statement is true in the version `here`, given the state.
pub spec fn holds(model: Model, state: State, statement: Statement, here: Version) -> Bool {
  match statement {
    :fact(name) => model.facts.get(name) is some(truths) and truths.get(here) == true
    :not(inner) => not holds(model, state, inner, here)
    :all(parts) => every part in parts { holds(model, state, part, here) }
    :any(parts) => any part in parts { holds(model, state, part, here) }
    :knows(agent, inner) => every there in state.versions {
      if confuses(model, state, agent, here, there) { holds(model, state, inner, there) }
    }
    :knows_whether(agent, inner) => every there in state.versions {
      if confuses(model, state, agent, here, there) {
        holds(model, state, inner, there) == holds(model, state, inner, here)
      }
    }
    :knows_value(agent, variable) => every there in state.versions {
      if confuses(model, state, agent, here, there) { has_same_value(model, variable, here, there) }
    }
    :common_knowledge(agents, inner) => every there in state.versions {
      if are_connected(model, state, agents, here, there) { holds(model, state, inner, there) }
    }
  }
}

// Whether the agent can't tell the two versions apart.
pub spec fn confuses(model: Model, state: State, agent: Str, a: Version, b: Version) -> Bool {
  model.agents.has(agent) and label_of(model, state, agent, a) == label_of(model, state, agent, b)
}

// Which of the agent's groups the version is in. A listener has groups of its own, and any other
// agent goes by what it observes.
pub spec fn label_of(model: Model, state: State, agent: Str, version: Version) -> u32? {
  if state.listeners.find_where(listener => listener == agent) is some(at) {
    state.heard_label(at, version)
  } else {
    (try model.agents.get(agent)).labels.get(version)
  }
}

// Whether the agent confuses each remaining version with exactly one of `samples`, which are among
// them.
pub spec fn has_one_of_each_group(
  model: Model,
  state: State,
  agent: Str,
  samples: [Version],
) -> Bool {
  (every sample in samples { state.versions.has(sample) })
    and (every version in state.versions {
      any sample in samples { confuses(model, state, agent, sample, version) }
    })
    and every at, sample in samples {
      every earlier in 0..at { not confuses(model, state, agent, samples[earlier], sample) }
    }
}

pub spec fn has_same_value(model: Model, variable: Str, a: Version, b: Version) -> Bool {
  model.variables.get(variable) is some(values) and values.are_alike(a, b)
}

// Whether one of the agents considers it possible that one of them considers it possible, and
// so on for any number of hops, that the version is `to`.
pub spec fn are_connected(
  model: Model,
  state: State,
  agents: [Text],
  from: Version,
  to: Version,
) -> Bool {
  any hops: Size { is_within(model, state, agents, hops, from, to) }
}

pub spec fn is_within(
  model: Model,
  state: State,
  agents: [Text],
  hops: Int,
  from: Version,
  to: Version,
) -> Bool {
  decreases hops

  if hops <= 0 { return from == to }
  any next in state.versions {
    (any agent in agents { confuses(model, state, agent, from, next) })
      and is_within(model, state, agents, hops - 1, next, to)
  }
}

// The versions that remain once the statement has been announced.
pub spec fn survivors(model: Model, state: State, said: Statement) -> [Version] {
  state.versions.filter(version => holds(model, state, said, version))
}

// Whether the agent still can't tell the two versions apart, once a telling is made in this state.
pub spec fn confuses_once_told(
  model: Model,
  state: State,
  listeners: [Text],
  topics: [Topic],
  agent: Str,
  a: Version,
  b: Version,
) -> Bool {
  confuses(model, state, agent, a, b)
    and (not listeners.has(agent)
      or every topic in topics { has_same_answer(model, state, topic, a, b) })
}

pub spec fn has_same_answer(
  model: Model,
  state: State,
  topic: Topic,
  a: Version,
  b: Version,
) -> Bool {
  match topic {
    :whether(statement) => holds(model, state, statement, a) == holds(model, state, statement, b)
    :value(variable) => has_same_value(model, variable, a, b)
  }
}

// Whether `after` is what an announcement leaves. It makes no agent any better or worse at telling
// apart the versions that remain.
pub spec fn follows_announcement(
  model: Model,
  before: State,
  said: Statement,
  after: State,
) -> Bool {
  after.versions == survivors(model, before, said) and every agent: Text {
    every a in after.versions {
      every b in after.versions {
        confuses(model, after, agent, a, b) == confuses(model, before, agent, a, b)
      }
    }
  }
}

// Whether `after` is what a telling leaves.
pub spec fn follows_telling(
  model: Model,
  before: State,
  listeners: [Text],
  topics: [Topic],
  after: State,
) -> Bool {
  after.versions == before.versions and every agent: Text {
    every a in after.versions {
      every b in after.versions {
        confuses(model, after, agent, a, b)
          == confuses_once_told(model, before, listeners, topics, agent, a, b)
      }
    }
  }
}

// Whether the offer can be carried out. A telling always can, as it gives whichever answer is true.
pub spec fn is_allowed(model: Model, state: State, offer: Offer, actual: Version) -> Bool {
  match offer {
    :announce(said) => holds(model, state, said, actual)
    :tell(_, _) => true
  }
}

pub spec fn follows_offer(model: Model, before: State, offer: Offer, after: State) -> Bool {
  match offer {
    :announce(said) => follows_announcement(model, before, said, after)
    :tell(listeners, topics) => follows_telling(model, before, listeners, topics, after)
  }
}

// The state once each statement has been announced in turn, whichever version is actual. Each step
// is proved to meet `follows_announcement`, in `next_state_follows`.
pub spec fn after_round(model: Model, state: State, round: [Statement]) -> State {
  last = round.last() else return state
  next_state(model, after_round(model, state, round[..round.size - 1]), :announce(last))
}

pub spec fn after_rounds(model: Model, state: State, round: [Statement], count: Int) -> State {
  decreases count

  if count <= 0 { return state }
  after_round(model, after_rounds(model, state, round, count - 1), round)
}

// Whether each of the first `count` rounds removes something.
pub spec fn are_all_news(model: Model, state: State, round: [Statement], count: Int) -> Bool {
  every done in 0..count {
    after_rounds(model, state, round, done + 1).versions.size
      < after_rounds(model, state, round, done).versions.size
  }
}

// Whether each statement is true in every remaining version, so that saying it would remove
// nothing.
pub spec fn is_old_news(model: Model, state: State, round: [Statement]) -> Bool {
  every said in round {
    every version in state.versions { holds(model, state, said, version) }
  }
}

// Whether some number of rounds would remove the version, since a statement is false there at its
// turn.
pub spec fn would_remove(model: Model, state: State, round: [Statement], version: Version) -> Bool {
  any count: Size {
    not after_rounds(model, state, round, count).versions.has(version)
  }
}

// Whether these are all the ways to show a true statement in a remaining version, each listed once,
// by its version and then by its position.
pub spec fn are_all_choices(
  model: Model,
  state: State,
  statements: [Statement],
  choices: [Choice],
) -> Bool {
  (every choice: Choice {
    choices.has(choice) == can_show(model, state, statements, choice)
  })
    and every at, choice in choices {
      every before in 0..at {
        choices[before].at < choice.at
          or (choices[before].at == choice.at and choices[before].position < choice.position)
      }
    }
}

pub spec fn can_show(model: Model, state: State, statements: [Statement], choice: Choice) -> Bool {
  state.versions.get(choice.at) is some(version)
    and statements.get(choice.position) is some(statement)
    and holds(model, state, statement, version)
}

// Whether a showing leaves a version for each choice, with the facts and values of the version that
// it came from. An agent tells two apart if it could before, or is a listener and their positions
// differ.
pub spec fn follows_showing(
  model: Model,
  before: State,
  listeners: [Text],
  choices: [Choice],
  new_model: Model,
  after: State,
) -> Bool {
  sources = choices.map(choice => before.versions.get(choice.at) else 0)
  after.versions.size == choices.size
    and (every at, version in after.versions { version == at })
    and new_model.has_same_names(model)
    and are_copies(model, sources, new_model)
    and every agent: Text {
      every a, one in after.versions {
        every b, other in after.versions {
          confuses(new_model, after, agent, one, other)
            == (confuses(model, before, agent, sources[a], sources[b])
              and (choices[a].position == choices[b].position or not listeners.has(agent)))
        }
      }
    }
}

// Whether each of the new model's versions has the facts and values of its source in the old one.
pub spec fn are_copies(model: Model, sources: [Version], new_model: Model) -> Bool {
  (every name, truths in model.facts {
    new_model.facts.get(name) is some(copies) and is_copy_of_truths(truths, sources, copies)
  })
    and every name, values in model.variables {
      new_model.variables.get(name) is some(copies) and is_copy_of_values(values, sources, copies)
    }
}

pub spec fn is_copy_of_truths(truths: [Bool], sources: [Version], copies: [Bool]) -> Bool {
  copies.size == sources.size and every at, source in sources { truths.get(source) == copies[at] }
}

pub spec fn is_copy_of_values(values: Partition, sources: [Version], copies: Partition) -> Bool {
  copies.labels.size == sources.size and every a, one in sources {
    every b, other in sources {
      (copies.labels[a] == copies.labels[b]) == values.are_alike(one, other)
    }
  }
}
