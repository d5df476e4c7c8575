// A showing replaces each remaining version with new ones, one for each statement that could be
// shown there. Those get a model of their own, and are numbered afresh.

import ./meaning { are_all_choices, confuses, follows_showing }
import ./model { Model }
import ./partition { Partition }
import ./state { State }
import ./statement { Statement }
import ./truth { truths_of }
import ./versions { Version, max_versions }

// A new version: the remaining version that's `at` this place, with the statement at `position`
// shown.
pub data Choice { at: u32, position: Size }

// Returns each way that a true statement could be shown, by its version and then by its position.
pub fn choices_in(model: Model, state: State, statements: [Statement]) -> List<Choice> {
  proved require state.fits(model) and every statement in statements { model.defines(statement) }

  claim are_all_choices(model, state, statements, result) and result.size <= max_versions
  claim every choice in result { choice.at < state.versions.size }

  truths = statements.map(statement => truths_of(model, state, statement))
  var choices = List<Choice>()
  for at in 0..state.versions.size {
    for position, is_true in truths {
      if is_true[at] { choices.push(Choice { at: u32(at), position }) }
    }
  }

  if choices.size > max_versions { panic("a showing can't leave more than 2^32 - 1 versions") }
  choices
}

// Returns the version that a choice becomes, or none if it isn't one of these.
pub fn version_for(choices: [Choice], at: Size, position: Int) -> Version? {
  proved require choices.size <= max_versions

  Version(try choices.find_where(choice => choice.at == at and choice.position == position))
}

// Returns a model and a state that have a version for each choice. What the new model's agents
// observe includes all that they've been told or shown so far.
pub fn after_showing(
  model: Model,
  state: State,
  listeners: [Text],
  choices: [Choice],
) -> (Model, State) {
  proved require state.fits(model) and choices.size <= max_versions
  proved require every choice in choices { choice.at < state.versions.size }

  claim result.0.version_count == choices.size and result.1.fits(result.0)
  claim follows_showing(model, state, listeners, choices, result.0, result.1)

  var agents = Map<Text, Partition>()
  for agent, _ in model.agents {
    invariant every each: Text {
      agents.has(each) == (model.agents.has(each) and not _rest.has(each))
    }

    invariant every each, groups in agents {
      are_groups_after(model, state, listeners, choices, each, groups)
    }

    agents[agent] = groups_after(model, state, listeners, choices, agent)
  }

  sources = choices.map(choice => state.versions[choice.at])
  prove sources == choices.map(choice => state.versions.get(choice.at) else 0)
  (model.copied_from(sources, agents), State.new(choices.size))
}

fn groups_after(
  model: Model,
  state: State,
  listeners: [Text],
  choices: [Choice],
  agent: Str,
) -> Partition {
  proved require state.fits(model) and model.agents.has(agent)
  proved require every choice in choices { choice.at < state.versions.size }

  claim are_groups_after(model, state, listeners, choices, agent, result)

  groups = state.groups_of(model, agent).among(choices.map(choice => choice.at))
  if listeners.has(agent) {
    groups.split_by(choices.map(choice => choice.position))
  } else {
    groups
  }
}

spec fn are_groups_after(
  model: Model,
  state: State,
  listeners: [Text],
  choices: [Choice],
  agent: Str,
  groups: Partition,
) -> Bool {
  groups.labels.size == choices.size and every a, one in choices {
    every b, other in choices {
      (groups.labels[a] == groups.labels[b])
        == (confuses(
          model,
          state,
          agent,
          state.versions.get(one.at) else 0,
          state.versions.get(other.at) else 0,
        ) and (one.position == other.position or not listeners.has(agent)))
    }
  }
}
