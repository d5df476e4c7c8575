// Works out a statement in all the remaining versions at once. Each part of the statement takes a
// few passes over the versions, however deeply it's nested.

import ./common { commonly_known }
import ./meaning { follows_announcement, follows_telling, has_same_answer, holds, is_allowed }
import ./model { Model }
import ./notes { Notebook, are_notes_on }
import ./offer { Offer }
import ./partition { Partition }
import ./state {
  State, next_state, next_state_follows, offers_make_progress, one_state_follows,
  same_states_are_equal, uncertainty,
}
import ./statement { Statement, Topic }
import ./versions { Version }

pub fn is_true_at(model: Model, state: State, statement: Statement, here: Version) -> Bool {
  proved require state.fits(model) and model.defines(statement) and state.versions.has(here)

  claim result == holds(model, state, statement, here)

  truths_of(model, state, statement)[state.position_of(here)]
}

// Returns the state after an offer, or none if it's a false announcement.
pub fn after_offer(model: Model, state: State, offer: Offer, actual: Version) -> State? {
  proved require state.fits(model)
    and state.is_ready_for(model, offer)
    and state.versions.has(actual)

  claim (result is not none) == is_allowed(model, state, offer, actual)
  claim if result is some(after) {
    after == next_state(model, state, offer) and after.versions.has(actual) and after.fits(model)
  }

  // An offer either changes nothing, or gets somewhere.
  claim if result is some(after) {
    after.listeners == state.listeners
      and after.versions.size <= state.versions.size
      and (after == state or uncertainty(model, after) < uncertainty(model, state))
      and (after == state
        or after.versions.size < state.versions.size
        or not state.listeners.is_empty())
  }

  after = match offer {
    :announce(said) => try after_saying(model, state, said, actual)
    :tell(listeners, topics) => after_telling(model, state, listeners, topics)
  }

  proof next_state_follows(model, state, offer)
  proof one_state_follows(model, state, offer, after, next_state(model, state, offer))
  proof same_states_are_equal(model, after, next_state(model, state, offer))
  proof offers_make_progress(model, state, offer, after)
  after
}

// Returns the state after an announcement, or none if it's false.
pub fn after_saying(model: Model, state: State, said: Statement, actual: Version) -> State? {
  proved require state.fits(model) and model.defines(said) and state.versions.has(actual)

  claim (result is not none) == holds(model, state, said, actual)
  claim if result is some(left) {
    follows_announcement(model, state, said, left)
      and left.versions.has(actual)
      and left.fits(model)
  }

  claim if result is some(left) { left.listeners == state.listeners }

  truths = truths_of(model, state, said)
  if not truths[state.position_of(actual)] { return none }
  prove every version in state.versions {
    state.is_marked(version, truths) == holds(model, state, said, version)
  }

  state.keeping(truths)
}

// Returns the state after a telling, whose listeners have to have groups of their own already.
pub fn after_telling(model: Model, state: State, listeners: [Text], topics: [Topic]) -> State {
  proved require state.fits(model) and model.defines_telling(listeners, topics)
  proved require every agent in listeners { state.listeners.has(agent) }

  claim follows_telling(model, state, listeners, topics, result) and result.fits(model)
  claim result.listeners == state.listeners

  var answers = Partition.of(List.filled(state.versions.size, true))
  for done, topic in topics {
    invariant answers.labels.size == state.versions.size and every a, one in state.versions {
      every b, other in state.versions {
        (answers.labels[a] == answers.labels[b])
          == every earlier in 0..done { has_same_answer(model, state, topics[earlier], one, other) }
      }
    }

    answers = answers.split_by(answers_to(model, state, topic))
  }

  state.hearing(listeners, answers.labels)
}

// Returns a number for each remaining version, which stands for the topic's answer there.
fn answers_to(model: Model, state: State, topic: Topic) -> List<u32> {
  proved require state.fits(model) and model.defines_topic(topic)

  claim result.size == state.versions.size
  claim every a, one in state.versions {
    every b, other in state.versions {
      (result[a] == result[b]) == has_same_answer(model, state, topic, one, other)
    }
  }

  match topic {
    :whether(statement) => truths_of(model, state, statement).map(is_true => u32(Int(is_true)))
    :value(variable) => {
      values = model.variables[variable]
      state.versions.map(version => values.labels[version])
    }
  }
}

// Returns whether the statement is true in each remaining version, in order.
pub fn truths_of(model: Model, state: State, statement: Statement) -> List<Bool> {
  proved require state.fits(model) and model.defines(statement)

  claim are_truths_of(model, state, statement, result)

  var notebook = Notebook.unused()
  work_out(model, state, statement, edit notebook)
}

// Does the same, and keeps the truths of some of its parts in a blank notebook.
//
// How deep a statement can be depends on the size of this function's frame. That's why the notes
// aren't returned, and why the work on the tables is done by helpers.
pub fn work_out(
  model: Model,
  state: State,
  statement: Statement,
  edit notebook: Notebook,
) -> List<Bool> {
  proved require state.fits(model) and model.defines(statement)
  proved require notebook.notes is :blank and notebook.depth == 0

  claim are_truths_of(model, state, statement, result)
  claim are_notes_on(model, state, statement, notebook.notes, notebook.spare_passes)
  claim notebook.spare_passes == old notebook.spare_passes and notebook.is_frugal()

  match statement {
    :fact(name) => truths_of_fact(model, state, name)
    :knows_value(agent, variable) => truths_of_knowing_value(model, state, agent, variable)
    :not(inner) => negated(work_out(model, state, inner, edit notebook))
    :all(parts) | :any(parts) => {
      needs_all = statement is :all(_)
      var truths = List.filled(state.versions.size, needs_all)
      notebook.start_list()
      for position, part in parts {
        invariant are_combined(model, state, parts, position, needs_all, truths)

        var part_notebook = Notebook { spare_passes: notebook.spare_passes }
        combine(edit truths, work_out(model, state, part, edit part_notebook), needs_all)
        notebook.add_part(position, part_notebook)
      }

      truths
    }
    :knows(_, inner) | :knows_whether(_, inner) | :common_knowledge(_, inner) => {
      inside = work_out(model, state, inner, edit notebook)
      notebook.add_level(inside)
      truths_around(model, state, statement, inside)
    }
  }
}

fn truths_of_fact(model: Model, state: State, name: Str) -> List<Bool> {
  proved require state.fits(model) and model.facts.has(name)

  truths = model.facts[name]
  state.versions.map(version => truths[version])
}

fn truths_of_knowing_value(model: Model, state: State, agent: Str, variable: Str) -> List<Bool> {
  proved require state.fits(model) and model.agents.has(agent) and model.variables.has(variable)

  values = model.variables[variable]
  settled(state.groups_of(model, agent), state.versions.map(version => values.labels[version]))
}

fn negated(take truths: List<Bool>) -> List<Bool> {
  for edit is_true in truths { is_true = not is_true }

  truths
}

// Joins one more part to an `:all` if `needs_all`, and otherwise to an `:any`.
fn combine(edit truths: [Bool], part: [Bool], needs_all: Bool) {
  proved require part.size == truths.size

  claim every at, before in old truths {
    truths[at] == if needs_all { before and part[at] } else { before or part[at] }
  }

  for at, edit is_true in truths {
    is_true = if needs_all { is_true & part[at] } else { is_true | part[at] }
  }
}

// Returns the truths of a statement about knowledge, given those of the statement inside it.
fn truths_around(
  model: Model,
  state: State,
  statement: Statement,
  take inside: List<Bool>,
) -> List<Bool> {
  proved require state.fits(model) and model.defines(statement)
  proved require statement is :knows(_, inner)
      | :knows_whether(_, inner)
      | :common_knowledge(_, inner)
    and are_truths_of(model, state, inner, inside)

  claim are_truths_of(model, state, statement, result)

  match statement {
    :knows(agent, _) => known(state.groups_of(model, agent), inside)
    :knows_whether(agent, _) => {
      values = inside.map(is_true => u32(Int(is_true)))
      _ = take inside  // This frees the table before the next ones are made.
      settled(state.groups_of(model, agent), values)
    }
    :common_knowledge(agents, _) => commonly_known(model, state, agents, inside)
    :fact(_) | :not(_) | :all(_) | :any(_) | :knows_value(_, _) => never
  }
}

// Whether these say if the statement is true in each remaining version, in order.
pub spec fn are_truths_of(
  model: Model,
  state: State,
  statement: Statement,
  truths: [Bool],
) -> Bool {
  truths.size == state.versions.size and every at, version in state.versions {
    truths[at] == holds(model, state, statement, version)
  }
}

// Whether these are the truths of an `:all` or an `:any` of the first `count` parts.
spec fn are_combined(
  model: Model,
  state: State,
  parts: [Statement],
  count: Size,
  needs_all: Bool,
  truths: [Bool],
) -> Bool {
  count <= parts.size
    and truths.size == state.versions.size
    and every at, version in state.versions {
      truths[at]
        == if needs_all {
          every done in 0..count { holds(model, state, parts[done], version) }
        } else {
          any done in 0..count { holds(model, state, parts[done], version) }
        }
    }
}

// Returns, for each version, whether `truths` is true throughout that version's group.
fn known(groups: Partition, take truths: List<Bool>) -> List<Bool> {
  proved require truths.size == groups.labels.size

  claim result.size == groups.labels.size
  claim every at, label in groups.labels {
    result[at] == every other, its_label in groups.labels {
      if its_label == label { (old truths)[other] }
    }
  }

  var is_known = List.filled(groups.group_count, true)
  for at, label in groups.labels {
    invariant every each in 0..groups.group_count {
      is_known[each] == every done in 0..at {
        if groups.labels[done] == each { truths[done] }
      }
    }

    if not truths[at] { is_known[label] = false }
  }

  for at, label in groups.labels { truths[at] = is_known[label] }

  truths
}

// Returns, for each version, whether `values` is the same throughout that version's group.
fn settled(groups: Partition, values: [u32]) -> List<Bool> {
  proved require values.size == groups.labels.size

  claim result.size == values.size
  claim every at, label in groups.labels {
    result[at] == every other, its_label in groups.labels {
      if its_label == label { values[other] == values[at] }
    }
  }

  // A group's values are all the same if each equals any one of them.
  var sample = List.filled(groups.group_count, u32(0))
  for at, label in groups.labels {
    invariant every done in 0..at {
      any other in 0..at {
        groups.labels[other] == groups.labels[done] and sample[groups.labels[done]] == values[other]
      }
    }

    sample[label] = values[at]
  }

  known(groups, List.filled_by(values.size, at => values[at] == sample[groups.labels[at]]))
}
