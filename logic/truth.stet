// Works out a statement in all the remaining worlds at once. Each part of the statement takes a few
// passes over the worlds, however deeply it's nested.

import ./common { commonly_known }
import ./meaning { holds, survivors }
import ./model { Model }
import ./partition { Partition, World }
import ./statement { Statement }

pub fn is_true_at(model: Model, worlds: [World], statement: Statement, here: World) -> Bool {
  proved require model.has_worlds(worlds) and model.defines(statement) and worlds.has(here)

  claim result == holds(model, worlds, statement, here)

  truths_of(model, worlds, statement)[position_of(here, worlds)]
}

// Returns the worlds that would remain after an announcement, or none if it's false.
pub fn after_saying(model: Model, worlds: [World], said: Statement, actual: World) -> List<World>? {
  proved require model.has_worlds(worlds) and model.defines(said) and worlds.has(actual)

  claim (result is not none) == holds(model, worlds, said, actual)
  claim if result is some(left) {
    left == survivors(model, worlds, said) and left.has(actual) and model.has_worlds(left)
  }

  claim if result is some(left) { left.size < worlds.size or left == worlds }

  truths = truths_of(model, worlds, said)
  if not truths[position_of(actual, worlds)] { return none }

  var left = List<World>()
  for at, world in worlds {
    invariant left == worlds[..at].filter(done => holds(model, worlds, said, done))

    if truths[at] { left.push(world) }
  }

  left
}

pub fn position_of(world: World, worlds: [World]) -> Size {
  proved require worlds.has(world)

  worlds.find(world) else panic("the caller has proved that it's there")
}

// Returns whether the statement is true in each of `worlds`, in the same order.
pub fn truths_of(model: Model, worlds: [World], statement: Statement) -> List<Bool> {
  proved require model.has_worlds(worlds) and model.defines(statement)

  claim result.size == worlds.size
  claim every at, world in worlds { result[at] == holds(model, worlds, statement, world) }

  match statement {
    :fact(name) => {
      truths = model.facts[name]
      worlds.map(world => truths[world])
    }
    :not(inner) => truths_of(model, worlds, inner).map(is_true => not is_true)
    :all(parts) => {
      var truths = List.filled(worlds.size, true)
      for done, part in parts {
        invariant every at, world in worlds {
          truths[at] == every earlier in 0..done { holds(model, worlds, parts[earlier], world) }
        }

        next = truths_of(model, worlds, part)
        truths = List.filled_by(worlds.size, at => truths[at] & next[at])
      }

      truths
    }
    :any(parts) => {
      var truths = List.filled(worlds.size, false)
      for done, part in parts {
        invariant every at, world in worlds {
          truths[at] == any earlier in 0..done { holds(model, worlds, parts[earlier], world) }
        }

        next = truths_of(model, worlds, part)
        truths = List.filled_by(worlds.size, at => truths[at] | next[at])
      }

      truths
    }
    :knows(agent, inner) => {
      truths = truths_of(model, worlds, inner)
      known(model.agents[agent].among(worlds), truths)
    }
    :knows_whether(agent, inner) => {
      values = truths_of(model, worlds, inner).map(is_true => u32(Int(is_true)))
      settled(model.agents[agent].among(worlds), values)
    }
    :knows_value(agent, variable) => {
      values = model.variables[variable]
      settled(model.agents[agent].among(worlds), worlds.map(world => values.labels[world]))
    }
    :common_knowledge(group, inner) =>
      commonly_known(model, worlds, group, truths_of(model, worlds, inner))
  }
}

// Returns, for each world, whether `truths` is true throughout that world's group.
fn known(view: Partition, truths: [Bool]) -> List<Bool> {
  proved require truths.size == view.labels.size

  claim result.size == truths.size
  claim every at, label in view.labels {
    result[at] == every other, its_label in view.labels {
      if its_label == label { truths[other] }
    }
  }

  var is_known = List.filled(view.group_count, true)
  for at, label in view.labels {
    invariant every each in 0..view.group_count {
      is_known[each] == every done in 0..at {
        if view.labels[done] == each { truths[done] }
      }
    }

    if not truths[at] { is_known[label] = false }
  }

  view.labels.map(label => is_known[label])
}

// Returns, for each world, whether `values` is the same throughout that world's group.
fn settled(view: Partition, values: [u32]) -> List<Bool> {
  proved require values.size == view.labels.size

  claim result.size == values.size
  claim every at, label in view.labels {
    result[at] == every other, its_label in view.labels {
      if its_label == label { values[other] == values[at] }
    }
  }

  // A group's values are all the same if each equals any one of them.
  var sample = List.filled(view.group_count, u32(0))
  for at, label in view.labels {
    invariant every done in 0..at {
      any other in 0..at {
        view.labels[other] == view.labels[done] and sample[view.labels[done]] == values[other]
      }
    }

    sample[label] = values[at]
  }

  known(view, List.filled_by(values.size, at => values[at] == sample[view.labels[at]]))
}
