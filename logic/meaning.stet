// What a statement means. These definitions are never run. The code is proved to agree with them,
// so they're the part to review.

import ./model { Model }
import ./partition { World }
import ./statement { Statement }

// Whether the statement is true in the world `here`, when only `worlds` remain.
pub spec fn holds(model: Model, worlds: [World], statement: Statement, here: World) -> Bool {
  match statement {
    :fact(name) => model.facts.get(name) is some(truths) and truths.get(here) == true
    :not(inner) => not holds(model, worlds, inner, here)
    :all(parts) => every part in parts { holds(model, worlds, part, here) }
    :any(parts) => any part in parts { holds(model, worlds, part, here) }
    :knows(agent, inner) => every there in worlds {
      if confuses(model, agent, here, there) { holds(model, worlds, inner, there) }
    }
    :knows_whether(agent, inner) => every there in worlds {
      if confuses(model, agent, here, there) {
        holds(model, worlds, inner, there) == holds(model, worlds, inner, here)
      }
    }
    :knows_value(agent, variable) => every there in worlds {
      if confuses(model, agent, here, there) { has_same_value(model, variable, here, there) }
    }
    :common_knowledge(group, inner) => every there in worlds {
      if are_connected(model, worlds, group, here, there) { holds(model, worlds, inner, there) }
    }
  }
}

// Whether the agent observes the same in both worlds.
pub spec fn confuses(model: Model, agent: Str, a: World, b: World) -> Bool {
  model.agents.get(agent) is some(view) and view.are_alike(a, b)
}

// Whether the agent confuses each of `worlds` with exactly one of `samples`, which are among them.
pub spec fn has_one_of_each_group(
  model: Model,
  worlds: [World],
  agent: Str,
  samples: [World],
) -> Bool {
  (every sample in samples { worlds.has(sample) })
    and (every world in worlds {
      any sample in samples { confuses(model, agent, sample, world) }
    })
    and every at, sample in samples {
      every earlier in 0..at { not confuses(model, agent, samples[earlier], sample) }
    }
}

pub spec fn has_same_value(model: Model, variable: Str, a: World, b: World) -> Bool {
  model.variables.get(variable) is some(values) and values.are_alike(a, b)
}

// Whether someone in the group considers it possible that someone in it considers it possible, and
// so on for any number of hops, that the world is `to`.
pub spec fn are_connected(
  model: Model,
  worlds: [World],
  group: [Text],
  from: World,
  to: World,
) -> Bool {
  any hops: Size { is_within(model, worlds, group, hops, from, to) }
}

pub spec fn is_within(
  model: Model,
  worlds: [World],
  group: [Text],
  hops: Int,
  from: World,
  to: World,
) -> Bool {
  decreases hops

  if hops <= 0 { return from == to }
  any next in worlds {
    (any agent in group { confuses(model, agent, from, next) })
      and is_within(model, worlds, group, hops - 1, next, to)
  }
}

// The worlds that remain once the statement has been announced.
pub spec fn survivors(model: Model, worlds: [World], said: Statement) -> [World] {
  worlds.filter(world => holds(model, worlds, said, world))
}
