// Common knowledge: some agents all know, they all know that they all know, and so on.

import ./meaning { are_connected, confuses, is_within }
import ./members { Members }
import ./model { Model }
import ./routes { Route, are_complete, are_shortest, are_sound, routes_to_false }
import ./state { State }
import ./versions { Version }

// One step in a chain of doubts: the agent can't tell the world before it from `world`.
pub data Link<W: Owned> {
  agent: Text,
  world: W,

  // Which version of `world` it is: the position that was shown at each showing so far.
  shown: List<Size> = [],
}

// Returns, for each version, whether `truths` is true in every version that the agents connect it
// to.
pub fn commonly_known(model: Model, state: State, agents: [Text], truths: [Bool]) -> List<Bool> {
  proved require can_walk(model, state, agents, truths)

  claim result.size == state.versions.size
  claim every at, here in state.versions {
    result[at] == is_true_around(model, state, agents, truths, here)
  }

  agent_groups = groups_of_each(model, state, agents)
  routes = routes_to_false(agent_groups, truths)
  prove every at, here in state.versions {
    (routes[at] is none) == is_true_around(model, state, agents, truths, here)
  } by {
    routes_decide(model, state, agents, truths, agent_groups, routes, at)
  }

  routes.map(route => route is none)
}

// Returns a shortest chain of doubts from the version at `start` to one where `truths` is false,
// and that version's position. Returns none if there's no such chain.
pub fn chain_to_false(
  model: Model,
  state: State,
  agents: [Text],
  truths: [Bool],
  start: Size,
) -> (List<Link<Version>>, Size)? {
  proved require can_walk(model, state, agents, truths) and start < state.versions.size

  claim (result is none) == is_true_around(model, state, agents, truths, state.versions[start])
  claim if result is some((chain, end)) {
    end < state.versions.size
      and not truths[end]
      and is_chain(model, state, agents, state.versions[start], chain, state.versions[end])
  }

  claim if result is some((chain, _)) {
    every end in 0..state.versions.size {
      every hops in 0..chain.size {
        if is_within(model, state, agents, hops, state.versions[start], state.versions[end]) {
          truths[end]
        }
      }
    }
  }

  agent_groups = groups_of_each(model, state, agents)
  routes = routes_to_false(agent_groups, truths)
  proof routes_decide(model, state, agents, truths, agent_groups, routes, start)

  var chain = List<Link<Version>>(), at = start, route = try routes[start]
  spec length = route.length
  prove every end in 0..state.versions.size {
    every hops in 0..length {
      if is_within(model, state, agents, hops, state.versions[start], state.versions[end]) {
        truths[end]
      }
    }
  } by {
    no_route_is_missed(model, state, agents, truths, agent_groups, routes, start, hops, end)
  }

  while route.first is some(hop) {
    invariant at < state.versions.size and routes[at] == route
    invariant chain.size + route.length <= length
    decreases route.length

    chain.push(Link { agent: agents[hop.agent], world: state.versions[hop.to] })
    at = hop.to
    route = routes[at] else panic("a hop leads to a version that has a route")
  }

  (chain, at)
}

fn groups_of_each(model: Model, state: State, agents: [Text]) -> List<Members> {
  proved require state.fits(model) and every agent in agents { model.agents.has(agent) }

  claim are_groups_of_each(model, state, agents, result)

  var agent_groups = List<Members>()
  for agent in agents {
    agent_groups.push(Members.new(state.groups_of(model, agent)))
  }

  agent_groups
}

// Whether each link is to a remaining version, which one of the agents can't tell from the one
// before.
pub spec fn is_chain(
  model: Model,
  state: State,
  agents: [Text],
  from: Version,
  chain: [Link<Version>],
  to: Version,
) -> Bool {
  to == (chain.last()?.world else from) and every at, link in chain {
    agents.has(link.agent)
      and state.versions.has(link.world)
      and confuses(
        model,
        state,
        link.agent,
        if at == 0 { from } else { chain[at - 1].world },
        link.world,
      )
  }
}

pub spec fn is_true_around(
  model: Model,
  state: State,
  agents: [Text],
  truths: [Bool],
  here: Version,
) -> Bool {
  every at, there in state.versions {
    if are_connected(model, state, agents, here, there) { truths.get(at) == true }
  }
}

pub spec fn can_walk(model: Model, state: State, agents: [Text], truths: [Bool]) -> Bool {
  state.fits(model)
    and (every agent in agents { model.agents.has(agent) })
    and truths.size == state.versions.size
}

spec fn are_groups_of_each(
  model: Model,
  state: State,
  agents: [Text],
  agent_groups: [Members],
) -> Bool {
  agent_groups.size == agents.size and every agent, groups in agent_groups {
    groups.labels.size == state.versions.size and every a in 0..state.versions.size {
      every b in 0..state.versions.size {
        (groups.labels[a] == groups.labels[b])
          == confuses(model, state, agents[agent], state.versions[a], state.versions[b])
      }
    }
  }
}

proof fn routes_decide(
  model: Model,
  state: State,
  agents: [Text],
  truths: [Bool],
  agent_groups: [Members],
  routes: [Route?],
  at: Size,
) {
  require can_walk(model, state, agents, truths)
    and are_groups_of_each(model, state, agents, agent_groups)
  require are_sound(agent_groups, truths, routes)
    and are_complete(agent_groups, routes)
    and at < state.versions.size
  require are_shortest(agent_groups, truths, routes)

  claim (routes[at] is none) == is_true_around(model, state, agents, truths, state.versions[at])

  if routes[at] is some(route) {
    a_route_connects(model, state, agents, truths, agent_groups, routes, at, route)
  } else {
    prove every end in 0..state.versions.size {
      every hops: Size {
        if is_within(model, state, agents, hops, state.versions[at], state.versions[end]) {
          truths[end]
        }
      }
    } by {
      no_route_is_missed(model, state, agents, truths, agent_groups, routes, at, hops, end)
    }
  }
}

proof fn a_route_connects(
  model: Model,
  state: State,
  agents: [Text],
  truths: [Bool],
  agent_groups: [Members],
  routes: [Route?],
  at: Size,
  route: Route,
) {
  require are_groups_of_each(model, state, agents, agent_groups)
    and truths.size == state.versions.size
  require are_sound(agent_groups, truths, routes)
    and at < state.versions.size
    and routes[at] == route

  claim any end in 0..state.versions.size {
    not truths[end] and any hops: Size {
      hops <= route.length
        and is_within(model, state, agents, hops, state.versions[at], state.versions[end])
    }
  }

  decreases route.length

  if route.first is some(hop) and routes[hop.to] is some(onward) {
    a_route_connects(model, state, agents, truths, agent_groups, routes, hop.to, onward)
    prove every end in 0..state.versions.size {
      every hops: Size {
        if is_within(model, state, agents, hops, state.versions[hop.to], state.versions[end]) {
          is_within(model, state, agents, hops + 1, state.versions[at], state.versions[end])
        }
      }
    }
  }
}

// Whether the route has more hops than this, or there's none at all.
spec fn is_longer(entry: Route?, hops: Int) -> Bool {
  if entry is some(route) { route.length > hops } else { true }
}

proof fn no_route_is_missed(
  model: Model,
  state: State,
  agents: [Text],
  truths: [Bool],
  agent_groups: [Members],
  routes: [Route?],
  at: Size,
  hops: Size,
  end: Size,
) {
  require can_walk(model, state, agents, truths)
    and are_groups_of_each(model, state, agents, agent_groups)
  require are_sound(agent_groups, truths, routes) and are_complete(agent_groups, routes)
  require are_shortest(agent_groups, truths, routes)
  require at < state.versions.size and end < state.versions.size and is_longer(routes[at], hops)
  require is_within(model, state, agents, hops, state.versions[at], state.versions[end])

  claim truths[end]
  decreases hops

  if hops > 0 {
    prove every next in 0..state.versions.size {
      if is_longer(routes[next], hops - 1)
          and is_within(model, state, agents, hops - 1, state.versions[next], state.versions[end]) {
        truths[end]
      }
    } by {
      no_route_is_missed(model, state, agents, truths, agent_groups, routes, next, hops - 1, end)
    }
  }
}
