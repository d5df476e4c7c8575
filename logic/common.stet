// Common knowledge: everyone in a group knows, everyone knows that everyone knows, and so on.

import ./meaning { are_connected, confuses, is_within }
import ./members { Members }
import ./model { Model }
import ./partition { World }
import ./routes { Route, are_complete, are_shortest, are_sound, routes_to_false }

// One step in a chain of doubts: the agent can't tell the world before it from `world`.
pub data Link<W: Owned> { agent: Text, world: W }

// Returns, for each world, whether `truths` is true in every world that the group connects it to.
pub fn commonly_known(model: Model, worlds: [World], group: [Text], truths: [Bool]) -> List<Bool> {
  proved require can_walk(model, worlds, group, truths)

  claim result.size == worlds.size
  claim every at, here in worlds {
    result[at] == is_true_around(model, worlds, group, truths, here)
  }

  views = views_of(model, worlds, group)
  routes = routes_to_false(views, truths)
  prove every at, here in worlds {
    (routes[at] is none) == is_true_around(model, worlds, group, truths, here)
  } by {
    routes_decide(model, worlds, group, truths, views, routes, at)
  }

  routes.map(route => route is none)
}

// Returns a shortest chain of doubts from the world at `start` to one where `truths` is false, and
// that world's position. Returns none if there's no such chain.
pub fn chain_to_false(
  model: Model,
  worlds: [World],
  group: [Text],
  truths: [Bool],
  start: Size,
) -> (List<Link<World>>, Size)? {
  proved require can_walk(model, worlds, group, truths) and start < worlds.size

  claim (result is none) == is_true_around(model, worlds, group, truths, worlds[start])
  claim if result is some((chain, end)) {
    end < worlds.size
      and not truths[end]
      and is_chain(model, worlds, group, worlds[start], chain, worlds[end])
  }

  claim if result is some((chain, _)) {
    every end in 0..worlds.size {
      every hops in 0..chain.size {
        if is_within(model, worlds, group, hops, worlds[start], worlds[end]) { truths[end] }
      }
    }
  }

  views = views_of(model, worlds, group)
  routes = routes_to_false(views, truths)
  proof routes_decide(model, worlds, group, truths, views, routes, start)

  var chain = List<Link<World>>(), at = start, route = try routes[start]
  spec length = route.length
  prove every end in 0..worlds.size {
    every hops in 0..length {
      if is_within(model, worlds, group, hops, worlds[start], worlds[end]) { truths[end] }
    }
  } by {
    no_route_is_missed(model, worlds, group, truths, views, routes, start, hops, end)
  }

  while route.first is some(hop) {
    invariant at < worlds.size and routes[at] == route
    invariant chain.size + route.length <= length
    decreases route.length

    chain.push(Link { agent: group[hop.agent], world: worlds[hop.to] })
    at = hop.to
    route = routes[at] else panic("a hop leads to a world that has a route")
  }

  (chain, at)
}

fn views_of(model: Model, worlds: [World], group: [Text]) -> List<Members> {
  proved require model.has_worlds(worlds) and every agent in group { model.agents.has(agent) }

  claim are_views_of(model, worlds, group, result)

  var views = List<Members>()
  for agent in group { views.push(Members.new(model.agents[agent], worlds)) }

  views
}

// Whether each link is to a remaining world, which a member of the group can't tell from the one
// before.
pub spec fn is_chain(
  model: Model,
  worlds: [World],
  group: [Text],
  from: World,
  chain: [Link<World>],
  to: World,
) -> Bool {
  to == (chain.last()?.world else from) and every at, link in chain {
    group.has(link.agent)
      and worlds.has(link.world)
      and confuses(model, link.agent, if at == 0 { from } else { chain[at - 1].world }, link.world)
  }
}

pub spec fn is_true_around(
  model: Model,
  worlds: [World],
  group: [Text],
  truths: [Bool],
  here: World,
) -> Bool {
  every at, there in worlds {
    if are_connected(model, worlds, group, here, there) { truths.get(at) == true }
  }
}

pub spec fn can_walk(model: Model, worlds: [World], group: [Text], truths: [Bool]) -> Bool {
  model.has_worlds(worlds)
    and (every agent in group { model.agents.has(agent) })
    and truths.size == worlds.size
    and every a in 0..worlds.size {
      every b in 0..worlds.size {
        if worlds[a] == worlds[b] { truths[a] == truths[b] }
      }
    }
}

spec fn are_views_of(model: Model, worlds: [World], group: [Text], views: [Members]) -> Bool {
  views.size == group.size and every agent, view in views {
    view.labels.size == worlds.size and every a in 0..worlds.size {
      every b in 0..worlds.size {
        (view.labels[a] == view.labels[b]) == confuses(model, group[agent], worlds[a], worlds[b])
      }
    }
  }
}

proof fn routes_decide(
  model: Model,
  worlds: [World],
  group: [Text],
  truths: [Bool],
  views: [Members],
  routes: [Route?],
  at: Size,
) {
  require can_walk(model, worlds, group, truths) and are_views_of(model, worlds, group, views)
  require are_sound(views, truths, routes) and are_complete(views, routes) and at < worlds.size
  require are_shortest(views, truths, routes)

  claim (routes[at] is none) == is_true_around(model, worlds, group, truths, worlds[at])

  if routes[at] is some(route) {
    a_route_connects(model, worlds, group, truths, views, routes, at, route)
  } else {
    prove every end in 0..worlds.size {
      every hops: Size {
        if is_within(model, worlds, group, hops, worlds[at], worlds[end]) { truths[end] }
      }
    } by {
      no_route_is_missed(model, worlds, group, truths, views, routes, at, hops, end)
    }
  }
}

proof fn a_route_connects(
  model: Model,
  worlds: [World],
  group: [Text],
  truths: [Bool],
  views: [Members],
  routes: [Route?],
  at: Size,
  route: Route,
) {
  require are_views_of(model, worlds, group, views) and truths.size == worlds.size
  require are_sound(views, truths, routes) and at < worlds.size and routes[at] == route

  claim any end in 0..worlds.size {
    not truths[end] and any hops: Size {
      hops <= route.length and is_within(model, worlds, group, hops, worlds[at], worlds[end])
    }
  }

  decreases route.length

  if route.first is some(hop) and routes[hop.to] is some(onward) {
    a_route_connects(model, worlds, group, truths, views, routes, hop.to, onward)
    prove every end in 0..worlds.size {
      every hops: Size {
        if is_within(model, worlds, group, hops, worlds[hop.to], worlds[end]) {
          is_within(model, worlds, group, hops + 1, worlds[at], worlds[end])
        }
      }
    }
  }
}

// Whether the route has more hops than this, or there's none at all.
spec fn is_longer(entry: Route?, hops: Int) -> Bool {
  if entry is some(route) { route.length > hops } else { true }
}

proof fn no_route_is_missed(
  model: Model,
  worlds: [World],
  group: [Text],
  truths: [Bool],
  views: [Members],
  routes: [Route?],
  at: Size,
  hops: Size,
  end: Size,
) {
  require can_walk(model, worlds, group, truths) and are_views_of(model, worlds, group, views)
  require are_sound(views, truths, routes) and are_complete(views, routes)
  require are_shortest(views, truths, routes)
  require at < worlds.size and end < worlds.size and is_longer(routes[at], hops)
  require is_within(model, worlds, group, hops, worlds[at], worlds[end])

  claim truths[end]
  decreases hops

  if hops > 0 {
    prove every next in 0..worlds.size {
      if is_longer(routes[next], hops - 1)
          and is_within(model, worlds, group, hops - 1, worlds[next], worlds[end]) {
        truths[end]
      }
    } by {
      no_route_is_missed(model, worlds, group, truths, views, routes, next, hops - 1, end)
    }

    prove every next in 0..worlds.size {
      every agent in 0..group.size {
        if confuses(model, group[agent], worlds[at], worlds[next]) {
          is_longer(routes[next], hops - 1)
        }
      }
    }
  }
}
