// Finds the versions from which some agents' doubts lead, one hop at a time, to a version where
// something is false. It's common knowledge among them everywhere else.
//
// Versions are referred to by their positions among those that remain, and agents by their
// positions in `agent_groups`, which has the groups that each can't tell apart.

import ./members { Members }

// The agent can't tell this version from the version `to`.
pub data Hop { agent: Size, to: Size }

// The route goes on from where its first hop leads. It has no hops in a false version.
pub data Route { length: Size, first: Hop? }

// Returns a shortest route from each version to a false one, if there is any. This is a
// breadth-first search back from all the false versions, which visits each agent's group once.
pub fn routes_to_false(agent_groups: [Members], truths: [Bool]) -> List<Route?> {
  proved require every groups in agent_groups { groups.labels.size == truths.size }

  claim are_sound(agent_groups, truths, result) and are_complete(agent_groups, result)
  claim are_shortest(agent_groups, truths, result)

  var routes: List<Route?> =
    truths.map(is_true => if is_true { none } else { some(Route { length: 0, first: none }) })
  var queue = List<Size>()
  for at, is_true in truths {
    invariant every queued in queue { queued < truths.size and routes[queued] is not none }
    invariant every done in 0..at {
      if routes[done] is not none { queue.has(done) }
    }

    if not is_true { queue.push(at) }
  }

  var is_visited = agent_groups.map(_ => List.filled(truths.size, false)), head = 0
  while queue.get(head) is some(at) {
    invariant 0 <= head <= queue.size
      and are_sound(agent_groups, truths, routes)
      and lists_reached(queue, routes)
    invariant every agent, groups in agent_groups {
      marks_spread(groups, is_visited[agent], routes)
    }

    invariant are_shortest(agent_groups, truths, routes) and is_nearest_first(queue, head, routes)
    decreases routes.count(route => route is none) + queue.size - head

    // The versions before `head` have passed their routes on, so all have when the queue runs out.
    invariant every done in 0..head {
      every groups in agent_groups { has_spread(groups, routes, queue[done]) }
    }

    spec left = routes.count(route => route is none) + queue.size
    for agent, groups in agent_groups {
      invariant head < queue.size
        and queue[head] == at
        and are_sound(agent_groups, truths, routes)
        and lists_reached(queue, routes)
      invariant every each, its_groups in agent_groups {
        marks_spread(its_groups, is_visited[each], routes)
      }

      invariant every done in 0..head {
        every each in agent_groups { has_spread(each, routes, queue[done]) }
      }

      invariant every done in 0..agent { has_spread(agent_groups[done], routes, at) }
      invariant routes.count(route => route is none) + queue.size == left

      if is_visited[agent][at] { continue }
      spec routes_before = routes
      spec queue_before = queue
      spread(groups, Hop { agent, to: at }, edit routes, edit queue, edit is_visited[agent])
      proof stay_shortest(
        agent_groups, truths, agent, head, queue_before, queue, routes_before, routes,
      )
    }

    head += 1
  }

  routes
}

// Gives a route that begins with `hop` to each version that has none, in the group that it leads
// to.
fn spread(
  groups: Members,
  hop: Hop,
  edit routes: List<Route?>,
  edit queue: List<Size>,
  edit is_visited: List<Bool>,
) {
  proved require routes.size == groups.labels.size
    and hop.to < routes.size
    and routes[hop.to] is not none
  proved require lists_reached(queue, routes) and marks_spread(groups, is_visited, routes)

  claim only_gained(groups, hop, old routes, routes) and has_spread(groups, routes, hop.to)
  claim lists_reached(queue, routes) and marks_spread(groups, is_visited, routes)
  claim (old queue).is_prefix_of(queue)
  claim every added in old queue.size..queue.size { (old routes)[queue[added]] is none }
  claim routes.count(route => route is none) + queue.size
    == (old routes).count(route => route is none) + old queue.size

  onward = routes[hop.to] else panic("a hop leads to a version that has a route")
  route = Route { length: onward.length + 1, first: hop }
  members = groups.alike(hop.to)
  for member in members {
    invariant every other, mark in is_visited {
      if mark {
        (old is_visited)[other] or groups.labels[other] == groups.labels[hop.to]
      }
    }

    is_visited[member] = true
    if routes[member] is none {
      routes[member] = route
      queue.push(member)
    }
  }
}

// Whether every false version has a route, and every route really leads to a false version.
pub spec fn are_sound(agent_groups: [Members], truths: [Bool], routes: [Route?]) -> Bool {
  routes.size == truths.size and every at, entry in routes {
    if entry is some(route) {
      if route.first is some(hop) {
        agent_groups.get(hop.agent) is some(groups)
          and groups.labels.get(at) == groups.labels.get(hop.to)
          and routes.get(hop.to) is some(some(onward))
          and onward.length < route.length
      } else {
        not truths[at]
      }
    } else {
      truths[at]
    }
  }
}

// Whether every version that's one hop from a version with a route has one too.
pub spec fn are_complete(agent_groups: [Members], routes: [Route?]) -> Bool {
  every at, route in routes {
    if route is not none {
      every groups in agent_groups { has_spread(groups, routes, at) }
    }
  }
}

// Whether a false version's route is empty, and no route could be cut short by another first hop.
pub spec fn are_shortest(agent_groups: [Members], truths: [Bool], routes: [Route?]) -> Bool {
  every at, entry in routes {
    if entry is some(route) {
      (truths.get(at) == true or route.length == 0) and every groups in agent_groups {
        every other, its_entry in routes {
          if groups.labels.get(other) == groups.labels.get(at) and its_entry is some(onward) {
            route.length <= onward.length + 1
          }
        }
      }
    }
  }
}

// Whether every version in the same group as the one at `at` has a route.
pub spec fn has_spread(groups: Members, routes: [Route?], at: Int) -> Bool {
  every other, route in routes {
    if groups.labels.get(other) == groups.labels.get(at) { route is not none }
  }
}

spec fn marks_spread(groups: Members, is_visited: [Bool], routes: [Route?]) -> Bool {
  is_visited.size == routes.size and every at, mark in is_visited {
    if mark { has_spread(groups, routes, at) }
  }
}

spec fn lists_reached(queue: [Size], routes: [Route?]) -> Bool {
  (every at in queue { at < routes.size and routes[at] is not none })
    and every at, route in routes {
      if route is some(found) { queue.has(at) and found.length < queue.size }
    }
}

// Whether no route was changed, and each new one is the route from `hop.to` with `hop` before it.
spec fn only_gained(groups: Members, hop: Hop, before: [Route?], after: [Route?]) -> Bool {
  after.size == before.size and every at, entry in after {
    entry == before[at]
      or (before[at] is none
        and groups.labels.get(at) == groups.labels.get(hop.to)
        and entry is some(route)
        and route.first == hop
        and before.get(hop.to) is some(some(onward))
        and route.length == onward.length + 1)
  }
}

spec fn length_from(at: Int, routes: [Route?]) -> Int {
  if routes.get(at) is some(some(route)) { route.length } else { 0 }
}

// Whether the queue is in order of distance, and the distances from `head` on differ by at most
// one.
spec fn is_nearest_first(queue: [Size], head: Int, routes: [Route?]) -> Bool {
  every later in 0..queue.size {
    every sooner in 0..later {
      length_from(queue[sooner], routes) <= length_from(queue[later], routes)
        and (sooner < head
          or length_from(queue[later], routes) <= length_from(queue[sooner], routes) + 1)
    }
  }
}

proof fn stay_shortest(
  agent_groups: [Members],
  truths: [Bool],
  agent: Size,
  head: Size,
  queue: [Size],
  longer_queue: [Size],
  before: [Route?],
  after: [Route?],
) {
  require agent < agent_groups.size and head < queue.size and queue.is_prefix_of(longer_queue)
  require are_sound(agent_groups, truths, before) and are_shortest(agent_groups, truths, before)
  require lists_reached(queue, before) and lists_reached(longer_queue, after)
  require is_nearest_first(queue, head, before)
  require only_gained(agent_groups[agent], Hop { agent, to: queue[head] }, before, after)
  require every added in queue.size..longer_queue.size { before[longer_queue[added]] is none }
  require every done in 0..head {
    every groups in agent_groups { has_spread(groups, before, queue[done]) }
  }

  claim are_shortest(agent_groups, truths, after) and is_nearest_first(longer_queue, head, after)

  near = length_from(queue[head], before)
  prove every at in 0..before.size { length_from(at, before) <= near + 1 }

  prove every at, entry in before {
    if entry is some(route) and route.length < near {
      every groups in agent_groups { has_spread(groups, before, at) }
    }
  }
}
