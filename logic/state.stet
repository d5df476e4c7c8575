// All that announcements and tellings can change: which worlds remain, and how listeners group
// them.

part proofs/state

import ./meaning {
  confuses, confuses_once_told, follows_announcement, follows_offer, follows_telling,
  has_same_answer, holds, is_within, label_of, survivors,
}
import ./model { Model }
import ./offer { Offer }
import ./partition { Partition, World, are_in_given_order, max_worlds, tidy_labels_are_equal }
import ./statement { Statement, Topic }

// Each of `listeners` has its entry in `groups`, with a label for each position in `worlds`. Any
// other agent goes by what it observes, and so takes no time or memory here.
pub type State {
  pub readonly worlds: List<World>,
  pub readonly listeners: List<Text>,
  pub readonly groups: List<Partition>,
}
  claim are_in_given_order(@worlds) and @worlds.size <= max_worlds
  claim @groups.size == @listeners.size and @listeners.all_distinct(agent => agent)

  // A search compares states with `==`, so the same groups have to have the same labels.
  claim every view in @groups { view.labels.size == @worlds.size and view.is_tidy() }

pub fn State.new(world_count: Size) -> State {
  require world_count <= max_worlds

  claim result.worlds.size == world_count and result.listeners.is_empty()
  claim every at, world in result.worlds { world == at }

  State { worlds: List.filled_by(world_count, at => World(at)), listeners: [], groups: [] }
}

// Returns the groups that the agent can't tell apart, with a label for each position in `worlds`.
pub fn State.view_of(self, model: Model, agent: Str) -> Partition {
  require model.agents.has(agent)
  proved require @fits(model)

  claim result.labels.size == @worlds.size
  claim every a, one in @worlds {
    every b, other in @worlds {
      (result.labels[a] == result.labels[b]) == confuses(model, self, agent, one, other)
    }
  }

  if @listeners.find_where(listener => listener == agent) is some(at) { return @groups[at] }
  model.agents[agent].among(@worlds)
}

// One agent's labels, where they're kept. A single pass reads these faster than it could make a
// view.
pub data Labels { labels: [u32], are_by_position: Bool }

pub fn State.labels_of(self, model: Model, agent: Str) -> Labels {
  proved require @fits(model) and model.agents.has(agent)

  claim result.labels.size == if result.are_by_position { @worlds.size } else { model.world_count }
  claim every at, world in @worlds {
    result.labels.get(if result.are_by_position { at } else { world })
      == label_of(model, self, agent, world)
  }

  if @listeners.find_where(listener => listener == agent) is some(at) {
    return Labels { labels: @groups[at].labels, are_by_position: true }
  }

  Labels { labels: model.agents[agent].labels, are_by_position: false }
}

// Returns the label of `world`, whose position among those that remain is `at`.
pub fn Labels.of(self, at: Size, world: World) -> u32 {
  proved require (if @are_by_position { at } else { world }) < @labels.size

  @labels[if @are_by_position { at } else { world }]
}

// Returns the remaining worlds that the agent can't tell from `here`.
pub fn State.alike(self, model: Model, agent: Str, here: World) -> List<World> {
  proved require @fits(model) and model.agents.has(agent) and @worlds.has(here)

  claim result == @group_of(model, agent, here)

  labels = @labels_of(model, agent)
  label_here = labels.of(@position_of(here), here)
  var found = List<World>()
  for at, world in @worlds {
    if labels.of(at, world) == label_here { found.push(world) }
  }

  found
}

// Splits the remaining worlds into the groups that the agent can't tell apart, by their labels.
pub fn State.groups_of(self, model: Model, agent: Str) -> Map<u32, List<World>> {
  proved require @fits(model) and model.agents.has(agent)

  claim every label, group in result {
    not group.is_empty()
      and group == @worlds.filter(world => label_of(model, self, agent, world) == label)
  }

  claim every _, group in result { are_in_given_order(group) and model.has_worlds(group) }

  claim every world in @worlds {
    label_of(model, self, agent, world) is some(label) and result.has(label)
  }

  labels = @labels_of(model, agent)
  var groups = Map<u32, List<World>>()
  for at, world in @worlds { groups.get_or_insert(labels.of(at, world), []).push(world) }

  groups
}

pub spec fn State.group_of(self, model: Model, agent: Str, here: World) -> [World] {
  @worlds.filter(world => confuses(model, self, agent, here, world))
}

pub fn State.position_of(self, world: World) -> Size {
  proved require @worlds.has(world)

  claim @worlds.get(result) == world

  @worlds.find(world) else panic("the caller has proved that it's there")
}

// Gives the agent groups of its own, so that it can be told things. They start as what it observes.
pub fn State.add_listener(edit self, model: Model, agent: Str) {
  require model.agents.has(agent)
  proved require @fits(model)

  claim @fits(model) and are_same(model, old self, self)
  claim @listeners.has(agent) and (old @listeners).is_prefix_of(@listeners)

  if @listeners.has(agent) { return }
  view = @view_of(model, agent).tidied()
  @listeners.push(agent)
  @groups.push(view)
}

// Does the same for each of these agents that has been added to the model.
pub fn State.add_listeners(edit self, model: Model, agents: [Text]) {
  proved require @fits(model)

  claim @fits(model) and are_same(model, old self, self)
  claim (old @listeners).is_prefix_of(@listeners)
  claim every agent in agents {
    if model.agents.has(agent) { @listeners.has(agent) }
  }

  for agent in agents {
    if model.agents.has(agent) { @add_listener(model, agent) }
  }
}

// Returns the state with just the worlds that have true at their positions.
pub fn State.keeping(self, truths: [Bool]) -> State {
  proved require truths.size == @worlds.size

  claim result.listeners == @listeners
  claim result.worlds == @worlds.filter(world => @is_marked(world, truths))
  claim every listener in 0..@listeners.size {
    every a in result.worlds {
      every b in result.worlds {
        result.are_grouped(listener, a, b) == @are_grouped(listener, a, b)
      }
    }
  }

  var worlds = List<World>(), positions = List<u32>()
  worlds.reserve(truths.count(is_true => is_true))
  has_groups = not @groups.is_empty()
  for at, world in @worlds {
    invariant worlds == @worlds[..at].filter(done => @is_marked(done, truths))
    invariant if has_groups { positions.size == worlds.size }
    invariant every kept, position in positions {
      position < at and worlds.get(kept) == @worlds[position]
    }

    if truths[at] {
      worlds.push(world)
      if has_groups { positions.push(u32(at)) }
    }
  }

  groups = @groups.map(view => view.among(positions).tidied())
  State { worlds, listeners: copy @listeners, groups }
}

// Returns the state in which `listeners` can also tell apart any worlds whose answers differ.
pub fn State.hearing(self, listeners: [Text], answers: [u32]) -> State {
  proved require answers.size == @worlds.size

  claim result.worlds == @worlds and result.listeners == @listeners
  claim every listener, agent in @listeners {
    every a, one in @worlds {
      every b, other in @worlds {
        result.are_grouped(listener, one, other)
          == (@are_grouped(listener, one, other)
            and (not listeners.has(agent) or answers[a] == answers[b]))
      }
    }
  }

  groups = List.filled_by(@groups.size, at => {
    if listeners.has(@listeners[at]) { @groups[at].split_by(answers).tidied() } else { @groups[at] }
  })

  State { worlds: copy @worlds, listeners: copy @listeners, groups }
}

// Whether the world has true at its position.
pub spec fn State.is_marked(self, world: World, truths: [Bool]) -> Bool {
  @worlds.find(world) is some(at) and truths.get(at) == true
}

// Whether the listener at this place in `listeners` has the two worlds in one group.
pub spec fn State.are_grouped(self, listener: Int, a: World, b: World) -> Bool {
  @heard_label(listener, a) == @heard_label(listener, b)
}

pub spec fn State.heard_label(self, listener: Int, world: World) -> u32? {
  (try @groups.get(listener)).labels.get(try @worlds.find(world))
}

// The state after an offer is carried out.
pub spec fn next_state(model: Model, state: State, offer: Offer) -> State {
  opaque

  match offer {
    :announce(said) => announced(model, state, said)
    :tell(listeners, topics) => told(model, state, listeners, topics)
  }
}

spec fn announced(model: Model, state: State, said: Statement) -> State {
  worlds = survivors(model, state, said)
  groups = state.listeners.map(agent => {
    Partition.relating(worlds, (a, b) => confuses(model, state, agent, a, b))
  })

  State { worlds, listeners: state.listeners, groups }
}

spec fn told(model: Model, state: State, listeners: [Text], topics: [Topic]) -> State {
  groups = state.listeners.map(agent => {
    Partition.relating(
      state.worlds,
      (a, b) => confuses_once_told(model, state, listeners, topics, agent, a, b),
    )
  })

  State { worlds: state.worlds, listeners: state.listeners, groups }
}

// Whether the offer's names have all been added, and its listeners have groups of their own.
pub spec fn State.is_ready_for(self, model: Model, offer: Offer) -> Bool {
  model.defines_offer(offer) and match offer {
    :announce(_) => true
    :tell(listeners, _) => every agent in listeners { @listeners.has(agent) }
  }
}

// Whether the model has all these worlds and listeners.
pub spec fn State.fits(self, model: Model) -> Bool {
  model.has_worlds(@worlds) and every agent in @listeners { model.agents.has(agent) }
}

// Whether the same worlds remain, and every agent groups them in the same way.
pub spec fn are_same(model: Model, one: State, other: State) -> Bool {
  one.worlds == other.worlds and every agent: Text {
    every a in one.worlds {
      every b in one.worlds {
        confuses(model, one, agent, a, b) == confuses(model, other, agent, a, b)
      }
    }
  }
}
