// Tracks the possible worlds that each of several agents can't tell apart.

pub module

import ./logic/partition { Partition, World }

pub type SetupError = actual_not_listed | name_taken(Text)

SetupError is Shown {
  fn text(self) -> Text {
    match self {
      :actual_not_listed => "the actual world isn't one of the worlds"
      :name_taken(name) => "the name \"{name}\" is already in use"
    }
  }
}

pub type UnknownName = agent(Text)

UnknownName is Shown {
  fn text(self) -> Text {
    match self {
      :agent(name) => "there's no agent named \"{name}\""
    }
  }
}

// Some possible worlds, each a value of your own type W, and the agents who wonder which is actual.
pub type Situation<W: Owned + Copy + Equal> {
  values: List<W>,
  agents: Map<Text, Partition>,
  worlds: List<World>,
  actual: World,
}
  claim @worlds.has(@actual)
  claim every world in @worlds { world < @values.size }
  claim every _, view in @agents { view.labels.size == @values.size }

pub fn Situation.new(take worlds: List<W>, actual: W) -> Situation<W> fails SetupError {
  claim fails == not worlds.has(actual)
  claim if succeeds {
    result.remaining() == old worlds and result.actual_world() == actual
  }

  position = worlds.find(actual) else fail :actual_not_listed
  all = List.filled_by(worlds.size, at => World(at))
  Situation { values: worlds, agents: Map(), worlds: all, actual: World(position) }
}

// Adds an agent who can tell two worlds apart exactly when `observe` differs in them.
pub fn Situation.add_agent<W: Owned + Copy + Equal, K: Key + Owned + Copy>(
  edit self,
  name: Str,
  observe: pure fn(W) -> K,
) fails SetupError {
  if @agents.has(name) { fail :name_taken(name) }
  @agents[name] = Partition.of(@values.map(observe))
}

pub fn Situation.actual_world(self) -> W { @values[@actual] }

// Returns the worlds that no announcement has removed, in the order that they were given.
pub fn Situation.remaining(self) -> List<W> { @worlds.map(world => @values[world]) }

// Returns the remaining worlds that the agent can't tell from the actual one, which is among them.
pub fn Situation.possible_for(self, agent: Str) -> List<W> fails UnknownName {
  view = @agents.get(agent) else fail :agent(agent)
  @worlds.filter(world => view.labels[world] == view.labels[@actual]).map(world => @values[world])
}

// Splits the remaining worlds into the groups that the agent can't tell apart.
pub fn Situation.groups_for(self, agent: Str) -> List<List<W>> fails UnknownName {
  view = @agents.get(agent) else fail :agent(agent)
  groups = @worlds.group_by(world => view.labels[world])
  groups.map((_, group) => group.map(world => @values[world]))
}
