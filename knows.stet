// Tracks the possible worlds that each of several agents can't tell apart, and searches for
// announcements and private messages that leave the right agents knowing the right things.

pub module

must only panic explicitly

import ./logic/common
import ./logic/doubt { doubts_in, explains, is_clearest, is_genuine }
import ./logic/meaning {
  confuses, follows_announcement, follows_offer, follows_telling, is_allowed, has_one_of_each_group,
  has_same_value, holds, survivors,
}
import ./logic/model { Model, adds_only }
import ./logic/offer as offering { announcing }
import ./logic/partition { Partition, World, max_worlds }
import ./logic/search { Problem }
import ./logic/state { State, are_same }
import ./logic/statement
import ./logic/truth { after_saying, after_telling, is_true_at }

pub type Statement = statement.Statement
pub type Topic = statement.Topic
pub type Offer = offering.Offer
pub type Doubt<W: Owned> = doubt.Doubt<W>
pub type Link<W: Owned> = common.Link<W>
pub type GaveUp = search.GaveUp
pub type NameTaken = model.NameTaken
pub type UnknownName = model.UnknownName

pub data ActualNotListed {}

ActualNotListed is Shown {
  fn text(self) -> Text { "the actual world isn't one of the worlds" }
}

pub data FalseAnnouncement {}

FalseAnnouncement is Shown {
  fn text(self) -> Text { "the announcement is false in the actual world" }
}

// There's a doubt for each "doesn't know" in the question, with the outer ones first. What's inside
// one is judged in that doubt's world.
pub data Answer<W: Owned> { is_true: Bool, doubts: List<Doubt<W>> }

// Some possible worlds, each a value of your own type W, and the agents who wonder which is actual.
pub type Situation<W: Owned + Copy + Equal> {
  values: List<W>,
  model: Model,
  state: State,
  actual: World,
}
  claim @state.worlds.has(@actual)
  claim @values.size <= max_worlds
  claim @model.world_count == @values.size and @state.fits(@model)

pub fn Situation.new(take worlds: List<W>, actual: W) -> Situation<W> fails ActualNotListed {
  require worlds.size <= max_worlds

  claim fails == not worlds.has(actual)
  claim if succeeds {
    result.remaining() == old worlds and result.actual_world() == actual
  }

  claim if succeeds { result.model.has_no_names() }

  position = worlds.find(actual) else fail ActualNotListed {}
  state = State.new(worlds.size)
  Situation { model: Model.new(worlds.size), values: worlds, state, actual: World(position) }
}

// Adds an agent who can tell two worlds apart exactly when `observe` differs in them.
pub fn Situation.add_agent<W: Owned + Copy + Equal, K: Key + Owned + Copy>(
  edit self,
  name: Str,
  observe: pure fn(W) -> K,
) fails NameTaken {
  claim fails == (old @model).agents.has(name)
  claim if fails { identical(self, old self) }
  claim identical(self, Situation { ..old self, model: @model })
  claim identical((@model.facts, @model.variables), old (@model.facts, @model.variables))
  claim if succeeds { adds_only(name, old @model.agents, @model.agents) }
  claim if succeeds {
    every a, one in @values {
      every b, other in @values {
        confuses(@model, @state, name, World(a), World(b)) == (observe(one) == observe(other))
      }
    }
  }

  @model.add_agent(name, Partition.of(@values.map(observe)))
}

// Adds something that's true in some worlds, which statements can then call `:fact(name)`.
pub fn Situation.add_fact(edit self, name: Str, is_true: pure fn(W) -> Bool) fails NameTaken {
  claim fails == (old @model).facts.has(name)
  claim if fails { identical(self, old self) }
  claim identical(self, Situation { ..old self, model: @model })
  claim identical((@model.agents, @model.variables), old (@model.agents, @model.variables))
  claim if succeeds { adds_only(name, old @model.facts, @model.facts) }
  claim if succeeds {
    every at, value in @values {
      holds(@model, @state, :fact(name), World(at)) == is_true(value)
    }
  }

  @model.add_fact(name, @values.map(is_true))
}

// Adds something that has a value in each world, such as a card or a date, for `:knows_value`.
pub fn Situation.add_variable<W: Owned + Copy + Equal, K: Key + Owned + Copy>(
  edit self,
  name: Str,
  value_in: pure fn(W) -> K,
) fails NameTaken {
  claim fails == (old @model).variables.has(name)
  claim if fails { identical(self, old self) }
  claim identical(self, Situation { ..old self, model: @model })
  claim identical((@model.agents, @model.facts), old (@model.agents, @model.facts))
  claim if succeeds { adds_only(name, old @model.variables, @model.variables) }
  claim if succeeds {
    every a, one in @values {
      every b, other in @values {
        has_same_value(@model, name, World(a), World(b)) == (value_in(one) == value_in(other))
      }
    }
  }

  @model.add_variable(name, Partition.of(@values.map(value_in)))
}

pub fn Situation.actual_world(self) -> W { @values[@actual] }

// Returns the worlds that no announcement has removed, in the order that they were given.
pub fn Situation.remaining(self) -> List<W> {
  claim result == @state.worlds.map(world => @values[world]) and result.has(@actual_world())

  @state.worlds.map(world => @values[world])
}

// Returns the remaining worlds that the agent can't tell from the actual one, which is among them.
pub fn Situation.possible_for(self, agent: Str) -> List<W> fails UnknownName {
  claim succeeds == @model.agents.has(agent)
  claim if succeeds { result == @group_of(agent, @actual) }

  _ = @model.view_of(agent)
  @state.alike(@model, agent, @actual).map(world => @values[world])
}

// Splits the remaining worlds into the groups that the agent can't tell apart.
pub fn Situation.groups_for(self, agent: Str) -> List<List<W>> fails UnknownName {
  claim succeeds == @model.agents.has(agent)
  claim if succeeds { result.has(@group_of(agent, @actual)) }
  claim if succeeds {
    any samples: List<World> {
      has_one_of_each_group(@model, @state, agent, samples)
        and result.size == samples.size
        and every at, sample in samples { result[at] == @group_of(agent, sample) }
    }
  }

  _ = @model.view_of(agent)
  @state.groups_of(@model, agent).map((_, group) => group.map(world => @values[world]))
}

// The remaining worlds that the agent can't tell from `here`.
spec fn Situation.group_of(self, agent: Str, here: World) -> [W] {
  @state.group_of(@model, agent, here).map(world => @values[world])
}

// Says whether a statement is true in the actual world, and which worlds cause any doubts in it.
pub fn Situation.ask(self, question: Statement) -> Answer<W> fails UnknownName {
  claim terminates
  claim succeeds == @model.defines(question)
  claim if succeeds { result.is_true == holds(@model, @state, question, @actual) }
  claim if succeeds {
    any found: List<Doubt<World>> {
      explains(@model, @state, found, question, @actual)
        and found.size == result.doubts.size
        and every at, each in found {
          is_genuine(@model, @state, each)
            and is_clearest(@model, @state, each)
            and @shows(each, result.doubts[at])
        }
    }
  }

  @model.check_names(question)
  found = doubts_in(@model, @state, question, @actual)
  Answer {
    is_true: is_true_at(@model, @state, question, @actual),
    doubts: found.map(each => @with_values(each)),
  }
}

fn Situation.with_values(self, found: Doubt<World>) -> Doubt<W> {
  proved require found.from < @values.size and found.world < @values.size
  proved require every link in found.chain { link.world < @values.size }

  Doubt {
    statement: found.statement,
    from: @values[found.from],
    world: @values[found.world],
    chain: found.chain.map(link => Link<W> { agent: link.agent, world: @values[link.world] }),
  }
}

// Whether `shown` is the same doubt as `found`, with the user's values in place of their positions.
spec fn Situation.shows(self, found: Doubt<World>, shown: Doubt<W>) -> Bool {
  shown.statement == found.statement
    and @values.get(found.from) == shown.from
    and @values.get(found.world) == shown.world
    and shown.chain.size == found.chain.size
    and every at, link in found.chain {
      shown.chain[at].agent == link.agent and @values.get(link.world) == shown.chain[at].world
    }
}

// Says something that everyone hears and believes, which removes the worlds where it was false. A
// statement that's false in the actual world is refused.
pub fn Situation.announce(edit self, said: Statement) fails UnknownName | FalseAnnouncement {
  claim terminates
  claim succeeds == (@model.defines(said) and holds(@model, old @state, said, @actual))
  claim (fails UnknownName) == not @model.defines(said)
  claim if succeeds { @state.worlds == survivors(@model, old @state, said) }
  claim if succeeds { follows_announcement(@model, old @state, said, @state) }
  claim if fails { identical(self, old self) }
  claim identical(self, Situation { ..old self, state: @state })

  @model.check_names(said)
  @state = after_saying(@model, @state, said, @actual) else fail FalseAnnouncement {}
}

// Gives the listeners the true answer to each topic, as it was just before. Everyone sees who is
// told, and about what, but nobody else hears the answers.
pub fn Situation.tell(edit self, listeners: [Text], topics: [Topic]) fails UnknownName {
  claim terminates
  claim succeeds == @model.defines_telling(listeners, topics)
  claim if succeeds {
    follows_telling(@model, old @state, listeners, topics, @state)
  }

  claim if fails { identical(self, old self) }
  claim identical(self, Situation { ..old self, state: @state })

  @model.check_telling(listeners, topics)
  for agent in listeners { @state.add_listener(@model, agent) }
  @state = after_telling(@model, @state, listeners, topics)
}

// Makes an offer's announcement or telling, just as `announce` or `tell` would.
pub fn Situation.carry_out(edit self, offer: Offer) fails UnknownName | FalseAnnouncement {
  claim terminates
  claim succeeds == (@model.defines_offer(offer) and is_allowed(@model, old @state, offer, @actual))
  claim (fails UnknownName) == not @model.defines_offer(offer)
  claim if succeeds { follows_offer(@model, old @state, offer, @state) }
  claim if fails { identical(self, old self) }
  claim identical(self, Situation { ..old self, state: @state })

  match offer {
    :announce(said) => @announce(said)
    :tell(listeners, topics) => @tell(listeners, topics)
  }
}

// Finds a shortest series of announcements after which `goal` is true, and returns their positions
// in `offers`, or none if no series can do it. An offer may be used whenever it's true, even again.
//
// The number of states, which are the different situations that can be reached, may be exponential
// in the number of offers. With `max_states`, the search gives up rather than try more than that.
pub fn Situation.plan(
  self,
  offers: [Statement],
  goal: Statement,
  max_states: Size? = none,
) -> List<Size>? fails UnknownName | GaveUp {
  spec problem = @problem(announcing(offers), goal)

  claim terminates
  claim if succeeds and result is some(plan) {
    problem.is_solved_by(plan) and every other: List<Size> {
      if problem.is_solved_by(other) { other.size >= plan.size }
    }
  }

  claim if succeeds and result is some(plan) { problem.has_no_plan_before(plan) }
  claim if succeeds and result is none {
    every plan: List<Size> { not problem.is_solved_by(plan) }
  }

  claim if max_states is none { succeeds == problem.is_well_formed() }
  claim (fails UnknownName) == not problem.is_well_formed()
  claim if fails GaveUp(gave_up) {
    max_states == gave_up.max_states and every plan: List<Size> {
      if problem.is_solved_by(plan) { plan.size > gave_up.steps_ruled_out }
    }
  }

  // It gives up only if the limit is too small for series of one more step than it ruled out.
  claim if fails GaveUp(gave_up) {
    problem.has_more_states_than(gave_up.max_states, gave_up.steps_ruled_out + 1)
  }

  // It never goes past the limit to rule out a length of plan.
  claim if succeeds and max_states is some(limit) {
    every length: Size {
      if problem.has_more_states_than(limit, length) {
        result is some(plan) and plan.size <= length
      }
    }
  }

  @plan_with_tellings(announcing(offers), goal, max_states)
}

// Like `plan`, but an offer may be an announcement or a telling. Two states differ if different
// worlds remain, or some agent groups them differently.
pub fn Situation.plan_with_tellings(
  self,
  offers: [Offer],
  goal: Statement,
  max_states: Size? = none,
) -> List<Size>? fails UnknownName | GaveUp {
  spec problem = @problem(offers, goal)

  claim terminates
  claim if succeeds and result is some(plan) {
    problem.is_solved_by(plan) and every other: List<Size> {
      if problem.is_solved_by(other) { other.size >= plan.size }
    }
  }

  claim if succeeds and result is some(plan) { problem.has_no_plan_before(plan) }
  claim if succeeds and result is none {
    every plan: List<Size> { not problem.is_solved_by(plan) }
  }

  claim if max_states is none { succeeds == problem.is_well_formed() }
  claim (fails UnknownName) == not problem.is_well_formed()
  claim if fails GaveUp(gave_up) {
    max_states == gave_up.max_states and every plan: List<Size> {
      if problem.is_solved_by(plan) { plan.size > gave_up.steps_ruled_out }
    }
  }

  // It gives up only if the limit is too small for series of one more step than it ruled out.
  claim if fails GaveUp(gave_up) {
    problem.has_more_states_than(gave_up.max_states, gave_up.steps_ruled_out + 1)
  }

  // It never goes past the limit to rule out a length of plan.
  claim if succeeds and max_states is some(limit) {
    every length: Size {
      if problem.has_more_states_than(limit, length) {
        result is some(plan) and plan.size <= length
      }
    }
  }

  @model.check_names(goal)
  for offer in offers { @model.check_offer(offer) }
  @problem(offers, goal).shortest_plan(max_states)
}

internal fn Situation.problem(self, offers: [Offer], goal: Statement) -> Problem {
  // The search and its claims both call this, so they'd share any slip in it.
  claim identical(result.model, @model) and result.actual == @actual
  claim are_same(@model, @state, result.start)
  claim result.offers == offers and result.goal == goal
  claim result.is_well_formed()
    == (@model.defines(goal) and every offer in offers { @model.defines_offer(offer) })

  // If every state has groups for the same listeners, then states that are the same are equal.
  var start = copy @state
  for offer in offers {
    for agent in offer.listeners() {
      if @model.agents.has(agent) { start.add_listener(@model, agent) }
    }
  }

  Problem { model: @model, start, actual: @actual, offers, goal }
}

// Whether this is what `start` becomes when these offers are carried out.
internal spec fn Situation.is_partway(
  self,
  start: Situation<W>,
  problem: Problem,
  steps: [Size],
) -> Bool {
  identical(@model, start.model)
    and @actual == start.actual
    and problem.outcome(steps) is some(state)
    and are_same(@model, @state, state)
}
