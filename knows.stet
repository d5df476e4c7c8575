// Tracks the possible worlds that each of several agents can't tell apart, and searches for
// announcements and private messages that leave the right agents knowing the right things.

pub module

must only panic explicitly

part proofs/knows

import ./logic/common
import ./logic/doubt { answer_at, explains, is_clearest, is_genuine }
import ./logic/meaning {
  after_rounds, are_all_choices, are_all_news, can_show, confuses, follows_announcement,
  follows_offer, follows_showing, follows_telling, has_one_of_each_group, has_same_value, holds,
  is_allowed, is_old_news, label_of, survivors, would_remove,
}
import ./logic/model { Model, adds_only }
import ./logic/offer as offering { announcing }
import ./logic/partition { Partition }
import ./logic/round { after_repeating }
import ./logic/search { Problem }
import ./logic/showing { Choice, after_showing, choices_in, version_for }
import ./logic/state { State, are_same, follows_from_both, holds_in_both, one_state_follows }
import ./logic/statement
import ./logic/truth { after_saying, after_telling }
import ./logic/versions { Origins, Version, are_ascending, max_worlds, value_at }

pub type Statement = statement.Statement
pub type Topic = statement.Topic
pub type Offer = offering.Offer
pub type Doubt<W: Owned> = doubt.Doubt<W>
pub type Link<W: Owned> = common.Link<W>
pub type GaveUp = search.GaveUp
pub type NameTaken = model.NameTaken
pub type UnknownName = model.UnknownName

pub data ActualNotListed {}

ActualNotListed is Shown {
  fn text(self) -> Text { "the actual world isn't one of the worlds" }
}

pub data FalseAnnouncement {}

FalseAnnouncement is Shown {
  fn text(self) -> Text { "the announcement is false in the actual world" }
}

pub data PositionNotListed { position: Int }

PositionNotListed is Shown {
  fn text(self) -> Text { "the showing has no statement at position {@position}" }
}

pub data FalseShowing {}

FalseShowing is Shown {
  fn text(self) -> Text { "the statement that's shown is false in the actual world" }
}

// There's a doubt for each "doesn't know" in the question, with the outer ones first. What's inside
// one is judged in that doubt's world.
pub data Answer<W: Owned> { is_true: Bool, doubts: List<Doubt<W>> }

// Some possible worlds, each a value of your own type W, and the agents who wonder which is actual.
pub type Situation<W: Owned + Copy + Equal> {
  values: List<W>,
  origins: Origins,
  model: Model,
  state: State,
  actual: Version,
}
  claim @state.versions.has(@actual)
  claim @values.size <= max_worlds and @origins.are_of(@values.size)
  claim @model.version_count == @origins.version_count and @state.fits(@model)

pub fn Situation.new(take worlds: List<W>, actual: W) -> Situation<W> fails ActualNotListed {
  require worlds.size <= max_worlds

  claim fails == not worlds.has(actual)
  claim if succeeds {
    identical(result.values, old worlds) and result.actual_world() == actual
  }

  claim if succeeds { result.model.has_no_names() }

  position = worlds.find(actual) else fail ActualNotListed {}
  Situation {
    origins: Origins.new(worlds.size),
    model: Model.new(worlds.size),
    state: State.new(worlds.size),
    values: worlds,
    actual: Version(position),
  }
}

// Adds an agent who can tell two worlds apart exactly when `observe` differs in them.
pub fn Situation.add_agent<W: Owned + Copy + Equal, K: Key + Owned + Copy>(
  edit self,
  name: Str,
  observe: pure fn(W) -> K,
) fails NameTaken {
  claim fails == (old @model).agents.has(name)
  claim if fails { identical(self, old self) }
  claim identical(self, Situation { ..old self, model: @model })
  claim identical((@model.facts, @model.variables), old (@model.facts, @model.variables))
  claim if succeeds { adds_only(name, old @model.agents, @model.agents) }
  claim if succeeds {
    every a in 0..@origins.version_count {
      every b in 0..@origins.version_count {
        confuses(@model, @state, name, Version(a), Version(b))
          == (observe(@value_of(Version(a))) == observe(@value_of(Version(b))))
      }
    }
  }

  @model.add_agent(name, @origins.spread_groups(Partition.of(@values.map(observe))))
}

// Adds something that's true in some worlds, which statements can then call `:fact(name)`.
pub fn Situation.add_fact(edit self, name: Str, is_true: pure fn(W) -> Bool) fails NameTaken {
  claim fails == (old @model).facts.has(name)
  claim if fails { identical(self, old self) }
  claim identical(self, Situation { ..old self, model: @model })
  claim identical((@model.agents, @model.variables), old (@model.agents, @model.variables))
  claim if succeeds { adds_only(name, old @model.facts, @model.facts) }
  claim if succeeds {
    every at in 0..@origins.version_count {
      holds(@model, @state, :fact(name), Version(at)) == is_true(@value_of(Version(at)))
    }
  }

  @model.add_fact(name, @origins.spread_truths(@values.map(is_true)))
}

// Adds something that has a value in each world, such as a card or a date, for `:knows_value`.
pub fn Situation.add_variable<W: Owned + Copy + Equal, K: Key + Owned + Copy>(
  edit self,
  name: Str,
  value_in: pure fn(W) -> K,
) fails NameTaken {
  claim fails == (old @model).variables.has(name)
  claim if fails { identical(self, old self) }
  claim identical(self, Situation { ..old self, model: @model })
  claim identical((@model.agents, @model.facts), old (@model.agents, @model.facts))
  claim if succeeds { adds_only(name, old @model.variables, @model.variables) }
  claim if succeeds {
    every a in 0..@origins.version_count {
      every b in 0..@origins.version_count {
        has_same_value(@model, name, Version(a), Version(b))
          == (value_in(@value_of(Version(a))) == value_in(@value_of(Version(b))))
      }
    }
  }

  @model.add_variable(name, @origins.spread_groups(Partition.of(@values.map(value_in))))
}

pub fn Situation.actual_world(self) -> W { @value_of(@actual) }

fn Situation.value_of(self, version: Version) -> W {
  proved require version < @origins.version_count

  value_at(@values, @origins.world_of(version))
}

// Returns the worlds that nothing has removed, in the order that they were given.
pub fn Situation.remaining(self) -> List<W> {
  claim identical(result, @listed(@state.versions))

  @values_of(@state.versions)
}

// Returns the remaining worlds that the agent can't tell from the actual one, which is among them.
pub fn Situation.possible_for(self, agent: Str) -> List<W> fails UnknownName {
  claim succeeds == @model.agents.has(agent)
  claim if succeeds { identical(result, @group_of(agent, @actual)) }

  @model.check_agent(agent)
  @values_of(@state.alike(@model, agent, @actual))
}

// Splits the remaining worlds into the groups that the agent can't tell apart. A world is in
// several if the agent can tell its versions apart.
pub fn Situation.groups_for(self, agent: Str) -> List<List<W>> fails UnknownName {
  claim succeeds == @model.agents.has(agent)
  claim if succeeds { @lists_each_group(agent, result) }

  @model.check_agent(agent)
  groups = @state.versions_by_group(@model, agent)
  spec entries = groups.entry_list()
  spec samples = entries.map(entry => entry.value[0])
  prove every at, sample in samples {
    entries[at].value.has(sample)
      and @state.versions.has(sample)
      and label_of(@model, @state, agent, sample) == entries[at].key
  }

  prove has_one_of_each_group(@model, @state, agent, samples)
  prove every at, sample in samples { entries[at].value == @state.group_of(@model, agent, sample) }

  // This can't be `groups.map`. See "Keeping importers releasable" in AGENTS.md.
  var lists = List<List<W>>()
  lists.reserve(groups.size)
  for _, group in groups { lists.push(@values_of(group)) }

  lists
}

fn Situation.values_of(self, versions: [Version]) -> List<W> {
  proved require are_ascending(versions)
  proved require every version in versions { @state.versions.has(version) }

  claim identical(result, @listed(versions))

  @origins.values_of(versions, @values)
}

// Whether these are all the agent's groups, each listed once.
spec fn Situation.lists_each_group(self, agent: Str, groups: [List<W>]) -> Bool {
  // It follows that they include the actual world's, and bring back no world that was removed.
  claim if result {
    any group in groups { identical(group, @group_of(agent, @actual)) }
  }

  claim if result {
    every group in groups {
      every value in group {
        any version in @state.versions { identical(value, @value_of(version)) }
      }
    }
  }

  proof @groups_are_sound(agent)

  any samples: List<Version> {
    has_one_of_each_group(@model, @state, agent, samples)
      and groups.size == samples.size
      and every at, sample in samples { identical(groups[at], @group_of(agent, sample)) }
  }
}

// The remaining worlds that the agent can't tell from `here`.
spec fn Situation.group_of(self, agent: Str, here: Version) -> [W] {
  @listed(@state.group_of(@model, agent, here))
}

// The worlds that these are versions of.
spec fn Situation.listed(self, versions: [Version]) -> [W] {
  require every version in versions { version < @origins.version_count }

  // It follows that none of them is left out, and nothing else is listed.
  claim every version in versions { has_identical(result, @value_of(version)) }
  claim every value in result {
    any version in versions { identical(value, @value_of(version)) }
  }

  @origins.worlds_among(versions).map(world => @values[world])
}

// Unlike `has`, this finds a value that doesn't equal itself, such as NaN.
internal spec fn has_identical<W: Owned>(values: [W], value: W) -> Bool {
  any listed in values { identical(listed, value) }
}

// Says whether a statement is true in the actual world, and which worlds cause any doubts in it.
pub fn Situation.ask(self, question: Statement) -> Answer<W> fails UnknownName {
  claim terminates
  claim succeeds == @model.defines(question)
  claim if succeeds { result.is_true == holds(@model, @state, question, @actual) }
  claim if succeeds {
    any found: List<Doubt<Version>> {
      explains(@model, @state, found, question, @actual)
        and found.size == result.doubts.size
        and every at, each in found {
          is_genuine(@model, @state, each)
            and is_clearest(@model, @state, each)
            and @gives(each, result.doubts[at])
        }
    }
  }

  @model.check_statement(question)
  (is_true, found) = answer_at(@model, @state, question, @actual)
  Answer { is_true, doubts: found.map(each => @with_values(each)) }
}

fn Situation.with_values(self, found: Doubt<Version>) -> Doubt<W> {
  proved require found.from < @origins.version_count and found.world < @origins.version_count
  proved require every link in found.chain { link.world < @origins.version_count }

  claim @gives(found, result)

  Doubt {
    statement: found.statement,
    from: @value_of(found.from),
    world: @value_of(found.world),
    chain: found.chain.map(link => Link<W> {
      agent: link.agent,
      world: @value_of(link.world),
      shown: @origins.shown_in(link.world),
    }),
    from_shown: @origins.shown_in(found.from),
    world_shown: @origins.shown_in(found.world),
  }
}

// Whether `given` is the same doubt as `found`, with each version in the user's terms.
spec fn Situation.gives(self, found: Doubt<Version>, given: Doubt<W>) -> Bool {
  given.statement == found.statement
    and @is_version(found.from, given.from, given.from_shown)
    and @is_version(found.world, given.world, given.world_shown)
    and given.chain.size == found.chain.size
    and every at, link in given.chain {
      link.agent == found.chain[at].agent
        and @is_version(found.chain[at].world, link.world, link.shown)
    }
}

spec fn Situation.is_version(self, version: Version, value: W, shown: [Size]) -> Bool {
  @values.get(@origins.origin(version)) is some(listed)
    and identical(listed, value)
    and @origins.history(version) == shown
}

// Says something that everyone hears and believes, which removes the worlds where it was false. A
// statement that's false in the actual world is refused.
pub fn Situation.announce(edit self, said: Statement) fails UnknownName | FalseAnnouncement {
  claim terminates
  claim succeeds == (@model.defines(said) and holds(@model, old @state, said, @actual))
  claim (fails UnknownName) == not @model.defines(said)
  claim if succeeds { @state.versions == survivors(@model, old @state, said) }
  claim if succeeds { follows_announcement(@model, old @state, said, @state) }
  claim if fails { identical(self, old self) }
  claim identical(self, Situation { ..old self, state: @state })

  @model.check_statement(said)
  @state = after_saying(@model, @state, said, @actual) else fail FalseAnnouncement {}
}

// Announces each statement in turn, round after round, until a whole round removes nothing. Returns
// how many rounds removed a world or a version. If any statement is false in the actual world at
// its turn, the whole call is refused, and nothing has been said.
pub fn Situation.repeat_round(edit self, round: [Statement]) -> Size
    fails UnknownName | FalseAnnouncement {
  spec is_defined = every said in round { (old @model).defines(said) }

  claim terminates
  claim (fails UnknownName) == not is_defined
  claim succeeds == (is_defined and not would_remove(@model, old @state, round, @actual))
  claim if succeeds { @state == after_rounds(@model, old @state, round, result) }
  claim if succeeds {
    are_all_news(@model, old @state, round, result) and is_old_news(@model, @state, round)
  }

  claim if fails { identical(self, old self) }
  claim identical(self, Situation { ..old self, state: @state })

  for said in round { @model.check_statement(said) }
  (state, count) = after_repeating(@model, @state, round, @actual) else fail FalseAnnouncement {}
  @state = state
  count
}

// Gives the listeners the true answer to each topic, as it was just before. Everyone sees who is
// told, and about what, but nobody else hears the answers.
pub fn Situation.tell(edit self, listeners: [Text], topics: [Topic]) fails UnknownName {
  claim terminates
  claim succeeds == @model.defines_telling(listeners, topics)
  claim if succeeds {
    follows_telling(@model, old @state, listeners, topics, @state)
  }

  claim if fails { identical(self, old self) }
  claim identical(self, Situation { ..old self, state: @state })

  @model.check_telling(listeners, topics)
  @state.add_listeners(@model, listeners)
  spec ready = @state
  @state = after_telling(@model, @state, listeners, topics)
  proof follows_from_both(@model, ready, old @state, :tell(listeners, topics), @state)
}

// Shows the listeners that the statement at `position` is true. Everyone else learns only that one
// of the statements is, so a world where several are true goes on in a version for each. Whoever
// chooses which to show should be one of the listeners.
pub fn Situation.show(edit self, listeners: [Text], statements: [Statement], position: Int)
    fails UnknownName | PositionNotListed | FalseShowing {
  spec before = old self
  spec is_defined = before.model.defines_showing(listeners, statements)

  claim terminates
  claim (fails UnknownName) == not is_defined
  claim (fails PositionNotListed) == (is_defined and statements.get(position) is none)
  claim succeeds
    == (is_defined
      and statements.get(position) is some(shown)
      and holds(before.model, before.state, shown, before.actual))
  claim if fails { identical(self, before) }
  claim identical(@values, before.values) and identical(@actual_world(), before.actual_world())
  claim if succeeds {
    any choices: List<Choice> {
      @is_after_showing(before, listeners, statements, position, choices)
    }
  }

  @model.check_showing(listeners, statements)
  if statements.get(position) is none { fail PositionNotListed { position } }

  choices = choices_in(@model, @state, statements)
  here = @state.position_of(@actual)
  prove choices.has(Choice { at: u32(here), position })
    == holds(@model, @state, statements[position], @actual)
  actual = version_for(choices, here, position) else fail FalseShowing {}
  sources = choices.map(choice => @state.versions[choice.at])
  @origins = @origins.after_showing(sources, choices.map(choice => choice.position))
  (@model, @state) = after_showing(@model, @state, listeners, choices)
  @actual = actual
}

spec fn Situation.is_after_showing(
  self,
  before: Situation<W>,
  listeners: [Text],
  statements: [Statement],
  position: Int,
  choices: [Choice],
) -> Bool {
  are_all_choices(before.model, before.state, statements, choices)
    and follows_showing(before.model, before.state, listeners, choices, @model, @state)
    and @has_versions_for(choices, before, position)
}

// Whether each choice has become a version of the same world as the one that it was made in, and
// the actual version is the one that showed `position`.
spec fn Situation.has_versions_for(
  self,
  choices: [Choice],
  before: Situation<W>,
  position: Int,
) -> Bool {
  @state.versions.size == choices.size and every at, choice in choices {
    before.state.versions.get(choice.at) is some(source)
      and @origins.origin(@state.versions[at]) == before.origins.origin(source)
      and @origins.history(@state.versions[at])
        == before.origins.history(source) + [choice.position]
      and (@state.versions[at] == @actual)
        == (source == before.actual and choice.position == position)
  }
}

// Makes an offer's announcement or telling, just as `announce` or `tell` would.
pub fn Situation.carry_out(edit self, offer: Offer) fails UnknownName | FalseAnnouncement {
  claim terminates
  claim succeeds == (@model.defines_offer(offer) and is_allowed(@model, old @state, offer, @actual))
  claim (fails UnknownName) == not @model.defines_offer(offer)
  claim if succeeds { follows_offer(@model, old @state, offer, @state) }
  claim if fails { identical(self, old self) }
  claim identical(self, Situation { ..old self, state: @state })

  match offer {
    :announce(said) => @announce(said)
    :tell(listeners, topics) => @tell(listeners, topics)
  }
}

// Finds a shortest series of announcements after which `goal` is true, and returns their positions
// in `offers`, or none if no series can do it. An offer may be used whenever it's true, even again.
//
// A state is which versions remain, and how each agent groups them. The number of states that can
// be reached may be exponential in the number of offers. With `max_states`, the search gives up
// rather than try more than that.
pub fn Situation.plan(
  self,
  offers: [Statement],
  goal: Statement,
  max_states: Size? = none,
) -> List<Size>? fails UnknownName | GaveUp {
  spec problem = @problem(announcing(offers), goal)

  claim terminates
  claim (fails UnknownName)
    == not (@model.defines(goal) and every said in offers { @model.defines(said) })
  claim if succeeds { problem.is_right_answer(result, max_states) }
  claim if fails GaveUp(gave_up) { problem.is_right_to_give_up(gave_up, max_states) }

  @plan_with_tellings(announcing(offers), goal, max_states)
}

// Like `plan`, but an offer may be an announcement or a telling.
pub fn Situation.plan_with_tellings(
  self,
  offers: [Offer],
  goal: Statement,
  max_states: Size? = none,
) -> List<Size>? fails UnknownName | GaveUp {
  spec problem = @problem(offers, goal)

  claim terminates
  claim (fails UnknownName) == not @model.defines_search(offers, goal)
  claim if succeeds { problem.is_right_answer(result, max_states) }
  claim if fails GaveUp(gave_up) { problem.is_right_to_give_up(gave_up, max_states) }

  @model.check_search(offers, goal)
  @problem(offers, goal).shortest_plan(max_states)
}

internal fn Situation.problem(self, offers: [Offer], goal: Statement) -> Problem {
  // The search and its claims both call this, so they'd share any slip in it.
  claim identical(result.model, @model) and result.actual == @actual
  claim are_same(@model, @state, result.start)
  claim result.offers == offers and result.goal == goal
  claim result.is_well_formed() == @model.defines_search(offers, goal)

  // If every state has groups for the same listeners, then states that are the same are equal.
  var start = copy @state
  for offer in offers { start.add_listeners(@model, offer.listeners()) }

  Problem { model: @model, start, actual: @actual, offers, goal }
}
