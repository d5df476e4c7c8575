// The lemmas that the laws in proved.stet are proved from.

part of knows

// Until something is said or shown, each world remains as its own only version.
internal proof fn Situation.lists_all(self) {
  require @origins == Origins.new(@values.size) and @state == State.new(@values.size)

  claim identical(@listed(@state.versions), @values)

  @origins.lists_each_once(@state.versions)
}

// Any version of a group gives the same list, which has only worlds that remain.
proof fn Situation.groups_are_sound(self, agent: Str) {
  claim every sample: Version {
    if confuses(@model, @state, agent, sample, @actual) {
      identical(@group_of(agent, sample), @group_of(agent, @actual))
    }
  } by {
    filter_same(
      @state.versions,
      version => confuses(@model, @state, agent, sample, version),
      version => confuses(@model, @state, agent, @actual, version),
    )
  }

  claim every sample: Version {
    every value in @group_of(agent, sample) {
      any version in @state.versions { identical(value, @value_of(version)) }
    }
  }
}

// A telling leaves an agent who isn't a listener with the same possible worlds.
internal proof fn Situation.told_nothing(
  self,
  before: Situation<W>,
  listeners: [Text],
  topics: [Topic],
  agent: Text,
) {
  require identical(self, Situation { ..before, state: @state }) and not listeners.has(agent)
  require follows_telling(@model, before.state, listeners, topics, @state)

  claim @group_of(agent, @actual) == before.group_of(agent, before.actual)

  filter_same(
    @state.versions,
    version => confuses(@model, @state, agent, @actual, version),
    version => confuses(@model, before.state, agent, @actual, version),
  )
}

// A showing leaves such an agent with those that announcing "one of these is true" would.
internal proof fn Situation.shown_nothing(
  self,
  before: Situation<W>,
  announced: Situation<W>,
  listeners: [Text],
  statements: [Statement],
  position: Int,
  agent: Text,
) {
  require identical(@values, before.values) and not listeners.has(agent)
  require identical(announced, Situation { ..before, state: announced.state })
  require follows_announcement(before.model, before.state, :any(statements), announced.state)
  require any choices: List<Choice> {
    @is_after_showing(before, listeners, statements, position, choices)
  }

  claim @group_of(agent, @actual) == announced.group_of(agent, announced.actual)

  group = @state.group_of(@model, agent, @actual)
  expected = announced.state.group_of(before.model, agent, before.actual)
  prove every version: Version {
    expected.has(version)
      == is_left_open(before.model, before.state, statements, agent, before.actual, version)
  }

  prove every choices: List<Choice> {
    if @is_after_showing(before, listeners, statements, position, choices) {
      @origins.worlds_among(group) == before.origins.worlds_among(expected)
    }
  } by {
    @continues(before, listeners, statements, position, choices, agent, expected)
    @origins.lists_the_same(group, before.origins, expected)
  }
}

// Whether the agent couldn't rule the version out, and one of the statements was true in it.
spec fn is_left_open(
  model: Model,
  state: State,
  statements: [Statement],
  agent: Str,
  here: Version,
  version: Version,
) -> Bool {
  state.versions.has(version)
    and confuses(model, state, agent, here, version)
    and any statement in statements { holds(model, state, statement, version) }
}

// The versions that an onlooker considers possible are of just the worlds that were left open.
proof fn Situation.continues(
  self,
  before: Situation<W>,
  listeners: [Text],
  statements: [Statement],
  position: Int,
  choices: [Choice],
  agent: Text,
  open: [Version],
) {
  require @is_after_showing(before, listeners, statements, position, choices)
    and not listeners.has(agent)
  require every version: Version {
    open.has(version)
      == is_left_open(before.model, before.state, statements, agent, before.actual, version)
  }

  spec group = @state.group_of(@model, agent, @actual)
  claim @origins.are_among(group, before.origins, open)
  claim before.origins.are_among(open, @origins, group)

  prove @actual < choices.size and before.state.versions.get(choices[@actual].at) == before.actual
  prove every choice in choices {
    choices.has(choice) and can_show(before.model, before.state, statements, choice)
  }

  prove every at, choice in choices {
    confuses(@model, @state, agent, @actual, @state.versions[at]) == confuses(
      before.model,
      before.state,
      agent,
      before.actual,
      before.state.versions[choice.at],
    )
  }

  prove every at, choice in choices {
    group.has(@state.versions[at]) == open.has(before.state.versions[choice.at])
  }

  prove every source in open {
    any choice in choices { before.state.versions[choice.at] == source }
  } by {
    if before.state.versions.find(source) is some(at)
        and statements.find_where(statement => holds(before.model, before.state, statement, source))
          is some(shown) {
      prove choices.has(Choice { at: u32(at), position: shown })
    }
  }
}

// Whether the two have the same versions left, and every agent groups those in the same way.
internal spec fn Situation.is_same_as(self, other: Situation<W>) -> Bool {
  identical(self, Situation { ..other, state: @state }) and are_same(@model, other.state, @state)
}

// Each statement of a round that's old news is true in every version, so it removes none.
internal proof fn Situation.has_heard(
  self,
  settled: Situation<W>,
  round: [Statement],
  said: Statement,
) {
  require @is_same_as(settled) and is_old_news(@model, settled.state, round) and round.has(said)

  claim holds(@model, @state, said, @actual) and survivors(@model, @state, said) == @state.versions

  holds_in_both(@model, settled.state, @state, said)
}

// Whether this is where these steps lead in the problem.
internal spec fn Situation.is_partway(self, problem: Problem, steps: [Size]) -> Bool {
  identical(@model, problem.model)
    and @actual == problem.actual
    and problem.outcome(steps) is some(state)
    and are_same(@model, @state, state)
}

// The search judges the goal and each offer just as `ask` and `carry_out` do.
internal proof fn Situation.judges_alike(self, problem: Problem, steps: [Size]) {
  require problem.is_well_formed() and @is_partway(problem, steps)

  claim problem.is_solved_by(steps) == holds(@model, @state, problem.goal, @actual)
  claim every step, offer in problem.offers {
    (problem.outcome(steps + [step]) is not none) == is_allowed(@model, @state, offer, @actual)
  } by {
    if offer is :announce(said) and problem.outcome(steps) is some(state) {
      holds_in_both(@model, @state, state, said)
    }
  }

  if problem.outcome(steps) is some(state) { holds_in_both(@model, @state, state, problem.goal) }
}

// Carrying out an offer takes a situation to where the search expects it to be.
internal proof fn Situation.keeps_up(
  self,
  before: Situation<W>,
  problem: Problem,
  steps: [Size],
  step: Size,
) {
  require problem.is_well_formed()
    and before.is_partway(problem, steps)
    and step < problem.offers.size
  require identical(@model, before.model) and @actual == before.actual
  require is_allowed(@model, before.state, problem.offers[step], @actual)
  require follows_offer(@model, before.state, problem.offers[step], @state)

  claim @is_partway(problem, steps + [step])

  before.judges_alike(problem, steps)
  problem.follows_rules(steps, step)
  if problem.outcome(steps) is some(state) and problem.outcome(steps + [step]) is some(next) {
    follows_from_both(@model, before.state, state, problem.offers[step], @state)
    one_state_follows(@model, state, problem.offers[step], @state, next)
  }
}
