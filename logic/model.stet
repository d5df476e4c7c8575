// What each name stands for in each version. Announcements and tellings never change this.

import ./meaning { are_copies, is_copy_of_truths, is_copy_of_values }
import ./offer { Offer }
import ./partition { Partition }
import ./statement { Statement, Topic }
import ./versions { Version }

pub type Model {
  pub readonly version_count: Size,
  pub readonly agents: Map<Text, Partition>,
  pub readonly facts: Map<Text, List<Bool>>,
  pub readonly variables: Map<Text, Partition>,
}
  claim every _, groups in @agents { groups.labels.size == @version_count }
  claim every _, truths in @facts { truths.size == @version_count }
  claim every _, values in @variables { values.labels.size == @version_count }

pub data NameTaken { name: Text }

NameTaken is Shown {
  fn text(self) -> Text { "the name \"{@name}\" is already in use" }
}

pub type UnknownName = agent(Text) | fact(Text) | variable(Text)

UnknownName is Shown {
  fn text(self) -> Text {
    match self {
      :agent(name) => "there's no agent named \"{name}\""
      :fact(name) => "there's no fact named \"{name}\""
      :variable(name) => "there's no variable named \"{name}\""
    }
  }
}

pub fn Model.new(version_count: Size) -> Model {
  Model { version_count, agents: Map(), facts: Map(), variables: Map() }
}

pub fn Model.add_agent(edit self, name: Str, take groups: Partition) fails NameTaken {
  proved require groups.labels.size == @version_count

  if @agents.has(name) { fail NameTaken { name } }
  @agents[name] = groups
}

pub fn Model.add_fact(edit self, name: Str, take truths: List<Bool>) fails NameTaken {
  proved require truths.size == @version_count

  if @facts.has(name) { fail NameTaken { name } }
  @facts[name] = truths
}

pub fn Model.add_variable(edit self, name: Str, take values: Partition) fails NameTaken {
  proved require values.labels.size == @version_count

  if @variables.has(name) { fail NameTaken { name } }
  @variables[name] = values
}

// Returns a model with these agents, and with a version for each of `sources` that has the same
// facts and values as it.
pub fn Model.copied_from(self, sources: [Version], take agents: Map<Text, Partition>) -> Model {
  proved require @has_versions(sources)
    and every _, groups in agents { groups.labels.size == sources.size }

  claim result.version_count == sources.size and identical(result.agents, old agents)
  claim are_copies(self, sources, result)
  claim every name: Text {
    result.facts.has(name) == @facts.has(name)
      and result.variables.has(name) == @variables.has(name)
  }

  var facts = Map<Text, List<Bool>>()
  for name, truths in @facts {
    invariant every each: Text {
      facts.has(each) == (@facts.has(each) and not _rest.has(each))
    }

    invariant every each, copies in facts {
      @facts.get(each) is some(originals) and is_copy_of_truths(originals, sources, copies)
    }

    facts[name] = sources.map(source => truths[source])
  }

  var variables = Map<Text, Partition>()
  for name, values in @variables {
    invariant every each: Text {
      variables.has(each) == (@variables.has(each) and not _rest.has(each))
    }

    invariant every each, copies in variables {
      @variables.get(each) is some(originals) and is_copy_of_values(originals, sources, copies)
    }

    variables[name] = values.among(sources)
  }

  Model { version_count: sources.size, agents, facts, variables }
}

pub fn Model.check_agent(self, agent: Str) fails UnknownName {
  if not @agents.has(agent) { fail :agent(agent) }
}

// Fails if the statement uses a name that hasn't been added, even in a part that can't affect its
// truth.
pub fn Model.check_statement(self, statement: Statement) fails UnknownName {
  claim succeeds == @defines(statement)

  match statement {
    :fact(name) => if not @facts.has(name) { fail :fact(name) }
    :not(inner) => @check_statement(inner)
    :all(parts) | :any(parts) => for part in parts { @check_statement(part) }
    :knows(agent, inner) | :knows_whether(agent, inner) => {
      @check_agent(agent)
      @check_statement(inner)
    }
    :knows_value(agent, variable) => {
      @check_agent(agent)
      if not @variables.has(variable) { fail :variable(variable) }
    }
    :common_knowledge(agents, inner) => {
      for agent in agents { @check_agent(agent) }
      @check_statement(inner)
    }
  }
}

pub fn Model.check_search(self, offers: [Offer], goal: Statement) fails UnknownName {
  claim succeeds == @defines_search(offers, goal)

  @check_statement(goal)
  for offer in offers { @check_offer(offer) }
}

fn Model.check_offer(self, offer: Offer) fails UnknownName {
  claim succeeds == @defines_offer(offer)

  match offer {
    :announce(said) => @check_statement(said)
    :tell(listeners, topics) => @check_telling(listeners, topics)
  }
}

pub fn Model.check_telling(self, listeners: [Text], topics: [Topic]) fails UnknownName {
  claim succeeds == @defines_telling(listeners, topics)

  for agent in listeners { @check_agent(agent) }
  for topic in topics {
    match topic {
      :whether(statement) => @check_statement(statement)
      :value(variable) => if not @variables.has(variable) { fail :variable(variable) }
    }
  }
}

pub fn Model.check_showing(self, listeners: [Text], statements: [Statement]) fails UnknownName {
  claim succeeds == @defines_showing(listeners, statements)

  for agent in listeners { @check_agent(agent) }
  for statement in statements { @check_statement(statement) }
}

// Whether every name in the statement has been added.
pub spec fn Model.defines(self, statement: Statement) -> Bool {
  match statement {
    :fact(name) => @facts.has(name)
    :not(inner) => @defines(inner)
    :all(parts) | :any(parts) => every part in parts { @defines(part) }
    :knows(agent, inner) | :knows_whether(agent, inner) => @agents.has(agent) and @defines(inner)
    :knows_value(agent, variable) => @agents.has(agent) and @variables.has(variable)
    :common_knowledge(agents, inner) => @defines(inner)
      and every agent in agents { @agents.has(agent) }
  }
}

pub spec fn Model.defines_search(self, offers: [Offer], goal: Statement) -> Bool {
  @defines(goal) and every offer in offers { @defines_offer(offer) }
}

pub spec fn Model.defines_offer(self, offer: Offer) -> Bool {
  match offer {
    :announce(said) => @defines(said)
    :tell(listeners, topics) => @defines_telling(listeners, topics)
  }
}

pub spec fn Model.defines_telling(self, listeners: [Text], topics: [Topic]) -> Bool {
  (every agent in listeners { @agents.has(agent) })
    and every topic in topics { @defines_topic(topic) }
}

pub spec fn Model.defines_showing(self, listeners: [Text], statements: [Statement]) -> Bool {
  (every agent in listeners { @agents.has(agent) })
    and every statement in statements { @defines(statement) }
}

pub spec fn Model.defines_topic(self, topic: Topic) -> Bool {
  match topic {
    :whether(statement) => @defines(statement)
    :value(variable) => @variables.has(variable)
  }
}

pub spec fn Model.has_versions(self, versions: [Version]) -> Bool {
  every version in versions { version < @version_count }
}

pub spec fn Model.has_same_names(self, other: Model) -> Bool {
  every name: Text {
    @agents.has(name) == other.agents.has(name)
      and @facts.has(name) == other.facts.has(name)
      and @variables.has(name) == other.variables.has(name)
  }
}

pub spec fn Model.has_no_names(self) -> Bool {
  @agents.is_empty() and @facts.is_empty() and @variables.is_empty()
}

// Whether `after` has the name, and every other name means what it did `before`.
pub spec fn adds_only<V>(name: Str, before: Map<Text, V>, after: Map<Text, V>) -> Bool {
  after.has(name) and every other: Text {
    other == name or identical(after.get(other), before.get(other))
  }
}
