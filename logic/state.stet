// All that announcements and tellings can change: which versions remain, and how listeners group
// them.

part proofs/state

import ./meaning {
  confuses, confuses_once_told, follows_announcement, follows_offer, follows_telling,
  has_same_answer, holds, is_within, label_of, survivors,
}
import ./model { Model }
import ./offer { Offer }
import ./partition { Partition, tidy_labels_are_equal }
import ./statement { Statement, Topic }
import ./versions { Version, are_ascending, max_versions }

// Each of `listeners` has its entry in `listener_groups`, with a label for each position in
// `versions`. Any other agent goes by what it observes, and so takes no time or memory here.
pub type State {
  pub readonly versions: List<Version>,
  pub readonly listeners: List<Text>,
  pub readonly listener_groups: List<Partition>,
}
  claim are_ascending(@versions) and @versions.size <= max_versions
  claim @listener_groups.size == @listeners.size and @listeners.all_distinct(agent => agent)

  // A search compares states with `==`, so the same groups have to have the same labels.
  claim every groups in @listener_groups {
    groups.labels.size == @versions.size and groups.is_tidy()
  }

pub fn State.new(version_count: Size) -> State {
  require version_count <= max_versions

  claim result.versions.size == version_count and result.listeners.is_empty()
  claim every at, version in result.versions { version == at }

  State {
    versions: List.filled_by(version_count, at => Version(at)),
    listeners: [],
    listener_groups: [],
  }
}

// Returns the groups that the agent can't tell apart, with a label for each position in `versions`.
pub fn State.groups_of(self, model: Model, agent: Str) -> Partition {
  require model.agents.has(agent)
  proved require @fits(model)

  claim result.labels.size == @versions.size
  claim every a, one in @versions {
    every b, other in @versions {
      (result.labels[a] == result.labels[b]) == confuses(model, self, agent, one, other)
    }
  }

  if @listeners.find_where(listener => listener == agent) is some(at) {
    return @listener_groups[at]
  }

  model.agents[agent].among(@versions)
}

// Returns the remaining versions that the agent can't tell from `here`.
pub fn State.alike(self, model: Model, agent: Str, here: Version) -> List<Version> {
  proved require @fits(model) and model.agents.has(agent) and @versions.has(here)

  claim result == @group_of(model, agent, here)

  reader = @label_reader(model, agent)
  label_here = reader.label_at(@position_of(here), here)
  var found = List<Version>()
  for at, version in @versions {
    if reader.label_at(at, version) == label_here { found.push(version) }
  }

  found
}

// Returns the first remaining version that the agent can't tell from `here`, and that differs from
// it in `truths`, which has an entry for each position.
pub fn State.first_with_other_truth(
  self,
  model: Model,
  agent: Str,
  here: Version,
  truths: [Bool],
) -> Version? {
  proved require @fits(model) and model.agents.has(agent) and @versions.has(here)
  proved require truths.size == @versions.size

  is_true_here = truths[@position_of(here)]
  @first_alike(model, agent, here, at => truths[at] != is_true_here)
}

// The same, for one where the variable has another value.
pub fn State.first_with_other_value(
  self,
  model: Model,
  agent: Str,
  here: Version,
  variable: Str,
) -> Version? {
  proved require @fits(model) and model.agents.has(agent) and @versions.has(here)
  proved require model.variables.has(variable)

  labels = model.variables[variable].labels
  @first_alike(model, agent, here, at => labels[@versions[at]] != labels[here])
}

inline fn State.first_alike(
  self,
  model: Model,
  agent: Str,
  here: Version,
  passes: pure fn(Size) -> Bool,
) -> Version? {
  reader = @label_reader(model, agent)
  label_here = reader.label_at(@position_of(here), here)
  for at, there in @versions {
    if reader.label_at(at, there) == label_here and passes(at) { return there }
  }

  none
}

// Splits the remaining versions into the groups that the agent can't tell apart, by their labels.
pub fn State.versions_by_group(self, model: Model, agent: Str) -> Map<u32, List<Version>> {
  proved require @fits(model) and model.agents.has(agent)

  claim every label, group in result {
    not group.is_empty()
      and group == @versions.filter(version => label_of(model, self, agent, version) == label)
  }

  claim every _, group in result { are_ascending(group) and model.has_versions(group) }

  claim every version in @versions {
    label_of(model, self, agent, version) is some(label) and result.has(label)
  }

  reader = @label_reader(model, agent)
  var groups = Map<u32, List<Version>>()
  for at, version in @versions {
    groups.get_or_insert(reader.label_at(at, version), []).push(version)
  }

  groups
}

// Lets the loops above read an agent's labels where they're kept, which is by position for
// a listener, and by version for anyone else. Each takes one pass, so it's done sooner than
// `groups_of` could copy them.
data LabelReader { labels: [u32], are_by_position: Bool }

fn State.label_reader(self, model: Model, agent: Str) -> LabelReader {
  proved require @fits(model) and model.agents.has(agent)

  claim result.labels.size
    == if result.are_by_position { @versions.size } else { model.version_count }
  claim every at, version in @versions {
    result.labels.get(if result.are_by_position { at } else { version })
      == label_of(model, self, agent, version)
  }

  if @listeners.find_where(listener => listener == agent) is some(at) {
    return LabelReader { labels: @listener_groups[at].labels, are_by_position: true }
  }

  LabelReader { labels: model.agents[agent].labels, are_by_position: false }
}

// Returns the label of `version`, whose position among those that remain is `at`.
fn LabelReader.label_at(self, at: Size, version: Version) -> u32 {
  proved require (if @are_by_position { at } else { version }) < @labels.size

  @labels[if @are_by_position { at } else { version }]
}

pub spec fn State.group_of(self, model: Model, agent: Str, here: Version) -> [Version] {
  @versions.filter(version => confuses(model, self, agent, here, version))
}

pub fn State.position_of(self, version: Version) -> Size {
  proved require @versions.has(version)

  claim @versions.get(result) == version

  @versions.find(version) else panic("the caller has proved that it's there")
}

// Gives the agent groups of its own, so that it can be told things. They start as what it observes.
pub fn State.add_listener(edit self, model: Model, agent: Str) {
  require model.agents.has(agent)
  proved require @fits(model)

  claim @fits(model) and are_same(model, old self, self)
  claim @listeners.has(agent) and (old @listeners).is_prefix_of(@listeners)

  if @listeners.has(agent) { return }
  groups = @groups_of(model, agent).tidied()
  @listeners.push(agent)
  @listener_groups.push(groups)
}

// Does the same for each of these agents. Callers that run have checked the names, but a search's
// claims speak of its Problem even when one is unknown, so such a name is skipped and can't panic.
pub fn State.add_listeners(edit self, model: Model, agents: [Text]) {
  proved require @fits(model)

  claim @fits(model) and are_same(model, old self, self)
  claim (old @listeners).is_prefix_of(@listeners)
  claim every agent in agents {
    if model.agents.has(agent) { @listeners.has(agent) }
  }

  for agent in agents {
    if model.agents.has(agent) { @add_listener(model, agent) }
  }
}

// Returns the state with just the versions that have true at their positions.
pub fn State.keeping(self, truths: [Bool]) -> State {
  proved require truths.size == @versions.size

  claim result.listeners == @listeners
  claim result.versions == @versions.filter(version => @is_marked(version, truths))
  claim every listener in 0..@listeners.size {
    every a in result.versions {
      every b in result.versions {
        result.are_grouped(listener, a, b) == @are_grouped(listener, a, b)
      }
    }
  }

  var versions = List<Version>(), positions = List<u32>()
  versions.reserve(truths.count(is_true => is_true))
  has_groups = not @listener_groups.is_empty()
  for at, version in @versions {
    invariant versions == @versions[..at].filter(done => @is_marked(done, truths))
    invariant if has_groups { positions.size == versions.size }
    invariant every kept, position in positions {
      position < at and versions.get(kept) == @versions[position]
    }

    if truths[at] {
      versions.push(version)
      if has_groups { positions.push(u32(at)) }
    }
  }

  listener_groups = @listener_groups.map(groups => groups.among(positions).tidied())
  State { versions, listeners: copy @listeners, listener_groups }
}

// Returns the state in which `listeners` can also tell apart any versions whose answers differ.
pub fn State.hearing(self, listeners: [Text], answers: [u32]) -> State {
  proved require answers.size == @versions.size

  claim result.versions == @versions and result.listeners == @listeners
  claim every listener, agent in @listeners {
    every a, one in @versions {
      every b, other in @versions {
        result.are_grouped(listener, one, other)
          == (@are_grouped(listener, one, other)
            and (not listeners.has(agent) or answers[a] == answers[b]))
      }
    }
  }

  listener_groups = List.filled_by(@listener_groups.size, at => {
    if listeners.has(@listeners[at]) {
      @listener_groups[at].split_by(answers).tidied()
    } else {
      @listener_groups[at]
    }
  })

  State { versions: copy @versions, listeners: copy @listeners, listener_groups }
}

// Whether the version has true at its position.
pub spec fn State.is_marked(self, version: Version, truths: [Bool]) -> Bool {
  @versions.find(version) is some(at) and truths.get(at) == true
}

// Whether the listener at this place in `listeners` has the two versions in one group.
pub spec fn State.are_grouped(self, listener: Int, a: Version, b: Version) -> Bool {
  @heard_label(listener, a) == @heard_label(listener, b)
}

pub spec fn State.heard_label(self, listener: Int, version: Version) -> u32? {
  (try @listener_groups.get(listener)).labels.get(try @versions.find(version))
}

// The state after an offer is carried out.
pub spec fn next_state(model: Model, state: State, offer: Offer) -> State {
  opaque

  match offer {
    :announce(said) => announced(model, state, said)
    :tell(listeners, topics) => told(model, state, listeners, topics)
  }
}

spec fn announced(model: Model, state: State, said: Statement) -> State {
  versions = survivors(model, state, said)
  listener_groups = state.listeners.map(agent => {
    Partition.relating(versions, (a, b) => confuses(model, state, agent, a, b))
  })

  State { versions, listeners: state.listeners, listener_groups }
}

spec fn told(model: Model, state: State, listeners: [Text], topics: [Topic]) -> State {
  listener_groups = state.listeners.map(agent => {
    Partition.relating(
      state.versions,
      (a, b) => confuses_once_told(model, state, listeners, topics, agent, a, b),
    )
  })

  State { versions: state.versions, listeners: state.listeners, listener_groups }
}

// Whether the offer's names have all been added, and its listeners have groups of their own.
pub spec fn State.is_ready_for(self, model: Model, offer: Offer) -> Bool {
  model.defines_offer(offer) and match offer {
    :announce(_) => true
    :tell(listeners, _) => every agent in listeners { @listeners.has(agent) }
  }
}

// Whether the model has all these versions and listeners.
pub spec fn State.fits(self, model: Model) -> Bool {
  model.has_versions(@versions) and every agent in @listeners { model.agents.has(agent) }
}

// Whether the same versions remain, and every agent groups them in the same way.
pub spec fn are_same(model: Model, one: State, other: State) -> Bool {
  one.versions == other.versions and every agent: Text {
    every a in one.versions {
      every b in one.versions {
        confuses(model, one, agent, a, b) == confuses(model, other, agent, a, b)
      }
    }
  }
}
