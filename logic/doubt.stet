// Finds the versions that cause each "doesn't know" in an answer.

import ./common { Link, chain_to_false, is_chain }
import ./meaning { confuses, has_same_value, holds, is_within }
import ./model { Model }
import ./notes { Notebook, are_notes_on, max_passes }
import ./state { State }
import ./statement { Statement }
import ./truth { are_truths_of, work_out }
import ./versions { Version }

// Why a statement about knowledge is false in the world `from`: `world` hasn't been ruled out.
//
// The logic finds a `Doubt<Version>`, and `Situation.ask` then puts the user's values in it.
pub data Doubt<W: Owned> {
  statement: Statement,
  from: W,
  world: W,

  // For common knowledge, this is a shortest chain of agents' doubts from `from` to `world`.
  chain: List<Link<W>> = [],

  // Which versions of `from` and `world` they are: the position that was shown at each showing so
  // far.
  from_shown: List<Size> = [],
  world_shown: List<Size> = [],
}

pub Doubt<W: Owned + Shown> is Shown {
  fn text(self) -> Text {
    reason = if @chain.is_empty() {
      "it could be {version_text(@world, @world_shown)}"
    } else {
      @chain
        .map(link => "{link.agent} thinks it could be {version_text(link.world, link.shown)}")
        .join(", where ")
    }

    "given {version_text(@from, @from_shown)}, {Statement.not(@statement)}, as {reason}"
  }
}

fn version_text<W: Owned + Shown>(world: W, shown: [Size]) -> Text {
  if shown.is_empty() { return "{world}" }
  noun = if shown.size == 1 { "position" } else { "positions" }
  "{world} with {noun} {shown.map(position => "{position}").join(" then ")} shown"
}

// Returns whether the statement is true, and a doubt for each part of it that says someone knows,
// and is false. What's inside such a part is explained next, in the version that causes the doubt.
pub fn answer_at(
  model: Model,
  state: State,
  statement: Statement,
  here: Version,
) -> (Bool, List<Doubt<Version>>) {
  proved require state.fits(model) and model.defines(statement) and state.versions.has(here)

  claim result.0 == holds(model, state, statement, here)
  claim every doubt in result.1 { is_genuine(model, state, doubt) }
  claim every doubt in result.1 { is_clearest(model, state, doubt) }
  claim explains(model, state, result.1, statement, here)

  var doubts = List<Doubt<Version>>(), notebook = Notebook { spare_passes: max_passes }
  is_true = explain(model, state, statement, here, edit notebook, edit doubts)
  (is_true, doubts)
}

// Adds the statement's doubts to the list, and returns whether it's true.
fn explain(
  model: Model,
  state: State,
  statement: Statement,
  here: Version,
  edit notebook: Notebook,
  edit doubts: List<Doubt<Version>>,
) -> Bool {
  proved require state.fits(model) and model.defines(statement) and state.versions.has(here)
  proved require are_notes_on(model, state, statement, notebook.notes, notebook.spare_passes)
  proved require are_right(model, state, doubts)

  claim result == holds(model, state, statement, here)
  claim are_right(model, state, doubts) and every doubt in old doubts { doubts.has(doubt) }
  claim explains(model, state, doubts, statement, here)

  match statement {
    :fact(name) => model.facts[name][here]
    :not(inner) => not explain(model, state, inner, here, edit notebook, edit doubts)
    :all(parts) | :any(parts) => {
      // This many more parts have to be true. Every part is explained, even once that's settled.
      var still_needed: Int = if statement is :all(_) { parts.size } else { 1 }
      for at, part in parts {
        invariant if statement is :all(_) {
          still_needed >= parts.size - at
            and (still_needed == parts.size - at)
              == every done in 0..at { holds(model, state, parts[done], here) }
        } else {
          1 - at <= still_needed <= 1
            and (still_needed < 1) == any done in 0..at { holds(model, state, parts[done], here) }
        }

        spec before = doubts
        var part_notebook = notebook.take_part(at)
        still_needed -= Int(explain(model, state, part, here, edit part_notebook, edit doubts))
        prove every done in 0..at { explains(model, state, doubts, parts[done], here) } by {
          more_doubts_still_explain(model, state, before, doubts, parts[done], here)
        }
      }

      still_needed <= 0
    }
    :knows(_, inner) | :knows_whether(_, inner) | :common_knowledge(_, inner) => {
      there = add_doubt(model, state, statement, here, edit notebook, edit doubts)
      _ = explain(model, state, inner, there else here, edit notebook, edit doubts)
      there is none
    }
    :knows_value(_, _) =>
      add_doubt(model, state, statement, here, edit notebook, edit doubts) is none
  }
}

// If a statement about knowledge is false, this adds its doubt, and returns that doubt's version.
// The table of truths is freed on return, so that the levels of a question don't each hold one.
fn add_doubt(
  model: Model,
  state: State,
  statement: Statement,
  here: Version,
  edit notebook: Notebook,
  edit doubts: List<Doubt<Version>>,
) -> Version? {
  proved require state.fits(model) and model.defines(statement) and state.versions.has(here)
  proved require statement is not (:fact(_) | :not(_) | :all(_) | :any(_))
  proved require are_notes_on(model, state, statement, notebook.notes, notebook.spare_passes)

  truths = truths_inside(model, state, statement, edit notebook)
  doubt = try doubt_about(model, state, statement, here, truths)
  there = doubt.world
  doubts.push(doubt)
  there
}

// Returns the truths of the statement inside a "knows", if it has one, and moves the notebook on to
// that statement. If they weren't noted, it takes a pass to work them out.
fn truths_inside(
  model: Model,
  state: State,
  statement: Statement,
  edit notebook: Notebook,
) -> List<Bool> {
  proved require state.fits(model) and model.defines(statement)
  proved require are_notes_on(model, state, statement, notebook.notes, notebook.spare_passes)

  :knows(_, inner) | :knows_whether(_, inner) | :common_knowledge(_, inner) =
    statement else return []
  if notebook.take_level() is some(truths) { return truths }
  notebook = Notebook { spare_passes: notebook.spare_passes - 1 }
  work_out(model, state, inner, edit notebook)
}

// Returns why a statement about knowledge is false, or none if it's true. `truths` are those of the
// statement inside it, if it has one.
fn doubt_about(
  model: Model,
  state: State,
  statement: Statement,
  here: Version,
  truths: [Bool],
) -> Doubt<Version>? {
  proved require state.fits(model) and model.defines(statement) and state.versions.has(here)
  proved require are_truths_inside(model, state, statement, truths)

  claim if statement is not (:fact(_) | :not(_) | :all(_) | :any(_)) {
    (result is none) == holds(model, state, statement, here)
  }

  claim if result is some(doubt) {
    doubt.statement == statement and doubt.from == here and is_genuine(model, state, doubt)
  }

  claim if result is some(doubt) { is_clearest(model, state, doubt) }

  version = match statement {
    :fact(_) | :not(_) | :all(_) | :any(_) => return none
    :knows(agent, _) => {
      // If the thing simply isn't so, that's the clearest reason.
      if truths[state.position_of(here)] {
        try state.first_with_other_truth(model, agent, here, truths)
      } else {
        here
      }
    }
    :knows_whether(agent, _) => try state.first_with_other_truth(model, agent, here, truths)
    :knows_value(agent, variable) => try state.first_with_other_value(model, agent, here, variable)
    :common_knowledge(agents, _) => {
      (chain, end) = try chain_to_false(model, state, agents, truths, state.position_of(here))
      return Doubt { statement, from: here, world: state.versions[end], chain }
    }
  }

  Doubt { statement, from: here, world: version }
}

spec fn are_truths_inside(
  model: Model,
  state: State,
  statement: Statement,
  truths: [Bool],
) -> Bool {
  if statement is :knows(_, inner) | :knows_whether(_, inner) | :common_knowledge(_, inner) {
    are_truths_of(model, state, inner, truths)
  } else {
    statement is :knows_value(_, _)
  }
}

spec fn are_right(model: Model, state: State, doubts: [Doubt<Version>]) -> Bool {
  every doubt in doubts {
    is_genuine(model, state, doubt) and is_clearest(model, state, doubt)
  }
}

// Whether the doubt's version still remains, is one that the agent can't rule out, and is at odds
// with what the agent was said to know.
pub spec fn is_genuine(model: Model, state: State, doubt: Doubt<Version>) -> Bool {
  state.versions.has(doubt.from)
    and state.versions.has(doubt.world)
    and (every link in doubt.chain { state.versions.has(link.world) })
    and match doubt.statement {
      :fact(_) | :not(_) | :all(_) | :any(_) => false
      :knows(agent, inner) => confuses(model, state, agent, doubt.from, doubt.world)
        and not holds(model, state, inner, doubt.world)
      :knows_whether(agent, inner) => confuses(model, state, agent, doubt.from, doubt.world)
        and holds(model, state, inner, doubt.world) != holds(model, state, inner, doubt.from)
      :knows_value(agent, variable) => confuses(model, state, agent, doubt.from, doubt.world)
        and not has_same_value(model, variable, doubt.from, doubt.world)
      :common_knowledge(agents, inner) => is_chain(
        model, state, agents, doubt.from, doubt.chain, doubt.world,
      ) and not holds(model, state, inner, doubt.world)
    }
}

// Whether the doubt has the right one of the versions that would do. If the thing simply isn't so,
// that's the version that it's asked in. Otherwise it's the first in the order given, or for common
// knowledge, one that no shorter chain could replace.
pub spec fn is_clearest(model: Model, state: State, doubt: Doubt<Version>) -> Bool {
  match doubt.statement {
    :fact(_) | :not(_) | :all(_) | :any(_) => false
    :knows(_, inner) if not holds(model, state, inner, doubt.from) => doubt.world == doubt.from
    :knows(_, _) | :knows_whether(_, _) | :knows_value(_, _) => every there in state.versions {
      if there < doubt.world {
        not is_genuine(model, state, Doubt { ..doubt, world: there })
      }
    }
    :common_knowledge(agents, inner) => every there in state.versions {
      every hops in 0..doubt.chain.size {
        if is_within(model, state, agents, hops, doubt.from, there) {
          holds(model, state, inner, there)
        }
      }
    }
  }
}

// Whether there's a doubt for every "doesn't know" in the statement.
pub spec fn explains(
  model: Model,
  state: State,
  doubts: [Doubt<Version>],
  statement: Statement,
  here: Version,
) -> Bool {
  match statement {
    :fact(_) => true
    :not(inner) => explains(model, state, doubts, inner, here)
    :all(parts) | :any(parts) => every part in parts { explains(model, state, doubts, part, here) }
    :knows(_, inner) | :knows_whether(_, inner) | :common_knowledge(_, inner) => if holds(
      model, state, statement, here,
    ) {
      explains(model, state, doubts, inner, here)
    } else {
      any doubt in doubts {
        doubt.statement == statement
          and doubt.from == here
          and explains(model, state, doubts, inner, doubt.world)
      }
    }
    :knows_value(_, _) => holds(model, state, statement, here)
      or any doubt in doubts { doubt.statement == statement and doubt.from == here }
  }
}

proof fn more_doubts_still_explain(
  model: Model,
  state: State,
  few: [Doubt<Version>],
  more: [Doubt<Version>],
  statement: Statement,
  here: Version,
) {
  require explains(model, state, few, statement, here)
  require every doubt in few { more.has(doubt) }

  claim explains(model, state, more, statement, here)

  match statement {
    :fact(_) | :knows_value(_, _) => {}
    :not(inner) => more_doubts_still_explain(model, state, few, more, inner, here)
    :all(parts) | :any(parts) => {
      prove every part in parts { explains(model, state, more, part, here) } by {
        more_doubts_still_explain(model, state, few, more, part, here)
      }
    }
    :knows(_, inner) | :knows_whether(_, inner) | :common_knowledge(_, inner) => {
      prove every there: Version {
        if explains(model, state, few, inner, there) { explains(model, state, more, inner, there) }
      } by {
        more_doubts_still_explain(model, state, few, more, inner, there)
      }
    }
  }
}
