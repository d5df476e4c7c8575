// A showing replaces the remaining worlds with their versions, one for each statement that could be
// shown. Those get a model of their own, in which the rest of the logic treats them as worlds.

import ./meaning { are_all_choices, follows_showing }
import ./model { Model }
import ./partition { Partition, max_worlds }
import ./state { State }
import ./statement { Statement }
import ./truth { truths_of }

// A new version: the remaining world that's `at` this place, with the statement at `position`
// shown.
pub data Choice { at: u32, position: Size }

// Returns each way that a true statement could be shown, by its world and then by its position.
pub fn choices_in(model: Model, state: State, statements: [Statement]) -> List<Choice> {
  proved require state.fits(model) and every statement in statements { model.defines(statement) }

  claim are_all_choices(model, state, statements, result) and result.size <= max_worlds

  truths = statements.map(statement => truths_of(model, state, statement))
  var choices = List<Choice>()
  for at in 0..state.worlds.size {
    for position, is_true in truths {
      if is_true[at] { choices.push(Choice { at: u32(at), position }) }
    }
  }

  if choices.size > max_worlds { panic("a showing can't leave more than 2^32 - 1 versions") }
  choices
}

// Returns the model that has a world for each choice. What its agents observe includes all that
// they've been told or shown so far.
pub fn model_after(model: Model, state: State, listeners: [Text], choices: [Choice]) -> Model {
  proved require state.fits(model) and choices.size <= max_worlds
  proved require every choice in choices { choice.at < state.worlds.size }

  claim result.world_count == choices.size
  claim follows_showing(model, state, listeners, choices, result, State.new(choices.size))

  places = choices.map(choice => choice.at)
  positions = choices.map(choice => choice.position)
  var agents = Map<Text, Partition>()
  for agent, _ in model.agents {
    view = state.view_of(model, agent).among(places)
    agents[agent] = if listeners.has(agent) { view.split_by(positions) } else { view }
  }

  model.copied_from(places.map(at => state.worlds[at]), agents)
}
