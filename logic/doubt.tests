import random
import ./partition { Partition }

const names: List<Text> = ["a", "b"]

fn random_model(edit rng: random.Rng, count: Size) -> Model {
  var model = Model.new(count)
  for name in names {
    model.add_agent(name, Partition.of(List.filled_by(count, _ => rng.below(4))))
    model.add_fact(name, List.filled_by(count, _ => rng.below(4) > 0))
    model.add_variable(name, Partition.of(List.filled_by(count, _ => rng.below(2))))
  }

  model
}

fn random_statement(edit rng: random.Rng, depth: Int) -> Statement {
  name = names[rng.below(2)]
  if depth == 0 {
    return if rng.below(3) > 0 { :fact(name) } else { :knows_value(name, "a") }
  }

  parts = List.filled_by(1 + rng.below(2), _ => random_statement(edit rng, depth - 1))
  inner: Statement = match rng.below(4) {
    0 => :all(parts)
    1 => :any(parts)
    2 => :not(:all(parts))
    else => parts[0]
  }

  match rng.below(5) {
    0 => :knows_whether(name, inner)
    1 => :common_knowledge(names, inner)
    2 => inner
    else => :knows(name, inner)
  }
}

// With more passes than levels, no notes are kept. That's the way that tests/model.tests checks.
test "notes change no answer or doubt, however few passes there are" (seed: u32) {
  var rng = random.new(seed)
  model = random_model(edit rng, 8)
  state = State.new(8)
  question = random_statement(edit rng, 8)
  here = Version(rng.below(8))

  var expected = List<Doubt<Version>>(), unused = Notebook { spare_passes: 100 }
  is_true = explain(model, state, question, here, edit unused, edit expected)
  for spare_passes in 1..=max_passes {
    var doubts = List<Doubt<Version>>(), notebook = Notebook { spare_passes }
    expect explain(model, state, question, here, edit notebook, edit doubts) == is_true
    expect doubts == expected
  }
}
