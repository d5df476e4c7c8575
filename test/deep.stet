// Checks that asking a deep question takes only a few times as long as announcing it.

import knows { Answer, FalseAnnouncement, Situation, Statement }
import random
import ../tests/samples { known_in_turn, line_of }

// Returns the answer, if it came soon enough. The margin is wide, so that a busy machine doesn't
// fail this.
fn ask_in_time(what: Str, situation: Situation<Int>, question: Statement) -> Answer<Int> {
  var hearers = copy situation
  start = Clock.monotonic()
  hearers.announce(question) catch FalseAnnouncement(_) {}
  announced = Clock.monotonic()
  answer = situation.ask(question)
  announcing = announced - start
  asking = Clock.monotonic() - announced

  Console.print("{what}: {asking.ms()} ms to ask, {announcing.ms()} ms to announce")
  if asking > announcing * 10 + 200ms { panic("too slow: {what}") }
  answer
}

// Ann knows that Bo knows that Ann knows, and so on, that the number isn't `other`.
fn ask_200_deep(other: Int) -> Answer<Int> {
  var line = line_of(1_000_000)
  line.add_fact("it isn't", n => n != other)
  ask_in_time("200 levels, about {other}", line, known_in_turn(200, :fact("it isn't")))
}

// A way to put a statement inside another. Some put other parts beside it.
type Shape =
  | knows
  | knows_whether
  | common_knowledge
  | considers_possible
  | knows_all
  | knows_any
  | all_with_a_doubt
  | denial

fn wrapped(take inner: Statement, shape: Shape, agent: Text) -> Statement {
  beside: Statement = :knows(agent, :knows("Ann", :fact("positive")))
  match shape {
    :knows => :knows(agent, inner)
    :knows_whether => :knows_whether(agent, inner)
    :common_knowledge => :common_knowledge([agent], inner)
    :considers_possible => :not(:knows(agent, :not(inner)))
    :knows_all => :knows(agent, :all([inner, beside]))
    :knows_any => :knows(agent, :any([beside, inner, :knows_value(agent, "n")]))
    :all_with_a_doubt => :all([inner, :knows_value(agent, "n")])
    :denial => :not(inner)
  }
}

fn random_agent(edit rng: random.Rng) -> Text {
  if rng.below(2) == 0 { "Ann" } else { "Bo" }
}

fn chain(edit rng: random.Rng, depth: Int, shapes: [Shape]) -> Statement {
  var question: Statement = :fact("positive")
  for _ in 0..depth {
    question = wrapped(question, shapes[rng.below(shapes.size)], random_agent(edit rng))
  }

  question
}

// Every level has two parts that are equally deep.
// allow(deep-input): its one caller passes a small number.
fn tree(edit rng: random.Rng, depth: Int) -> Statement {
  decreases depth

  if depth <= 0 { return :fact("positive") }
  :knows(random_agent(edit rng), :all([tree(edit rng, depth - 1), tree(edit rng, depth - 1)]))
}

fn every_shape() {
  var rng = random.new(1)
  line = line_of(50_000)
  for shape in Shape.all {
    _ = ask_in_time("a chain of {shape}", line, chain(edit rng, 200, [shape]))
  }

  for _ in 0..8 {
    shapes = List.filled_by(3, _ => Shape.all[rng.below(Shape.all.size)])
    _ = ask_in_time("a chain of {shapes}", line, chain(edit rng, 200, shapes))
  }

  _ = ask_in_time("a tree", line_of(2000), tree(edit rng, 14))

  // With few worlds, what counts is the work for each part, and for each doubt that's passed up.
  _ = ask_in_time("10,000 levels", line_of(2), chain(edit rng, 10_000, [:knows_whether]))
  _ = ask_in_time("30,000 small doubts", line_of(4), chain(edit rng, 30_000, [:all_with_a_doubt]))
}

fn main() {
  every_shape()
  if ask_200_deep(999_798) != (Answer { is_true: true, doubts: [] }) { panic("it should be true") }

  answer = ask_200_deep(999_799)
  worlds = answer.doubts.map(doubt => doubt.world)
  if answer.is_true or worlds != List.filled_by(200, level => 999_998 - level) {
    panic("it should be false, with a doubt for each level")
  }
}
