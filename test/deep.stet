// Checks that asking a deep question takes only a few times as long as announcing it.

import knows { Answer, FalseAnnouncement, Situation, Statement }
import random
import ../tests/samples { known_in_turn, line_of }

// Returns the answer, if it came soon enough. The margin is wide, so that a busy machine doesn't
// fail this.
fn ask_in_time(what: Str, situation: Situation<Int>, question: Statement) -> Answer<Int> {
  var hearers = copy situation
  start = Clock.monotonic()
  hearers.announce(question) catch FalseAnnouncement(_) {}
  announced = Clock.monotonic()
  answer = situation.ask(question)
  announcing = announced - start
  asking = Clock.monotonic() - announced

  Console.print("{what}: {asking.ms()} ms to ask, {announcing.ms()} ms to announce")
  if asking > announcing * 10 + 200ms { panic("too slow: {what}") }
  answer
}

// Ann knows that Bo knows that Ann knows, and so on, that the number isn't `other`.
fn ask_200_deep(other: Int) -> Answer<Int> {
  var line = line_of(1_000_000)
  line.add_fact("it isn't", n => n != other)
  ask_in_time("200 levels, about {other}", line, known_in_turn(200, :fact("it isn't")))
}

// Puts a statement inside another, of one of eight kinds. Some have other parts beside it.
fn wrapped(take inner: Statement, kind: Int, agent: Text) -> Statement {
  beside: Statement = :knows(agent, :knows("Ann", :fact("positive")))
  match kind {
    0 => :knows(agent, inner)
    1 => :knows_whether(agent, inner)
    2 => :common_knowledge([agent], inner)
    3 => :not(:knows(agent, :not(inner)))
    4 => :knows(agent, :all([inner, beside]))
    5 => :knows(agent, :any([beside, inner, :knows_value(agent, "n")]))
    6 => :all([inner, :knows_value(agent, "n")])
    else => :not(inner)
  }
}

fn random_agent(edit rng: random.Rng) -> Text {
  if rng.below(2) == 0 { "Ann" } else { "Bo" }
}

fn chain(edit rng: random.Rng, depth: Int, kinds: [Int]) -> Statement {
  var question: Statement = :fact("positive")
  for _ in 0..depth {
    question = wrapped(question, kinds[rng.below(kinds.size)], random_agent(edit rng))
  }

  question
}

// Every level has two parts that are equally deep.
// allow(deep-input): its one caller passes a small number.
fn tree(edit rng: random.Rng, depth: Int) -> Statement {
  decreases depth

  if depth <= 0 { return :fact("positive") }
  :knows(random_agent(edit rng), :all([tree(edit rng, depth - 1), tree(edit rng, depth - 1)]))
}

fn every_shape() {
  var rng = random.new(1)
  line = line_of(50_000)
  for kind in 0..8 {
    _ = ask_in_time("a chain of kind {kind}", line, chain(edit rng, 200, [kind]))
  }

  for _ in 0..8 {
    kinds = List.filled_by(3, _ => rng.below(8))
    _ = ask_in_time("a chain of kinds {kinds}", line, chain(edit rng, 200, kinds))
  }

  _ = ask_in_time("a tree", line_of(2000), tree(edit rng, 14))

  // With few worlds, what counts is the work for each part, and for each doubt that's passed up.
  _ = ask_in_time("10,000 levels", line_of(2), chain(edit rng, 10_000, [1]))
  _ = ask_in_time("30,000 small doubts", line_of(4), chain(edit rng, 30_000, [6]))
}

fn main() {
  every_shape()
  if ask_200_deep(999_798) != (Answer { is_true: true, doubts: [] }) { panic("it should be true") }

  answer = ask_200_deep(999_799)
  worlds = answer.doubts.map(doubt => doubt.world)
  if answer.is_true or worlds != List.filled_by(200, level => 999_998 - level) {
    panic("it should be false, with a doubt for each level")
  }
}
